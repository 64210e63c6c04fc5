// The file that carries a draft from one browser to another.
import crc
import json { Json, RawJson }
import unicode
import ./check { check }
import ./fact { Value }
import ./history { History }
import ./language { Both, Language }
import ./notice { Notice }
import ./reading/directory { Directory }
import ./section { Section }

pub const max_file_size = 5_000_000

const file_kind = "Bilingual Public Notice Form working copy"

// `names` are the added official names that the draft mentions.
pub type WorkingCopy { pub readonly notice: Notice, pub readonly names: List<Both> }
  claim not @notice.is_final() and @notice.history is not none

pub WorkingCopy is Json { is_saved = true }

// The checksum only shows damage. It's no signature, since anyone can work it out.
data Envelope { kind: Text, checksum: u32, contents: RawJson }
Envelope is Json { is_saved = true }

pub fn WorkingCopy.of(notice: Notice, added_names: [Both]) -> WorkingCopy? {
  claim (result is none) == (notice.is_final() or notice.history is none)
  claim if result is some(file) {
    file.notice == notice and file.names.all(name => added_names.has(name))
  }

  if notice.is_final() or notice.history is none { return none }
  values = values_in(notice, Directory(added_names))
  names = added_names.filter(name => {
    values.has(Value.named(name)) or values.has(Value.named(name, is_foreign: true))
  })

  WorkingCopy { notice, names }
}

fn values_in(notice: Notice, directory: Directory) -> List<Value> {
  Section.all
    .flat_map(section => check(notice.pair(section).texts, directory))
    .flat_map(finding => Language.all.filter_map(language => finding.get(language)?.value))
}

pub fn WorkingCopy.history(self) -> read History { @notice.history else never }

pub fn WorkingCopy.as_text(self) -> Text {
  contents = json.encode_raw(self)
  json.encode(Envelope { kind: file_kind, checksum: crc.crc32(0, contents.text()), contents })
}

// Returns none if the text is damaged, or of another kind.
pub fn WorkingCopy.read(text: Str) -> WorkingCopy? {
  Envelope { kind, checksum, contents } = try json.try_decode<Envelope>(text)
  if kind != file_kind or checksum != crc.crc32(0, contents.text()) { return none }
  file = try json.try_decode<WorkingCopy>(contents.text())

  // A version number that can't be counted on from would stop the notice from being finalized.
  if Size.of(file.notice.edition) is none { none } else { file }
}

// Devices limit a name to 255 bytes. The browser replaces any characters that they don't allow.
pub fn file_name(title: Str) -> Text { "{unicode.words(title).join(" ").first_bytes(200)}.json" }
