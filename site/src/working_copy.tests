import ./cabinet { Cabinet }
import ./notice_helpers { approve_as, new_stamp, write_both }

fn example_file() -> WorkingCopy {
  var cabinet = Cabinet.with_example(Clock.now())
  cabinet.working_copy(1, new_stamp()) else panic("it's a draft")
}

test "a working copy reads back as it was saved, whatever its words" (english: Text, french: Text) {
  var notice = example_file().notice
  write_both(edit notice, :fees, english, french)
  notice.stamp(new_stamp())
  file = WorkingCopy.of(notice, []) else panic("it's a draft")
  expect WorkingCopy.read(file.as_text()) == file
}

test "a file that's cut short, or has any letter or digit changed, isn't read" (place: u16) {
  text = example_file().as_text()
  at = Int(place) % text.size
  expect WorkingCopy.read(text.first_bytes(at)) is none

  var bytes = text.into_bytes()
  if bytes[at] is 'a'..='z' | '0'..='9' {
    bytes[at] ^= 1
    expect WorkingCopy.read(bytes.utf8_lossy()) is none
  }
}

fn forged(from: Str, to: Str) -> WorkingCopy? {
  text = json.encode(example_file())
  expect text.contains(from)
  contents = RawJson.read_json(text.replace(from, to)) else panic("it's still JSON")
  WorkingCopy.read(json.encode(Envelope {
    kind: file_kind,
    checksum: crc.crc32(0, contents.text()),
    contents,
  }))
}

test "a file that the page couldn't have written isn't read, even with the right checksum" {
  expect forged(`"edition":0`, `"edition":7`)?.notice.edition == 7
  for (from, to) in [
    (`"edition":0`, `"edition":-1`),
    (`"edition":0`, `"edition":9223372036854775807`),
    (`"edition":0`, `"finalized_at":"2027-01-09T00:00:00Z"`),
    (`"history"`, `"other"`),
    (`"trails":[`, `"trails":[{},`),
    (`"approval":{"texts":{"english":"`, `"approval":{"texts":{"english":"No `),
  ] {
    expect (to, forged(from, to)) == (to, none)
  }
}

test "a file has just the added names that its draft mentions, in either half and either language" {
  names = [
    ("Maple Hall", "salle des Érables"), ("Birch Arena", "aréna des Bouleaux"),
    ("Elm Pool", "piscine des Ormes"),
  ].map(((english, french)) => Both { english, french })
  var notice = Notice(1)
  write_both(edit notice, :title, "", "SALLE DES ÉRABLES, Moncton")
  write_both(edit notice, :fees, "Birch", "Elm Pool")
  notice.stamp(new_stamp())
  expect WorkingCopy.of(notice, names)?.names == [names[0], names[2]]
}

test "a final notice has no working copy until it's reopened" {
  var notice = Notice(1)
  for section in [Section.title, :instructions] {
    write_both(edit notice, section, "Open", "Ouvert")
  }

  for section in Section.all { approve_as(edit notice, section, "Anne") }
  var cabinet = Cabinet { notices: [notice], next_id: 2 }
  expect cabinet.finalize(1, Clock.now())
  final = copy cabinet
  expect cabinet.working_copy(1, new_stamp()) is none and cabinet == final
  cabinet.notices[0].reopen()
  expect cabinet.working_copy(1, new_stamp())?.notice.edition == 1
}

expect file_name(" Road\nnotice ") == "Road notice.json"
expect file_name("é".repeat(500)) == "{"é".repeat(100)}.json"
