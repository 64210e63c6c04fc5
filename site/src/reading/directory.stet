// Reads the official names of places and offices, which a rule of grammar can't translate.
import ../fact { Value }
import ../language { Both, Language }
import ../official_names { official_names, variants }
import ./found { Found }
import ./passage { Passage }

// `language` is none for a spelling that suits both.
data Spelling { phrase: Text, language: Language?, name: Both }

pub type Directory { by_first_word: Map<Text, List<Spelling>> = Map() }

// Holds the page's own names, and those that an editor has added.
pub fn Directory.new(added: [Both]) -> Directory {
  claim never panics

  var directory = Directory {}
  for name in official_names + added {
    for language in Language.all { directory.add(name.get(language), language, name) }
  }

  for (variant, name) in named_variants { directory.add(variant, none, name) }
  directory
}

// This is worked out by the build, which stops if a variant has no name.
const named_variants = variants.map(((variant, english)) => {
  name =
    official_names.first_where(name => name.english == english) else panic("a variant has no name")
  (variant, name)
})

fn Directory.add(edit self, text: Str, language: Language?, name: Both) {
  passage = Passage(text, :english)
  spelling = Spelling { phrase: passage.joined_plain(0, passage.size(), " "), language, name }
  @by_first_word.get_or_insert(passage.plain(0), []).push(spelling)
}

// Whether the whole text already means some name in this language.
pub fn Directory.has(self, text: Str, language: Language) -> Bool {
  passage = Passage(text, language)
  @read_name(passage, 0) is some(found)
    and found.value is not :unclear(_, _)
    and found.to == passage.size()
}

// The longest name wins, so that the Saint John River isn't taken for the city.
pub fn Directory.read_name(self, passage: Passage, at: Size) -> Found? {
  claim if result is some(found) { found.starts_at(passage, at) }

  (try @by_first_word.get(passage.plain(at)))
    .filter_map(spelling => {
      to = try passage.after_phrase(at, spelling.phrase)
      is_foreign = spelling.language == passage.language.other()
      Found { value: Value.named(spelling.name, is_foreign: is_foreign), from: at, to }
    })
    .max_by(found => (found.to, found.value is not :unclear(_, _)))
}
