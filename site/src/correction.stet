// Proposes how to rewrite a fact so that it agrees with the other language.
import ./fact { Fact, Value }
import ./language { Both, Language }
import ./matching { Finding }
import ./reading/directory { Directory }
import ./reading/reader { read_facts }

// `words` would replace the fact's own, which turns the half's text from `before` into `after`.
pub data Correction { language: Language, words: Text, before: Text, after: Text }

pub fn propose(
  texts: Both,
  finding: Finding,
  language: Language,
  directory: Directory,
) -> Correction? {
  fact = try finding.get(language)
  value: Value = match fact.value {
    :unclear(_, :untranslated(name)) => :name(name)
    else => try finding.get(language.other())?.value
  }

  before = texts.get(language)
  words = try value.written(language)
  after = replaced(before, fact, words)

  // The words round a fact can change how it's read, so its line is read again to be sure.
  line_start = if before[..fact.start].find_last('\n') is some(newline) { newline + 1 } else { 0 }
  facts = read_line(after[line_start..], language, directory)
  reads_rightly = facts.any(found => {
    line_start + found.start == fact.start
      and (found.value == value or found.other_reading == value)
  })

  if not reads_rightly { return none }

  // Days in a list share their words, so rewriting one could leave a day, a year or a weekday
  // stranded, as in "March 4, 2027 to 5, 2027".
  strands_piece = value.kind() == :date
    and count_others(facts) > count_others(read_line(before[line_start..], language, directory))
  if strands_piece { none } else { Correction { language, words, before, after } }
}

fn count_others(facts: [Fact]) -> Int { facts.count(fact => fact.value.kind() != :date) }

// The facts in a text's first line.
fn read_line(text: Str, language: Language, directory: Directory) -> List<Fact> {
  (line, _) = text.cut('\n')
  read_facts(line, language, directory)
}

// One period ends both "p.m." and its sentence.
fn replaced(text: Str, fact: Fact, words: Str) -> Text {
  rest = text[fact.end..]
  "{text[..fact.start]}{words}{if words.ends_with(".") { rest.trim_prefix(".") } else { rest }}"
}
