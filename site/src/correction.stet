// Proposes how to rewrite a fact so that it agrees with the other language.
import ./fact { Fact, Value }
import ./language { Both, Language }
import ./matching { Finding }
import ./reading/directory { Directory }
import ./reading/reader { read_facts }

// `words` would replace the fact's own, which turns the half's text from `before` into `after`.
pub data Correction { language: Language, words: Text, before: Text, after: Text }

pub fn propose(
  texts: Both,
  finding: Finding,
  language: Language,
  directory: Directory,
) -> Correction? {
  fact = try finding.get(language)
  value: Value = match fact.value {
    :unclear(_, :untranslated(name)) => :name(name)
    else => try finding.get(language.other())?.value
  }

  before = texts.get(language)
  words = try value.written(language)
  after = replaced(before, fact, words)

  // The words round a fact can change how it's read, so its line is read again to be sure.
  line_start = if before[..fact.start].find_last('\n') is some(newline) { newline + 1 } else { 0 }
  facts = read_line(after[line_start..], language, directory)
  reads_rightly = facts.any(found => {
    line_start + found.start == fact.start
      and (found.value == value or found.other_reading == value)
  })

  if not reads_rightly { return none }

  earlier = read_line(before[line_start..], language, directory)
  if value.kind() == :date and strands_piece(earlier, facts) { return none }
  Correction { language, words, before, after }
}

// Days in a list share their words, so rewriting one could leave a day or a year stranded, as in
// "March 4, 2027 to 5, 2027". A weekday is stranded if its day loses its year, and not if it comes
// to repeat.
fn strands_piece(before: [Fact], after: [Fact]) -> Bool {
  loses_year = after.count(lacks_year) > before.count(lacks_year)
  count_pieces(after, loses_year) > count_pieces(before, loses_year)
}

fn lacks_year(fact: Fact) -> Bool { fact.value is :date(date) and date.year is none }

fn count_pieces(facts: [Fact], counts_weekdays: Bool) -> Int {
  facts.count(fact => if fact.value is :weekday(_) {
    counts_weekdays
  } else {
    fact.value.kind() != :date
  })
}

// The facts in a text's first line.
fn read_line(text: Str, language: Language, directory: Directory) -> List<Fact> {
  (line, _) = text.cut('\n')
  read_facts(line, language, directory)
}

// One period ends both "p.m." and its sentence.
fn replaced(text: Str, fact: Fact, words: Str) -> Text {
  rest = text[fact.end..]
  "{text[..fact.start]}{words}{if words.ends_with(".") { rest.trim_prefix(".") } else { rest }}"
}
