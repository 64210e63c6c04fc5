// Proposes how to rewrite a fact so that it agrees with the other language.
import ./check { check }
import ./fact { Fact, Quantity, Value }
import ./language { Both, Language }
import ./matching { Finding }
import ./reading/directory { Directory }
import ./reading/reader { read_facts }

// While the pair says `texts`, `words` would replace the fact's own and turn its half into `after`.
pub data Correction { texts: Both, language: Language, words: Text, after: Text }

// `finding` is one of the `findings` of the two texts.
pub fn propose(
  texts: Both,
  findings: [Finding],
  finding: Finding,
  language: Language,
  directory: Directory,
) -> Correction? {
  fact = try finding.get(language)
  value: Value = match fact.value {
    :unclear(_, :untranslated(name)) => :name(name)
    else => try finding.get(language.other())?.value
  }

  before = texts.get(language)
  words = try value.written(language)
  after = replaced(before, fact, words)

  // The words round a fact can change how it's read, so its line is read again to be sure.
  line_start = if before[..fact.start].find_last('\n') is some(newline) { newline + 1 } else { 0 }
  facts = read_line(after[line_start..], language, directory)
  at = try facts.find_where(found => line_start + found.start == fact.start)
  if not readings(facts[at]).has(value) { return none }

  earlier = read_line(before[line_start..], language, directory)
  if value.kind() == :date and strands_piece(earlier, facts) { return none }

  // Comparing the two halves again is slow, and most corrections have no bearing on any match.
  is_harmless = changed_neighbours(earlier, facts, at) is some(changed)
    and not bears_on_match(findings, value, readings_in(finding) + readings(facts[at]), changed)

  correction = Correction { texts, language, words, after }
  if is_harmless or correction.keeps_matches(findings, fact, directory) { correction } else { none }
}

fn readings(fact: Fact?) -> List<Value> { [fact?.value, fact?.other_reading].filter_map(it => it) }

fn readings_in(finding: Finding) -> List<Value> {
  readings(finding.english) + readings(finding.french)
}

// The old and the new readings of the other facts that a correction changes, or none if it adds or
// removes any.
fn changed_neighbours(before: [Fact], after: [Fact], corrected: Size) -> List<Value>? {
  if before.size != after.size { return none }
  var changed = List<Value>()
  for at, fact in after {
    if at != corrected and readings(fact) != readings(before[at]) {
      changed += readings(before[at]) + readings(fact)
    }
  }

  changed
}

// Whether a fact that has its match shares a reading with one that a correction to `value` affects.
fn bears_on_match(findings: [Finding], value: Value, own: [Value], neighbours: [Value]) -> Bool {
  // The other half has `value` to spare, so one more mention of it takes nobody's match.
  var affected = own.filter(reading => reading != value) + neighbours

  // Which facts are read as ages depends on all the numbers and years that are left over.
  if own.any(may_be_age) or neighbours.any(may_be_age) {
    affected += findings.filter(it => not it.is_match()).flat_map(readings_in).filter(may_be_age)
  }

  findings.any(it => it.is_match() and readings_in(it).any(reading => affected.has(reading)))
}

fn may_be_age(value: Value) -> Bool {
  value is :age(_) | :quantity(Quantity { unit: :bare | :years, .. })
}

// Whether every fact that matches now would still match, with the same value. The "$2" in "$2 to $3
// million" wouldn't, if the other amount became "$4,000,000".
fn Correction.keeps_matches(
  self,
  findings: [Finding],
  corrected: Fact,
  directory: Directory,
) -> Bool {
  var mended = @texts
  mended.set(@language, @after)
  findings_after = check(mended, directory)
  growth = @after.size - @texts.get(@language).size
  Language.all.all(half => {
    // A fact is known by its end, since a date can gain or lose the weekday that it starts with.
    kept = Map.of(matched_facts(findings_after, half), fact => (Int(fact.end), fact.value))
    matched_facts(findings, half).all(fact => {
      has_moved = half == @language and fact.start > corrected.start
      kept.get(if has_moved { fact.end + growth } else { fact.end }) == fact.value
    })
  })
}

fn matched_facts(findings: [Finding], language: Language) -> List<Fact> {
  findings.filter(finding => finding.is_match()).filter_map(finding => finding.get(language))
}

// Days in a list share their words, so rewriting one could leave a day or a year stranded, as in
// "March 4, 2027 to 5, 2027". A weekday is stranded if its day loses its year, and not if it comes
// to repeat.
fn strands_piece(before: [Fact], after: [Fact]) -> Bool {
  loses_year = after.count(lacks_year) > before.count(lacks_year)
  count_pieces(after, loses_year) > count_pieces(before, loses_year)
}

fn lacks_year(fact: Fact) -> Bool { fact.value is :date(date) and date.year is none }

fn count_pieces(facts: [Fact], counts_weekdays: Bool) -> Int {
  facts.count(fact => if fact.value is :weekday(_) {
    counts_weekdays
  } else {
    fact.value.kind() != :date
  })
}

// The facts in a text's first line.
fn read_line(text: Str, language: Language, directory: Directory) -> List<Fact> {
  (line, _) = text.cut('\n')
  read_facts(line, language, directory)
}

// One period ends both "p.m." and its sentence.
fn replaced(text: Str, fact: Fact, words: Str) -> Text {
  rest = text[fact.end..]
  "{text[..fact.start]}{words}{if words.ends_with(".") { rest.trim_prefix(".") } else { rest }}"
}
