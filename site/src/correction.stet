// Proposes how to rewrite a fact so that it agrees with the other language.
import ./check { check }
import ./fact { Fact, Quantity, Value }
import ./language { Both, Language }
import ./matching { Finding }
import ./reading/directory { Directory }
import ./reading/reader { read_facts }

// While the pair says `texts`, `words` would replace the fact's own and turn its half into `after`.
pub type Correction {
  pub readonly texts: Both,
  pub readonly language: Language,
  pub readonly words: Text,
  pub readonly after: Text,
  fact: Fact,
}
  // However the text was read, no other word of it changes.
  claim is_replacement(@texts.get(@language), @fact, @words, @after)

// Whether `after` has `words` in place of the fact's own, and differs in nothing else but a period
// that they end with too.
spec fn is_replacement(before: [u8], fact: Fact, words: [u8], after: [u8]) -> Bool {
  fact.start <= fact.end <= before.size
    and before[fact.start..fact.end] == fact.words.bytes
    and after
      == before[..fact.start]
        + words
        + if words.ends_with(".") and before.get(fact.end) == '.' {
          before[fact.end + 1..]
        } else {
          before[fact.end..]
        }
}

// `finding` is one of the `findings` of the two texts.
pub fn propose(
  texts: Both,
  findings: [Finding],
  finding: Finding,
  language: Language,
  directory: Directory,
) -> Correction? {
  claim never panics
  claim if result is some(it) {
    it.texts == texts and it.language == language and finding.get(language) == it.fact
  }

  // The new words are the other half's fact in this one's style, or else an official name.
  claim if result is some(it) {
    match it.fact.value {
      :unclear(_, :untranslated(name)) => it.words == name.get(language)
      else => finding.get(language.other()) is some(other) and other.written(language) == it.words
    }
  }

  fact = try finding.get(language)
  (value, words) = match fact.value {
    :unclear(_, :untranslated(name)) => (Value.named(name), Text(name.get(language)))
    else => {
      other = try finding.get(language.other())
      (other.value, try other.written(language))
    }
  }

  before = texts.get(language)
  if before.slice(fact.start, fact.end) != fact.words { return none }
  after = replaced(before, fact, words)

  // The words round a fact can change how it's read, so they're read again to be sure.
  known = findings.filter_map(it => it.get(language)).sorted_by(it => it.start)
  (near, earlier) = surroundings(before, fact, known, language, directory)
  facts = try near.read(after, language, directory)
  at = try facts.find_where(found => found.start == fact.start)
  if not readings(facts[at]).has(value) { return none }
  if value.kind() == :date and strands_piece(earlier, facts) { return none }

  // Comparing the two halves again is slow, and most corrections have no bearing on any match.
  is_harmless = changed_neighbours(earlier, facts, at, near) is some(changed)
    and not bears_on_match(findings, value, readings_in(finding) + readings(facts[at]), changed)

  correction = Correction { texts, language, words, after, fact }
  if is_harmless or correction.keeps_matches(findings, directory) { correction } else { none }
}

// Whether the correction may be made in a pair that says `texts`. Offering it may have skipped the
// second comparison, but one click can afford that.
pub fn Correction.suits(self, texts: Both, directory: Directory) -> Bool {
  claim never panics
  claim if result {
    texts == @texts and @undoes_no_match(check(texts, directory), directory)
  }

  texts == @texts and @keeps_matches(check(texts, directory), directory)
}

// The two texts once it's been made.
pub fn Correction.mended(self) -> Both {
  claim result.get(@language) == @after
  claim result.get(@language.other()) == @texts.get(@language.other())

  var mended = @texts
  mended.set(@language, @after)
  mended
}

// Whether each fact that has its match in `findings` would still have one.
pub spec fn Correction.undoes_no_match(self, findings: [Finding], directory: Directory) -> Bool {
  every half: Language {
    growth = @mended().get(half).size - @texts.get(half).size
    are_kept(findings, check(@mended(), directory), half, growth)
  }
}

// A fact is kept if it has the same value, and ends as far from the start of its text or the end.
spec fn are_kept(before: [Finding], after: [Finding], half: Language, growth: Int) -> Bool {
  every finding in before {
    if finding.is_match() and finding.get(half) is some(fact) {
      any later in after {
        later.is_match()
          and later.get(half) is some(kept)
          and kept.value == fact.value
          and (kept.end == fact.end or kept.end == fact.end + growth)
      }
    }
  }
}

fn readings(fact: Fact?) -> List<Value> { [fact?.value, fact?.other_reading].filter_map(it => it) }

fn readings_in(finding: Finding) -> List<Value> {
  readings(finding.english) + readings(finding.french)
}

// The old and the new readings of the other facts that a correction changes in some `lines`. It's
// none if that adds or removes any, or if it changes the outermost, and so may reach other lines.
fn changed_neighbours(
  before: [Fact],
  after: [Fact],
  corrected: Size,
  lines: Lines,
) -> List<Value>? {
  if before.size != after.size { return none }
  var changed = List<Value>()
  for at, fact in after {
    if at != corrected and readings(fact) != readings(before[at]) {
      if (at == 0 and lines.above > 0) or (at == after.size - 1 and lines.below > 0) { return none }
      changed += readings(before[at]) + readings(fact)
    }
  }

  changed
}

// Whether a fact that has its match shares a reading with one that a correction to `value` affects.
fn bears_on_match(findings: [Finding], value: Value, own: [Value], neighbours: [Value]) -> Bool {
  // The other half has `value` to spare, so one more mention of it takes nobody's match.
  var affected = own.filter(reading => reading != value) + neighbours

  // Which facts are read as ages depends on all the numbers and years that are left over.
  if own.any(may_be_age) or neighbours.any(may_be_age) {
    affected += findings.filter(it => not it.is_match()).flat_map(readings_in).filter(may_be_age)
  }

  findings.any(it => it.is_match() and readings_in(it).any(reading => affected.has(reading)))
}

fn may_be_age(value: Value) -> Bool {
  value is :age(_) | :quantity(Quantity { unit: :bare | :years, .. })
}

// Whether every fact that matches now would still match, with the same value. The "$2" in "$2 to $3
// million" wouldn't, if the other amount became "$4,000,000".
fn Correction.keeps_matches(self, findings: [Finding], directory: Directory) -> Bool {
  claim if result { @undoes_no_match(findings, directory) }

  after = check(@mended(), directory)
  growth = @after.size - @texts.get(@language).size
  keeps_half(findings, after, @language, @fact.start, growth)
    and keeps_half(findings, after, @language.other(), 0, 0)
}

// The facts that start past `changed_at` have moved by `growth`.
fn keeps_half(
  before: [Finding],
  after: [Finding],
  half: Language,
  changed_at: Size,
  growth: Int,
) -> Bool {
  proved require -Size.largest() <= growth <= Size.largest()
  claim if result { are_kept(before, after, half, growth) }

  // A fact is known by its end, since a date can gain or lose the weekday that it starts with.
  kept = Set.of(matched_facts(after, half).map(fact => (Int(fact.end), fact.value)))
  prove every end: Int {
    every value: Value {
      if kept.has((end, value)) {
        any later in after {
          later.is_match() and later.get(half) is some(it) and it.value == value and it.end == end
        }
      }
    }
  }

  matched_facts(before, half).all(fact => {
    kept.has((if fact.start > changed_at { fact.end + growth } else { fact.end }, fact.value))
  })
}

fn matched_facts(findings: [Finding], language: Language) -> List<Fact> {
  claim every fact in result {
    findings.any(it => it.is_match() and it.get(language) == fact)
  }

  claim every it in findings {
    if it.is_match() and it.get(language) is some(fact) { result.has(fact) }
  }

  findings.filter(finding => finding.is_match()).filter_map(finding => finding.get(language))
}

// Days in a list share their words, so rewriting one could leave a day or a year stranded, as in
// "March 4, 2027 to 5, 2027". A weekday is stranded if its day loses its year, and not if it comes
// to repeat.
fn strands_piece(before: [Fact], after: [Fact]) -> Bool {
  loses_year = after.count(lacks_year) > before.count(lacks_year)
  count_pieces(after, loses_year) > count_pieces(before, loses_year)
}

fn lacks_year(fact: Fact) -> Bool { fact.value is :date(date) and date.year is none }

fn count_pieces(facts: [Fact], counts_weekdays: Bool) -> Int {
  facts.count(fact => if fact.value is :weekday(_) {
    counts_weekdays
  } else {
    fact.value.kind() != :date
  })
}

// Some whole lines of a text. They're known by how many bytes come before and after them, which a
// correction doesn't change.
data Lines { above: Size = 0, below: Size = 0 }

fn Lines.holding(text: Str, start: Size, end: Size) -> Lines {
  rest = text.bytes[min(end, text.size)..]
  Lines {
    above: (text.bytes[..min(start, text.size)].find_last('\n') else -1) + 1,
    below: rest.size - (rest.find('\n') else rest.size),
  }
}

// Their facts, in the places that they have in the whole text.
fn Lines.read(self, text: Str, language: Language, directory: Directory) -> List<Fact>? {
  read_facts(try text.slice(@above, text.size - @below), language, directory)
    .map(fact => Fact { ..fact, start: @above + fact.start, end: @above + fact.end })
}

// Some lines round a fact that give the same facts alone as they do in the whole text, whose facts
// are `known`. A value can go on over a line break, but reading it all for each correction is slow.
fn surroundings(
  text: Str,
  fact: Fact,
  known: [Fact],
  language: Language,
  directory: Directory,
) -> (Lines, List<Fact>) {
  own = places_in(known, text, Lines.holding(text, fact.start, fact.end))
  for reach in [1, 4, 16] {
    (first, last) = (known.get(own.0 - reach), known.get(own.1 - 1 + reach))
    lines = Lines.holding(text, first?.start else 0, last?.end else text.size)
    facts = lines.read(text, language, directory) else continue
    (from, to) = places_in(known, text, lines)
    if facts.size == to - from and are_read_as(facts, known[from..to]) { return (lines, facts) }
  }

  (Lines {}, read_facts(text, language, directory))
}

// Where the facts of some lines start and end among all those of the text.
fn places_in(facts: [Fact], text: Str, lines: Lines) -> (Size, Size) {
  (facts.count(it => it.start < lines.above), facts.count(it => it.end <= text.size - lines.below))
}

fn are_read_as(facts: [Fact], known: [Fact]) -> Bool {
  proved require facts.size == known.size

  for at, fact in facts {
    if fact.words != known[at].words or not readings(fact).has(known[at].value) { return false }
  }

  true
}

// One period ends both "p.m." and its sentence.
fn replaced(text: Str, fact: Fact, words: Str) -> Text {
  proved require text.slice(fact.start, fact.end) == fact.words
  claim is_replacement(text, fact, words, result)

  rest = text[fact.end..]
  "{text[..fact.start]}{words}{if words.ends_with(".") { rest.trim_prefix(".") } else { rest }}"
}
