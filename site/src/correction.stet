// Proposes how to rewrite a fact so that it agrees with the other language.
import ./check { check }
import ./correction_shortcuts { reread_nearby }
import ./fact { Fact, Value, readings }
import ./language { Both, Language }
import ./matching { Finding }
import ./reading/directory { Directory }

// While the pair says `texts`, `words` would replace the fact's own and turn its half into `after`.
pub type Correction {
  pub readonly texts: Both,
  pub readonly language: Language,
  pub readonly words: Text,
  pub readonly after: Text,
  fact: Fact,
}
  // However the text was read, no other word of it changes.
  claim is_replacement(@texts.get(@language), @fact, @words, @after)

// Whether `after` has `words` in place of the fact's own, and differs in nothing else but a period
// that they end with too.
spec fn is_replacement(before: [u8], fact: Fact, words: [u8], after: [u8]) -> Bool {
  fact.start <= fact.end <= before.size
    and before[fact.start..fact.end] == fact.words.bytes
    and after
      == before[..fact.start]
        + words
        + if words.ends_with(".") and before.get(fact.end) == '.' {
          before[fact.end + 1..]
        } else {
          before[fact.end..]
        }
}

// A correction is offered if its words read back as the right value, strand no piece of a date, and
// undo no match. `finding` is one of the `findings` of the two texts.
pub fn propose(
  texts: Both,
  findings: [Finding],
  finding: Finding,
  language: Language,
  directory: Directory,
) -> Correction? {
  claim never panics
  claim if result is some(it) {
    it.texts == texts and it.language == language and finding.get(language) == it.fact
  }

  // The new words are the other half's fact in this one's style, or else an official name.
  claim if result is some(it) {
    match it.fact.value {
      :unclear(_, :untranslated(name)) => it.words == name.get(language)
      else => finding.get(language.other()) is some(other) and other.written(language) == it.words
    }
  }

  fact = try finding.get(language)
  (value, words) = try right_value(fact, finding, language)
  before = texts.get(language)
  if before.slice(fact.start, fact.end) != fact.words { return none }
  after = replaced(before, fact, words)
  nearby = try reread_nearby(before, after, fact, findings, language, directory)

  // The new words have to be read as that value, though the words round them could change it.
  at = try nearby.after.find_where(found => found.start == fact.start)
  if not readings(nearby.after[at]).has(value) { return none }

  // A date mustn't strand a piece of its list.
  if value.kind() == :date and strands_piece(nearby.before, nearby.after) { return none }

  // And no match may be undone.
  correction = Correction { texts, language, words, after, fact }
  undoes_none = nearby.plainly_keeps_matches(at, value, finding, findings)
    or correction.keeps_matches(findings, directory)
  if undoes_none { correction } else { none }
}

// The value that one half's fact should have, and the words for it.
fn right_value(fact: Fact, finding: Finding, language: Language) -> (Value, Text)? {
  if fact.value is :unclear(_, :untranslated(name)) {
    return (Value.named(name), Text(name.get(language)))
  }

  other = try finding.get(language.other())
  (other.value, try other.written(language))
}

// Whether the correction may be made in a pair that says `texts`. Offering it may have skipped the
// second comparison, but one click can afford that.
pub fn Correction.suits(self, texts: Both, directory: Directory) -> Bool {
  claim never panics
  claim if result {
    texts == @texts and @undoes_no_match(check(texts, directory), directory)
  }

  texts == @texts and @keeps_matches(check(texts, directory), directory)
}

// The two texts once it's been made.
pub fn Correction.mended(self) -> Both {
  claim result.get(@language) == @after
  claim result.get(@language.other()) == @texts.get(@language.other())

  var mended = @texts
  mended.set(@language, @after)
  mended
}

// Whether each fact that has its match in `findings` would still have one.
pub spec fn Correction.undoes_no_match(self, findings: [Finding], directory: Directory) -> Bool {
  every half: Language {
    growth = @mended().get(half).size - @texts.get(half).size
    are_kept(findings, check(@mended(), directory), half, growth)
  }
}

// A fact is kept if it has the same value, and ends as far from the start of its text or the end.
spec fn are_kept(before: [Finding], after: [Finding], half: Language, growth: Int) -> Bool {
  every finding in before {
    if finding.is_match() and finding.get(half) is some(fact) {
      any later in after {
        later.is_match()
          and later.get(half) is some(kept)
          and kept.value == fact.value
          and (kept.end == fact.end or kept.end == fact.end + growth)
      }
    }
  }
}

// Whether every fact that matches now would still match, with the same value. The "$2" in "$2 to $3
// million" wouldn't, if the other amount became "$4,000,000".
fn Correction.keeps_matches(self, findings: [Finding], directory: Directory) -> Bool {
  claim if result { @undoes_no_match(findings, directory) }

  after = check(@mended(), directory)
  growth = @after.size - @texts.get(@language).size
  keeps_half(findings, after, @language, @fact.start, growth)
    and keeps_half(findings, after, @language.other(), 0, 0)
}

// The facts that start past `changed_at` have moved by `growth`.
fn keeps_half(
  before: [Finding],
  after: [Finding],
  half: Language,
  changed_at: Size,
  growth: Int,
) -> Bool {
  proved require -Size.largest() <= growth <= Size.largest()
  claim if result { are_kept(before, after, half, growth) }

  // A fact is known by its end, since a date can gain or lose the weekday that it starts with.
  kept = Set.of(matched_facts(after, half).map(fact => (Int(fact.end), fact.value)))
  prove every end: Int {
    every value: Value {
      if kept.has((end, value)) {
        any later in after {
          later.is_match() and later.get(half) is some(it) and it.value == value and it.end == end
        }
      }
    }
  }

  matched_facts(before, half).all(fact => {
    kept.has((if fact.start > changed_at { fact.end + growth } else { fact.end }, fact.value))
  })
}

fn matched_facts(findings: [Finding], language: Language) -> List<Fact> {
  claim every fact in result {
    findings.any(it => it.is_match() and it.get(language) == fact)
  }

  claim every it in findings {
    if it.is_match() and it.get(language) is some(fact) { result.has(fact) }
  }

  findings.filter(finding => finding.is_match()).filter_map(finding => finding.get(language))
}

// Days in a list share their words, so rewriting one could leave a day or a year stranded, as in
// "March 4, 2027 to 5, 2027". A weekday is stranded if its day loses its year, and not if it comes
// to repeat.
fn strands_piece(before: [Fact], after: [Fact]) -> Bool {
  loses_year = after.count(lacks_year) > before.count(lacks_year)
  count_pieces(after, loses_year) > count_pieces(before, loses_year)
}

fn lacks_year(fact: Fact) -> Bool { fact.value is :date(date) and date.year is none }

fn count_pieces(facts: [Fact], counts_weekdays: Bool) -> Int {
  facts.count(fact => if fact.value is :weekday(_) {
    counts_weekdays
  } else {
    fact.value.kind() != :date
  })
}

// One period ends both "p.m." and its sentence.
fn replaced(text: Str, fact: Fact, words: Str) -> Text {
  proved require text.slice(fact.start, fact.end) == fact.words
  claim is_replacement(text, fact, words, result)

  rest = text[fact.end..]
  "{text[..fact.start]}{words}{if words.ends_with(".") { rest.trim_prefix(".") } else { rest }}"
}
