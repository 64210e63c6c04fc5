// Pairs the facts of an English text with those of a French one.
import ./fact { Fact, Kind, Value }
import ./language { Both, Language }

// A fact from each text, or one that has no counterpart.
pub type Finding { pub readonly english: Fact?, pub readonly french: Fact? }
  claim @english is not none or @french is not none
  claim if @english is some(english) and @french is some(french) {
    english.value.kind() == french.value.kind()
  }

pub fn Finding.get(self, language: Language) -> Fact? {
  if language == :english { @english } else { @french }
}

pub fn Finding.words(self) -> Both {
  Both { english: @english?.words else "", french: @french?.words else "" }
}

pub fn Finding.is_match(self) -> Bool {
  // Different values never match, and nor does anything that's unclear.
  claim result
    == (@english?.value is some(value) and @french?.value == value and value is not :unclear(_, _))

  @english is some(english) and @french is some(french) and agree(english, french)
}

pub fn Finding.kind(self) -> Kind { (@english else @french else never).value.kind() }

pub fn mentions(facts: [Fact], value: Value) -> Int { facts.count(fact => fact.value == value) }

fn agree(english: Fact, french: Fact) -> Bool {
  english.value == french.value and english.value is not :unclear(_, _)
}

// Each mention needs its own match, so "$5, $5, $9" doesn't match "5 $, 9 $, 9 $".
pub fn match_facts(english: [Fact], french: [Fact]) -> List<Finding> {
  // The findings hold the facts that were given, and no others.
  claim every finding in result {
    (if finding.english is some(fact) { english.has(fact) })
      and if finding.french is some(fact) { french.has(fact) }
  }

  claim every fact in english { result.any(it => it.english == fact) }
  claim every fact in french { result.any(it => it.french == fact) }

  // Every mention of a value is reported, and just once.
  claim every value: Value {
    result.count(it => it.english?.value == value) == mentions(english, value)
  }

  claim every value: Value {
    result.count(it => it.french?.value == value) == mentions(french, value)
  }

  // A value that both texts give always matches, so it's never left over on both sides.
  claim every first in result {
    every second in result {
      if first.english is some(left) and second.french is some(right) and agree(left, right) {
        first.is_match() or second.is_match()
      }
    }
  }

  // If nothing of some kind is pointed out, then both texts give the same values of that kind.
  claim every value: Value {
    if result.all(it => it.is_match() or it.kind() != value.kind()) {
      mentions(english, value) == mentions(french, value)
    }
  }

  var findings = english.map(fact => Finding { english: fact, french: none })
  out_of_place = seat(edit findings, french, :same_value_and_place)
  unmatched = seat(edit findings, out_of_place, :same_value)
  prove every finding in findings { finding.french is none or finding.is_match() }
  prove every fact in french { unmatched.has(fact) or findings.any(it => it.french == fact) }
  alone = seat(edit findings, unmatched, :same_kind)
  prove every fact in french { alone.has(fact) or findings.any(it => it.french == fact) }
  french_only = alone.map(fact => Finding { english: none, french: fact })
  prove every value: Value {
    french_only.count(it => it.french?.value == value) == mentions(alone, value)
  }

  findings += french_only
  prove every value: Value {
    if findings.all(it => it.is_match() or it.kind() != value.kind()) {
      findings.count(it => it.english?.value == value)
        == findings.count(it => it.french?.value == value)
    }
  }

  findings
}

// A fact's own place is tried first, so that of two equal fees, the wrong one gets the blame.
type Round = same_value_and_place | same_value | same_kind

// Puts each French fact beside the first free English one that suits it, and returns the rest.
fn seat(edit findings: List<Finding>, waiting: [Fact], round: Round) -> List<Fact> {
  claim is_seating(old findings, findings, waiting, result, round)

  var rest = List<Fact>()
  for place, fact in waiting {
    invariant is_seating(old findings, findings, waiting[..place], rest, round)

    if find_seat(findings, fact, place, round) is some(at) {
      findings[at].french = fact
    } else {
      rest.push(fact)
    }
  }

  rest
}

// Each fact that was waiting has taken a free seat or is in `rest`, and nothing else has changed.
spec fn is_seating(
  before: [Finding],
  after: [Finding],
  waiting: [Fact],
  rest: [Fact],
  round: Round,
) -> Bool {
  after.map(it => it.english) == before.map(it => it.english)
    and (every value: Value {
      after.count(it => it.french?.value == value) + mentions(rest, value)
        == before.count(it => it.french?.value == value) + mentions(waiting, value)
    })
    and (every fact in waiting { rest.has(fact) or after.any(it => it.french == fact) })
    and (every at, finding in after {
      is_newly_seated =
        before[at].french is none and finding.french is some(fact) and waiting.has(fact)
      finding == before[at] or is_newly_seated and (round == :same_kind or finding.is_match())
    })
    and every fact in rest {
      waiting.has(fact) and (round != :same_value or not after.any(it => it.awaits(fact)))
    }
}

fn find_seat(findings: [Finding], fact: Fact, place: Size, round: Round) -> Size? {
  match round {
    :same_value_and_place => if (try findings.get(place)).awaits(fact) { place } else { none }
    :same_value => findings.find_where(finding => finding.awaits(fact))
    :same_kind => findings.find_where(
      finding => finding.french is none and finding.english?.value.kind() == fact.value.kind()
    )
  }
}

fn Finding.awaits(self, fact: Fact) -> Bool {
  @french is none and @english is some(english) and agree(english, fact)
}
