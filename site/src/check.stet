// Checks the two halves of a pair against each other.
import ./fact { Fact, Value, must_match }
import ./language { Both, Language }
import ./matching { Finding, match_facts, mentions }
import ./reading/directory { Directory }
import ./reading/reader { read_facts }
import ./unit { Unit }

pub fn check(texts: Both, directory: Directory) -> List<Finding> {
  claim never panics
  claim terminates

  spec in_english = read_facts(texts.english, :english, directory)
  spec in_french = read_facts(texts.french, :french, directory)

  // Just the facts that were found are reported, each with one of its own readings.
  claim reports(result, :english, in_english) and reports(result, :french, in_french)

  // Each date, amount and percentage is reported as it was read, as often as it was.
  claim every value: Value {
    if value.kind() is :date | :amount | :percentage {
      result.count(it => it.english?.value == value) == mentions(in_english, value)
        and result.count(it => it.french?.value == value) == mentions(in_french, value)
    }
  }

  // If there's no conflict, the two texts give the same dates, amounts and percentages.
  claim every value: Value {
    if value.kind() is :date | :amount | :percentage and not result.any(is_conflict) {
      mentions(in_english, value) == mentions(in_french, value)
    }
  }

  // And a time that can be nothing else in one text is a reading of some fact in the other.
  claim if not result.any(is_conflict) {
    has_times_of(in_french, in_english) and has_times_of(in_english, in_french)
  }

  // A value is never pointed out in both halves, unless it's unclear.
  claim every first in result {
    every second in result {
      if first.english?.value is some(value) and second.french?.value == value {
        first.is_match() or second.is_match() or value is :unclear(_, _)
      }
    }
  }

  var english = read_facts(texts.english, :english, directory)
  var french = read_facts(texts.french, :french, directory)
  choose_starts(edit english, french)
  french = choose_readings(french, english)
  choose_ages(edit english, edit french)
  match_facts(english, french)
}

spec fn reports(findings: [Finding], language: Language, facts: [Fact]) -> Bool {
  (every finding in findings {
    if finding.get(language) is some(fact) { facts.any(found => fact.is_reading_of(found)) }
  })
    and every found in facts {
      findings.any(it => it.get(language) is some(fact) and fact.is_reading_of(found))
    }
}

spec fn has_times_of(facts: [Fact], others: [Fact]) -> Bool {
  every other in others {
    if other.value is :time(_) and other.other_reading is none {
      facts.any(fact => fact.value == other.value or fact.other_reading == other.value)
    }
  }
}

// Each fact is in its place with one of its own readings, so no date, amount or percentage differs.
spec fn are_readings_of(chosen: [Fact], facts: [Fact]) -> Bool {
  chosen.size == facts.size
    and (every at, fact in chosen { fact.is_reading_of(facts[at]) })
    and every value: Value {
      if value.kind() is :date | :amount | :percentage {
        mentions(chosen, value) == mentions(facts, value)
      }
    }
}

// The 1 in "1 – 4 p.m." is a time if the French has that time to spare. In the fact's own place
// that settles it, and elsewhere it mustn't cost the number its match.
fn choose_starts(edit english: List<Fact>, french: [Fact]) {
  claim are_readings_of(english, old english)

  if not english.any(fact => fact.other_reading is some(:time(_))) { return }
  offered = french.map(fact => {
    may_change = fact.other_reading is some(:time(_)) and is_spare(fact, french, english)
    if may_change { fact.other_reading } else { fact.value }
  })

  for is_own_place in [true, false] {
    invariant are_readings_of(english, old english)

    for at in 0..english.size {
      invariant are_readings_of(english, old english)

      time = english[at].other_reading else continue
      if time is not :time(_) { continue }
      is_likely = if is_own_place {
        at < offered.size and offered[at] == time
      } else {
        is_spare(english[at], english, french)
      }

      if is_likely and mentions(english, time) < offered.count(it => it == time) {
        swap_readings(edit english[at])
      }
    }
  }
}

// "Jusqu'à 4 heures" is a time or a length of time, according to which of them the English gives.
fn choose_readings(take french: List<Fact>, english: [Fact]) -> List<Fact> {
  claim are_readings_of(result, old french)

  for at in 0..french.size {
    other = french[at].other_reading else continue
    if is_spare(french[at], french, english)
        and mentions(french, other) < mentions(english, other) {
      swap_readings(edit french[at])
    }
  }

  french
}

// "Over 20" and "20 ans" are read as ages only together, and only if that costs no match.
fn choose_ages(edit english: List<Fact>, edit french: List<Fact>) {
  claim are_readings_of(english, old english) and are_readings_of(french, old french)

  // A fact's own place is tried first, so that a right age isn't blamed for a wrong length of time.
  for at in 0..min(english.size, french.size) {
    invariant are_readings_of(english, old english) and are_readings_of(french, old french)

    if english[at].other_reading is some(:age(_))
        and english[at].other_reading == french[at].other_reading
        and (is_spare(english[at], english, french) or is_spare(french[at], french, english)) {
      swap_readings(edit english[at])
      swap_readings(edit french[at])
    }
  }

  // Ages that differ aren't paired once each has a counterpart of its own sort, as in "over 20
  // people, 5 years" and "plus de 30 personnes, 6 ans".
  var unpaired = max(
    count_in(english, :bare) - count_in(french, :bare),
    count_in(french, :years) - count_in(english, :years),
  )

  for (left, right) in possible_ages(english, french) {
    invariant are_readings_of(english, old english) and are_readings_of(french, old french)

    if english[left].value is :age(_) or french[right].value is :age(_) { continue }
    if english[left].other_reading != french[right].other_reading and unpaired <= 0 { break }
    if is_spare(english[left], english, french) and is_spare(french[right], french, english) {
      swap_readings(edit english[left])
      swap_readings(edit french[right])
      unpaired -= 1
    }
  }
}

fn swap_readings(edit fact: Fact) {
  proved require fact.other_reading is not none

  other = fact.other_reading else never
  fact = Fact { ..fact, value: other, other_reading: fact.value }
}

// The places of each two facts that could be paired as ages. Equal ages come first, and then those
// that are nearest to the same place.
fn possible_ages(english: [Fact], french: [Fact]) -> List<(Int, Int)> {
  claim every (left, right) in result {
    has_two_readings(english, left) and has_two_readings(french, right)
  }

  spare_french = spare_ages(french, english)
  spare_ages(english, french)
    .flat_map(left => spare_french.map(right => (left, right)))
    .sorted_by(((left, right)) => {
      (english[left].other_reading != french[right].other_reading, (left - right).abs())
    })
}

fn spare_ages(facts: [Fact], others: [Fact]) -> List<Int> {
  claim every at in result { has_two_readings(facts, at) }

  var places = List<Int>()
  for at, fact in facts {
    if fact.other_reading is some(:age(_)) and is_spare(fact, facts, others) { places.push(at) }
  }

  places
}

spec fn has_two_readings(facts: [Fact], at: Int) -> Bool {
  0 <= at < facts.size and facts[at].other_reading is not none
}

// Whether the other half gives this value less often, so that some mention of it has no match.
fn is_spare(fact: Fact, facts: [Fact], others: [Fact]) -> Bool {
  mentions(facts, fact.value) > mentions(others, fact.value)
}

fn count_in(facts: [Fact], unit: Unit) -> Int {
  facts.count(fact => fact.value is :quantity(quantity) and quantity.unit == unit)
}

// Whether this is a difference that no reviewer may accept.
pub fn is_conflict(finding: Finding) -> Bool {
  not finding.is_match() and must_match(finding.kind())
}
