// Checks the two halves of a pair against each other.
import ./fact { Fact, Kind }
import ./language { Both }
import ./matching { Finding, match_facts, mentions }
import ./reading/directory { Directory }
import ./reading/reader { read_facts }
import ./unit { Unit }

pub fn check(texts: Both, directory: Directory) -> List<Finding> {
  var english = read_facts(texts.english, :english, directory)
  var french = choose_readings(read_facts(texts.french, :french, directory), english)
  choose_ages(edit english, edit french)
  match_facts(english, french)
}

// "Jusqu'à 4 heures" is a time or a length of time, according to which of them the English gives.
fn choose_readings(take french: List<Fact>, english: [Fact]) -> List<Fact> {
  for at in 0..french.size {
    other = french[at].other_reading else continue
    if is_spare(french[at], french, english)
        and mentions(french, other) < mentions(english, other) {
      swap_readings(edit french[at])
    }
  }

  french
}

// "Over 20" and "20 ans" are read as ages only together, and only if that costs no match.
fn choose_ages(edit english: List<Fact>, edit french: List<Fact>) {
  // A fact's own place is tried first, so that a right age isn't blamed for a wrong length of time.
  for at in 0..min(english.size, french.size) {
    if english[at].other_reading is some(:age(_))
        and english[at].other_reading == french[at].other_reading
        and (is_spare(english[at], english, french) or is_spare(french[at], french, english)) {
      swap_readings(edit english[at])
      swap_readings(edit french[at])
    }
  }

  // Ages that differ aren't paired once each has a counterpart of its own sort, as in "over 20
  // people, 5 years" and "plus de 30 personnes, 6 ans".
  var unpaired = max(
    count_in(english, :bare) - count_in(french, :bare),
    count_in(french, :years) - count_in(english, :years),
  )

  for (left, right) in possible_ages(english, french) {
    if english[left].value is :age(_) or french[right].value is :age(_) { continue }
    if english[left].other_reading != french[right].other_reading and unpaired <= 0 { break }
    if is_spare(english[left], english, french) and is_spare(french[right], french, english) {
      swap_readings(edit english[left])
      swap_readings(edit french[right])
      unpaired -= 1
    }
  }
}

fn swap_readings(edit fact: Fact) {
  other = fact.other_reading else panic("it has two readings")
  fact.other_reading = replace(edit fact.value, other)
}

// The places of each two facts that could be paired as ages. Equal ages come first, and then those
// that are nearest to the same place.
fn possible_ages(english: [Fact], french: [Fact]) -> List<(Int, Int)> {
  spare_french = spare_ages(french, english)
  spare_ages(english, french)
    .flat_map(left => spare_french.map(right => (left, right)))
    .sorted_by(((left, right)) => {
      (english[left].other_reading != french[right].other_reading, (left - right).abs())
    })
}

fn spare_ages(facts: [Fact], others: [Fact]) -> List<Int> {
  var places = List<Int>()
  for at, fact in facts {
    if fact.other_reading is some(:age(_)) and is_spare(fact, facts, others) { places.push(at) }
  }

  places
}

// Whether the other half gives this value less often, so that some mention of it has no match.
fn is_spare(fact: Fact, facts: [Fact], others: [Fact]) -> Bool {
  mentions(facts, fact.value) > mentions(others, fact.value)
}

fn count_in(facts: [Fact], unit: Unit) -> Int {
  facts.count(fact => fact.value is :quantity(quantity) and quantity.unit == unit)
}

// Other facts can have a good reason to differ, as when each language has its own phone line.
pub fn must_match(kind: Kind) -> Bool { kind is :date | :time | :amount | :percentage }

// Whether this is a difference that no reviewer may accept.
pub fn is_conflict(finding: Finding) -> Bool {
  not finding.is_match() and must_match(finding.kind())
}
