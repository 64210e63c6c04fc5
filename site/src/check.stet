// Checks the two halves of a pair against each other.
import ./fact { Fact, Kind }
import ./language { Both }
import ./matching { Finding, match_facts, mentions }
import ./reading/directory { Directory }
import ./reading/reader { read_facts }

pub fn check(texts: Both, directory: Directory) -> List<Finding> {
  english = read_facts(texts.english, :english, directory)
  french = read_facts(texts.french, :french, directory)
  match_facts(english, choose_readings(french, english))
}

// "Jusqu'à 4 heures" is a time or a length of time, according to which of them the English gives.
fn choose_readings(take french: List<Fact>, english: [Fact]) -> List<Fact> {
  for at in 0..french.size {
    other = french[at].other_reading else continue
    if mentions(french, french[at].value) > mentions(english, french[at].value)
        and mentions(french, other) < mentions(english, other) {
      french[at].value = other
    }
  }

  french
}

// Other facts can have a good reason to differ, as when each language has its own phone line.
pub fn must_match(kind: Kind) -> Bool { kind is :date | :time | :amount | :percentage }

// Whether this is a difference that no reviewer may accept.
pub fn is_conflict(finding: Finding) -> Bool {
  not finding.is_match() and must_match(finding.kind())
}
