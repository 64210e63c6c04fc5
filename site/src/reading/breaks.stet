// Tells a line break that only wraps a sentence, as in text from a PDF, from one that parts two
// rows.
import ./counts { read_digits }
import ./dates { full_dates, may_break_date }
import ./passage { Passage, Place }

// The passage with a space for each break that only wraps it. Its text stays as it was typed.
pub fn unwrapped(take passage: Passage) -> Passage {
  claim result.text == old passage.text

  var wraps = List<Int>(), doubtful = List<Int>()
  for at in 0..passage.size() {
    if not passage.is_single_break(at) { continue }
    if goes_on(passage, at + 1) {
      wraps.push(at)
    } else if may_break_date(passage, at) {
      doubtful.push(at)
    }
  }

  if not doubtful.is_empty() {
    // After a wide gap, a list of days can start as it can on a new line.
    dates = full_dates(passage.without_breaks(wraps + doubtful, is_wide: true))
    wraps += doubtful.filter(at => {
      (start, _) = passage.span(at, at + 1)
      dates.any(((from, to)) => from < start < to)
    })
  }

  if wraps.is_empty() { passage } else { passage.without_breaks(wraps) }
}

// Whether a line starts with a small letter, or with a sign that has no digits of its own.
fn goes_on(passage: Passage, at: Place) -> Bool {
  if passage.plain(at) is not "$" | "%" { return passage.starts_small(at) }
  read_digits(passage, if passage.is_joint(at + 1, "-") { at + 2 } else { at + 1 }) is none
}
