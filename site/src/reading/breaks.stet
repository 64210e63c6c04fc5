// Tells a line break that only wraps a sentence, as in text from a PDF, from one that parts two
// rows.
import ./counts { read_digits }
import ./dates { read_in_digits, read_mentions }
import ./passage { Passage, Place }
import ./quantities { read_quantity }

// The passage with a space for each break that only wraps it. Its text stays as it was typed.
pub fn unwrapped(take passage: Passage) -> Passage {
  claim result.text == old passage.text

  var wraps = List<Int>(), doubtful = List<Int>()
  for at in 0..passage.size() {
    if not passage.is_single_break(at) { continue }
    if goes_on(passage, at + 1) {
      wraps.push(at)
    } else if may_break_date(passage, at) {
      doubtful.push(at)
    }
  }

  if not doubtful.is_empty() {
    // After a wide gap, a list of days can start as it can on a new line.
    dates = full_dates(passage.without_breaks(wraps + doubtful, is_wide: true))
    wraps += doubtful.filter(at => {
      (start, _) = passage.span(at, at + 1)
      dates.any(((from, to)) => from < start < to)
    })
  }

  if wraps.is_empty() { passage } else { passage.without_breaks(wraps) }
}

// Whether a line starts with a small letter, or with a sign that has no digits of its own.
fn goes_on(passage: Passage, at: Place) -> Bool {
  if passage.plain(at) is not "$" | "%" { return passage.starts_small(at) }
  read_digits(passage, if passage.is_joint(at + 1, "-") { at + 2 } else { at + 1 }) is none
}

// Whether the line break here could be inside a date. A year ends one, a dash starts an item of a
// list, and a number that's part of another value is no day or year, as in "$10-20", "16 h 30" and
// "2026-27".
fn may_break_date(passage: Passage, at: Size) -> Bool {
  proved require passage.holds(at, at + 1)

  ends_value = passage.has(at - 1, :digits)
    and (read_quantity(passage, at - 1)?.value.kind() == :amount
      or passage.follows(at - 1, "h|heure|heures"))
  starts_value = read_in_digits(passage, at + 1) is not none
    or (passage.number(at + 1, 4, 4) is not none
      and passage.is_joint(at + 2, "-")
      and passage.number(at + 3, 2, 4) is not none)
  passage.number(at - 1, 4, 4) is none
    and passage.plain(at + 1) != "-"
    and not (ends_value or starts_value)
}

// The bytes that each date with a day, a month and a year runs over, or each list that shares them.
fn full_dates(passage: Passage) -> List<(Size, Size)> {
  var spans = List<(Size, Size)>(), at = 0
  while at < passage.size() {
    invariant 0 <= at <= passage.size()
    decreases passage.size() - at

    mentions = read_mentions(passage, at)
    dated = mentions.filter(mention => mention.year is not none)
    (some(first), some(last)) = (dated.first(), dated.last()) else {
      // The 6 of "March 6" may yet be the day of "6 April 2027".
      at = (mentions.last()?.date_from else at) + 1
      continue
    }

    // A weekday that doesn't fit may end a row of its own, unless a comma follows it.
    has_weekday = first.weekday == first.date().weekday() or passage.follows(first.date_from, ",")
    from = if has_weekday { first.from } else { first.date_from }
    spans.push((passage.span(from, first.to).0, passage.span(last.from, last.to).1))
    at = last.to
  }

  spans
}
