// English gives an age as a plain number, as in "under 12", and French gives it in years.
import ../fact { Quantity, Value }
import ./found { Found }
import ./passage { Passage }
import ./ranges { range_end_start }

const leads = "age|ages|age:|ages:|aged|age of|under|over|under-|over-"

// Gives whatever may be an age that other reading. `found` is all that the passage states.
pub fn note_ages(passage: Passage, edit found: List<Found>) {
  claim found.size == old found.size
  claim every at, it in found {
    it == Found { ..old found[at], other_reading: it.other_reading }
  }

  for at in 0..found.size {
    :quantity(Quantity { size, unit, is_negative: false }) = found[at].value else continue
    may_be_age = match passage.language {
      :english => unit == :bare and is_age(passage, found, at)
      :french => unit == :years
    }

    if may_be_age { found[at].other_reading = Value.age(size) }
  }
}

// If either end of a range is marked as an age, then both are.
fn is_age(passage: Passage, found: [Found], at: Int) -> Bool {
  proved require 0 <= at < found.size

  number = found[at]
  is_marked(passage, number)
    or (found.get(at - 1) is some(first)
      and is_range(passage, first, number)
      and is_marked(passage, first))
    or (found.get(at + 1) is some(last)
      and is_range(passage, number, last)
      and is_marked(passage, last))
}

fn is_marked(passage: Passage, number: Found) -> Bool {
  passage.follows(number.from, leads)
    or passage.plain(number.to) == "+"
    or (passage.after_compound(number.to, "and|or") is some(next)
      and passage.after_compound(next, "older|younger|over|under|up") is not none)
}

// One end may have a unit of its own, as in "ages 6 months to 5".
fn is_range(passage: Passage, first: Found, last: Found) -> Bool {
  (:quantity(low), :quantity(high)) = (first.value, last.value) else return false
  if low.unit.kind is not :number | :duration or high.unit.kind is not :number | :duration {
    return false
  }

  // The loose dash in "under 15 - 12 spots" joins no range.
  links = if low.size.is_less(high.size) { "through|-" } else { "through" }
  next = range_end_start(passage, first.from, first.to)
    else passage.after(first.to, links)
    else return false
  passage.skip(next, leads) == last.from
}
