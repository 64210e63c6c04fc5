// Reads weekdays. A short one counts only with another, as in "Mon–Fri", since many are words.
import ../calendar { Weekday }
import ./date_parts { read_month }
import ./dates { after_link }
import ./passage { Passage, Place }

// Returns the weekday, and where it ends.
pub fn read_weekday(passage: Passage, at: Place) -> (Weekday, Int)? {
  claim if result is some((_, end)) { passage.holds(at, end) }

  if full_weekday(passage, at) is some(weekday) { return (weekday, at + 1) }
  weekday = try short_weekday(passage, at)
  if not has_short_partner(passage, at) { return none }
  (
    weekday,
    if has_period(passage, at) and not may_end_sentence(passage, at) { at + 2 } else { at + 1 },
  )
}

// Whether the weekday here is a later one of a range or a list.
pub fn follows_weekday(passage: Passage, at: Place) -> Bool {
  previous_in_list(passage, at) is some(earlier) and read_weekday(passage, earlier) is not none
}

fn full_weekday(passage: Passage, at: Place) -> Weekday? {
  claim if result is not none { passage.holds(at, at + 1) }

  if not passage.has(at, :word) { return none }
  word = passage.plain(at).trim_suffix("s")
  Weekday.all.first_where(day => word.equals_no_case_ascii(day.written(passage.language)))
}

fn short_weekday(passage: Passage, at: Place) -> Weekday? {
  claim if result is not none { passage.holds(at, at + 1) }

  if not passage.has(at, :word) { return none }
  weekday = try Weekday.all.first_where(day => {
    passage.starts(
      at,
      if passage.language == :english { day.short_english } else { day.short_french },
    )
  })

  // "In the sun, Sat. June 5" has no list.
  is_noun = match passage.typed(at, at + 1) {
    "sun" => passage.follows(at, "the")
    "mer" => passage.follows(at, "la|en")
    else => false
  }

  if is_noun { none } else { weekday }
}

// Full weekdays may come between two short ones, and a week has room for five.
fn has_short_partner(passage: Passage, at: Place) -> Bool {
  for is_forward in [true, false] {
    var other = at
    for _ in 0..=5 {
      other = (if is_forward {
        next_in_list(passage, other)
      } else {
        previous_in_list(passage, other)
      }) else break

      if short_weekday(passage, other) is not none { return true }
    }
  }

  false
}

fn may_be_weekday(passage: Passage, at: Place) -> Bool {
  (full_weekday(passage, at) else short_weekday(passage, at)) is not none
}

fn next_in_list(passage: Passage, at: Place) -> Place? {
  if not may_be_weekday(passage, at) { return none }
  end = if has_period(passage, at) { at + 2 } else { at + 1 }
  link_end = passage.skip(after_link(passage, end) else end, "&|/|thru|till|a|jusqu'a")
  next = passage.skip(link_end, "on|le|les|every|each|chaque")
  if may_be_weekday(passage, next) { next } else { none }
}

// The longest way to join two is "., jusqu'au le".
fn previous_in_list(passage: Passage, at: Place) -> Place? {
  for earlier in max(at - 7, 0)..at {
    if next_in_list(passage, earlier) == at { return earlier }
  }

  none
}

// Whether a short weekday is here, with a period after it.
fn has_period(passage: Passage, at: Place) -> Bool {
  passage.plain(at + 1) == "."
    and passage.is_joined(at + 1)
    and short_weekday(passage, at) is not none
}

// The last period in "Mon–Fri. June 5 is a holiday" or "Mon.–Fri. Call us" is a full stop, which
// parts the weekday from a date, and which a correction has to leave.
fn may_end_sentence(passage: Passage, at: Place) -> Bool {
  next = at + 2
  if next_in_list(passage, at) is not none or passage.plain(next) == "," { return false }
  passage.plain(next) is "" | "\n"
    or (passage.is_capitalized(next) and read_month(passage, next) is none)
    or (previous_in_list(passage, at) is some(earlier) and not has_period(passage, earlier))
}
