// Reads the pieces that a date is made of.
import text_search
import ../calendar { Day, Month, Year }
import ./passage { Passage, Place }
import ./quantities { read_lone_quantity }
import ./times { read_time }

// Each reader returns what it found, and where that ends.
pub fn read_month(passage: Passage, at: Place) -> (Month, Int)? {
  claim if result is some((_, end)) { passage.holds(at, end) }

  read_full_month(passage, at) else read_short_month(passage, at)
}

pub fn read_full_month(passage: Passage, at: Place) -> (Month, Int)? {
  if not passage.has(at, :word) or passage.typed(at, at + 1) == "may" { return none }
  names = if passage.language == :english { plain_english_months } else { plain_french_months }
  (Month.all[try names.find_where(name => name == passage.plain(at))], at + 1)
}

const plain_english_months = Month.all.map(month => text_search.fold(month.english))
const plain_french_months = Month.all.map(month => text_search.fold(month.french))

fn read_short_month(passage: Passage, at: Place) -> (Month, Int)? {
  month = try Month.all.first_where(month => {
    passage.starts(
      at,
      if passage.language == :english { month.short_english } else { month.short_french },
    )
  })

  (month, if passage.has(at + 2, :digits) { passage.skip(at + 1, ".") } else { at + 1 })
}

pub fn read_day(passage: Passage, at: Place) -> (Day, Int)? {
  claim if result is some((_, end)) { passage.holds(at, end) }

  if passage.language == :french and passage.starts(at, "premier") { return (1, at + 1) }

  // This is how English says "le premier jour de mars".
  if passage.starts(at, "first day of")
      and not passage.follows(at, "twenty|thirty|twenty-|thirty-") {
    return (1, at + 1)
  }

  day = try passage.number(at, 1, 2)
  is_ordinal = passage.is_joined(at + 1) and passage.starts(at + 1, "st|nd|rd|th|er|e|eme|ieme")
  (day, if is_ordinal { at + 2 } else { at + 1 })
}

// Reads a year, and the comma that may come before it.
pub fn read_year(passage: Passage, at: Place) -> (Year, Int)? {
  claim if result is some((_, end)) { passage.holds(at, end) }

  start = passage.skip(at, ",")
  year = try passage.number(start, 4, 4)
  if year >= 1700 and year < 2300 and stands_alone(passage, start) {
    (year, start + 1)
  } else {
    none
  }
}

// Whether a number isn't the start of something else, as it is in "2000 $" and "5 p.m.".
pub fn stands_alone(passage: Passage, at: Place) -> Bool {
  found = read_lone_quantity(passage, at) else return false
  found.value.kind() == :number and found.to == at + 1 and read_time(passage, at) is none
}
