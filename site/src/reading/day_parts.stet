// The halves and parts of a day, such as "p.m." and "du soir", which say which time an hour on the
// dial is.
import ../clock { Half, Hour }
import ./passage { Passage, Place }

pub const am_spellings = "a.m.|a.m|am"
pub const pm_spellings = "{dotted_pm}.|{dotted_pm}|pm"
const dotted_pm = "p.m"

pub fn read_half(passage: Passage, at: Place) -> (Half, Int)? {
  claim if result is some((_, end)) { passage.holds(at, end) }

  if passage.after(at, am_spellings) is some(end) { return (:am, end) }
  end = try passage.after(at, pm_spellings)

  // PM2.5 and PM10 are kinds of dust.
  is_dust =
    passage.typed(at, end) == "PM" and passage.is_joined(end) and passage.starts(end, "2.5|2,5|10")
  if is_dust { none } else { (:pm, end) }
}

// "P.m." is a token longer than `follows` looks back, so its last is stepped over, whatever it is.
pub fn follows_pm(passage: Passage, at: Size) -> Bool {
  passage.follows(at, pm_spellings) or passage.follows(at - 1, dotted_pm)
}

// A part runs from its first hour to its last, and may go past midnight.
pub table DayPart | first: Hour | last: Hour {
  before_noon     | 0           | 11
  morning         | 0           | 12
  afternoon       | 12          | 23
  evening         | 13          | 0
  tonight         | 16          | 3
  night           | 17          | 4
}

const afternoon_phrases = "in the afternoon|this afternoon|de l'apres-midi|de l'apres midi|"
  + "l'apres-midi|cet apres-midi|en apres-midi|dans l'apres-midi"

// "La nuit" isn't here, since it also follows the morning end of "de 22 h à 6 h".
table DayPart.phrases(self) -> Str {
  :before_noon => "du matin"
  :morning     => "in the morning|this morning|le matin|ce matin|en matinee"
  :afternoon   => afternoon_phrases
  :evening     => "in the evening|this evening|du soir|le soir|ce soir|en soiree"
  :tonight     => "tonight"
  :night       => "at night|de la nuit"
}

pub fn read_day_part(passage: Passage, at: Place) -> (DayPart, Int)? {
  claim if result is some((_, end)) { passage.holds(at, end) }

  for part in DayPart.all {
    if passage.after(at, part.phrases()) is some(end) { return (part, end) }
  }

  none
}

// The two wordings that put a part before its hour. Returns where the one that ends here starts.
pub fn read_leading_part(passage: Passage, at: Place) -> (DayPart, Place)? {
  for (part, words, length) in [
    (DayPart.evening, "ce soir a", 3),
    (:afternoon, "cet apres-midi a", 5),
  ] {
    if passage.after(at - length, words) == at { return (part, at - length) }
  }

  none
}

// The hours of the 24-hour clock that an hour could stand for in this part of the day.
pub fn DayPart.hours(self, written: Size) -> List<Hour> {
  var hours = List<Hour>()
  for hour in 0..24 {
    is_shown = if 1 <= written <= 12 { hour % 12 == written % 12 } else { hour == written }
    if is_shown and (hour - @first).floor_mod(24) <= (@last - @first).floor_mod(24) {
      hours.push(hour)
    }
  }

  hours
}
