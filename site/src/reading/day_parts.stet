// The parts of a day, such as "du soir", which say which time an hour on the dial is.
import ../clock { Hour }
import ./passage { Passage, Place }

// A part runs from its first hour to its last, and may go past midnight.
pub table DayPart | first: Hour | last: Hour {
  before_noon     | 0           | 11
  morning         | 0           | 12
  afternoon       | 12          | 23
  evening         | 13          | 0
  tonight         | 16          | 3
  night           | 17          | 4
}

const afternoon_phrases = "in the afternoon|this afternoon|de l'apres-midi|de l'apres midi|"
  + "l'apres-midi|cet apres-midi|en apres-midi|dans l'apres-midi"

// "La nuit" isn't here, since it also follows the morning end of "de 22 h à 6 h".
table DayPart.phrases(self) -> Str {
  :before_noon => "du matin"
  :morning     => "in the morning|this morning|le matin|ce matin|en matinee"
  :afternoon   => afternoon_phrases
  :evening     => "in the evening|this evening|du soir|le soir|ce soir|en soiree"
  :tonight     => "tonight"
  :night       => "at night|de la nuit"
}

pub fn read_day_part(passage: Passage, at: Place) -> (DayPart, Int)? {
  claim if result is some((_, end)) { passage.holds(at, end) }

  for part in DayPart.all {
    if passage.after(at, part.phrases()) is some(end) { return (part, end) }
  }

  none
}

// The two wordings that put a part before its hour. Returns where the one that ends here starts.
pub fn read_leading_part(passage: Passage, at: Place) -> (DayPart, Place)? {
  for (part, words, length) in [
    (DayPart.evening, "ce soir a", 3),
    (:afternoon, "cet apres-midi a", 5),
  ] {
    if passage.after(at - length, words) == at { return (part, at - length) }
  }

  none
}

// The hours of the 24-hour clock that an hour could stand for in this part of the day.
pub fn DayPart.hours(self, written: Size) -> List<Hour> {
  var hours = List<Hour>()
  for hour in 0..24 {
    is_shown = if 1 <= written <= 12 { hour % 12 == written % 12 } else { hour == written }
    if is_shown and (hour - @first).floor_mod(24) <= (@last - @first).floor_mod(24) {
      hours.push(hour)
    }
  }

  hours
}
