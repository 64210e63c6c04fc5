// Reads one time by its own words, such as "4:30 p.m.", "midi" and "8 h et demie du soir".
import ../clock { Time }
import ../fact { Value }
import ./day_parts { read_day_part, read_half, read_leading_part }
import ./faces { Face, read_face, read_french_minutes }
import ./found { Found }
import ./french_hours { is_appointment, is_length, read_french_hour }
import ./passage { Passage, Place }

// Reads a time without looking at any range, list or timetable that it's in.
pub fn read_lone_time(passage: Passage, at: Place) -> Found? {
  claim if result is some(found) { found.starts_at(passage, at) }

  if read_noon_or_midnight(passage, at) is some(found) { return found }

  face = try read_face(passage, at)
  if face.marker is :h | :heures and is_length(passage, face) { return none }
  if read_half(passage, face.to) is some((half, to)) {
    return Found { value: face.in_half(half), from: at, to }
  }

  // There's no time in "Route 10 in the morning", or in "drops to 50 at night".
  is_hour = face.marker != :nothing
    or (face.hour <= 12 and passage.follows(at, "at|by|until|before|after|to|past"))
  if is_hour and read_part_of_day(passage, face) is some(found) { return found }

  is_bare_english_hour = passage.language == :english and face.minute is none
  value: Value = match face.marker {
    :nothing | :point => return none
    :h | :heures if is_bare_english_hour => return none
    :h | :heures => return read_french_hour(passage, face, with_leading_part(passage, face))
    :o_clock => :unclear(:time, :no_half)
    :colon if passage.language == :english and lacks_half(passage, face) =>
      :unclear(:time, :no_half)
    :colon => with_leading_part(passage, face)
  }

  Found { value, from: at, to: face.to }
}

// "7:30" and "10:30" could be morning or evening, but "07:30" and "19:30" are on the 24-hour clock.
fn lacks_half(passage: Passage, face: Face) -> Bool {
  face.hour <= 12 and not passage.plain(face.from).starts_with("0")
}

fn read_noon_or_midnight(passage: Passage, at: Place) -> Found? {
  claim if result is some(found) { found.starts_at(passage, at) }

  if passage.follows(at, "apres-|avant-") { return none }
  word = passage.skip(at, "12|12:00|twelve")
  if word > at and passage.is_apart(word) { return none }
  end = try passage.after(word, "noon|midday|midi|midnight|minuit")
  hour = if passage.starts(word, "midnight|minuit") { 0 } else { 12 }
  (minute, to) = read_french_minutes(passage, end) else (0, end)
  face = Face { hour, minute, marker: :nothing, from: at, to }

  Found { value: face.on_24_hour_clock(), from: at, to }
}

// Reads the French words that add minutes to the hour before them, or take some away.
pub fn read_quarters(passage: Passage, at: Place) -> (Int, Int)? {
  claim if result is some((_, end)) { passage.holds(at, end) }

  for (words, minutes) in [("et demi|et demie", 30), ("et quart", 15), ("moins le quart", -15)] {
    if passage.after(at, words) is some(end) { return (minutes, end) }
  }

  none
}

pub fn shifted(found: Found, minutes: Int) -> Found? {
  match found.value {
    :time(time) => Found { ..found, value: :time(time.plus(minutes)), other_reading: none }
    :unclear(_, _) => found
    else => none
  }
}

// Reads an hour with the part of the day that follows it, as in "8 h et demie du soir".
pub fn read_part_of_day(passage: Passage, face: Face) -> Found? {
  claim if result is some(found) { found.from == face.from and passage.holds(face.to, found.to) }

  (minutes, start) = read_quarters(passage, face.to) else (0, face.to)
  (part, to) = try read_day_part(passage, start)
  found = Found { value: face.in_part(part, passage.language), from: face.from, to }
  if minutes != 0 { return shifted(found, minutes) }

  // "Fermé 2 heures en matinée" is a length of time, as "2 heures du matin" never is.
  may_be_length = face.marker is :h | :heures
    and face.minute is none
    and not passage.starts(start, "du|de")
    and not is_appointment(passage, face)
  if may_be_length { Found { ..found, other_reading: face.as_duration() } } else { found }
}

// Reads an hour that has no part of the day after it. That's on the 24-hour clock, unless one comes
// before it, as in "ce soir à 7 h".
pub fn with_leading_part(passage: Passage, face: Face) -> Value {
  (part, start) = read_leading_part(passage, face.from) else return face.on_24_hour_clock()
  value = face.in_part(part, :french)
  is_next_day = names_next_day(passage, face)
    or (value is :time(end)
      and time_before(passage, start) is some(first)
      and is_overnight(first, end))
  if is_next_day or face.hour >= 24 { face.on_24_hour_clock() } else { value }
}

// Whether the hour goes on as in "de ce soir à 7 h demain" or "à 7 h lundi matin".
fn names_next_day(passage: Passage, face: Face) -> Bool {
  end = read_quarters(passage, face.to)?.1 else face.to
  passage.starts(end, "demain|le lendemain|matin")
    or (passage.has(end, :word) and passage.plain(end + 1) == "matin")
}

// The time that the part of the day here follows, as in "de 8 h ce soir".
fn time_before(passage: Passage, part_at: Place) -> Time? {
  if passage.follows(part_at, "minuit") { return Time { hour: 0, minute: 0 } }

  // The longest is about "vingt-trois heures moins le quart".
  for at in max(part_at - 7, 0)..part_at {
    face = read_face(passage, at) else continue
    found = read_part_of_day(passage, face) else continue
    if face.marker != :nothing and found.to > part_at and found.value is :time(time) { return time }
  }

  none
}

// "De 8 h ce soir à 6 h" can't end this evening. Midnight comes last, so both count from noon.
fn is_overnight(first: Time, end: Time) -> Bool {
  (from, to) = (first.plus(12 * 60), end.plus(12 * 60))
  (to.hour, to.minute) <= (from.hour, from.minute)
}
