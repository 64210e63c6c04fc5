// Reads an hour and its minutes as they're written, and gives their value on each sort of clock.
import ../clock { DialHour, Half, Hour, Minute, Time }
import ../fact { Quantity, Value }
import ../language { Language }
import ./counts { read_count }
import ./date_parts { read_full_month }
import ./day_parts { DayPart, read_half }
import ./numeral { Numeral }
import ./passage { Passage, Place }
import ./quantities { read_lone_quantity }
import ./zones { read_zone }

// What comes straight after the hour.
pub type Marker = nothing | colon | point | o_clock | h | heures

// An hour and its minutes as they're written, which may not be a time at all.
pub data Face { hour: Size, minute: Int? = none, marker: Marker, from: Size, to: Size }

const ratios = "ratio|ratio of|ratio de|scale|scale of|echelle|echelle de"

pub fn read_face(passage: Passage, at: Place) -> Face? {
  claim if result is some(face) { face.from == at and passage.holds(at, face.to) }

  is_ratio = passage.is_joint(at + 1, ":")
    and passage.follows(at, ratios)
    and read_half(passage, at + 3) is none
  if is_ratio { return none }
  if passage.number(at, 1, 2) is some(hour) and passage.number(at + 2, 2, 2) is some(minute) {
    face = Face { hour: try Size.of(hour), minute, marker: :colon, from: at, to: at + 3 }
    if passage.is_joint(at + 1, ":") { return face }
    if passage.is_joint(at + 1, ".") { return Face { ..face, marker: :point } }
  }

  count = try read_count(passage, at)
  face = Face { hour: try (try count.size).below_100(), marker: :nothing, from: at, to: count.end }
  if passage.after(count.end, "o'clock") is some(to) {
    return Face { ..face, marker: :o_clock, to }
  }

  end = passage.after(count.end, "h|heure|heures") else return face
  marker: Marker = if passage.starts(count.end, "h") { :h } else { :heures }
  (minute, to) = read_french_minutes(passage, end) else return Face { ..face, marker, to: end }

  Face { ..face, minute, marker, to }
}

// The number after the hour is its minutes, unless it counts something else, as in "9 h 15 $".
pub fn read_french_minutes(passage: Passage, at: Place) -> (Int, Int)? {
  claim if result is some((_, end)) { passage.holds(at, end) }

  if passage.language == :english and not passage.follows(at, "h") { return none }
  if passage.is_apart(at) { return none }

  // The zones in "16 h 30 HA" and "16 h 30 heure de l'Est" aren't hectares or hours.
  if passage.number(at, 1, 2) is some(minutes) and read_zone(passage, at + 1) is not none {
    return (minutes, at + 1)
  }

  if read_count(passage, at) is some(count) and is_local_time(passage, at, count.end) {
    return (try (try count.size).below_100(), count.end)
  }

  found = try read_lone_quantity(passage, at)
  if read_full_month(passage, found.to) is not none { return none }
  :quantity(Quantity { size, unit: :bare | :minutes, is_negative: false }) =
    found.value else return none
  (try size.below_100(), found.to)
}

// Whether the "heure" after the number `from..to` says whose time it is, as in "16 h 30 heure
// locale". After a 1 it may be an hour, as in "à 14 h 1 heure avant le vote".
fn is_local_time(passage: Passage, from: Place, to: Place) -> Bool {
  if passage.plain(to) != "heure" { return false }
  passage.plain(from) is not "1" | "une"
    or passage.starts(to + 1, "locale|normale|avancee")
    or (passage.after(to + 1, "de|du|des|d'|de l'|de la") is some(place)
      and passage.is_capitalized(place))
}

// Returns none unless the face is one that a 12-hour clock shows.
pub fn Face.last_before(self, end: Time) -> Value? {
  :time(Time.last_before(end, try DialHour.of(@hour), try Minute.of(@minute else 0)))
}

pub fn Face.on_24_hour_clock(self) -> Value {
  minute = Minute.of(@minute else 0) else return :unclear(:time, :no_such_time)
  if @hour == 24 and minute == 0 { return :time(Time { hour: 0, minute }) }
  hour = Hour.of(@hour) else return :unclear(:time, :no_such_time)
  :time(Time { hour, minute })
}

pub fn Face.in_half(self, half: Half) -> Value {
  minute = Minute.of(@minute else 0) else return :unclear(:time, :no_such_time)
  if DialHour.of(@hour) is some(hour) { return :time(Time.on_dial(hour, minute, half)) }

  // "19:00 p.m." says the same thing twice, and "19:00 a.m." contradicts itself.
  is_consistent = if half == :am { @hour == 0 } else { 13 <= @hour <= 23 }
  if is_consistent { @on_24_hour_clock() } else { :unclear(:time, :no_such_time) }
}

// The morning has a 12 at each end. French counts to 24, so its 12 is the later. An English "12:30"
// is the earlier, and a plain 12 could be either.
pub fn Face.in_part(self, part: DayPart, language: Language) -> Value {
  hours = part.hours(@hour)
  is_english = language == :english
  if is_english and hours.size > 1 and (@minute else 0) == 0 { return :unclear(:time, :no_half) }
  chosen = if is_english { hours.first() } else { hours.last() }
  hour = chosen else return :unclear(:time, :no_such_time)
  Face { ..self, hour }.on_24_hour_clock()
}

pub fn Face.as_duration(self) -> Value {
  :quantity(Quantity { size: Numeral.of(@hour), unit: :hours })
}
