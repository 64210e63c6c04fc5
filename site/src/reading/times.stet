// Reads times of day, such as "4:30 p.m." and "16 h 30".
import ../clock { DialHour, Time }
import ../fact { Value }
import ./day_parts { follows_pm, read_day_part, read_half, read_leading_part }
import ./faces { Face, read_face, read_french_minutes }
import ./found { Found }
import ./french_hours { follows_at, follows_limit, is_appointment, is_length, read_french_hour }
import ./passage { Passage, Place }
import ./ranges { is_labelled, loose_links, range_end_start }
import ./timetables { is_in_timetable, longest_chain }

pub fn read_time(passage: Passage, at: Place) -> Found? {
  claim if result is some(found) { found.starts_at(passage, at) }

  if passage.after(at, "half past|quarter past|quarter after|quarter to") is some(next) {
    minutes = if passage.starts(at, "half") {
      30
    } else if passage.starts(at, "quarter to") {
      -15
    } else {
      15
    }

    return shifted(Found { ..try read_lone_time(passage, next), from: at }, minutes)
  }

  found = try (read_range_start(passage, at) else read_with_timetable(passage, at))
  (minutes, to) = read_quarters(passage, found.to) else return found
  shifted(Found { ..found, to }, minutes)
}

// Reads the French words that add minutes to the hour before them, or take some away.
fn read_quarters(passage: Passage, at: Place) -> (Int, Int)? {
  claim if result is some((_, end)) { passage.holds(at, end) }

  for (words, minutes) in [("et demi|et demie", 30), ("et quart", 15), ("moins le quart", -15)] {
    if passage.after(at, words) is some(end) { return (minutes, end) }
  }

  none
}

fn shifted(found: Found, minutes: Int) -> Found? {
  match found.value {
    :time(time) => Found { ..found, value: :time(time.plus(minutes)), other_reading: none }
    :unclear(_, _) => found
    else => none
  }
}

// Reads a time by its own words, without looking at a range, a list or a timetable that it's in.
fn read_lone_time(passage: Passage, at: Place) -> Found? {
  claim if result is some(found) { found.starts_at(passage, at) }

  if read_noon_or_midnight(passage, at) is some(found) { return found }

  face = try read_face(passage, at)
  if face.marker is :h | :heures and is_length(passage, face) { return none }
  if read_half(passage, face.to) is some((half, to)) {
    return Found { value: face.in_half(half), from: at, to }
  }

  // There's no time in "Route 10 in the morning", or in "drops to 50 at night".
  is_hour = face.marker != :nothing
    or (face.hour <= 12 and passage.follows(at, "at|by|until|before|after|to|past"))
  if is_hour and read_part_of_day(passage, face) is some(found) { return found }

  is_bare_english_hour = passage.language == :english and face.minute is none
  value: Value = match face.marker {
    :nothing | :point => return none
    :h | :heures if is_bare_english_hour => return none
    :h | :heures => return read_french_hour(passage, face, with_leading_part(passage, face))
    :o_clock => :unclear(:time, :no_half)
    :colon if passage.language == :english and lacks_half(passage, face) =>
      :unclear(:time, :no_half)
    :colon => with_leading_part(passage, face)
  }

  Found { value, from: at, to: face.to }
}

// "7:30" and "10:30" could be morning or evening, but "07:30" and "19:30" are on the 24-hour clock.
fn lacks_half(passage: Passage, face: Face) -> Bool {
  face.hour <= 12 and not passage.plain(face.from).starts_with("0")
}

// Like `read_lone_time`, but "10:30" is on the 24-hour clock if a time that it's linked to is.
fn read_with_timetable(passage: Passage, at: Place) -> Found? {
  claim if result is some(found) { found.starts_at(passage, at) }

  found = try read_lone_time(passage, at)
  if found.value is not :unclear(_, :no_half) { return found }
  face = read_face(passage, at) else return found
  is_settled = face.marker == :colon
    and face.hour >= 10
    and face.to == found.to
    and not follows_evening(passage, at)
    and is_in_timetable(passage, at)
  if is_settled {
    Found { value: face.on_24_hour_clock(), from: at, to: face.to }
  } else {
    found
  }
}

// The end of "7 p.m. to 10:30" is seldom the morning, whatever comes next.
fn follows_evening(passage: Passage, at: Place) -> Bool {
  (passage.follows(at, face_links) or passage.follows(at, "to|or")) and follows_pm(passage, at - 1)
}

fn read_noon_or_midnight(passage: Passage, at: Place) -> Found? {
  claim if result is some(found) { found.starts_at(passage, at) }

  if passage.follows(at, "apres-|avant-") { return none }
  word = passage.skip(at, "12|12:00|twelve")
  if word > at and passage.is_apart(word) { return none }
  end = try passage.after(word, "noon|midday|midi|midnight|minuit")
  hour = if passage.starts(word, "midnight|minuit") { 0 } else { 12 }
  (minute, to) = read_french_minutes(passage, end) else (0, end)
  face = Face { hour, minute, marker: :nothing, from: at, to }

  Found { value: face.on_24_hour_clock(), from: at, to }
}

// Reads an hour with the part of the day that follows it, as in "8 h et demie du soir".
fn read_part_of_day(passage: Passage, face: Face) -> Found? {
  claim if result is some(found) { found.from == face.from and passage.holds(face.to, found.to) }

  (minutes, start) = read_quarters(passage, face.to) else (0, face.to)
  (part, to) = try read_day_part(passage, start)
  found = Found { value: face.in_part(part, passage.language), from: face.from, to }
  if minutes != 0 { return shifted(found, minutes) }

  // "Fermé 2 heures en matinée" is a length of time, as "2 heures du matin" never is.
  may_be_length = face.marker is :h | :heures
    and face.minute is none
    and not passage.starts(start, "du|de")
    and not is_appointment(passage, face)
  if may_be_length { Found { ..found, other_reading: face.as_duration() } } else { found }
}

// Reads an hour that has no part of the day after it. That's on the 24-hour clock, unless one comes
// before it, as in "ce soir à 7 h".
fn with_leading_part(passage: Passage, face: Face) -> Value {
  (part, start) = read_leading_part(passage, face.from) else return face.on_24_hour_clock()
  value = face.in_part(part, :french)
  is_next_day = names_next_day(passage, face)
    or (value is :time(end)
      and time_before(passage, start) is some(first)
      and is_overnight(first, end))
  if is_next_day or face.hour >= 24 { face.on_24_hour_clock() } else { value }
}

// Whether the hour goes on as in "de ce soir à 7 h demain" or "à 7 h lundi matin".
fn names_next_day(passage: Passage, face: Face) -> Bool {
  end = read_quarters(passage, face.to)?.1 else face.to
  passage.starts(end, "demain|le lendemain|matin")
    or (passage.has(end, :word) and passage.plain(end + 1) == "matin")
}

// The time that the part of the day here follows, as in "de 8 h ce soir".
fn time_before(passage: Passage, part_at: Place) -> Time? {
  if passage.follows(part_at, "minuit") { return Time { hour: 0, minute: 0 } }

  // The longest is about "vingt-trois heures moins le quart".
  for at in max(part_at - 7, 0)..part_at {
    face = read_face(passage, at) else continue
    found = read_part_of_day(passage, face) else continue
    if face.marker != :nothing and found.to > part_at and found.value is :time(time) { return time }
  }

  none
}

// "De 8 h ce soir à 6 h" can't end this evening. Midnight comes last, so both count from noon.
fn is_overnight(first: Time, end: Time) -> Bool {
  (from, to) = (first.plus(12 * 60), end.plus(12 * 60))
  (to.hour, to.minute) <= (from.hour, from.minute)
}

const face_links = loose_links + "|and"

// Reads an hour, and the time that it's linked to, as in "9 to 5 p.m.".
fn read_range(passage: Passage, at: Place) -> (Face, Found)? {
  face = try read_face(passage, at)
  next = try match face.marker {
    :nothing => range_end_start(passage, at, face.to)
    :colon => passage.after(face.to, face_links) else range_end_start(passage, at, face.to)
    else => none
  }

  // An English end may get its half of the day from a later time.
  end = try read_lone_time(passage, next)
  awaits_half = passage.language == :english and end.value is :unclear(_, :no_half)
  if end.value is :time(_) or awaits_half { (face, end) } else { none }
}

// Reads the "9" of "9 to 5 p.m." or "de 9 à 17 h", which is a time only because of what follows.
fn read_range_start(passage: Passage, at: Place) -> Found? {
  claim if result is some(found) { found.starts_at(passage, at) }

  (face, end) = try read_range(passage, at)
  found = Found { value: with_leading_part(passage, face), from: at, to: face.to }
  if twelve_hour_value(passage, end) is some(:time(end_time))
      and face.last_before(end_time) is some(value) {
    return Found { ..found, value }
  }

  if passage.language == :english { return none }
  Found { ..found, other_reading: end.other_reading.map(_ => face.as_duration()) }
}

// The English "1" in "1 – 4 p.m." may only be a number, but this is the time that "1–4 p.m." has.
pub fn time_before_dash(passage: Passage, from: Place, to: Place) -> Time? {
  if passage.language != :english or passage.plain(to) != "-" or is_labelled(passage, from) {
    return none
  }

  face = try read_face(passage, from)
  :time(end) = try twelve_hour_value(passage, try read_lone_time(passage, to + 1)) else return none
  if face.to == to and face.last_before(end) is some(:time(start)) { start } else { none }
}

// A time's value, if it's written on the 12-hour clock and so gives a half of the day to the hours
// before it. This is none for any other, and then they're on the 24-hour clock too.
fn twelve_hour_value(passage: Passage, time: Found) -> Value? {
  if passage.language == :english { return english_twelve_hour_value(passage, time) }
  face = try read_face(passage, time.from)
  if face.hour <= 12 and read_part_of_day(passage, face) is not none { time.value } else { none }
}

// The words that give the half may end a chain of ranges, as in "10:00-11:00-11:30 p.m.".
fn english_twelve_hour_value(passage: Passage, time: Found) -> Value? {
  var starts = List<Face>(), last = time
  while passage.has(last.to - 1, :digits) {
    if starts.size + 1 >= longest_chain { return none }
    (start, end) = try read_range(passage, last.from)
    starts.push(start)
    last = end
  }

  var value = last.value
  for start in starts.reversed() {
    :time(end) = value else return none
    value = try start.last_before(end)
  }

  value
}

const list_links = ",|and|or|et|ou|, and|, or|, et|, ou"

// Reads two or more times after "at" or "à", as in "at 1, 3 and 7 p.m.".
pub fn read_time_list(passage: Passage, at: Size) -> List<Found> {
  claim every found in result { found.is_within(passage, at) }

  lead = if passage.language == :english { "at" } else { "a" }
  if passage.plain(at - 1) != lead or may_lead_lengths(passage, at) { return [] }

  var items = List<(Face?, Found?)>(), next = at
  loop {
    invariant at <= next <= passage.size()
    invariant every (face, own) in items {
      (if face is some(hour) { at <= hour.from and passage.holds(hour.from, hour.to) })
        and (if own is some(time) { time.is_within(passage, at) })
    }

    decreases passage.size() - next

    (face, own) = (read_face(passage, next), read_listed_time(passage, next))
    end = own?.to else face?.to else break
    items.push((face, own))
    next = passage.skip(passage.after(end, list_links) else break, lead)
  }

  // An hour depends on the next, so they're read from the last. One that's no time ends the list.
  var times = List<Found>(), is_twelve_hour = false
  for (face, own) in items.reversed() {
    if times.last() is some(following) and face is some(short) and is_cut_short(short, own) {
      if read_by_next_time(passage, short, following, is_twelve_hour) is some(time) {
        times.push(time)
      } else {
        times.clear()
      }
    } else if own is some(time) {
      times.push(time)
      is_twelve_hour = twelve_hour_value(passage, time) is not none
    } else {
      times.clear()
    }
  }

  if times.size < 2 { [] } else { times.reversed() }
}

// An "à" opens no list of times in "jusqu'à 2 ou 3 heures", after a limit, or inside a range.
fn may_lead_lengths(passage: Passage, at: Size) -> Bool {
  passage.follows(at, "jusqu'a")
    or (passage.language == :french and not follows_at(passage, at))
    or follows_limit(passage, at)
    or passage.follows(at - 1, "h|heure|heures")
    or (passage.follows(at - 2, "de|h") and read_face(passage, at - 2)?.marker == :nothing)
}

// Reads a listed time by itself. There a French hour is a length of time only if it goes on as one,
// as in "à 14 h, 2 heures avant le vote".
fn read_listed_time(passage: Passage, at: Place) -> Found? {
  claim if result is some(found) { found.starts_at(passage, at) }

  if read_time(passage, at) is some(found) {
    other = found.other_reading else return found
    (time, length) = if other is :time(_) { (other, found.value) } else { (found.value, other) }
    may_be_length = passage.starts(found.to, "de|d'|par|avant|apres|plus tot|plus tard")
    return Found { ..found, value: time, other_reading: if may_be_length { length } else { none } }
  }

  face = try read_face(passage, at)
  if face.marker == :nothing { read_part_of_day(passage, face) } else { none }
}

// Whether an hour has no "p.m." or "h" of its own. `own` is how it reads by itself.
fn is_cut_short(face: Face, own: Found?) -> Bool {
  face.marker is not :h | :heures and (own?.to else face.to) == face.to
}

// Reads an hour that's cut short, by the time that's listed after it.
fn read_by_next_time(passage: Passage, face: Face, next: Found, is_twelve_hour: Bool) -> Found? {
  claim if result is some(found) { found.from == face.from and found.to == face.to }

  if face.hour > 24 { return none }
  var found = Found { value: with_leading_part(passage, face), from: face.from, to: face.to }
  needs_half = passage.language == :english
    and DialHour.of(face.hour) is not none
    and read_with_timetable(passage, face.from)?.value is not some(:time(_))
  if next.value is :time(time) {
    if is_twelve_hour or needs_half { found.value = face.last_before(time) else found.value }
  } else if needs_half {
    found.value = :unclear(:time, :no_half)
  }

  if face.minute is none {
    found.other_reading = next.other_reading.map(_ => face.as_duration())
  }

  found
}
