// Reads a list of times, whose hours may leave their "p.m." or their "h" to the last.
import ../clock { DialHour }
import ./faces { Face, read_face }
import ./found { Found }
import ./french_hours { follows_at, follows_limit }
import ./lone_times { read_part_of_day, with_leading_part }
import ./passage { Passage, Place }
import ./time_ranges { twelve_hour_value }
import ./times { read_time, read_with_timetable }

const list_links = ",|and|or|et|ou|, and|, or|, et|, ou"

// Reads two or more times after "at" or "à", as in "at 1, 3 and 7 p.m.".
pub fn read_time_list(passage: Passage, at: Size) -> List<Found> {
  claim every found in result { found.is_within(passage, at) }

  lead = if passage.language == :english { "at" } else { "a" }
  if passage.plain(at - 1) != lead or may_lead_lengths(passage, at) { return [] }

  var items = List<(Face?, Found?)>(), next = at
  loop {
    invariant at <= next <= passage.size()
    invariant every (face, own) in items {
      (if face is some(hour) { at <= hour.from and passage.holds(hour.from, hour.to) })
        and (if own is some(time) { time.is_within(passage, at) })
    }

    decreases passage.size() - next

    (face, own) = (read_face(passage, next), read_listed_time(passage, next))
    end = own?.to else face?.to else break
    items.push((face, own))
    next = passage.skip(passage.after(end, list_links) else break, lead)
  }

  // An hour depends on the next, so they're read from the last. One that's no time ends the list.
  var times = List<Found>(), is_twelve_hour = false
  for (face, own) in items.reversed() {
    if times.last() is some(following) and face is some(short) and is_cut_short(short, own) {
      if read_by_next_time(passage, short, following, is_twelve_hour) is some(time) {
        times.push(time)
      } else {
        times.clear()
      }
    } else if own is some(time) {
      times.push(time)
      is_twelve_hour = twelve_hour_value(passage, time) is not none
    } else {
      times.clear()
    }
  }

  if times.size < 2 { [] } else { times.reversed() }
}

// An "à" opens no list of times in "jusqu'à 2 ou 3 heures", after a limit, or inside a range.
fn may_lead_lengths(passage: Passage, at: Size) -> Bool {
  passage.follows(at, "jusqu'a")
    or (passage.language == :french and not follows_at(passage, at))
    or follows_limit(passage, at)
    or passage.follows(at - 1, "h|heure|heures")
    or (passage.follows(at - 2, "de|h") and read_face(passage, at - 2)?.marker == :nothing)
}

// Reads a listed time by itself. There a French hour is a length of time only if it goes on as one,
// as in "à 14 h, 2 heures avant le vote".
fn read_listed_time(passage: Passage, at: Place) -> Found? {
  claim if result is some(found) { found.starts_at(passage, at) }

  if read_time(passage, at) is some(found) {
    other = found.other_reading else return found
    (time, length) = if other is :time(_) { (other, found.value) } else { (found.value, other) }
    may_be_length = passage.starts(found.to, "de|d'|par|avant|apres|plus tot|plus tard")
    return Found { ..found, value: time, other_reading: if may_be_length { length } else { none } }
  }

  face = try read_face(passage, at)
  if face.marker == :nothing { read_part_of_day(passage, face) } else { none }
}

// Whether an hour has no "p.m." or "h" of its own. `own` is how it reads by itself.
fn is_cut_short(face: Face, own: Found?) -> Bool {
  face.marker is not :h | :heures and (own?.to else face.to) == face.to
}

// Reads an hour that's cut short, by the time that's listed after it.
fn read_by_next_time(passage: Passage, face: Face, next: Found, is_twelve_hour: Bool) -> Found? {
  claim if result is some(found) { found.from == face.from and found.to == face.to }

  if face.hour > 24 { return none }
  var found = Found { value: with_leading_part(passage, face), from: face.from, to: face.to }
  needs_half = passage.language == :english
    and DialHour.of(face.hour) is not none
    and read_with_timetable(passage, face.from)?.value is not some(:time(_))
  if next.value is :time(time) {
    if is_twelve_hour or needs_half { found.value = face.last_before(time) else found.value }
  } else if needs_half {
    found.value = :unclear(:time, :no_half)
  }

  if face.minute is none {
    found.other_reading = next.other_reading.map(_ => face.as_duration())
  }

  found
}
