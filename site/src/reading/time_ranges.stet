// The start of a range of times may leave its "p.m." or its "h" to the end, as in "9 to 5 p.m.".
import ../clock { Time }
import ../fact { Value }
import ./faces { Face, read_face }
import ./found { Found }
import ./lone_times { read_lone_time, read_part_of_day, with_leading_part }
import ./passage { Passage, Place }
import ./ranges { is_labelled, loose_links, range_end_start }
import ./timetables { longest_chain }

pub const face_links = loose_links + "|and"

// Reads an hour, and the time that it's linked to, as in "9 to 5 p.m.".
fn read_range(passage: Passage, at: Place) -> (Face, Found)? {
  face = try read_face(passage, at)
  next = try match face.marker {
    :nothing => range_end_start(passage, at, face.to)
    :colon => passage.after(face.to, face_links) else range_end_start(passage, at, face.to)
    else => none
  }

  // An English end may get its half of the day from a later time.
  end = try read_lone_time(passage, next)
  awaits_half = passage.language == :english and end.value is :unclear(_, :no_half)
  if end.value is :time(_) or awaits_half { (face, end) } else { none }
}

// Reads the "9" of "9 to 5 p.m." or "de 9 à 17 h", which is a time only because of what follows.
pub fn read_range_start(passage: Passage, at: Place) -> Found? {
  claim if result is some(found) { found.starts_at(passage, at) }

  (face, end) = try read_range(passage, at)
  found = Found { value: with_leading_part(passage, face), from: at, to: face.to }
  if twelve_hour_value(passage, end) is some(:time(end_time))
      and face.last_before(end_time) is some(value) {
    return Found { ..found, value }
  }

  if passage.language == :english { return none }
  Found { ..found, other_reading: end.other_reading.map(_ => face.as_duration()) }
}

// The English "1" in "1 – 4 p.m." may only be a number, but this is the time that "1–4 p.m." has.
pub fn time_before_dash(passage: Passage, from: Place, to: Place) -> Time? {
  if passage.language != :english or passage.plain(to) != "-" or is_labelled(passage, from) {
    return none
  }

  face = try read_face(passage, from)
  :time(end) = try twelve_hour_value(passage, try read_lone_time(passage, to + 1)) else return none
  if face.to == to and face.last_before(end) is some(:time(start)) { start } else { none }
}

// A time's value, if it's written on the 12-hour clock and so gives a half of the day to the hours
// before it. This is none for any other, and then they're on the 24-hour clock too.
pub fn twelve_hour_value(passage: Passage, time: Found) -> Value? {
  if passage.language == :english { return english_twelve_hour_value(passage, time) }
  face = try read_face(passage, time.from)
  if face.hour <= 12 and read_part_of_day(passage, face) is not none { time.value } else { none }
}

// The words that give the half may end a chain of ranges, as in "10:00-11:00-11:30 p.m.".
fn english_twelve_hour_value(passage: Passage, time: Found) -> Value? {
  var starts = List<Face>(), last = time
  while passage.has(last.to - 1, :digits) {
    if starts.size + 1 >= longest_chain { return none }
    (start, end) = try read_range(passage, last.from)
    starts.push(start)
    last = end
  }

  var value = last.value
  for start in starts.reversed() {
    :time(end) = value else return none
    value = try start.last_before(end)
  }

  value
}
