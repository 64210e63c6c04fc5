// Reads a time of day where it stands: alone, at the start of a range, or in a timetable.
import ./day_parts { follows_pm }
import ./faces { read_face }
import ./found { Found }
import ./lone_times { read_lone_time, read_quarters, shifted }
import ./passage { Passage, Place }
import ./time_ranges { face_links, read_range_start }
import ./timetables { is_in_timetable }

pub fn read_time(passage: Passage, at: Place) -> Found? {
  claim if result is some(found) { found.starts_at(passage, at) }

  if passage.after(at, "half past|quarter past|quarter after|quarter to") is some(next) {
    minutes = if passage.starts(at, "half") {
      30
    } else if passage.starts(at, "quarter to") {
      -15
    } else {
      15
    }

    return shifted(Found { ..try read_lone_time(passage, next), from: at }, minutes)
  }

  found = try (read_range_start(passage, at) else read_with_timetable(passage, at))
  (minutes, to) = read_quarters(passage, found.to) else return found
  shifted(Found { ..found, to }, minutes)
}

// Like `read_lone_time`, but "10:30" is on the 24-hour clock if a time that it's linked to is.
pub fn read_with_timetable(passage: Passage, at: Place) -> Found? {
  claim if result is some(found) { found.starts_at(passage, at) }

  found = try read_lone_time(passage, at)
  if found.value is not :unclear(_, :no_half) { return found }
  face = read_face(passage, at) else return found
  is_settled = face.marker == :colon
    and face.hour >= 10
    and face.to == found.to
    and not follows_evening(passage, at)
    and is_in_timetable(passage, at)
  if is_settled {
    Found { value: face.on_24_hour_clock(), from: at, to: face.to }
  } else {
    found
  }
}

// The end of "7 p.m. to 10:30" is seldom the morning, whatever comes next.
fn follows_evening(passage: Passage, at: Place) -> Bool {
  (passage.follows(at, face_links) or passage.follows(at, "to|or")) and follows_pm(passage, at - 1)
}
