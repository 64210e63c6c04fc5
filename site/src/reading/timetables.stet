// Tells whether some English times are on the 24-hour clock, as those in "09:30 to 11:00" are.
import ./day_parts { am_spellings, pm_spellings, read_day_part }
import ./passage { Passage, Place }
import ./ranges { loose_links }
import ./zones { skip_zone }

// That's every half hour of a day. With no limit, a long run of times would hang the page.
pub const longest_chain = 48

// Whether the time here is linked to one that only that clock shows, directly or through others.
pub fn is_in_timetable(passage: Passage, at: Place) -> Bool {
  for is_forward in [true, false] {
    var time = at
    for _ in 0..longest_chain {
      time = (if is_forward { next_time(passage, time) } else { previous_time(passage, time) })
        else break
      if shows_24_hours(passage, time) { return true }
    }
  }

  false
}

// "07:00 p.m." has a leading zero, but is on the other clock.
fn shows_24_hours(passage: Passage, at: Place) -> Bool {
  hour = read_hour(passage, at) else return false
  (hour >= 13 or passage.plain(at).starts_with("0"))
    and not passage.starts(at + 3, pm_spellings)
    and read_day_part(passage, at + 3) is none
}

// The hour of a time that has minutes. It's three tokens long, as "14:00" and "14h00" are.
fn read_hour(passage: Passage, at: Place) -> Int? {
  if not passage.is_joint(at + 1, ":") and passage.plain(at + 1) != "h" { return none }
  (hour, minute) = (try passage.number(at, 1, 2), try passage.number(at + 2, 2, 2))
  if hour <= 24 and minute <= 59 { hour } else { none }
}

const links = loose_links + "|to|and|or"

fn next_time(passage: Passage, at: Place) -> Place? {
  if read_hour(passage, at) is none { return none }
  end = passage.skip(at + 3, am_spellings)
  linked_time(passage, end) else linked_time(passage, skip_zone(passage, end))
}

fn linked_time(passage: Passage, end: Place) -> Place? {
  link_end = passage.skip(passage.skip(end, ","), links)
  next = passage.skip(link_end, "at")
  if link_end > end and read_hour(passage, next) is not none { next } else { none }
}

// The most that can come between two is about "a.m. (Atlantic Daylight Saving Time), and at".
fn previous_time(passage: Passage, at: Place) -> Place? {
  for earlier in reverse max(at - 16, 0)..at - 3 {
    if next_time(passage, earlier) == at { return earlier }
  }

  none
}
