import ../clock { Hour, Time }
import ../fact { Value }
import ../language { Language }
import ./helpers { english, facts_in, french }

// Less than twelve hours pass between one listed time and the next, in half hours.
pub type Gap = Int where 1 <= it <= 23
type Gaps = List<Gap> where 1 <= it.size <= 4

// The bits of `short` say which times leave out their "p.m." or their "h". The last never does.
pub fn list_of_times(times: [Time], short: u8, last_link: Str, language: Language) -> Text {
  var text = ""
  for at, time in times {
    is_last = at == times.size - 1
    if at > 0 {
      text.add(if is_last { last_link } else { ", " })
    }

    written = time.written(language)
    is_short = not is_last and (Int(short) >> at) & 1 == 0
    text.add(
      if is_short {
        written.trim_suffix(" a.m.").trim_suffix(" p.m.").trim_suffix("\u{a0}h")
      } else {
        written
      }
    )
  }

  text
}

test "a list of times reads as those times, whichever of them are cut short" (
  hour: Hour,
  gaps: Gaps,
  short: u8,
) {
  var times: List<Time> = [Time { hour, minute: 0 }]
  for gap in gaps { times.push(times[times.size - 1].plus(gap * 30)) }
  for (language, opening, links) in [
    (Language.english, "at", ", | and |, and | or |, or | and at "),
    (:french, "à", ", | et |, et | ou | et à | ou à "),
  ] {
    for link in links.split('|') {
      facts = facts_in("{opening} {list_of_times(times, short, link, language)}", language)
      expect facts.map(fact => fact.value) == times.map(time => Value.time(time))
      expect facts.all(fact => fact.other_reading is none)
    }
  }
}

test "listed times may be in words, or end in a range" {
  expect english("at 1:30 and 6:30 p.m.") == "1:30 p.m.; 6:30 p.m."
  expect english("at ten, noon, 2 and four o'clock in the afternoon")
    == "10 a.m.; 12 p.m.; 2 p.m.; 4 p.m."
  expect english("at 7 and 9 in the evening") == "7 p.m.; 9 p.m."
  expect english("at 11, 1 and 3 to 5 p.m.") == "11 a.m.; 1 p.m.; 3 p.m.; 5 p.m."
  expect english("at 10 and 14:00; at 08:00 and 21:00") == "10 a.m.; 2 p.m.; 8 a.m.; 9 p.m."
  expect french("à 13 heures, 15 heures et 19 heures") == "1 p.m.; 3 p.m.; 7 p.m."
  expect french("à sept et neuf heures du soir") == "7 p.m.; 9 p.m."
}

test "a list that gives no half of the day is unclear" {
  for text in ["at 2 and 7 o'clock", "at 2 and 7:30", "at 1:30 and 6:30", "at 1:30 and 18:75"] {
    expect english(text) == "unclear time; unclear time"
  }
}

test "a number beside a time isn't one, unless it's in a list of them" {
  expect english("June 2, 7 p.m.") == "June 2; 7 p.m."
  expect english("at 12 and 14 Main Street; at 5 and 10%") == "12; 14; 5; 10%"
  expect english("at 7 p.m., 5 June; at 1 and 2 p.m., 10 Main Street")
    == "7 p.m.; June 5; 1 p.m.; 2 p.m.; 10"
  expect english("at 25, 7 p.m.; Room 2, 7 p.m.") == "25; 7 p.m.; 2; 7 p.m."
  expect french("à 14 h, 15 juin; à 8 h, 24 heures sur 24") == "2 p.m.; June 15; 8 a.m.; 24 hours"
}
