import ../clock { Hour, Minute }
import ../language { Language }
import ./helpers { english, facts_in, french }

fn values(text: Str, language: Language) -> List<Value> {
  facts_in(text, language).map(fact => fact.value)
}

test "every minute of the day is read rightly, in every style of both languages" {
  set_time_limit(120s)
  for hour in 0..24 {
    dial = if hour == 0 { 12 } else if hour > 12 { hour - 12 } else { hour }
    (dotted, capital) = if hour < 12 { ("a.m.", "AM") } else { ("p.m.", "PM") }
    for minute in 0..60 {
      (time, mm) = (Time { hour, minute }, minute.zero_pad(2))
      var in_english: List<Text> = [
        "{dial}:{mm} {dotted}",
        "{dial}:{mm}{capital}",
        time.written(:english),
      ]
      if not (10 <= hour <= 12) { in_english.push("{hour.zero_pad(2)}:{mm}") }
      var in_french: List<Text> = [
        "{hour} h {minute}",
        "{hour}h{mm}",
        "{hour}:{mm}",
        time.written(:french),
      ]
      if minute == 0 {
        in_english.push("{dial} {capital}")
        in_french.push("{hour} heures")
      }

      for text in in_english {
        expect values("Come at {text} please", :english) == [:time(time)]
      }

      for text in in_french {
        expect values("Venez à {text} svp", :french) == [:time(time)]
      }
    }
  }
}

test "noon and midnight have names" {
  expect english("noon, 12 noon, midnight, this afternoon") == "12 p.m.; 12 p.m.; 12 a.m."
  expect french("midi, midi 30, minuit, à 24 h, cet après-midi")
    == "12 p.m.; 12:30 p.m.; 12 a.m.; 12 a.m."
}

test "a time can be put in words" {
  expect english("at seven in the evening, half past 8 a.m., quarter to noon")
    == "7 p.m.; 8:30 a.m.; 11:45 a.m."
  expect french("à sept heures du soir, à 8 h et demie, midi moins le quart")
    == "7 p.m.; 8:30 a.m.; 11:45 a.m."
  expect english("Route 10 in the morning") == "10"
}

test "English that's left in a French text keeps its half of the day" {
  expect french("à 5:00 p.m.") == "5 p.m."
}

test "a time that's impossible, or could be either of two, is unclear" {
  for text in ["7:30", "7 o'clock", "13 a.m.", "9:75 p.m.", "25:00"] {
    expect english(text) == "unclear time"
  }

  expect french("à 14 h 75 ou à 24 h 30") == "unclear time; unclear time"
}

test "the start of a range takes its half of the day from the end" {
  expect english("9 to 11 a.m.; 1–4 p.m.") == "9 a.m.; 11 a.m.; 1 p.m.; 4 p.m."
  expect english("8:30 - 4:30 p.m.; between 10 and 2 a.m.")
    == "8:30 a.m.; 4:30 p.m.; 10 p.m.; 2 a.m."
  expect english("9 to noon; 08:00 to 21:00; 10:00 to 23:00")
    == "9 a.m.; 12 p.m.; 8 a.m.; 9 p.m.; 10 a.m.; 11 p.m."
  expect french("de 9 à 17 h; entre 13 et 16 heures") == "9 a.m.; 5 p.m.; 1 p.m.; 4 p.m."
  expect french("de 7 à 9 h du soir; de 9 à 5 h du soir") == "7 p.m.; 9 p.m.; 9 a.m.; 5 p.m."
  expect french("de 7 à 21 h ce soir") == "7 a.m.; 9 p.m."
  expect french("salle 12 à 14 h") == "12; 2 p.m."
}

test "a French hour's minutes don't start a range, and a day isn't taken for them" {
  expect french("de 8 h 15 à 16 h 30") == "8:15 a.m.; 4:30 p.m."
  expect french("à 17 h 15 mars") == "5 p.m.; March 15"
  expect french("à 10 h ce soir, à 5 h de l’après midi") == "10 p.m.; 5 p.m."
}

test "any two times are read rightly side by side" (first: Time, second: Time) {
  for (language, opening, link) in [
    (Language.english, "from", " to "),
    (:english, "open", "–"),
    (:english, "between", " and "),
    (:french, "de", " à "),
    (:french, "ouvert", "-"),
    (:french, "entre", " et "),
    (:french, "à", " ou "),
  ] {
    text = "{opening} {first.written(language)}{link}{second.written(language)}"
    expect values(text, language) == [:time(first), :time(second)]
  }
}

// Less than twelve hours pass between one listed time and the next, in half hours.
type Gap = Int where 1 <= it <= 23
type Gaps = List<Gap> where 1 <= it.size <= 4

// The bits of `short` say which times leave out their "p.m." or their "h". The last never does.
fn list_of_times(times: [Time], short: u8, last_link: Str, language: Language) -> Text {
  var text = ""
  for at, time in times {
    is_last = at == times.size - 1
    if at > 0 {
      text.add(if is_last { last_link } else { ", " })
    }

    written = time.written(language)
    is_short = not is_last and (Int(short) >> at) & 1 == 0
    text.add(
      if is_short {
        written.trim_suffix(" a.m.").trim_suffix(" p.m.").trim_suffix("\u{a0}h")
      } else {
        written
      }
    )
  }

  text
}

test "a list of times reads as those times, whichever of them are cut short" (
  hour: Hour,
  gaps: Gaps,
  short: u8,
) {
  var times: List<Time> = [Time { hour, minute: 0 }]
  for gap in gaps { times.push(times[times.size - 1].plus(gap * 30)) }
  for (language, opening, links) in [
    (Language.english, "at", ", | and |, and | or |, or | and at "),
    (:french, "à", ", | et |, et | ou | et à | ou à "),
  ] {
    for link in links.split('|') {
      facts = facts_in("{opening} {list_of_times(times, short, link, language)}", language)
      expect facts.map(fact => fact.value) == times.map(time => Value.time(time))
      expect facts.all(fact => fact.other_reading is none)
    }
  }
}

test "listed times may be in words, or end in a range" {
  expect english("at 1:30 and 6:30 p.m.") == "1:30 p.m.; 6:30 p.m."
  expect english("at ten, noon, 2 and four o'clock in the afternoon")
    == "10 a.m.; 12 p.m.; 2 p.m.; 4 p.m."
  expect english("at 7 and 9 in the evening") == "7 p.m.; 9 p.m."
  expect english("at 11, 1 and 3 to 5 p.m.") == "11 a.m.; 1 p.m.; 3 p.m.; 5 p.m."
  expect english("at 10 and 14:00; at 08:00 and 21:00") == "10 a.m.; 2 p.m.; 8 a.m.; 9 p.m."
  expect french("à 13 heures, 15 heures et 19 heures") == "1 p.m.; 3 p.m.; 7 p.m."
  expect french("à sept et neuf heures du soir") == "7 p.m.; 9 p.m."
}

test "a list that gives no half of the day is unclear" {
  for text in ["at 2 and 7 o'clock", "at 2 and 7:30", "at 1:30 and 6:30", "at 1:30 and 18:75"] {
    expect english(text) == "unclear time; unclear time"
  }
}

test "a number beside a time isn't one, unless it's in a list of them" {
  expect english("June 2, 7 p.m.") == "June 2; 7 p.m."
  expect english("at 12 and 14 Main Street; at 5 and 10%") == "12; 14; 5; 10%"
  expect english("at 7 p.m., 5 June; at 1 and 2 p.m., 10 Main Street")
    == "7 p.m.; June 5; 1 p.m.; 2 p.m.; 10"
  expect english("at 25, 7 p.m.; Room 2, 7 p.m.") == "25; 7 p.m.; 2; 7 p.m."
  expect french("à 14 h, 15 juin; à 8 h, 24 heures sur 24") == "2 p.m.; June 15; 8 a.m.; 24 hours"
}

test "a half of the day is passed back along a chain of up to 48 ranges" {
  expect english("10:00-11:00-11:30 p.m.") == "10 p.m.; 11 p.m.; 11:30 p.m."
  expect english("10:00 or 10:30 or 11 p.m.") == "10 p.m.; 10:30 p.m.; 11 p.m."
  expect english("10:00 to 11:00 and 1:00 to 4 p.m.") == "10 a.m.; 11 a.m.; 1 p.m.; 4 p.m."
  expect english("10:00-19:00-11:30 p.m.") == "10 a.m.; 7 p.m.; 11:30 p.m."

  // Each hour is twelve before the next, and one that's too far back has no half of the day.
  chain = "10 a.m.; 10 p.m.; ".repeat(24) + "11 p.m."
  expect english("10:00-".repeat(48) + "11 p.m.") == chain
  expect english("10:00-".repeat(49) + "11 p.m.") == "unclear time; {chain}"
}

// Each part of the day, with the hours of the 24-hour clock that people mean by it.
const parts_of_day: [(Language, Str, [Hour])] = [
  (:english, "in the morning|this morning", [1, 2, 3, 4, 5, 6, 7, 8, 9, 10, 11]),
  (:english, "in the afternoon|this afternoon", [12, 13, 14, 15, 16, 17, 18]),
  (:english, "in the evening|this evening", [16, 17, 18, 19, 20, 21, 22, 23, 0]),
  (:english, "tonight|at night", [17, 18, 19, 20, 21, 22, 23, 0, 1, 2, 3]),
  (:french, "du matin", [0, 1, 2, 3, 4, 5, 6, 7, 8, 9, 10, 11]),
  (:french, "le matin|ce matin|en matinée", [1, 2, 3, 4, 5, 6, 7, 8, 9, 10, 11, 12]),
  (:french, "de l’après-midi|cet après-midi|en après-midi|dans l’après-midi", [12, 13, 14, 17]),
  (:french, "du soir|le soir|ce soir|en soirée", [16, 17, 18, 19, 20, 21, 22, 23, 0]),
  (:french, "de la nuit", [22, 23, 0, 1, 2, 3, 4]),
]

test "every hour of a part of the day is read as that hour, however its minutes are written" {
  for (language, phrases, hours) in parts_of_day {
    for phrase in phrases.split('|') {
      for hour in hours {
        dial = (hour + 11) % 12 + 1
        styles: List<(Text, Int)> = match language {
          :english => [
            ("at {dial}", 0),
            ("{dial} o'clock", 0),
            ("{dial}:59", 59),
            ("half past {dial}", 30),
            ("quarter to {dial}", -15),
          ]
          :french => [
            ("à {dial} h", 0),
            ("à {hour} heures 59", 59),
            ("à {dial} h et demie", 30),
            ("à {dial} heures et quart", 15),
            ("à {dial} h moins le quart", -15),
          ]
        }

        for (words, minutes) in styles {
          text = "{words} {phrase}"
          expect (text, values(text, language))
            == (text, [:time(Time { hour, minute: 0 }.plus(minutes))])
        }
      }
    }
  }
}

test "a part of the day reaches back over a range, and settles no hour that's at both its ends" {
  expect french("de 7 à 9 h et demie du soir") == "7 p.m.; 9:30 p.m."
  expect french("de 9 à 12 h le matin; de 22 h à 6 h la nuit") == "9 a.m.; 12 p.m.; 10 p.m.; 6 a.m."
  expect english("from 10 to 1 at night") == "10 p.m.; 1 a.m."
  expect english("9 a.m. to 12 in the morning") == "9 a.m.; unclear time"
  expect english("until 12:30 in the morning") == "12:30 a.m."
  expect english("19:00 in the morning; 9:75 tonight") == "unclear time; unclear time"
}

test "a range's start takes the same half of the day across every link" (start: Time, gap: Gap) {
  end = start.plus(gap * 30)
  for link in [" to ", " until ", " till ", " through ", " thru ", "–", "-"] {
    text = "from {list_of_times([start, end], 0, link, :english)}"
    expect (text, values(text, :english)) == (text, [:time(start), :time(end)])
  }
}

test "no time that's linked to an evening's is taken for the morning" (minute: Minute) {
  for link in [" to ", " until ", " till ", " through ", " and ", " or ", "–", " - "] {
    for hour in 10..=11 {
      (face, evening) = ("{hour}:{minute.zero_pad(2)}", Time { hour: hour + 12, minute })
      expect values("{face}{link}midnight", :english).first() == :time(evening)
      for start in ["7 p.m.", "7PM", "6:45 pm"] {
        expect values("{start}{link}{face}", :english)[1..] == [:unclear(:time, :no_half)]
      }
    }
  }

  expect english("7 p.m. to 22:30; 7 p.m. to 01:30; 9 a.m. to 10:30")
    == "7 p.m.; 10:30 p.m.; 7 p.m.; 1:30 a.m.; 9 a.m.; unclear time"
  expect english("Bridge 3 until 4 p.m.; from Route 3 until 4 p.m.") == "3; 4 p.m.; 3; 4 p.m."
}

type Late = Int where 10 <= it <= 12

const clock_links = " to | until | till | through |–| - | and | or |, |, and | and at "

test "an English time from 10:00 to 12:59 is unclear wherever 7:30 is" (
  hour: Late,
  minute: Minute,
) {
  face = "{hour}:{minute.zero_pad(2)}"
  var frames: List<Text> = ["#", "by #.", "June 1, #", "at 9 and #", "09:00; #", "#\n14:00"]
  for link in clock_links.split('|') {
    for other in ["9 a.m.", "7 p.m.", "07:00 p.m.", "noon", "9:30", "11:00"] {
      frames.push("{other}{link}#")
    }

    frames.push("#{link}12:15")
  }

  for frame in frames {
    text = frame.replace("#", face)
    expect (text, english(text)) == (text, english(frame.replace("#", "7:30")))
    expect english(text).ends_with("unclear time") or english(text).starts_with("unclear time")
  }
}

type Lates = List<Late> where 1 <= it.size <= 3

test "times that are linked to one on the 24-hour clock are on it too" (
  hours: Lates,
  anchor: Hour,
  place: u8,
) {
  if 10 <= anchor <= 12 { return }
  var times = hours.map(hour => Time { hour, minute: 30 })
  times.insert(Int(place) % (times.size + 1), Time { hour: anchor, minute: 15 })
  for link in clock_links.split('|') {
    for opening in ["", "at "] {
      text = opening + times.map(time => "{time.hour.zero_pad(2)}:{time.minute}").join(link)
      expect (text, values(text, :english)) == (text, times.map(time => Value.time(time)))
    }
  }
}

test "only a time that's itself on the 24-hour clock puts another on it" {
  expect english("09:30 a.m. to 11:00; 10:30 to 14h00") == "9:30 a.m.; 11 a.m.; 10:30 a.m.; 2 p.m."
  expect english("11:30, 07:00 p.m.; 11:30, 07:00 tonight")
    == "unclear time; 7 p.m.; unclear time; 7 p.m."
  expect english("7 p.m. to 10:30 or 23:00") == "7 p.m.; unclear time; 11 p.m."
  expect english("09:00 to 12:00 in the morning") == "9 a.m.; unclear time"
  expect english("7:30 to 14:00") == "unclear time; 2 p.m."
}

test "an hour reads the same after its part of the day as before it, unless it has its own" {
  for part in ["ce soir", "Ce soir", "cet après-midi", "CET APRÈS-MIDI"] {
    for hour in 0..24 {
      for style in ["# h", "#h05", "# heures 59", "#:30", "# h et demie", "# h moins le quart"] {
        words = style.replace("#", "{hour}")
        text = "{part} à {words}"
        expect (text, french(text)) == (text, french("à {words} {part}"))
        for own in ["du matin", "du soir", "de la nuit"] {
          expect french("de {text} {own}") == french("à {words} {own}")
        }
      }
    }
  }

  expect french("ce soir à sept heures; ce soir à 7 ou 20 h") == "7 p.m.; 7 p.m.; 8 p.m."
  expect french("ce soir à 7, 20 et 21 h") == "7 p.m.; 8 p.m.; 9 p.m."
  expect french("ce soir à 24 h; ce soir à 5 $; le soir à 7 h") == "12 a.m.; $5; 7 a.m."
}

test "a range that starts this evening ends after it, even if that's the next morning" {
  for start in 5..=11 {
    for end in 1..=11 {
      last = if end > start { "{end} p.m." } else { "{end} a.m." }
      for first in [start, start + 12] {
        text = "de {first} h ce soir à {end} h"
        expect (text, french(text)) == (text, "{start} p.m.; {last}")
      }
    }
  }

  expect french("de 2 h 30 cet après-midi à 5 h") == "2:30 p.m.; 5 p.m."
  expect french("de 8 h ce soir à 12 h; de minuit ce soir à 6 h")
    == "8 p.m.; 12 a.m.; 12 a.m.; 6 a.m."
  expect french("de ce soir à 7 h demain matin") == "7 a.m."
  expect french("de 18 h ce soir à 7 h demain") == "6 p.m.; 7 a.m."
  expect french("de 8 h ce soir à 9 h et demie lundi matin") == "8 p.m.; 9:30 a.m.; Monday"
}

test "\"heure\" after any minutes reads as it does after a comma" (hour: Hour) {
  endings = [
    "heure locale", "HEURE LOCALE", "heure de Fredericton", "heure du Nouveau-Brunswick",
    "heure d’Ottawa", "heure de l’Île-du-Prince-Édouard", "heure normale", "heure de l’Est",
  ]

  for minute in 0..60 {
    (mm, ending) = (minute.zero_pad(2), endings[(hour + minute) % endings.size])
    for time in ["{hour} h {mm}", "{hour} h {minute}", "{hour}h{mm}", "{hour} heures {minute}"] {
      found = values("à {time} {ending}", :french)
      expect (time, found) == (time, values("à {time}, {ending}", :french))
      expect found[0] == :time(Time { hour, minute })
    }
  }
}

test "so it does after minutes that are spelled out, or that end a range or a list" {
  for time in [
    "seize heures trente",
    "midi 15",
    "16 h vingt et une",
    "de 9 h à 16 h 30",
    "à 13 h et 15 h 45",
  ] {
    for ending in ["heure locale", "heure de la réception"] {
      expect french("{time} {ending}") == french(time)
    }
  }
}

test "hours that follow a time aren't its minutes" {
  expect french("à 14 h 2 heures avant le vote") == "2 p.m.; 2 hours"
  expect french("à 14 h 1 heure avant le vote") == "2 p.m.; 1 hour"
  expect french("à midi une heure de plus") == "12 p.m.; 1 hour"
  expect french("à 14 h 1,5 heure avant") == "2 p.m.; 1.5 hours"
}
