import ../clock { Hour, Minute, Time }
import ../fact { Value }
import ../language { Language }
import ./helpers { english, french, values }

test "every minute of the day is read rightly, in every style of both languages" {
  set_time_limit(120s)
  for hour in 0..24 {
    dial = if hour == 0 { 12 } else if hour > 12 { hour - 12 } else { hour }
    (dotted, capital) = if hour < 12 { ("a.m.", "AM") } else { ("p.m.", "PM") }
    for minute in 0..60 {
      (time, mm) = (Time { hour, minute }, minute.zero_pad(2))
      var in_english: List<Text> = [
        "{dial}:{mm} {dotted}",
        "{dial}:{mm}{capital}",
        time.written(:english),
      ]
      if not (10 <= hour <= 12) { in_english.push("{hour.zero_pad(2)}:{mm}") }
      var in_french: List<Text> = [
        "{hour} h {minute}",
        "{hour}h{mm}",
        "{hour}:{mm}",
        time.written(:french),
      ]
      if minute == 0 {
        in_english.push("{dial} {capital}")
        in_french.push("{hour} heures")
      }

      for text in in_english {
        expect values("Come at {text} please", :english) == [:time(time)]
      }

      for text in in_french {
        expect values("Venez à {text} svp", :french) == [:time(time)]
      }
    }
  }
}

test "noon and midnight have names" {
  expect english("noon, 12 noon, midnight, this afternoon") == "12 p.m.; 12 p.m.; 12 a.m."
  expect french("midi, midi 30, minuit, à 24 h, cet après-midi")
    == "12 p.m.; 12:30 p.m.; 12 a.m.; 12 a.m."
}

test "a time can be put in words" {
  expect english("at seven in the evening, half past 8 a.m., quarter to noon")
    == "7 p.m.; 8:30 a.m.; 11:45 a.m."
  expect french("à sept heures du soir, à 8 h et demie, midi moins le quart")
    == "7 p.m.; 8:30 a.m.; 11:45 a.m."
  expect english("Route 10 in the morning") == "10"
}

test "English that's left in a French text keeps its half of the day" {
  expect french("à 5:00 p.m.") == "5 p.m."
}

test "a time that's impossible, or could be either of two, is unclear" {
  for text in ["7:30", "7 o'clock", "13 a.m.", "9:75 p.m.", "25:00"] {
    expect english(text) == "unclear time"
  }

  expect french("à 14 h 75 ou à 24 h 30") == "unclear time; unclear time"
}

test "a French hour's minutes don't start a range, and a day isn't taken for them" {
  expect french("de 8 h 15 à 16 h 30") == "8:15 a.m.; 4:30 p.m."
  expect french("à 17 h 15 mars") == "5 p.m.; March 15"
  expect french("à 10 h ce soir, à 5 h de l’après midi") == "10 p.m.; 5 p.m."
}

// Each part of the day, with the hours of the 24-hour clock that people mean by it.
const parts_of_day: [(Language, Str, [Hour])] = [
  (:english, "in the morning|this morning", [1, 2, 3, 4, 5, 6, 7, 8, 9, 10, 11]),
  (:english, "in the afternoon|this afternoon", [12, 13, 14, 15, 16, 17, 18]),
  (:english, "in the evening|this evening", [16, 17, 18, 19, 20, 21, 22, 23, 0]),
  (:english, "tonight|at night", [17, 18, 19, 20, 21, 22, 23, 0, 1, 2, 3]),
  (:french, "du matin", [0, 1, 2, 3, 4, 5, 6, 7, 8, 9, 10, 11]),
  (:french, "le matin|ce matin|en matinée", [1, 2, 3, 4, 5, 6, 7, 8, 9, 10, 11, 12]),
  (:french, "de l’après-midi|cet après-midi|en après-midi|dans l’après-midi", [12, 13, 14, 17]),
  (:french, "du soir|le soir|ce soir|en soirée", [16, 17, 18, 19, 20, 21, 22, 23, 0]),
  (:french, "de la nuit", [22, 23, 0, 1, 2, 3, 4]),
]

test "every hour of a part of the day is read as that hour, however its minutes are written" {
  for (language, phrases, hours) in parts_of_day {
    for phrase in phrases.split('|') {
      for hour in hours {
        dial = (hour + 11) % 12 + 1
        styles: List<(Text, Int)> = match language {
          :english => [
            ("at {dial}", 0),
            ("{dial} o'clock", 0),
            ("{dial}:59", 59),
            ("half past {dial}", 30),
            ("quarter to {dial}", -15),
          ]
          :french => [
            ("à {dial} h", 0),
            ("à {hour} heures 59", 59),
            ("à {dial} h et demie", 30),
            ("à {dial} heures et quart", 15),
            ("à {dial} h moins le quart", -15),
          ]
        }

        for (words, minutes) in styles {
          text = "{words} {phrase}"
          expect (text, values(text, language))
            == (text, [:time(Time { hour, minute: 0 }.plus(minutes))])
        }
      }
    }
  }
}

type Late = Int where 10 <= it <= 12

const clock_links = " to | until | till | through |–| - | and | or |, |, and | and at "

test "an English time from 10:00 to 12:59 is unclear wherever 7:30 is" (
  hour: Late,
  minute: Minute,
) {
  face = "{hour}:{minute.zero_pad(2)}"
  var frames: List<Text> = ["#", "by #.", "June 1, #", "at 9 and #", "09:00; #", "#\n14:00"]
  for link in clock_links.split('|') {
    for other in ["9 a.m.", "7 p.m.", "07:00 p.m.", "noon", "9:30", "11:00"] {
      frames.push("{other}{link}#")
    }

    frames.push("#{link}12:15")
  }

  for frame in frames {
    text = frame.replace("#", face)
    expect (text, english(text)) == (text, english(frame.replace("#", "7:30")))
    expect english(text).ends_with("unclear time") or english(text).starts_with("unclear time")
  }
}

type Lates = List<Late> where 1 <= it.size <= 3

test "times that are linked to one on the 24-hour clock are on it too" (
  hours: Lates,
  anchor: Hour,
  place: u8,
) {
  if 10 <= anchor <= 12 { return }
  var times = hours.map(hour => Time { hour, minute: 30 })
  times.insert(Int(place) % (times.size + 1), Time { hour: anchor, minute: 15 })
  for link in clock_links.split('|') {
    for opening in ["", "at "] {
      text = opening + times.map(time => "{time.hour.zero_pad(2)}:{time.minute}").join(link)
      expect (text, values(text, :english)) == (text, times.map(time => Value.time(time)))
    }
  }
}

test "only a time that's itself on the 24-hour clock puts another on it" {
  expect english("09:30 a.m. to 11:00; 10:30 to 14h00") == "9:30 a.m.; 11 a.m.; 10:30 a.m.; 2 p.m."
  expect english("11:30, 07:00 p.m.; 11:30, 07:00 tonight")
    == "unclear time; 7 p.m.; unclear time; 7 p.m."
  expect english("7 p.m. to 10:30 or 23:00") == "7 p.m.; unclear time; 11 p.m."
  expect english("09:00 to 12:00 in the morning") == "9 a.m.; unclear time"
  expect english("7:30 to 14:00") == "unclear time; 2 p.m."
}

test "an hour reads the same after its part of the day as before it, unless it has its own" {
  for part in ["ce soir", "Ce soir", "cet après-midi", "CET APRÈS-MIDI"] {
    for hour in 0..24 {
      for style in ["# h", "#h05", "# heures 59", "#:30", "# h et demie", "# h moins le quart"] {
        words = style.replace("#", "{hour}")
        text = "{part} à {words}"
        expect (text, french(text)) == (text, french("à {words} {part}"))
        for own in ["du matin", "du soir", "de la nuit"] {
          expect french("de {text} {own}") == french("à {words} {own}")
        }
      }
    }
  }

  expect french("ce soir à sept heures; ce soir à 7 ou 20 h") == "7 p.m.; 7 p.m.; 8 p.m."
  expect french("ce soir à 7, 20 et 21 h") == "7 p.m.; 8 p.m.; 9 p.m."
  expect french("ce soir à 24 h; ce soir à 5 $; le soir à 7 h") == "12 a.m.; $5; 7 a.m."
}

test "a range that starts this evening ends after it, even if that's the next morning" {
  for start in 5..=11 {
    for end in 1..=11 {
      last = if end > start { "{end} p.m." } else { "{end} a.m." }
      for first in [start, start + 12] {
        text = "de {first} h ce soir à {end} h"
        expect (text, french(text)) == (text, "{start} p.m.; {last}")
      }
    }
  }

  expect french("de 2 h 30 cet après-midi à 5 h") == "2:30 p.m.; 5 p.m."
  expect french("de 8 h ce soir à 12 h; de minuit ce soir à 6 h")
    == "8 p.m.; 12 a.m.; 12 a.m.; 6 a.m."
  expect french("de ce soir à 7 h demain matin") == "7 a.m."
  expect french("de 18 h ce soir à 7 h demain") == "6 p.m.; 7 a.m."
  expect french("de 8 h ce soir à 9 h et demie lundi matin") == "8 p.m.; 9:30 a.m.; Monday"
}

test "\"heure\" after any minutes reads as it does after a comma" (hour: Hour) {
  endings = [
    "heure locale", "HEURE LOCALE", "heure de Fredericton", "heure du Nouveau-Brunswick",
    "heure d’Ottawa", "heure de l’Île-du-Prince-Édouard", "heure normale", "heure de l’Est",
  ]

  for minute in 0..60 {
    (mm, ending) = (minute.zero_pad(2), endings[(hour + minute) % endings.size])
    for time in ["{hour} h {mm}", "{hour} h {minute}", "{hour}h{mm}", "{hour} heures {minute}"] {
      found = values("à {time} {ending}", :french)
      expect (time, found) == (time, values("à {time}, {ending}", :french))
      expect found[0] == :time(Time { hour, minute })
    }
  }
}

test "so it does after minutes that are spelled out, or that end a range or a list" {
  for time in [
    "seize heures trente",
    "midi 15",
    "16 h vingt et une",
    "de 9 h à 16 h 30",
    "à 13 h et 15 h 45",
  ] {
    for ending in ["heure locale", "heure de la réception"] {
      expect french("{time} {ending}") == french(time)
    }
  }
}

test "hours that follow a time aren't its minutes" {
  expect french("à 14 h 2 heures avant le vote") == "2 p.m.; 2 hours"
  expect french("à 14 h 1 heure avant le vote") == "2 p.m.; 1 hour"
  expect french("à midi une heure de plus") == "12 p.m.; 1 hour"
  expect french("à 14 h 1,5 heure avant") == "2 p.m.; 1.5 hours"
}
