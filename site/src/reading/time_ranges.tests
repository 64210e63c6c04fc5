import ../clock { Minute }
import ../language { Language }
import ./helpers { english, french, values }
import ./time_lists { Gap, list_of_times }

test "the start of a range takes its half of the day from the end" {
  expect english("9 to 11 a.m.; 1–4 p.m.") == "9 a.m.; 11 a.m.; 1 p.m.; 4 p.m."
  expect english("8:30 - 4:30 p.m.; between 10 and 2 a.m.")
    == "8:30 a.m.; 4:30 p.m.; 10 p.m.; 2 a.m."
  expect english("9 to noon; 08:00 to 21:00; 10:00 to 23:00")
    == "9 a.m.; 12 p.m.; 8 a.m.; 9 p.m.; 10 a.m.; 11 p.m."
  expect french("de 9 à 17 h; entre 13 et 16 heures") == "9 a.m.; 5 p.m.; 1 p.m.; 4 p.m."
  expect french("de 7 à 9 h du soir; de 9 à 5 h du soir") == "7 p.m.; 9 p.m.; 9 a.m.; 5 p.m."
  expect french("de 7 à 21 h ce soir") == "7 a.m.; 9 p.m."
  expect french("salle 12 à 14 h") == "12; 2 p.m."
}

test "any two times are read rightly side by side" (first: Time, second: Time) {
  for (language, opening, link) in [
    (Language.english, "from", " to "),
    (:english, "open", "–"),
    (:english, "between", " and "),
    (:french, "de", " à "),
    (:french, "ouvert", "-"),
    (:french, "entre", " et "),
    (:french, "à", " ou "),
  ] {
    text = "{opening} {first.written(language)}{link}{second.written(language)}"
    expect values(text, language) == [:time(first), :time(second)]
  }
}

test "a half of the day is passed back along a chain of up to 48 ranges" {
  expect english("10:00-11:00-11:30 p.m.") == "10 p.m.; 11 p.m.; 11:30 p.m."
  expect english("10:00 or 10:30 or 11 p.m.") == "10 p.m.; 10:30 p.m.; 11 p.m."
  expect english("10:00 to 11:00 and 1:00 to 4 p.m.") == "10 a.m.; 11 a.m.; 1 p.m.; 4 p.m."
  expect english("10:00-19:00-11:30 p.m.") == "10 a.m.; 7 p.m.; 11:30 p.m."

  // Each hour is twelve before the next, and one that's too far back has no half of the day.
  chain = "10 a.m.; 10 p.m.; ".repeat(24) + "11 p.m."
  expect english("10:00-".repeat(48) + "11 p.m.") == chain
  expect english("10:00-".repeat(49) + "11 p.m.") == "unclear time; {chain}"
}

test "a part of the day reaches back over a range, and settles no hour that's at both its ends" {
  expect french("de 7 à 9 h et demie du soir") == "7 p.m.; 9:30 p.m."
  expect french("de 9 à 12 h le matin; de 22 h à 6 h la nuit") == "9 a.m.; 12 p.m.; 10 p.m.; 6 a.m."
  expect english("from 10 to 1 at night") == "10 p.m.; 1 a.m."
  expect english("9 a.m. to 12 in the morning") == "9 a.m.; unclear time"
  expect english("until 12:30 in the morning") == "12:30 a.m."
  expect english("19:00 in the morning; 9:75 tonight") == "unclear time; unclear time"
}

test "a range's start takes the same half of the day across every link" (start: Time, gap: Gap) {
  end = start.plus(gap * 30)
  for link in [" to ", " until ", " till ", " through ", " thru ", "–", "-"] {
    text = "from {list_of_times([start, end], 0, link, :english)}"
    expect (text, values(text, :english)) == (text, [:time(start), :time(end)])
  }
}

test "no time that's linked to an evening's is taken for the morning" (minute: Minute) {
  for link in [" to ", " until ", " till ", " through ", " and ", " or ", "–", " - "] {
    for hour in 10..=11 {
      (face, evening) = ("{hour}:{minute.zero_pad(2)}", Time { hour: hour + 12, minute })
      expect values("{face}{link}midnight", :english).first() == :time(evening)
      for start in ["7 p.m.", "7PM", "6:45 pm"] {
        expect values("{start}{link}{face}", :english)[1..] == [:unclear(:time, :no_half)]
      }
    }
  }

  expect english("7 p.m. to 22:30; 7 p.m. to 01:30; 9 a.m. to 10:30")
    == "7 p.m.; 10:30 p.m.; 7 p.m.; 1:30 a.m.; 9 a.m.; unclear time"
  expect english("Bridge 3 until 4 p.m.; from Route 3 until 4 p.m.") == "3; 4 p.m.; 3; 4 p.m."
}
