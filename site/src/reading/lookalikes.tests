// Wording that only looks like a date, a time or an amount. When the reader learns a new way to
// write one, add it to `genuine`, and add what it could be confused with to `lookalikes`.
import unicode
import ../clock { Time }
import ../fact { Value, must_match }
import ../language { Both, Language }
import ./directory { Directory }
import ./helpers { english, facts_in, french }
import ./reader { read_facts }

table lookalikes(language: Language) -> [Str] {
  :english => [
    // Dates
    "up to 5 may attend",
    "permits 12 to 15 may be renewed",
    "Mayor 3",
    "Decision 12",
    "Augusta 5",
    "Marchand 12",
    "15 days of March",
    "1/2 of the fee",
    "open 24/7",
    "2026-2027",
    "12-34-56",
    "file 2027-03-015",
    "EIA-2027-03-04",
    "version 1.2.3",
    "section 4.2.10",
    "10.0.0.1",
    "1-800-555-0142",
    "Monday 9 to 5",
    "in June 2000 m",
    "the first day of school",
    "example.ca/2027-03-04",
    "the 21st century",
    "in June 5,000 people",
    "in June 1.5 m",
    "in June 2 million people",
    // Times
    "I am 12",
    "12 amendments",
    "5 amps",
    "2 AMBULANCES",
    "PM 2.5",
    "990 AM",
    "this afternoon",
    "Noonan Road",
    "Route 10 tonight",
    "section 4.30",
    "1:500",
    "within 24 h",
    "8 hrs",
    "half past the bridge",
    "a quarter to 5 homes",
    "at 12 and 14 Main Street",
    "grades 1 to 5",
    "10 PM2.5 monitors",
    "2 PM10 readings",
    "a ratio of 1:10",
    "scale 1:50,000",
    // Amounts
    "5 centres",
    "5 central",
    "5 cadets",
    "5 European",
    "2 Dollarama stores",
    "Dollar Lake 5",
    "5 m wide",
    "2 million people",
    "50 US residents",
    "$ signs",
    "no one",
    "Class C 50",
  ]
  :french  => [
    // Dates
    "5 maisons", "5 maires", "3 marsouins", "10 marches", "sept jours", "5 octets", "3 décès",
    "le premier ministre", "15 jours de mars", "les 5 et 10 km de mai", "1/2 des frais",
    "2026-2027", "1 800 555-0142", "EIE-2027-03-04", "lundi 5 personnes", "mai 2000 km",
    // Times
    "5 hectares", "5 ha", "5 habitants", "3 hôpitaux", "H1N1", "pendant 2 h", "dans les 24 h",
    "48 h", "72 heures", "24 h sur 24", "50 km/h", "cet après-midi", "l’avant-midi",
    "article 4.30", "une demi-heure", "limité à 2 h", "de 5 à 10 personnes", "un ratio de 1:10",
    "à l’échelle 1:50 000",
    // Amounts
    "cent personnes", "deux cents personnes", "5 centres", "5 centimètres", "5 cadres",
    "5 Européens", "2 millions de personnes", "un permis neuf", "50 Américains",
  ]
}

table genuine(language: Language) -> [Str] {
  :english => [
    "March 3", "March 3, 2027", "Mar. 3rd", "3 March 2027", "2027-03-03", "June 2027",
    "March 3 to 5, 2027", "Wednesday, March 3, 2027", "Saturdays, June 1 to 30, 2027",
    "the 15th day of March", "4 p.m.", "4:30 PM", "16:30", "noon", "9 to 5 p.m.",
    "at 1, 3 and 7 p.m.", "$5", "$1,250.50", "$2.5-million", "$2.5 M", "US$50", "$50 (US)",
    "five dollars", "75 cents", "$10-20", "$2 to $3 million", "15%",
  ]
  :french  => [
    "3 mars", "1er mars 2027", "2027-03-03", "juin 2027", "du 3 au 5 mars 2027",
    "mercredi 3 mars 2027", "le 15e jour de mars", "à 16 h", "à 16 h 30", "16:30", "midi",
    "de 9 h à 17 h", "à 13, 15 et 19 h", "5 $", "1 250,50 $", "2,5 M$", "50 $ US", "50 $ (US)",
    "cinq dollars", "75 cents", "de 2 à 3 millions de dollars", "15 %",
  ]
}

// The facts that would hold up an approval, whichever reading they're given.
fn binding(text: Str, language: Language) -> List<(Text, Value)> {
  facts_in(text, language)
    .flat_map(fact => [some(fact.value), fact.other_reading].filter_map(it => (fact.words, try it)))
    .filter(((_, value)) => value.kind() is :date | :time | :amount | :percentage)
}

test "no lookalike is read as a date, a time or an amount" {
  for language in Language.all {
    expect lookalikes(language).filter(text => not binding(text, language).is_empty()) == []
  }
}

// Two phrases have to give the facts that they do `apart`, unless the gap is a line break that
// reads as a space.
fn expect_apart(first: Str, gap: Str, second: Str, apart: [(Text, Value)], language: Language) {
  text = "{first}{gap}{second}"
  found = binding(text, language)
  ends_in_day = first.bytes.last()?.is_digit() == true and binding(first, language).is_empty()
  goes_on = unicode.is_lower(second.char_list()[0])
    or second == "$ signs"
    or (second == "June 2027" and ends_in_day)
  if gap == "\n" and goes_on {
    expect (text, found.map(((words, value)) => (words.replace("\n", " "), value)))
      == (text, binding("{first} {second}", language))
  } else {
    expect (text, found) == (text, apart)
  }
}

test "a lookalike neither joins the fact beside it nor changes it" {
  for language in Language.all {
    word = if language == :english { " with " } else { " avec " }
    for fact in genuine(language) {
      alone = binding(fact, language)
      expect not alone.is_empty() and not alone.any(((_, value)) => value is :unclear(_, _))
      for other in lookalikes(language) {
        for gap in ["; ", "\n", "\n\n", " (", word] {
          expect_apart(fact, gap, other, alone, language)
          expect_apart(other, gap, fact, alone, language)
        }
      }
    }
  }
}

test "two facts that aren't linked are each read as they are alone" {
  for language in Language.all {
    word = if language == :english { " with " } else { " avec " }
    for first in genuine(language) {
      for second in genuine(language) {
        expected = binding(first, language) + binding(second, language)
        for gap in ["; ", "\n", "\n\n", " (", ": ", word] {
          expect_apart(first, gap, second, expected, language)
        }
      }
    }
  }
}

test "a number that counts something else isn't drawn into the fact before it" {
  for (counted, compte) in [
    ("20 km", "20 km"), ("20 days", "20 jours"), ("20%", "20 %"), ("20 dollars", "20 $"),
    ("20 million", "20 millions"), ("20.5", "20,5"), ("2000 m", "2000 m"),
  ] {
    for fact in ["March 3", "March 3 to 5", "3 March", "at 4 p.m.", "at 1 and 3 p.m.", "$5"] {
      for gap in [" ", ", ", " and ", " or ", " – "] {
        expect english("{fact}{gap}{counted}") == "{english(fact)}; {english(counted)}"
      }
    }

    for fact in ["le 3 mars", "du 3 au 5 mars", "à 16 h", "à 13 et 15 h", "midi", "5 $"] {
      for gap in [" ", ", ", " et ", " ou ", " – "] {
        expect french("{fact}{gap}{compte}") == "{french(fact)}; {french(compte)}"
      }
    }
  }
}

test "a number that goes on is no day of the month before it" {
  expect english("in June 10% more; in June 10 per cent") == "June; 10%; June; 10%"
  expect english("Mondays in June 9:30 a.m.") == "Monday; June; 9:30 a.m."

  // These are still days, however the words after them could be taken.
  expect english("June 5,2027; June 5,6 and 7") == "June 5, 2027; June 5; June 6; June 7"
  expect english("July 1 day camp; June 5 AM session; June 5 $ 20") == "July 1; June 5; June 5; $20"
  expect english("June 5: 10 spots; June 5. 10 spots") == "June 5; 10; June 5; 10"
  expect english("June 5, 100 seats; June 5\t%") == "June 5; 100; June 5"
}

test "the days of the week after a price aren't millions" {
  expect english("$5 M-F; $5 M–Sat; $5 M/W/F; $5M-F") == "$5; $5; $5; $5"
  expect english("$2 M-$3 M; $2 M-plus; $2 M/year")
    == "$2,000,000; $3,000,000; $2,000,000; $2,000,000"
}

test "a time is still one beside a pollutant or a ratio" {
  expect english("4 PM 10 people; 4 p.m. PM2.5; 9am5pm")
    == "4 p.m.; 10; 4 p.m.; PM2.5; 9 a.m.; 5 p.m."
  expect english("9pm10pm") == "9 p.m.; 10 p.m."
  expect english("ratio 1:10 at 10:30; a ratio of 2 at 1:10 p.m.")
    == "1; 10; unclear time; 2; 1:10 p.m."
}

test "no added name hides a date, a time or an amount that it has only the start of" {
  for language in Language.all {
    for fact in genuine(language) {
      text = "Quay {fact}"
      whole = facts_in(text, language).filter(it => must_match(it.value.kind()))
      for end in 1..text.size {
        name = text.slice(0, end) else continue
        found = read_facts(text, language, Directory([Both { english: name, french: name }]))
        for it in whole {
          if it.start < end < it.end { expect (name, found.has(it)) == (name, true) }
        }
      }
    }
  }
}

test "a time with a.m. or p.m. is that time after any word that leads to a ratio" (time: Time) {
  (hour, half) = time.dial()
  for lead in ["scale", "Weigh Scale", "scale of", "ratio", "ratio of", "échelle", "ratio de"] {
    for ending in if half == :am { [" a.m.", "am", " AM"] } else { [" p.m.", "pm", " PM"] } {
      words = "{hour}:{time.minute.zero_pad(2)}{ending}"
      for language in Language.all {
        expect (lead, binding("{lead} {words}", language)) == (lead, [(words, :time(time))])
      }
    }
  }

  expect binding("a ratio of 1:10 PM2.5 to PM10", :english) == []
}

test "initials after a price are no scale, but a letter that ends a sentence still is" {
  for first in "ABCDEFGHIJKLMNOPQRSTUVWXYZbgkm".char_list() {
    for rest in [".C.", ".D", ".É.", ".Sc."] {
      for (prices, expected) in [("$25", "$25"), ("US$2.50", "US$2.50"), ("$10-25", "$10; $25")] {
        for gap in [" ", ""] {
          text = "{prices}{gap}{first}{rest} residents"
          expect (text, english(text)) == (text, expected)
        }
      }
    }
  }

  expect english("$2 B. Then $3M. Then $4 K.") == "$2,000,000,000; $3,000,000; $4,000"
  expect english("$2 bn.Then $3 million.Then") == "$2,000,000,000; $3,000,000"
}
