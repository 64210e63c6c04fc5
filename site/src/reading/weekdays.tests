import ../calendar { Weekday }
import ../language { Both, Language }
import ./helpers { english, facts_in, french }

table short_forms(language: Language) -> [Str] {
  :english => ["Mon", "Tue|Tues", "Wed|Weds", "Thu|Thur|Thurs", "Fri", "Sat", "Sun"]
  :french  => ["lun", "mar", "mer", "jeu", "ven", "sam", "dim"]
}

fn short(day: Weekday, language: Language, choice: u8) -> Str {
  forms = short_forms(language)[Int(day)].split('|').list()
  forms[Int(choice) % forms.size]
}

// `#1` to `#3` stand for weekdays.
const lists = Both {
  english: "#1–#2|#1 - #2|from #1 to #2|#1 thru #2|#1 till #2|#1/#2|#1 & #2|#1 and #2|"
    + "#1, #2, or #3|on #1 and on #2|every #1 and every #2|#1 #2 #3",
  french: "#1-#2|du #1 au #2|de #1 à #2|du #1 jusqu’au #2|#1/#2|le #1 et le #2|les #1, #2 ou #3",
}

const endings = Both {
  english: "|, 9 a.m. to 5 p.m.|, June 5 and 6, 2027| June 5 to 6, 2027|, May 3–June 30, 2027|"
    + " June 5, 2027|, June 5, 6 and 7",
  french: "|, de 9 h à 17 h| 5 et 6 juin 2027|, du 3 mai au 30 juin 2027| 3 mai au 30 juin 2027",
}

test "short weekdays in a range or a list are read as the full ones are" (
  days: (Weekday, Weekday, Weekday),
  choices: (u8, u8),
  language: Language,
) {
  all_endings = endings.get(language).split('|').list()
  for list in lists.get(language).split('|') {
    for period in ["", "."] {
      var in_full = list + all_endings[Int(choices.0) % all_endings.size]
      var shortened = copy in_full
      for at, day in [days.0, days.1, days.2] {
        in_full = in_full.replace("#{at + 1}", day.written(language))
        shortened = shortened.replace("#{at + 1}", short(day, language, choices.1) + period)
      }

      expected = facts_in(in_full, language).map(fact => fact.value)
      for text in [shortened, shortened.upper_ascii()] {
        expect (text, facts_in(text, language).map(fact => fact.value)) == (text, expected)
      }
    }
  }
}

test "a lone short weekday is no fact, even beside a full one or a date" {
  for day in Weekday.all {
    (word, mot) = (short(day, :english, 0), short(day, :french, 0))
    expect english("{word}; {word}., June 5, 2027; {word}, Saturday") == "June 5, 2027; Saturday"
    expect french("{mot}.; {mot}. 5 juin 2027; {mot}, samedi") == "June 5, 2027; Saturday"
  }

  expect english("Fun in the sun, Sat. June 5") == "June 5"
  expect french("Au bord de la mer, sam. 5 juin") == "June 5"
  expect english("Mon\nFri") == ""
}

test "a full weekday may stand among short ones" {
  expect english("Tue, Wednesday and Thu") == "Tuesday; Wednesday; Thursday"
}

test "a short weekday has its period, unless that may end the sentence" {
  for (text, expected) in [
    ("Mon., Wed. and Fri., 9 a.m.", "Mon.|Wed.|Fri.|9 a.m."),
    ("Mon.–Fri. Closed at noon.", "Mon.|Fri|noon"),
    ("Open Mon.–Fri.", "Mon.|Fri"),
    ("Open Mon–Fri. June 5, 2027 is a holiday.", "Mon|Fri|June 5, 2027"),
  ] {
    expect facts_in(text, :english).map(fact => fact.words).join("|") == expected
  }
}
