import ./helpers { facts_in, stated }

const pieces: List<Text> = [
  "1", "12", "30", "555", "2027", "0142", "$", "%", ".", ",", ":", "-", "/", "(", ")", "@", "\n",
  "h", "p.m.", "to", "à", "de", "du", "le", "et", "March", "mars", "lundi", "Monday", "midi", "er",
  "million", "cent", "two", "deux", "ca", "A", "½", "heures", "dollars", "half past", "poste",
  "\t", "at", "and", "us", "US", "U.S.", "th", "e", "day of", "jour de", "Sunday", "samedi", "les",
  "limité", "under", "+", "ans", "Saturdays", "every", "December 1", "0000-01-30", "9999-12-31",
  "10:00", "\u{301}", "from", "until", "tonight", "du soir", "le matin", "et demi", "⅓", "²", "m",
  "K",
  "—", "ly", "quinze", "a quarter", "É.-U.", "ce soir à", "09:30", "EST", "HA", "heure de l’Est",
  "Mon", "Fri.", "lun.", "mar", "heure locale", "in", "funds", "devises", "américaines", "[",
  "\r\n",
]

test "no digit is overlooked, and no facts overlap" (
  choices: List<(u8, Bool)>,
  language: Language,
) {
  var text = ""
  for (choice, is_spaced) in choices {
    text.add("{pieces[Int(choice) % pieces.size]}{if is_spaced { " " } else { "" }}")
  }

  var unread = "", at = 0
  for fact in facts_in(text, language) {
    expect at <= fact.start < fact.end
    unread.add(text[at..fact.start])
    at = fact.end
  }

  expect not (unread + text[at..]).bytes.any(byte => byte.is_digit())
}

test "any text can be read" (text: Text, language: Language) {
  for fact in facts_in(text, language) { expect text[fact.start..fact.end] == fact.words }
}

const english_cells = "1|12|120|250|1500|1,250|2.5|$120|$ 45|US$40|US $40|$2 million|75 cents|15%|"
  + "twenty|five|two hundred|hundred|thousand|two million|five dollars|½|30 days|9 a.m.|noon|"
  + "506-555-0142|555-0142"

const french_cells = "1|12|120|250|1500|1 250|2,5|120 $|1 120 $|40 $ US|2 M$|75 cents|15 %|"
  + "vingt|cinq|deux cents|cent dollars|mille dollars|deux millions|cinq dollars|½|30 jours|9 h|"
  + "midi|506 555-0142|555-0142"

fn expect_own_facts(cells: [Str], gap: Str, language: Language) {
  expect stated(cells.join(gap), language) == cells.flat_map(cell => stated(cell, language))
}

test "a row of a table has the facts of its cells" (choices: List<u8>, language: Language) {
  cells = (if language == :english { english_cells } else { french_cells }).split('|').list()
  for gap in ["\t", "  ", " \t", "\u{a0} ", "     "] {
    expect_own_facts(choices.map(choice => cells[Int(choice) % cells.size]), gap, language)
  }
}

test "no two cells of a table run together" {
  for (language, all) in [(Language.english, english_cells), (Language.french, french_cells)] {
    for left in all.split('|') {
      for right in all.split('|') { expect_own_facts([left, right], "\t", language) }
    }
  }

  expect_own_facts(["120", "250", "1500"], "\t", :french)
}
