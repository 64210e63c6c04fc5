import ../fact { Value }
import ../language { Language }
import ./helpers { english, facts_in, french }

// `_` is a space that a line may be wrapped at.
const english_phrases =
  "$2_million|$2.5_million_dollars|$50_in US_funds|two_hundred_and_five_dollars|"
    + "from $2_to $3_million|15_%|10_per_cent|at 7_p.m.|7:30_in_the_evening|9_to 5_p.m.|half_past_noon|"
    + "4 p.m. Atlantic_time|30_business_days|12_and_over|May_3,_2027|MAY_3RD,_2027|3_May_2027|"
    + "Sept._30,_2027|February_30,_2027|Monday,_May_3,_2027|Tuesday,_May_3,_2027|Tuesday May_3,_2027|"
    + "THE 15TH_DAY_OF_MARCH,_2027|March_3_to_5,_2027|March_3_to_April_5,_2027|"
    + "Saturday_and_Sunday,_June_5_and_6,_2027|Wednesdays,_June_2,_9_and_16,_2027"

const french_phrases = "25_$|1 250,50_$|2_millions_de_dollars|50_$_en_dollars_américains|5_%|"
  + "de 2_à 3_millions_de_dollars|dix_pour_cent|à 7_h_du_soir|ce_soir_à 7_h|16 h 30_heure_locale|"
  + "8_h_et_demie|16 h,_heure_de_l’Est|30_jours_ouvrables|comté_de Kent|le 3_mai_2027|1er_MAI_2027|"
  + "le 3_févr._2027|lundi_3_mai_2027|le premier_jour_de_mars_2027|du 3_au_5_mars_2027|"
  + "3,_10_et_17_mars_2027"

fn phrases(language: Language) -> List<Text> {
  (if language == :english { english_phrases } else { french_phrases }).split('|')
    .list()
    .map(phrase => Text(phrase))
}

// Each fact's readings, and its words as they'd be on one line.
fn on_one_line(text: Str, language: Language) -> List<(Value, Value?, Text)> {
  facts_in(text, language).map(fact => {
    expect text[fact.start..fact.end] == fact.words
    (fact.value, fact.other_reading, fact.words.replace("\u{a0}", " ").words().list().join(" "))
  })
}

const gaps: [Str] = [" ", "\n", " \n", "\n   ", "  \r\n\u{a0}"]

// The rows above and below would each change a value that they were read with.
const frames: [Str] = ["#", "Séances\n#", "Room 2\n#\nHours of service", "In May\n#\n$120", "\n#\n"]

test "however a value is wrapped, it reads as it does on one line" (
  choices: List<u8>,
  frame: u8,
  language: Language,
) {
  set_time_limit(120s)
  (above, some(below)) = frames[Int(frame) % frames.size].cut('#') else panic("it has a #")
  for phrase in phrases(language) {
    var text = ""
    for at, part in phrase.split('_').list() {
      if at > 0 { text.add(gaps[Int(choices.get(at - 1) else 1) % gaps.size]) }
      text.add(part)
    }

    apart = [above, phrase.replace("_", " "), below].flat_map(row => on_one_line(row, language))
    expect (text, on_one_line(above + text + below, language)) == (text, apart)
  }
}

fn expect_apart(rows: [Str], gap: Str, language: Language) {
  text = rows.join(gap)
  expect (text, on_one_line(text, language))
    == (text, rows.flat_map(row => on_one_line(row, language)))
}

test "a blank line ends any value" {
  for language in Language.all {
    for phrase in phrases(language) {
      for gap in ["\n\n", "\n \n", "\r\n\r\n"] {
        expect_apart(phrase.split('_').list(), gap, language)
      }
    }
  }
}

const english_rows =
  "Class 1|120|$120|$ 45|$.50|$-5|$½|% 5|€5|Million Dollar Fund|Hours of service|"
    + "9 a.m.|PM sessions|March 5|April 6, 2027|- April 7, 2027|2027-05-04|Closed Monday|"
    + "Monday to Friday|US residents|(US)"

const french_rows = "Classe 1|120|120 $|$ 45|% 5|Millions d’arbres|Heures de service|9 h|10 h|30|"
  + "Du soir au matin|5 mars|6 avril 2027|- 7 avril 2027|2027-05-04|Fermé le lundi|Étape 2"

test "no two rows run together" {
  for (language, all) in [(Language.english, english_rows), (Language.french, french_rows)] {
    for upper in all.split('|') {
      for lower in all.split('|') { expect_apart([upper, lower], "\n", language) }
    }
  }
}

test "a date takes no day or year from another value on the next line or the last" {
  expect english("$10-20\nJune 2027; March 3\n2026-27") == "$10; $20; June 2027; March 3; 2,026; 27"
  expect french("16 h 30\nJuin 2027") == "4:30 p.m.; June 2027"
}

test "a date without its year isn't read across a break, unless a small letter follows" {
  expect english("Due in May\n3 copies") == "May; 3"
  expect english("Due May\n2027") == "2,027"
  expect french("le 3\nmai; mai\n2027") == "May 3; May; 2,027"
}

test "a sign is read with the number above it, unless digits follow on its own line" {
  expect french("25\n$ deux fois; 5\n%\n30 jours; 9\n$. 4 lots") == "$25; 2; 5%; 30 days; $9; 4"
}

test "a tab beside a break still ends a number" {
  expect french("vingt\n\tcinq; vingt\t\ncinq; vingt \n cinq") == "20; 5; 20; 5; 25"
}
