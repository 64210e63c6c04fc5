import ./calendar { Month }
import ./clock { Hour, Minute }
import ./reading/helpers { facts_in, usual_names }

fn corrected(english: Str, french: Str, language: Language) -> Text? {
  texts = Both { english, french }
  findings = check(texts, usual_names)
  finding = try findings.first_where(finding => not finding.is_match())
  correction = try propose(texts, findings, finding, language, usual_names)
  expect correction.suits(texts, usual_names)
  correction.after.replace("\u{a0}", " ")
}

test "either half can take the other's value, in its own style" {
  expect corrected("Fee:\n$1,250.50 each", "Droits :\n12,5 $ chacun", :french)
    == "Droits :\n1 250,50 $ chacun"
  expect corrected("Fee:\n$1,250.50 each", "Droits :\n12,5 $ chacun", :english)
    == "Fee:\n$12.50 each"
  expect corrected("By May 1, 2027.", "Le 2 mai.", :french) == "Le 1er mai 2027."
  expect corrected("Come at noon.", "Venez à 13 h.", :english) == "Come at 1 p.m."
}

test "a correction leaves no word of the old amount behind" {
  expect corrected("a $2.5-million-dollar plan", "un plan de 5 €", :english) == "a €5 plan"
  expect corrected("Pay $50 CAD now", "Payez 50 $ US", :english) == "Pay US$50 now"
  expect corrected("Pay US$50", "Payez 50 $ CA ici", :french) == "Payez 50 $ US ici"
  expect corrected("$50 can be paid", "60 $", :english) == "$60 can be paid"
}

test "a day isn't corrected if that would strand the year that it shares" {
  expect corrected("March 3 to 5, 2027", "du 4 au 5 mars 2027", :english) is none
  expect corrected("March 3 to 5, 2027", "du 4 au 5 mars 2027", :french)
    == "du 3 mars 2027 au 5 mars 2027"
  expect corrected("March 3 to 5, 2027", "du 3 au 6 mars 2027", :english)
    == "March 3 to March 6, 2027"
}

test "a day isn't corrected if that would leave its listed weekday wrong or unchecked" {
  weekend = "Saturday and Sunday, June 5 and 6, 2027"
  expect corrected(weekend, "les 5 et 13 juin 2027", :english)
    == "Saturday and Sunday, June 5 and June 13, 2027"
  expect corrected(weekend, "les 5 et 7 juin 2027", :english) is none
  expect corrected(weekend, "le 5 juin 2027 et le 7 juin", :english) is none
}

test "a range may be corrected into one over which its weekdays repeat" {
  expect corrected("Monday to Friday, June 7 to 11, 2027", "du 7 au 25 juin 2027", :english)
    == "Monday to Friday, June 7 to June 25, 2027"
}

test "a name that wasn't translated gets its official form" {
  expect corrected("Grand-Sault", "Grand Falls", :french) == "Grand-Sault"
}

test "nothing is proposed from a fact that's missing or unclear" {
  expect corrected("$5", "Gratuit", :french) is none
    and corrected("$5", "Gratuit", :english) is none
  expect corrected("$5", "5.50 $", :english) is none
}

test "nothing is proposed that would be read as something else" {
  expect corrected("$250", "lot 12 50 $", :french) is none
}

test "however an amount is written, a correction replaces all of it and nothing else" {
  var amounts = List<(Language, Text)>()
  for price in [
    "$5", "C$5", "US$5", "U.S. $5", "$2.5 million", "$2.5-million", "$2.5M", "5 dollars",
  ] {
    for ending in ["", " US", " USD", " CAD", " CDN", " (US)", " (U.S.)", " (CAD)"] {
      if not (price.starts_with("U") and ending.has('C')) {
        amounts.push((:english, price + ending))
      }
    }
  }

  for price in ["$5", "$2.5 million", "$2.5-million"] {
    for ending in [" dollars", "-dollar", " US dollars", " Canadian dollars", " dollars US"] {
      amounts.push((:english, price + ending))
    }
  }

  for price in ["5 $", "2,5 M$", "cinq dollars", "2,5 millions de dollars"] {
    for ending in [
      "", " US", " USD", " CA", " CAN", " CAD", " canadiens", " américains", " (US)", " (CA)",
    ] {
      amounts.push((:french, price + ending))
    }
  }

  for (language, amount) in amounts {
    match language {
      :english => expect corrected("Pay {amount} now", "9 €", language) == "Pay €9 now"
      :french => expect corrected("€9", "Payez {amount} ici", language) == "Payez 9 € ici"
    }
  }
}

type Day = Int where 1 <= it <= 9

test "a correction leaves a list of dates as a list of dates" (
  english: (Day, Day),
  french: (Day, Day),
  language: Language,
) {
  for (link, lien) in [(" to ", " au "), (" and ", " et "), ("–", "-")] {
    texts = Both {
      english: "June {english.0}{link}{english.0 + english.1}, 2027",
      french: "du {french.0}{lien}{french.0 + french.1} juin 2027",
    }

    findings = check(texts, usual_names)
    for finding in findings {
      correction = propose(texts, findings, finding, language, usual_names) else continue
      expect facts_in(correction.after, language).map(fact => fact.value.kind()) == [:date, :date]
    }
  }
}

// Phrases in which `#1` leaves some of its meaning to `#2`, or the other way round. Each is written
// in a few ways, and those of one row can match in part.
const sharing: [(Str, Str)] = [
  (
    "$#1 to $#2 million|$#1-#2|$#1 to $#2 US|$#1 million to $#2",
    "de #1 à #2 millions de dollars|de #1 à #2 $|de #1 $ US à #2 €|de #1 M$ à #2 $",
  ),
  (
    "at #1 and #2 p.m.|#1 to #2 a.m.|at #1 p.m. and #2 a.m.",
    "à 1#1 h et à #2 h|de #1 à #2 h du soir|à #1 et 1#2 h",
  ),
  (
    "#1 – #2 p.m.|pool #1, #1 – #2 a.m.|#1 – #2 p.m. EST|Mon–Fri, #1 p.m. to #2 p.m.",
    "de 1#1 h à 1#2 h|piscine #1 – 1#2 h|ce soir à #1 h, #2 h HNP|lun.–sam., #1, #1 heures à #2 h",
  ),
  ("until #1 a.m., up to #2 hours|#1 to #2 hours", "jusqu’à #1 h, jusqu’à #2 heures|de #1 à #2 h"),
  (
    "June #1 to #2, 2027|June #1, 2028 to June #2, 2027|May #1 to June #2, 2028",
    "du #1 au #2 juin 2027|du #1 juin 2027 au #2 juin 2028|du #1 mai au #2 juin",
  ),
  (
    "Saturdays, June #1 to 1#2, 2027|Monday to Friday, June #1 to #2, 2027",
    "les samedis, du #1 au #2 juin 2027|du lundi au vendredi, #1 au 1#2 juin 2027",
  ),
  (
    "aged #1 to #2|#1 to #2 years|#1 to #2 days|over #1 people for #2 years",
    "de #1 à #2 ans|de #1 ans à #2 mois|de #1 à #2 jours|#1 personnes, #2 ans",
  ),
]

type Digit = Int where 1 <= it <= 4

data Phrase { row: u8, english: (u8, Digit, Digit), french: (u8, Digit, Digit) }
type Phrases = List<Phrase> where 1 <= it.size <= 3

fn filled(patterns: Str, choices: (u8, Digit, Digit)) -> Text {
  all = patterns.split('|').list()
  all[Int(choices.0) % all.size]
    .replace("#1", "{choices.1}")
    .replace("#2", "{choices.1 + choices.2}")
}

// Each fact of a half that has its match, as its value and how far from the text's ends it ends.
fn matched(texts: Both, language: Language) -> List<(Value, Int, Int)> {
  check(texts, usual_names)
    .filter(finding => finding.is_match())
    .filter_map(finding => finding.get(language))
    .map(fact => (fact.value, fact.end, texts.get(language).size - fact.end))
}

fn expect_matches_kept(texts: Both) {
  findings = check(texts, usual_names)
  for finding in findings.filter(finding => not finding.is_match()) {
    for language in Language.all {
      correction = propose(texts, findings, finding, language, usual_names) else continue
      expect correction.suits(texts, usual_names)
      var mended = texts
      mended.set(language, correction.after)
      for half in Language.all {
        now = matched(mended, half)
        for (value, before, after) in matched(texts, half) {
          expect now.any(it => it.0 == value and (it.1 == before or it.2 == after))
        }
      }
    }
  }
}

test "every fact that matched before a correction matches after it, with the same value" (
  phrases: Phrases,
  is_one_line: Bool,
) {
  gap = if is_one_line { "; " } else { "\n" }
  expect_matches_kept(Both {
    english: phrases.map(it => filled(sharing[Int(it.row) % sharing.size].0, it.english)).join(gap),
    french: phrases.map(it => filled(sharing[Int(it.row) % sharing.size].1, it.french)).join(gap),
  })
}

test "no correction spoils the first of two facts, however each half writes them" {
  for (english, french) in sharing {
    for (left, right) in [0, 1, 2, 3].flat_map(left => [0, 1, 2, 3].map(right => (left, right))) {
      for (ours, theirs) in [(1, 1), (1, 3), (3, 1), (3, 3)] {
        expect_matches_kept(Both {
          english: filled(english, (u8(left), ours, 2)),
          french: filled(french, (u8(right), theirs, 3)),
        })
      }
    }
  }
}

test "a correction doesn't hand one fact's match to another of the same value" {
  expect_matches_kept(Both {
    english: "aged 2 to 4\naged 2 to 3",
    french: "2 personnes, 3 ans\nde 3 à 4 ans",
  })

  expect_matches_kept(Both {
    english: "until 4 a.m.\nup to 4 hours",
    french: "jusqu’à 5 h\njusqu’à 4 h",
  })

  expect_matches_kept(Both {
    english: "at 1 and 2 p.m.\n1 hour",
    french: "à 11 h et à 2 h\njusqu’à 1 h",
  })

  expect_matches_kept(Both {
    english: "1 to 2 years\n1 to 4 years\naged 3 to 4",
    french: "de 3 ans à 4 mois\nde 3 ans à 4 mois\nde 1 ans à 2 mois",
  })

  expect_matches_kept(Both {
    english: "June 1 to 3, 2027\nJune 2 to 3, 2027",
    french: "du 2 au 4 juin 2027\ndu 1 au 2 juin 2027",
  })

  expect_matches_kept(Both {
    english: "June 7 to 11, 2027\nJune 7, 2028",
    french: "du 7 au 11 juin 2028",
  })
}

test "a correction that undoes no match is offered, whatever else has its values" {
  expect corrected("$5 to $6 million; $7 million", "5 M$; 7 M$; 8 M$", :french)
    == "5 M$; 7 M$; 6 000 000 $"
  texts = Both {
    english: "June 7, 2028\nJune 7 to 9, 2027",
    french: "7 juin 2028\ndu 7 au 9 juin 2028",
  }

  findings = check(texts, usual_names)
  expect propose(texts, findings, findings[2], :english, usual_names)?.after
    == "June 7, 2028\nJune 7 to June 9, 2028"
}

test "a click that would undo a match is refused, even if it was offered" {
  texts = Both { english: "$2 to $3 million", french: "de 2 à 4 millions de dollars" }
  findings = check(texts, usual_names)
  expect propose(texts, findings, findings[1], :english, usual_names) is none

  // Leaving out the match makes the correction seem harmless.
  correction = propose(texts, [], findings[1], :english, usual_names) else panic("it's offered")
  expect correction.after == "$2 to $4,000,000" and not correction.suits(texts, usual_names)
}

test "a finding of other words gives no correction" {
  findings = check(Both { english: "Pay $5", french: "6 $" }, usual_names)
  for english in ["", "Pay $7", "Payé $5"] {
    texts = Both { english, french: "6 $" }
    expect propose(texts, findings, findings[0], :english, usual_names) is none
  }
}

type MonthDay = Int where 1 <= it <= 28
type Stated = date(Month, MonthDay) | time(Hour, Minute) | price(cents: u32)

// Some ways to write it, the first of which is the page's own. This uses neither the page's reader
// nor its writer, so a mistake that those two share would show.
fn styles(stated: Stated, language: Language) -> List<Text> {
  match (stated, language) {
    (:date(month, day), :english) => [
      "{month.english} {day}, 2027",
      "{day} {month.english} 2027",
      "2027-{(Int(month) + 1).zero_pad(2)}-{day.zero_pad(2)}",
    ]
    (:date(month, day), :french) => [
      "{day}{if day == 1 { "er" } else { "" }}\u{a0}{month.french} 2027",
      "{day}e jour du mois de {month.french} 2027",
      "2027/{Int(month) + 1}/{day}",
    ]
    (:time(hour, minute), :english) => {
      (dial, half) = ((hour + 11) % 12 + 1, if hour < 12 { "a" } else { "p" })
      [
        "{dial}{if minute == 0 { "" } else { ":{minute.zero_pad(2)}" }} {half}.m.",
        "{dial}:{minute.zero_pad(2)}{half.upper_ascii()}M",
        "{hour.zero_pad(2)}:{minute.zero_pad(2)}{if 10 <= hour <= 12 { " {half}m" } else { "" }}",
      ]
    }
    (:time(hour, minute), :french) => [
      "{hour}\u{a0}h{if minute == 0 { "" } else { "\u{a0}{minute.zero_pad(2)}" }}",
      "{hour}h{minute.zero_pad(2)}",
      "{hour} heures {minute} minutes",
    ]
    (:price(cents), _) => {
      (whole, part) = (Int(cents / 100), (cents % 100).zero_pad(2))
      shown = "{whole.with_commas()}{if part == "00" { "" } else { ".{part}" }}"
      if language == :english {
        ["${shown}", "CAD {whole}.{part}", "{shown} dollars"]
      } else {
        french = shown.replace(",", "\u{a0}").replace(".", ",")
        ["{french}\u{a0}$", "{whole},{part}$ CA", "{french} dollars canadiens"]
      }
    }
  }
}

// `#` stands for the fact that differs.
const frames = [
  Both { english: "#", french: "#" },
  Both { english: "Room 2: #; call 555-0142", french: "Salle 2 : #; composez le 555-0142" },
  Both { english: "Dieppe\n(#) 30 days\n9%", french: "9 %\n30 jours (#)\nÉté à Dieppe" },
  Both { english: "“#”, Route 10 – 5 km", french: "route 10 – 5 km, « # »" },
]

test "a correction gives just the text that a person would have written" (
  dates: ((Month, MonthDay), (Month, MonthDay)),
  times: ((Hour, Minute), (Hour, Minute)),
  prices: (u32, u32),
  style: (u8, u8),
  language: Language,
) {
  for (wrong, right) in [
    (Stated.date(dates.0.0, dates.0.1), Stated.date(dates.1.0, dates.1.1)),
    (:time(times.0.0, times.0.1), :time(times.1.0, times.1.1)),
    (:price(prices.0), :price(prices.1)),
  ] {
    if wrong == right { continue }
    other = language.other()
    for frame in frames {
      var texts = Both {}
      texts.set(language, frame.get(language).replace("#", styles(wrong, language)[style.0 % 3]))
      texts.set(other, frame.get(other).replace("#", styles(right, other)[style.1 % 3]))
      findings = check(texts, usual_names)
      [finding] = findings.filter(it => not it.is_match()) else panic("one fact differs")
      correction = propose(texts, findings, finding, language, usual_names) else panic("it's clear")
      expect correction.after == frame.get(language).replace("#", styles(right, language)[0])
      expect correction.suits(texts, usual_names)
      expect check(correction.mended(), usual_names).all(it => it.is_match())
    }
  }
}

type Line = Int where 0 <= it <= 9998

test "a correction of what only names something keeps each digit and letter of the right half" (
  number: u32,
  line: Line,
  language: Language,
) {
  for (wrong, right) in [
    ("file {Int(number) + 1}", "file {number}"),
    ("file {Int(number) + 1}", "file 00{number}"),
    ("506-555-9999", "506-555-{line.zero_pad(4)}"),
    ("506-555-9999", "1-800-555-{line.zero_pad(4)}"),
    ("example.ca", "http://www.example.ca/{number}/"),
  ] {
    (english, french) = if language == :english { (wrong, right) } else { (right, wrong) }
    expect corrected(english, french, language) == right
  }
}

test "a count and an extension are still corrected in their own language's style" {
  expect corrected("12,500 homes", "900 foyers", :french) == "12 500 foyers"
  expect corrected("2 to 3 million trees", "5 arbres; 3 millions", :french)
    == "2 000 000 arbres; 3 millions"
  expect corrected("1-800-555-0142, ext. 12", "555-0142", :french) == "1-800-555-0142, poste 12"
}

// Wraps a text before each word that starts with a small letter, and in each date that has a year.
fn wrapped(text: Str) -> Text {
  var lines = ""
  for word in text.split(' ') {
    wraps = word.get(0) is some('a'..='z') or word.starts_with("à") or word.starts_with("202")
    if not lines.is_empty() {
      lines.add(if wraps { "\n" } else { " " })
    }

    lines.add(word)
  }

  lines
}

// What each correction that's offered would make of its half, with the lines run together.
fn offers(texts: Both) -> List<Text> {
  findings = check(texts, usual_names)
  findings.filter(finding => not finding.is_match()).flat_map(finding => {
    Language.all.filter_map(language => {
      (try propose(texts, findings, finding, language, usual_names)).after.replace("\n", " ")
    })
  })
}

test "wrapping the halves changes none of the corrections that are offered" (phrases: Phrases) {
  set_time_limit(120s)
  english = phrases.map(it => filled(sharing[Int(it.row) % sharing.size].0, it.english)).join("; ")
  french = phrases.map(it => filled(sharing[Int(it.row) % sharing.size].1, it.french)).join("; ")
  expect offers(Both { english: wrapped(english), french: wrapped(french) })
    == offers(Both { english, french })
}

test "nor does wrapping a list whose last line gives a meaning to its first" {
  for (english, french) in [
    ("May 1, May 2, May 3 and May 4 and May 5, 2027", "1er mai 2027; 2 mai 2028; 3 au 5 mai 2027"),
    ("May 1, May 2, May 3 and May 4 and May 5, 2027", "1er mai 2027; 2 décembre; 3 au 5 mai 2027"),
    ("May 1 and May 2 and May 3 and May 4, 2027", "1er mai 2027; 2 mai 2028; 3 et 4 mai 2028"),
    ("at 1 and 2 and 3 and 4 p.m.", "à 13 h; 2 h; 3 h; 4 h"),
  ] {
    expect offers(Both { english: wrapped(english), french }) == offers(Both { english, french })
  }
}

test "a correction isn't offered if it would be read with the next line" {
  expect corrected("Due May 4, 2026\n2000 copies", "Le 4 mai; 2000 copies", :english) is none
}
