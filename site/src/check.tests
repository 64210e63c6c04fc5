import ./calendar { Date, Month }
import ./clock { Time }
import ./fact { Quantity, Value }
import ./language { Language }
import ./reading/helpers { facts_in, usual_names }
import ./reading/numeral { Numeral }

fn findings(english: Str, french: Str) -> List<Finding> {
  check(Both { english, french }, usual_names)
}

fn report(english: Str, french: Str) -> List<Text> {
  findings(english, french).map(finding => {
    sign = if finding.is_match() { "=" } else { "≠" }
    "{finding.english?.words else "nothing"} {sign} {finding.french?.words else "nothing"}"
  })
}

test "facts match in any order, however they're written" {
  expect report(
    "Pay $1,250.50 by 4:30 p.m. on March 1",
    "Le 1er mars avant 16 h 30, payez 1 250,50 $",
  ) == ["$1,250.50 = 1 250,50 $", "4:30 p.m. = 16 h 30", "March 1 = 1er mars"]
}

test "facts that differ are side by side, and those that appear once are alone" {
  expect report("$1,500 by 4 p.m. in Moncton", "1,500 $ avant 4 h le 3 mai")
    == ["$1,500 ≠ 1,500 $", "4 p.m. ≠ 4 h", "Moncton ≠ nothing", "nothing ≠ 3 mai"]
  expect report("$50", "50 %") == ["$50 ≠ nothing", "nothing ≠ 50 %"]
  expect report("", "") == []
}

test "each mention needs its own match, and the one that's out of line is blamed" {
  found = findings("$5, $5, $9", "5 $, 9 $, 9 $")
  expect found.map(finding => finding.is_match()) == [true, false, true]
  expect found[1].french?.start == 5
}

test "what's unclear doesn't even match itself" {
  expect report("03/04/2027", "03/04/2027") == ["03/04/2027 ≠ 03/04/2027"]
}

test "the English settles what ambiguous French hours mean" {
  expect report("up to 4 hours", "jusqu’à 4 heures") == ["4 hours = 4 heures"]
  expect report("until 4 a.m.", "jusqu’à 4 heures") == ["4 a.m. = 4 heures"]
  expect report("until 4 p.m.", "jusqu’à 4 heures") == ["4 p.m. ≠ 4 heures"]
  expect report("2 to 4 hours", "de 2 à 4 heures") == ["2 = 2", "4 hours = 4 heures"]
  expect report("at 4 a.m.", "pendant 4 heures") == ["4 a.m. ≠ nothing", "nothing ≠ 4 heures"]
}

test "a listed French hour is no length of time, unless the words round it say so" {
  expect findings("at 1 p.m. for 3 hours", "à 13 h et 3 heures").any(is_conflict)
  for (english, french) in [
    ("at 2 p.m., 2 hours before the vote", "à 14 h, 2 heures avant le vote"),
    ("2 or 3 hours away", "à 2 ou 3 heures de route"),
    ("up to 2 or 3 hours", "jusqu’à 2 ou 3 heures"),
    ("2 or 3 hours ago", "il y a 2 ou 3 heures"),
    ("2 to 4 or 5 hours", "de 2 à 4 ou 5 heures"),
    ("8 a.m. to 4 p.m., 8 hours in all", "de 8 h à 16 h, 8 heures en tout"),
  ] {
    expect findings(english, french).all(finding => finding.is_match())
  }
}

test "a date, a time, an amount or a percentage that doesn't match is a conflict" {
  expect findings("May 1, 9 a.m., $5, 5%", "").all(is_conflict)
  expect not findings("Dieppe, 555-0142, 30 days, example.ca, Monday", "").any(is_conflict)
}

type Fee = Int where 1 <= it <= 4

test "a value matches as often as the text that gives it less often" (
  english: List<Fee>,
  french: List<Fee>,
) {
  found = findings(english.map(fee => "${fee}").join("; "), french.map(fee => "{fee} $").join("; "))
  for fee in 1..=4 {
    matches = found.count(finding => finding.is_match() and finding.english?.words == "${fee}")
    expect matches == min(english.count(it => it == fee), french.count(it => it == fee))
  }

  expect found.size == max(english.size, french.size)
}

type Day = Int where 1 <= it <= 28

data Deadline { day: Day, month: Month, time: Time, cents: u32 }

fn Deadline.parts(self, language: Language) -> List<Text> {
  amount = Quantity { size: Numeral.of(@cents).shifted(-2), unit: :dollars }
  [
    Value.date(Date { year: 2027, month: @month, day: @day }),
    :time(@time),
    :quantity(amount),
  ].filter_map(value => value.written(language))
}

test "a date, a time and a fee in one sentence match just when each is the same" (
  english: Deadline,
  other: Deadline,
  order: u8,
) {
  for french in [
    english,
    other,
    Deadline { ..english, cents: other.cents },
    Deadline { ..english, time: other.time },
  ] {
    [date, time, fee] = english.parts(:english) else panic("all three are clear")
    [jour, heure, droits] = french.parts(:french) else panic("all three are clear")
    in_english: List<Text> = [
      "Pay {fee} by {time} on {date}.",
      "{date}, {time}: {fee}",
      "Until {date} at {time}, {fee}",
    ]
    in_french: List<Text> = [
      "Payez {droits} avant {heure} le {jour}.",
      "{jour}, {heure} : {droits}",
      "{droits} à {heure}, le {jour}",
      "Le {jour} à {heure}, {droits}",
    ]
    found = findings(in_english[Int(order) % 3], in_french[Int(order) % 4])
    expect found.size == 3 and found.any(is_conflict) == (french != english)
  }
}

// In these tests, `#` stands for a number.
const ages = "age #|ages #|Aged #|Ages: #|the age of #|under #|under-#|OVER #|#+|(# +)|# or older|"
  + "# and older|# or younger|# and younger|# and over|# or over|# and under|# or under|# and up|"
  + "#-and-over"

const age_ranges = "aged # to 17|ages #–17|ages # - 17|age # through 17|over # or 17|# to 17+|"
  + "#-17 and under|between # and 17 or older"

fn all_match(english: Str, french: Str, count: Int) -> Bool {
  found = findings(english, french)
  found.size == count and found.all(finding => finding.is_match())
}

type Age = Int where 2 <= it <= 16

test "however an age is marked, it matches just that many years or that number" (age: Age) {
  for pattern in ages.split('|') {
    english = pattern.replace("#", "{age}")
    expect all_match(english, "{age} ans", 1) and all_match(english, "{age} personnes", 1)
    expect report(english, "{age + 1} ans") == ["{age} ≠ {age + 1} ans"]
    for other in ["mois", "jours", "$", "km"] {
      expect not findings(english, "{age} {other}").any(finding => finding.is_match())
    }
  }

  for pattern in age_ranges.split('|') {
    english = pattern.replace("#", "{age}")
    expect all_match(english, "de {age} à 17 ans", 2) and all_match(english, "de {age} à 17", 2)
    expect report(english, "de {age} à 18 ans") == ["{age} = {age}", "17 ≠ 18 ans"]
  }
}

test "no other number matches years" {
  for english in [
    "12",
    "Route 12",
    "page 12",
    "12 and more",
    "12 over there",
    "overdue 12",
    "under $12",
    "over 12 months",
    "under 5, 12 spots",
    "under 15 - 12 spots",
    "ages 5 and 12",
    "over\n12",
  ] {
    expect not findings(english, "12 ans").any(finding => finding.is_match())
  }

  expect report("12 years", "12+") == ["12 years ≠ nothing", "nothing ≠ 12"]
}

table Counted | english: Str      | french: Str {
  age         | "under #"         | "moins de # ans"
  crowd       | "over # people"   | "plus de # personnes"
  route       | "Route #"         | "route #"
  term        | "for # years"     | "pour # ans"
  wait        | "within # months" | "sous # mois"
}

// With so few numbers, an age often equals a crowd, a route or a term.
type Few = Int where 2 <= it <= 4

test "among other numbers, a right age matches and a wrong one is the only difference" (
  lines: List<(Counted, Few)>,
  changed: u8,
) {
  english = lines.map(((what, number)) => what.english.replace("#", "{number}")).join("\n")
  var french = lines.map(((what, number)) => what.french.replace("#", "{number}"))
  expect all_match(english, french.join("\n"), lines.size)
  expect all_match(english, french.reversed().join("\n"), lines.size)

  if lines.is_empty() { return }
  at = Int(changed) % lines.size
  french[at] = lines[at].0.french.replace("#", "9")
  found = findings(english, french.join("\n"))
  expect found.size == lines.size and found.count(finding => not finding.is_match()) == 1
  expect found[at].french?.words.starts_with("9") == true
}

test "two ages are paired before either is paired with something else" {
  expect report("under 12", "route 5, moins de 14 ans") == ["12 ≠ 14 ans", "nothing ≠ 5"]
  expect report("30 days, under 12", "moins de 14 ans") == ["30 days ≠ nothing", "12 ≠ 14 ans"]
  expect report("under 12, over 20 people", "14 ans, 30 personnes") == ["12 ≠ 14 ans", "20 ≠ 30"]
  expect report("over 20 people, 5 years", "30 personnes, 6 ans") == ["20 ≠ 30", "5 years ≠ 6 ans"]
  expect all_match("ages 6 months to 5", "de 6 mois à 5 ans", 2)
}

type Hours = Int where 2 <= it <= 23

test "whatever word leads to some hours, they match the length of time that they are" (
  hours: Hours,
) {
  for lead in [
    "a", "il y a", "ont", "aura", "des", "lors des", "Des", "les", "ces", "de", "dans les", "pour",
    "pendant", "après", "jusqu’à", "environ",
  ] {
    for unit in ["heures", "h"] {
      expect (lead, all_match("{hours} hours", "{lead} {hours} {unit}", 1)) == (lead, true)
      expect all_match("1 or {hours} hours", "{lead} 1 ou {hours} {unit}", 2)
    }
  }
}

test "an accent settles that an hour is a time, and one that's left off loses no match" (
  hours: Hours,
) {
  time = Time { hour: hours, minute: 0 }.written(:english)
  for lead in ["à", "À", "a\u{300}", "dès", "DÈS", "allez-y à"] {
    expect all_match(time, "{lead} {hours} h", 1)
    expect findings("{hours} hours", "{lead} {hours} h").any(is_conflict)
  }

  for lead in ["a", "A", "des", "DES"] { expect all_match(time, "{lead} {hours} h", 1) }
  for lead in ["à", "À", "A", "allez-y à"] {
    expect all_match("at 12 a.m., 1 a.m. and {time}", "{lead} 0, 1 et {hours} h", 3)
  }

  expect findings(time, "il y a {hours} heures").any(is_conflict)
}

test "a number before a part of the day needn't be a time" {
  for part in ["le matin", "en matinée", "en après-midi", "en soirée"] {
    expect all_match("closed for 2 hours", "fermé 2 heures {part}", 1)
  }

  expect findings("for 2 hours", "avant 2 heures du matin").any(is_conflict)
  expect all_match("It drops to 50 at night", "Elle baisse à 50 la nuit", 1)
}

// Each row has the English and the French ways to write one unit.
const extents = [
  Both { english: "cm|centimetres", french: "cm|centimètres" },
  Both { english: "cm²|square centimetres", french: "cm²|centimètres carrés" },
  Both { english: "cm³|cubic centimetres", french: "cm³|centimètres cubes" },
  Both { english: "m|metres", french: "m|mètres" },
  Both { english: "m²|square metres|square meters|square-metre", french: "m²|mètres carrés" },
  Both { english: "m³|cubic metres|cubic meters", french: "m³|mètres cubes" },
  Both { english: "km|kilometres", french: "km|kilomètres" },
  Both { english: "km²|square kilometres|square km", french: "km²|kilomètres carrés" },
]

test "a length, an area or a volume matches just its own unit" {
  for ours in extents {
    for theirs in extents {
      for english in ours.english.split('|') {
        for french in theirs.french.split('|') {
          expect (english, french, all_match("2.5 {english}", "2,5 {french}", 1))
            == (english, french, ours == theirs)
        }
      }
    }
  }
}

type Dial = Int where 1 <= it <= 12

test "before a loose dash, a number matches itself or just the time that a tight dash gives it" (
  start: Dial,
  end: Time,
) {
  (last, fin) = (end.written(:english), end.written(:french))
  tight = facts_in("Open {start}–{last}", :english)[0].value
  for dash in [" – ", " - ", " — ", "- "] {
    english = "Open {start}{dash}{last}"
    expect all_match(english, "Ouvert {start} – {fin}", 2)
    for hour in [start % 12, start % 12 + 12, (start + 1) % 12 + 12] {
      is_right = tight == :time(Time { hour, minute: 0 })
      for french in ["de {hour} h à {fin}", "Ouvert {hour} heures à {fin}"] {
        expect (english, french, all_match(english, french, 2)) == (english, french, is_right)
      }

      expect findings(english, "de {hour} h à {fin}").any(is_conflict) != is_right
    }
  }
}

test "a number that a tight dash wouldn't make a time matches none" {
  for (english, french) in [
    ("Ward 3 – 7 p.m.", "de 15 h à 19 h"),
    ("Open 13 – 4 p.m.", "de 13 h à 16 h"),
    ("Open 9 – 17:00", "de 9 h à 17 h"),
    ("Open 1\n– 4 p.m.", "de 13 h à 16 h"),
    ("1 km – 4 p.m.", "de 13 h à 16 h"),
  ] {
    expect (english, findings(english, french).any(is_conflict)) == (english, true)
  }
}

test "among equal numbers, just the one that starts a range is taken for a time" {
  for (english, french, count) in [
    ("Pool 1, open 1 – 4 p.m.", "Piscine 1, de 13 h à 16 h", 3),
    ("Ages 5 and up, 5 – 7 p.m.", "5 ans et plus, de 17 h à 19 h", 3),
    ("Under 12 – 4 p.m.", "Moins de 12 ans – 16 h", 2),
    ("Saturday, 9 – 11 a.m. and 1 – 4 p.m.", "9 heures à 11 heures et 13 h à 16 h le samedi", 5),
    ("Pool 3 – 7 a.m., 3 hours", "Piscine 3 – 7 h, 3 heures", 3),
  ] {
    expect (english, all_match(english, french, count)) == (english, true)
  }

  expect report("Room 2, open 1 – 4 p.m.", "Salle 1, de 13 h à 16 h")
    == ["2 ≠ 1", "1 = 13 h", "4 p.m. = 16 h"]
  expect findings("Pool 3 – 7 p.m.", "Piscine 3, de 15 h à 19 h").any(is_conflict)

  found = findings("Pool 1 – 4 p.m.; open 1 – 4 p.m.", "Piscine 1 – 16 h; de 13 h à 16 h")
  expect found.map(it => it.french?.words) == ["1", "16 h", "13 h", "16 h"]
}
