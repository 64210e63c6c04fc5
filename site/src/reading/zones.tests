import ../check { check }
import ../language { Both }
import ../order { reorderings }
import ./directory { Directory }
import ./helpers { english, french, usual_names }

// Each row has the ways to write one zone, which no other row's may match.
const spellings: [(Str, Str)] = [
  ("NST|Newfoundland Standard Time", "HNT|HNTN|heure normale de Terre-Neuve"),
  ("NDT|Newfoundland Daylight Time", "HAT|heure avancée de Terre-Neuve"),
  ("NT|Newfoundland and Labrador time", "HT|heure de Terre-Neuve-et-Labrador"),
  ("AST|Atlantic Standard Time", "HNA|heure normale de l’Atlantique"),
  ("ADT|Atlantic Daylight Saving Time", "HAA|heure avancée de l’Atlantique"),
  ("AT|Atlantic Time", "HA|heure de l’Atlantique"),
  ("EST|eastern standard time", "HNE|Heure normale de l'Est"),
  ("EDT|Eastern Daylight Time", "HAE|heure avancée de l’Est|heure d’été de l’Est"),
  ("ET|Eastern Time", "HE|heure de l’Est"),
  ("CST|Central Standard Time", "HNC|heure normale du Centre"),
  ("CDT|Central Daylight Time", "HAC|heure avancée du Centre"),
  ("CT|Central Time", "HC|heure du Centre"),
  ("MST|Mountain Standard Time", "HNR|heure normale des Rocheuses"),
  ("MDT|Mountain Daylight Time", "HAR|heure avancée des Rocheuses"),
  ("MT|Mountain Time", "HR|heure des Rocheuses"),
  ("PST|Pacific Standard Time", "HNP|heure normale du Pacifique"),
  ("PDT|Pacific Daylight Time", "HAP|heure avancée du Pacifique"),
  ("PT|Pacific Time", "HP|heure du Pacifique"),
]

const times: [(Str, Str)] = [
  ("at 4 p.m.", "à 16 h"),
  ("4:30PM", "16 h 30"),
  ("by 23:59", "23h59"),
  ("noon", "midi"),
  ("4 p.m.", "16 heures"),
  ("at 1 and 3:15 p.m.", "à 13 et 15 h 15"),
  ("09:00 to 11:00", "de 9 h à 11 h"),
]

const settings: [Str] = [" #", ", #", " (#)", ", (#).", " [#]", "\u{a0}#, Dieppe"]

// How many of the facts that they give don't match.
fn differences(in_english: Str, in_french: Str, names: Directory = usual_names) -> Int {
  check(Both { english: in_english, french: in_french }, names).count(it => not it.is_match())
}

test "a zone just after a time matches just its own, however either is written" {
  set_time_limit(120s)
  for ours, (in_english, _) in spellings {
    for theirs, (_, in_french) in spellings {
      (time, heure) = times[(ours + theirs) % times.size]
      setting = settings[(ours + 2 * theirs) % settings.size]
      for zone in in_english.split('|') {
        for fuseau in in_french.split('|') {
          texts = (time + setting.replace("#", zone), heure + setting.replace("#", fuseau))
          expect (texts, differences(texts.0, texts.1))
            == (texts, if ours == theirs { 0 } else { 1 })
        }
      }
    }
  }
}

test "a zone that's missing is the only difference, after any time" {
  for (in_english, in_french) in spellings {
    for (time, heure) in times {
      for zone in in_english.split('|') {
        expect (time, zone, differences("{time} {zone}", heure)) == (time, zone, 1)
      }

      for fuseau in in_french.split('|') {
        expect (heure, fuseau, differences(time, "{heure} {fuseau}")) == (heure, fuseau, 1)
      }
    }
  }
}

test "letters that aren't in capitals, or after a time, or that go on as words, are no zone" {
  expect english("$50 plus PST; 5 MT; EST 4 p.m.; 4 p.m.\nEST") == "$50; 5; 4 p.m.; 4 p.m."
  expect english("4 p.m. at the hall; 4 p.m. Mt. Pleasant; 4 p.m. Central Library")
    == "4 p.m.; 4 p.m.; 4 p.m."
  expect english("7 P.M. AT CITY HALL; 7 P.M. AT 12 MAIN; 7 p.m. PT12; 7 p.m. PT@example.ca")
    == "7 p.m.; 7 p.m.; 12; 7 p.m.; PT12; 7 p.m.; pt@example.ca"
  expect english("5 p.m., HR office; NOON HAT PARADE") == "5 p.m.; 12 p.m."
  expect french("16 h est la limite; 16 H EST LA LIMITE; 14 H ET À 16 H; 50 $ HT")
    == "4 p.m.; 4 p.m.; 2 p.m.; 4 p.m.; $50"
}

test "a zone that's left in the other language is pointed out" {
  expect differences("4 p.m. EST", "16 h EST") == 1 and differences("4 p.m.", "16 h PST") == 1
  expect differences("4 p.m. HNE", "16 h HNE") == 1
}

test "a zone that's an official name matches it anywhere, and a longer name wins" {
  expect differences("2 p.m. Atlantic Standard Time, June 1", "14 h le 1er juin (HNA)") == 0
  expect differences("All times are Eastern Time", "Toujours l’heure de l’Est") == 0
  names = Directory([
    Both { english: "PST", french: "TVP" },
    Both { english: "EST", french: "HNE" },
    Both { english: "CT Clinic", french: "clinique de tomographie" },
  ])
  expect differences("4 p.m. PST, plus PST", "16 h HNP, plus TVP", names: names) == 0
  expect differences("4 p.m. EST, June 1", "16 h le 1er juin, HNE", names: names) == 0
  expect differences("4 p.m., CT Clinic", "16 h, clinique de tomographie", names: names) == 0
}

test "a zone doesn't take a range off the 24-hour clock" {
  expect differences("09:30 AST to 11:00 AST", "de 9 h 30 HNA à 11 h HNA") == 0
  expect differences("10:30 (Eastern Time) to 14:00", "de 10 h 30 (heure de l’Est) à 14 h") == 0
}

test "zones that have changed places need a reason" {
  texts = Both { english: "4 p.m. EST or 1 p.m. PST", french: "16 h HNP ou 13 h HNE" }
  expect reorderings(check(texts, usual_names)).size == 1
}
