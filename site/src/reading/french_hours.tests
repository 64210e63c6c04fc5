import ../clock { Time }
import ./helpers { facts_in, french }

test "French hours may be a length of time" {
  expect french("pendant 2 h, dans les 48 heures, 3 heures de travail")
    == "2 hours; 48 hours; 3 hours"
  expect french("pendant 2 heures le matin") == "2 hours"
  expect french("24 heures sur 24") == "24 hours"
  expect french("à 9 h 15 $") == "9 a.m.; $15"
}

test "only a phrase that could mean either has two readings" {
  for (text, count) in [
    ("jusqu'à 4 heures", 1), ("de 2 à 4 heures", 2), ("à 4 h", 0), ("pendant 4 h", 0),
  ] {
    expect facts_in(text, :french).count(fact => fact.other_reading is not none) == count
  }
}

test "hours after a limit or an estimate are only ever a length of time" {
  for stem in ["limité", "estimé", "évalué", "réduit", "Limité", "ÉVALUÉ", "estime\u{301}"] {
    for ending in ["", "e", "s", "es"] {
      for (hours, expected) in [
        ("2 heures", "2 hours"),
        ("2 h", "2 hours"),
        ("une heure", "1 hour"),
        ("24 heures", "24 hours"),
        ("deux heures et demie", "2.5 hours"),
        ("2 heures le matin", "2 hours"),
        ("2 ou 3 h", "2 hours; 3 hours"),
        ("2-3 heures", "2 hours; 3 hours"),
      ] {
        text = "C’est {stem}{ending} à {hours}."
        expect french(text) == expected
        expect facts_in(text, :french).all(fact => fact.other_reading is none)
      }
    }
  }
}

test "an hour after any other word and à is still a time" {
  for words in [
    "Date limite", "Heures limites", "On estime", "On évalue", "Ouvert", "Fixé", "Illimité",
  ] {
    expect facts_in("{words} à 2 heures", :french).map(fact => (fact.value, fact.other_reading))
      == [(:time(Time { hour: 2, minute: 0 }), none)]
  }

  expect french("limité à 2 heures de 9 h à 17 h") == "2 hours; 9 a.m.; 5 p.m."
  expect french("réduit à une voie à 14 et 19 h") == "2 p.m.; 7 p.m."
}

test "after a limit, only \"du matin\" and its like make hours a time" {
  expect french("réduit à 2 heures du matin; limité à 9 h du soir") == "2 a.m.; 9 p.m."
  expect french("pendant 2 heures de la nuit") == "2 hours"
}
