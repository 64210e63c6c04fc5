// How the page compares times and their zones. The readers have their own tests in reading/.
import test_tabs { css, open_tab }
import ./helpers { compare, stage }

with test_tabs

test "11:59 needs its half of the day, unless it's linked to the 24-hour clock" {
  tab = open_tab("/")
  for french in ["Postulez avant 11 h 59", "Postulez avant 23 h 59"] {
    expect compare(tab, "Apply by 11:59", french) == "Facts differ"
    expect tab.is_visible("Add a.m. or p.m.") and tab.is_disabled("Approve Fees")
  }

  for (english, french) in [
    ("by 23:59", "avant 23 h 59"),
    ("10:30 to 14:00", "de 10 h 30 à 14 h"),
    ("09:30 to 11:00", "de 9 h 30 à 11 h"),
    ("10:30 to 11:30 a.m.", "de 10 h 30 à 11 h 30"),
    ("at 12:00 noon", "à 12 h"),
  ] {
    expect (english, compare(tab, english, french)) == (english, "Ready for review")
  }
}

test "the words for a part of the day don't put a time twelve hours out" {
  tab = open_tab("/")
  for (french, right, wrong) in [
    ("de 9 h à 12 h le matin", "from 9 a.m. to noon", "from 9 a.m. to midnight"),
    ("avant 12 h ce soir", "by 12:00 tonight", "by noon"),
    ("à 8 h et demie du soir", "at 8:30 p.m.", "at 8:30 a.m."),
    ("réduit à 2 heures du matin", "reduced at 2 a.m.", "reduced to 2 hours"),
  ] {
    expect compare(tab, right, french) == "Ready for review"
    expect compare(tab, wrong, french) == "Facts differ"
  }

  expect compare(tab, "at 10:00 at night", "à 10 h") == "Facts differ"
}

test "an hour just after \"ce soir à\" is in the evening" {
  tab = open_tab("/")
  for (english, french) in [
    ("Tonight at 7 p.m.", "Ce soir à 7 h"),
    ("This afternoon at 2 p.m.", "Cet après-midi à 2 h"),
    ("from 8 p.m. to 6 a.m.", "de 8 h du soir à 6 h"),
    ("from tonight until 7 a.m.", "de ce soir à 7 h du matin"),
  ] {
    expect (french, compare(tab, english, french)) == (french, "Ready for review")
  }

  expect compare(tab, "Today at 7 a.m.", "Ce soir à 7 h") == "Facts differ"
  expect tab.texts(css(".difference h3")) == ["Time differs"]
  expect tab.texts(css(".side button")) == ["Change to 7 p.m."]
}

test "the minutes before \"heure locale\" belong to their time" {
  tab = open_tab("/")
  for french in ["Clôture à 16 h 30 heure locale", "Clôture à 16h30 heure locale"] {
    expect compare(tab, "Bids close at 4:30 p.m. local time", french) == "Ready for review"
  }

  expect compare(tab, "Bids close at 4 p.m. local time", "Clôture à 16 h 30 heure locale")
    == "Facts differ"
  expect tab.texts(css(".difference h3")) == ["Time differs"]
  expect compare(
    tab,
    "Bids close at 2:15 p.m. New Brunswick time",
    "Clôture à 14 h 15 heure du Nouveau-Brunswick",
  ) == "Ready for review"
}

test "the hours of a weigh scale are no ratio" {
  tab = open_tab("/")
  english = "Weigh scale 7:30 a.m. to 4:30 p.m."
  expect compare(tab, english, "Pesée de 7 h 30 à 16 h 30") == "Ready for review"
  expect compare(tab, english, "Pesée de 8 h 30 à 16 h 30") == "Facts differ"
  tab.click("Change to 8:30 a.m.")
  expect tab.value("Fees in English") == "Weigh scale 8:30 a.m. to 4:30 p.m."
}

test "an evening's range has no morning in it" {
  tab = open_tab("/")
  for (english, right, wrong) in [
    ("from 10:30 until 11:30 p.m.", "de 22 h 30 à 23 h 30", "de 10 h 30 à 23 h 30"),
    ("from 1 until 4 p.m.", "de 13 h à 16 h", "de 1 h à 16 h"),
    ("$5 – $10 million", "de 5 à 10 M$", "de 5 $ à 10 M$"),
  ] {
    expect compare(tab, english, right) == "Ready for review"
    expect compare(tab, english, wrong) == "Facts differ"
  }

  expect compare(tab, "7 p.m. to 10:30", "de 19 h à 10 h 30") == "Facts differ"
}

test "a number before a loose dash and a time may start a range" {
  tab = open_tab("/")
  expect compare(tab, "Open 1 – 4 p.m.", "Ouvert de 13 h à 16 h") == "Ready for review"
  expect tab.texts(css(".matches li")) == ["1 = 13 h", "4 p.m. = 16 h"]
  for french in ["Ouvert de 1 h à 16 h", "Ouvert de 14 h à 16 h"] {
    expect compare(tab, "Open 1 – 4 p.m.", french) == "Facts differ"
  }

  expect compare(tab, "Ward 3 – 7 p.m.", "Quartier 3 – 19 h") == "Ready for review"
}

test "every hour in a list is a time" {
  tab = open_tab("/")
  expect compare(tab, "at 1, 3 and 7 p.m.", "à 13 h, 15 h et 19 h") == "Ready for review"
  expect tab.texts(css(".matches li")) == ["1 = 13 h", "3 = 15 h", "7 p.m. = 19 h"]
  for french in ["à 14 et 19 h", "à 14 h et à 19 h"] {
    expect compare(tab, "at 2 and 7 p.m.", french) == "Ready for review"
  }

  expect compare(tab, "at 2 and 7 p.m.", "à 2 et 19 h") == "Facts differ"
  expect tab.texts(css(".difference h3")) == ["Time differs"]
  expect tab.texts(css(".reading")) == ["reads as 2 p.m.", "reads as 2 a.m."]
  tab.click(css(".side:last-child button"))
  expect tab.value("Fees in French") == "à 14\u{a0}h et 19 h"
}

test "one wrong time in a wrapped list is one difference, which only the French can mend" {
  tab = open_tab("/")
  expect compare(tab, "Tours at 10, 11:30\nand 2 p.m. AST", "Visites à 10 h, 23 h 30\net 14 h HNA")
    == "Facts differ"
  expect tab.count(css(".difference")) == 1 and tab.count(css(".side button")) == 1
  tab.click(css(".side:last-child button"))
  expect tab.value("Fees in French") == "Visites à 10 h, 11\u{a0}h\u{a0}30\net 14 h HNA"
  expect stage(tab, "Fees") == "Ready for review"
}

test "a limit is a length of time, and an opening hour isn't" {
  tab = open_tab("/")
  expect compare(
    tab,
    "Parking is limited to two hours",
    "Le stationnement est limité à deux heures",
  ) == "Ready for review"
  expect tab.texts(css(".matches li")) == ["two hours = deux heures"]
  expect compare(tab, "The office opens in 2 hours", "Le bureau ouvre à 2 heures") == "Facts differ"
  expect tab.is_disabled("Approve Fees")
}

test "the hours that someone has to pay aren't a time of day" {
  tab = open_tab("/")
  expect compare(tab, "You have 24 hours to pay", "Le titulaire a 24 heures pour payer")
    == "Ready for review"
  expect compare(tab, "in the 24 hours before the vote", "au cours des 24 heures avant le vote")
    == "Ready for review"
  expect compare(tab, "It closed at 2 a.m.", "Il a fermé il y a 2 heures") == "Facts differ"
}

test "a limit and a local time are told apart in wrapped French" {
  tab = open_tab("/")
  expect compare(
    tab,
    "Parking is limited to 2 hours until 4:30 p.m. local time",
    "Stationnement limité\nà 2 heures jusqu’à 16 h 30\nheure locale",
  ) == "Ready for review"
  expect tab.texts(css(".matches li")) == ["2 hours = 2 heures", "4:30 p.m. = 16 h 30"]
}

test "a time zone that differs or is missing needs a reason" {
  tab = open_tab("/")
  for (english, french) in [
    ("at 4 p.m. EST", "à 16 h HNP"),
    ("at 4 p.m. EST", "à 16 h"),
    ("at 2 p.m. Atlantic Standard Time", "à 14 h, heure avancée de l’Atlantique"),
  ] {
    expect (french, compare(tab, english, french)) == (french, "Needs a reason")
  }

  expect tab.texts(css(".difference h3")) == ["Time zone differs"]
  tab.click("Change to HNA")
  expect tab.value("Fees in French") == "à 14 h, HNA" and stage(tab, "Fees") == "Ready for review"

  for (english, french) in [
    ("at 4 p.m. EST", "à 16 h HNE"),
    ("at 2 p.m. AST", "à 14 h (heure normale de l’Atlantique)"),
    ("$50 plus PST", "50 $ plus la TVP"),
  ] {
    expect (french, compare(tab, english, french)) == (french, "Ready for review")
  }
}
