import test_tabs { css, open_tab }
import ./helpers { compare, fill, stage }

with test_tabs

test "the example's matches and differences are listed and highlighted" {
  tab = open_tab("/")
  expect tab.texts(css("#pair-deadlines .matches li")) == [
    "March 8 = 8 mars",
    "May 16, 2027 = 16 mai 2027",
    "Friday, February 26, 2027 = vendredi 26 février 2027",
  ]
  expect tab.texts(css(".difference h3"))
    == ["Time differs", "Amount differs", "E-mail address differs"]
  expect tab.texts(css("#pair-fees .side strong")) == ["$1,250", "1,250 $"]
  expect tab.texts(css(".reading")) == ["reads as 2:30 p.m.", "reads as $1.25"]
  expect tab.texts(css("mark.tone-conflict")) == ["4:30 p.m.", "14 h 30", "$1,250", "1,250 $"]
  expect tab.texts(css("mark.tone-query")) == ["permits@example.ca", "permis@example.ca"]
}

test "a fact that appears once is pointed out, in whichever language" {
  tab = open_tab("/")
  fill(tab, "Affected places", "Moncton and Dieppe", "Moncton, le 3 mai")
  expect tab.texts(css("#pair-places .difference h3"))
    == ["Official name only in English", "Date only in French"]
  expect tab.texts(css("#pair-places .reading"))
    == ["Not mentioned", "Not mentioned", "reads as May 3"]
}

test "what can't be read says how to mend it" {
  tab = open_tab("/")
  fill(
    tab,
    "Affected places",
    "Grand Falls, 7:30, $12.50, Monday, March 2, 2027",
    "Grand Falls, 7 h 30, 12.50 $, 02/03/2027",
  )
  expect tab.texts(css("#pair-places .reading")) == [
    "The official name in this language is Grand-Sault.",
    "Add a.m. or p.m.",
    "reads as 7:30 a.m.",
    "French writes numbers like 1 250,50.",
    "That date is a Tuesday.",
    "Spell out the month, so that nobody takes it for the day.",
  ]
}

test "nothing is compared until both halves are written" {
  tab = open_tab("/")
  fill(tab, "Fees", "$5", "")
  expect tab.count(css("#pair-fees .difference")) == 0
  tab.type("Fees in French", "Gratuit")
  expect tab.count(css("#pair-fees .difference")) == 1
}

test "a click corrects either half" {
  tab = open_tab("/")
  tab.click(css("#pair-fees .side:last-child button"))
  expect tab.value("Fees in French").contains("Saison complète : 1\u{a0}250\u{a0}$\n")
  tab.click("Change to 2:30 p.m.")
  expect tab.value("Deadlines in English").contains("by 2:30 p.m. on Friday")
  expect tab.texts(css(".difference h3")) == ["E-mail address differs"]
}

test "what can't be checked is left to the reviewer, with a caution" {
  tab = open_tab("/")
  expect tab.count(css(".caution")) == 0
  fill(tab, "Affected places", "Homes near Harvey", "Près de Minto")
  fill(tab, "Fees", "Adults $9, children $5", "Adultes 5 $, enfants 9 $")
  expect tab.texts(css(".caution")) == [
    "Not listed, so not compared: Harvey and Minto. Add an official name",
    "Amount: the same values come in a different order. Check that each goes with the right thing.",
  ]
  expect not tab.is_disabled("Approve Affected places") and stage(tab, "Fees") == "Needs a reason"
}

test "the highlights lie under a true copy of the text" {
  tab = open_tab("/")
  fill(tab, "Fees", "Pay $5 by noon, please.", "Avant midi, payez 6 $ s.v.p.")
  expect tab.texts(css("#pair-fees .marks"))
    == ["Pay $5 by noon, please.", "Avant midi, payez 6 $ s.v.p."]
  expect tab.texts(css("#pair-fees mark.tone-same")) == ["noon", "midi"]
}

test "an amount with hyphens matches its translation" {
  tab = open_tab("/")
  expect compare(
    tab,
    "a $2.5-million project and a 10-per-cent increase",
    "un projet de 2,5 millions de dollars et une hausse de 10 %",
  ) == "Ready for review"
  expect tab.texts(css(".matches li"))
    == ["$2.5-million = 2,5 millions de dollars", "10-per-cent = 10 %"]
}

test "an amount with hyphens is corrected whole" {
  tab = open_tab("/")
  expect compare(tab, "a $2.5-million project", "un projet de 2,50 $") == "Facts differ"
  expect tab.texts(css(".difference h3")) == ["Amount differs"] and tab.is_disabled("Approve Fees")
  tab.click(css(".side:last-child button"))
  expect tab.value("Fees in French") == "un projet de 2\u{a0}500\u{a0}000\u{a0}$"

  expect compare(tab, "a $2.5-million project", "un projet de 2,50 $") == "Facts differ"
  tab.click("Change to $2.50")
  expect tab.value("Fees in English") == "a $2.50 project"
  expect stage(tab, "Fees") == "Ready for review"
}

test "a pasted table's columns stay apart" {
  tab = open_tab("/")
  expect compare(tab, "Class 1\t$120", "Classe 1\t120 $") == "Ready for review"
  expect tab.texts(css(".matches li")) == ["1 = 1", "$120 = 120 $"]
  expect compare(tab, "Class 1\t$1,120", "Classe 1\t120 $") == "Facts differ"
  expect tab.texts(css(".difference h3")) == ["Amount differs"]
}

test "the word us is no currency" {
  tab = open_tab("/")
  expect compare(tab, "Send us $50", "Envoyez-nous 50 $") == "Ready for review"
  expect tab.texts(css(".matches li")) == ["$50 = 50 $"]
  expect compare(tab, "Send us $50", "Envoyez-nous 50 $ US") == "Facts differ"
  expect tab.texts(css(".difference h3")) == ["Amount differs"]
}

test "a range of dates may have a comma in the middle" {
  tab = open_tab("/")
  expect compare(
    tab,
    "from Monday, June 7, to Friday, June 11, 2027",
    "du lundi 7 juin au vendredi 11 juin 2027",
  ) == "Ready for review"
  expect tab.texts(css(".matches li"))
    == ["Monday, June 7 = lundi 7 juin", "Friday, June 11, 2027 = vendredi 11 juin 2027"]

  expect compare(
    tab,
    "from Tuesday, June 7, to Friday, June 11, 2027",
    "du mardi 7 juin, au vendredi 11 juin 2027",
  ) == "Facts differ"
  expect tab.texts(css(".reading")) == ["That date is a Monday.", "That date is a Monday."]
  expect tab.is_disabled("Approve Fees")
}

test "the 15th day of March is one date" {
  tab = open_tab("/")
  english = "Dated this 15th day of March, 2027"
  expect compare(tab, english, "Fait le 15 mars 2027") == "Ready for review"
  expect tab.texts(css(".matches li")) == ["15th day of March, 2027 = 15 mars 2027"]

  expect compare(tab, english, "Fait le 16e jour de mars 2027") == "Facts differ"
  expect tab.texts(css(".difference h3")) == ["Date differs"] and tab.is_disabled("Approve Fees")
  expect tab.count(css("#pair-fees form")) == 0
  tab.click(css(".side:last-child button"))
  expect tab.value("Fees in French") == "Fait le 15\u{a0}mars 2027"
}

test "a list of weekdays goes with the days after it" {
  tab = open_tab("/")
  english = "Saturday and Sunday, June 5 and 6, 2027"
  for french in [
    "le samedi 5 et le dimanche 6 juin 2027",
    "les samedi et dimanche 5 et 6 juin 2027",
  ] {
    expect compare(tab, english, french) == "Ready for review"
    expect tab.count(css(".matches li")) == 2
  }

  fill(tab, "Affected places", "Moncton, on {english}", "Moncton, les 5 et 6 juin 2027")
  expect stage(tab, "Affected places") == "Ready for review" and tab.count(css(".caution")) == 0

  expect compare(tab, english, "les vendredi et dimanche 5 et 6 juin 2027") == "Facts differ"
  expect tab.texts(css(".reading")) == ["reads as June 5, 2027", "That date is a Saturday."]
}

test "every hour in a list is a time" {
  tab = open_tab("/")
  expect compare(tab, "at 1, 3 and 7 p.m.", "à 13 h, 15 h et 19 h") == "Ready for review"
  expect tab.texts(css(".matches li")) == ["1 = 13 h", "3 = 15 h", "7 p.m. = 19 h"]
  for french in ["à 14 et 19 h", "à 14 h et à 19 h"] {
    expect compare(tab, "at 2 and 7 p.m.", french) == "Ready for review"
  }

  expect compare(tab, "at 2 and 7 p.m.", "à 2 et 19 h") == "Facts differ"
  expect tab.texts(css(".difference h3")) == ["Time differs"]
  expect tab.texts(css(".reading")) == ["reads as 2 p.m.", "reads as 2 a.m."]
  tab.click(css(".side:last-child button"))
  expect tab.value("Fees in French") == "à 14\u{a0}h et 19 h"
}

test "a limit is a length of time, and an opening hour isn't" {
  tab = open_tab("/")
  expect compare(
    tab,
    "Parking is limited to two hours",
    "Le stationnement est limité à deux heures",
  ) == "Ready for review"
  expect tab.texts(css(".matches li")) == ["two hours = deux heures"]
  expect compare(tab, "The office opens in 2 hours", "Le bureau ouvre à 2 heures") == "Facts differ"
  expect tab.is_disabled("Approve Fees")
}

test "days that repeat over a long range are facts of their own" {
  tab = open_tab("/")
  english = "Monday through Friday, May 3 to June 30, 2027"
  expect compare(tab, english, "du lundi au vendredi, du 3 mai au 30 juin 2027")
    == "Ready for review"
  expect tab.texts(css(".matches li"))
    == ["Monday = lundi", "Friday = vendredi", "May 3 = 3 mai", "June 30, 2027 = 30 juin 2027"]
  expect compare(tab, english, "du lundi au samedi, du 3 mai au 30 juin 2027") == "Needs a reason"
  expect tab.texts(css(".side strong")) == ["Friday", "samedi"]

  for days in ["Saturdays", "every Saturday"] {
    for jours in ["le samedi, du", "chaque samedi,"] {
      expect compare(
        tab,
        "{days}, June 1 to October 31, 2027",
        "{jours} 1er juin au 31 octobre 2027",
      ) == "Ready for review"
    }
  }
}

test "a day that repeats is pointed out if the other half lacks it" {
  tab = open_tab("/")
  expect compare(
    tab,
    "Open Saturdays and Sundays, June 5 to August 29, 2027",
    "Ouvert tous les jours du 5 juin au 29 août 2027",
  ) == "Needs a reason"
  expect tab.texts(css(".difference h3"))
    == ["Day or month only in English", "Day or month only in English"]
  expect tab.texts(css(".side strong")) == ["Saturdays", "Sundays"]
}

test "any other weekday is checked against its date" {
  tab = open_tab("/")
  expect compare(tab, "Monday to Friday, June 7 to 11, 2027", "du lundi 7 au vendredi 11 juin 2027")
    == "Ready for review"
  expect compare(
    tab,
    "from Tuesday, June 7, to Friday, August 27, 2027",
    "du mardi 7 juin au vendredi 27 août 2027",
  ) == "Facts differ"
  expect tab.texts(css(".reading")) == ["That date is a Monday.", "That date is a Monday."]
  expect compare(tab, "Tuesdays, June 2, 9 and 16, 2027", "les mardis 2, 9 et 16 juin 2027")
    == "Facts differ"
  expect tab.texts(css(".reading")) == List.filled(6, Text("That date is a Wednesday."))
}

test "an age matches as many years, or the same plain number" {
  tab = open_tab("/")
  expect compare(
    tab,
    "Adults $12, seniors (65+) $8, children under 12 free",
    "Adultes 12 $, aînés (65 ans et plus) 8 $, gratuit pour les moins de 12 ans",
  ) == "Ready for review"
  expect tab.texts(css(".matches li")) == ["$12 = 12 $", "65 = 65 ans", "$8 = 8 $", "12 = 12 ans"]

  for (english, french, count) in [
    ("aged 6 to 17", "de 6 à 17 ans", 2),
    ("19 or older", "19 ans ou plus", 1),
    ("over 20 people", "plus de 20 personnes", 1),
  ] {
    expect compare(tab, english, french) == "Ready for review"
    expect tab.count(css(".matches li")) == count
  }
}

test "two different ages are one difference, which needs a reason" {
  tab = open_tab("/")
  expect compare(tab, "children under 12", "enfants de moins de 14 ans") == "Needs a reason"
  expect tab.texts(css(".difference h3")) == ["Age differs"]
  expect tab.texts(css(".side strong")) == ["12", "14 ans"]
  expect tab.texts(css(".side button")) == ["Change to 14", "Change to 12 ans"]
  tab.click("Change to 14")
  expect tab.value("Fees in English") == "children under 14"
  expect stage(tab, "Fees") == "Ready for review"

  expect compare(tab, "children under 12", "enfants de moins de 12 mois") == "Needs a reason"
  expect compare(tab, "Route 12 is closed", "Fermée pour 12 ans") == "Needs a reason"
  expect tab.count(css(".matches li")) == 0
}

test "no correction is offered that would spoil a fact that matches" {
  tab = open_tab("/")
  expect compare(tab, "$2 to $3 million", "de 2 à 4 millions de dollars") == "Facts differ"
  expect tab.texts(css(".difference h3")) == ["Amount differs"]
  expect tab.count(css(".side button")) == 0

  expect compare(tab, "June 7 to 11, 2027", "du 7 juin 2027 au 11 juin 2028") == "Facts differ"
  expect tab.texts(css(".side button")) == ["Change to 11 juin 2027"]
  tab.click(css(".side button"))
  expect stage(tab, "Fees") == "Ready for review"
  expect tab.value("Fees in French") == "du 7 juin 2027 au 11\u{a0}juin 2027"

  expect compare(tab, "at 2 and 7 p.m.", "à 14 h et à 9 h") == "Facts differ"
  expect tab.texts(css(".side button")) == ["Change to 19 h"]
}

test "a correction may change a neighbour that didn't match" {
  tab = open_tab("/")
  expect compare(tab, "June 7 to 11, 2027", "du 7 au 11 juin 2028") == "Facts differ"
  tab.click("Change to June 11, 2028")
  expect tab.value("Fees in English") == "June 7 to June 11, 2028"
  expect stage(tab, "Fees") == "Ready for review"
}

test "U.S. before an amount and (US) after it make it American" {
  tab = open_tab("/")
  for english in ["U.S. $50", "$50 (US)"] {
    for french in ["50 $ US", "50 $ (US)"] {
      expect compare(tab, english, french) == "Ready for review"
      expect tab.texts(css(".matches li")) == ["{english} = {french}"]
    }

    expect compare(tab, "Pay {english}", "Payez 50 $") == "Facts differ"
    expect tab.texts(css(".difference h3")) == ["Amount differs"]
    tab.click("Change to $50")
    expect tab.value("Fees in English") == "Pay $50"
  }
}

test "the hours that someone has to pay aren't a time of day" {
  tab = open_tab("/")
  expect compare(tab, "You have 24 hours to pay", "Le titulaire a 24 heures pour payer")
    == "Ready for review"
  expect compare(tab, "in the 24 hours before the vote", "au cours des 24 heures avant le vote")
    == "Ready for review"
  expect compare(tab, "It closed at 2 a.m.", "Il a fermé il y a 2 heures") == "Facts differ"
}

test "the words for a part of the day don't put a time twelve hours out" {
  tab = open_tab("/")
  for (french, right, wrong) in [
    ("de 9 h à 12 h le matin", "from 9 a.m. to noon", "from 9 a.m. to midnight"),
    ("avant 12 h ce soir", "by 12:00 tonight", "by noon"),
    ("à 8 h et demie du soir", "at 8:30 p.m.", "at 8:30 a.m."),
    ("réduit à 2 heures du matin", "reduced at 2 a.m.", "reduced to 2 hours"),
  ] {
    expect compare(tab, right, french) == "Ready for review"
    expect compare(tab, wrong, french) == "Facts differ"
  }

  expect compare(tab, "at 10:00 at night", "à 10 h") == "Facts differ"
}

test "an evening's range has no morning in it" {
  tab = open_tab("/")
  for (english, right, wrong) in [
    ("from 10:30 until 11:30 p.m.", "de 22 h 30 à 23 h 30", "de 10 h 30 à 23 h 30"),
    ("from 1 until 4 p.m.", "de 13 h à 16 h", "de 1 h à 16 h"),
    ("$5 – $10 million", "de 5 à 10 M$", "de 5 $ à 10 M$"),
  ] {
    expect compare(tab, english, right) == "Ready for review"
    expect compare(tab, english, wrong) == "Facts differ"
  }

  expect compare(tab, "7 p.m. to 10:30", "de 19 h à 10 h 30") == "Facts differ"
}

test "a field may open with a list of days" {
  tab = open_tab("/")
  expect compare(tab, "March 3 and 4, 2027", "3 et 4 mars 2027") == "Ready for review"
  expect compare(tab, "Dieppe, March 3 to 5", "Dieppe, 3 au 5 mars") == "Ready for review"
  expect compare(tab, "March 4, 2027", "3 et 4 mars 2027") == "Facts differ"
}

test "a fraction is part of its number" {
  tab = open_tab("/")
  for (english, french) in [("5⅛%", "5⅞ %"), ("½%", "¼ %"), ("Rate:.5%", "Taux : 5 %")] {
    expect compare(tab, english, french) == "Facts differ"
  }

  expect compare(tab, "5⅛% or ½%", "5,125 % ou 0,5 %") == "Ready for review"
}

test "an amount is never off by its scale" {
  tab = open_tab("/")
  for (english, right, wrong) in [
    ("$2 B", "2 G$", "2 $"),
    ("$40 K", "40 k$", "40 $"),
    ("a quarter of a million dollars", "250 000 $", "un million de dollars"),
    ("$1.5 million", "un million et demi de dollars", "un million de dollars"),
  ] {
    expect compare(tab, english, right) == "Ready for review"
    expect compare(tab, english, wrong) == "Facts differ"
  }

  expect compare(tab, "15 cents", "quinze cents dollars") == "Facts differ"
}

test "American dollars never match Canadian ones" {
  tab = open_tab("/")
  for (english, right, wrong) in [
    ("US$10 to $20", "de 10 à 20 $ US", "de 10 $ US à 20 $"),
    ("$50", "50 $", "50 $ É.-U."),
    ("50 Canadian dollars", "50 dollars canadiens", "50 dollars des États-Unis"),
  ] {
    expect compare(tab, english, right) == "Ready for review"
    expect compare(tab, english, wrong) == "Facts differ"
  }
}

test "an area isn't a length or a volume" {
  tab = open_tab("/")
  expect compare(tab, "sheds up to 10 m²", "remises de 10 m³") == "Needs a reason"
  expect compare(tab, "within 5 km", "sur 5 km²") == "Needs a reason"
  expect compare(tab, "10 square metres", "10 mètres carrés") == "Ready for review"
}

test "web addresses that differ are pointed out, whatever they end in" {
  tab = open_tab("/")
  expect compare(tab, "See bit.ly/abc", "Voir bit.ly/xyz") == "Needs a reason"
  expect compare(tab, "example.ca/map!north", "example.ca/map!south") == "Needs a reason"
  expect compare(tab, "info@example.ca—or visit", "info@example.ca") == "Ready for review"
}

test "a year, a phone number or a link is corrected to one that can be used" {
  tab = open_tab("/")
  for (english, french, mended) in [
    ("Budget 2027", "Budget 2028", "Budget 2028"),
    ("Call 1-800-555-0142", "1 800 555-0143", "Call 1-800-555-0143"),
    ("example.ca/a", "https://www.example.ca/b/", "https://www.example.ca/b/"),
  ] {
    expect compare(tab, english, french) == "Needs a reason" and tab.count(css(".reading")) == 0
    tab.click(css(".side:not(:last-child) button"))
    expect tab.value("Fees in English") == mended
  }
}

test "11:59 needs its half of the day, unless it's linked to the 24-hour clock" {
  tab = open_tab("/")
  for french in ["Postulez avant 11 h 59", "Postulez avant 23 h 59"] {
    expect compare(tab, "Apply by 11:59", french) == "Facts differ"
    expect tab.is_visible("Add a.m. or p.m.") and tab.is_disabled("Approve Fees")
  }

  for (english, french) in [
    ("by 23:59", "avant 23 h 59"),
    ("10:30 to 14:00", "de 10 h 30 à 14 h"),
    ("09:30 to 11:00", "de 9 h 30 à 11 h"),
    ("10:30 to 11:30 a.m.", "de 10 h 30 à 11 h 30"),
    ("at 12:00 noon", "à 12 h"),
  ] {
    expect (english, compare(tab, english, french)) == (english, "Ready for review")
  }
}

test "an hour just after \"ce soir à\" is in the evening" {
  tab = open_tab("/")
  for (english, french) in [
    ("Tonight at 7 p.m.", "Ce soir à 7 h"),
    ("This afternoon at 2 p.m.", "Cet après-midi à 2 h"),
    ("from 8 p.m. to 6 a.m.", "de 8 h du soir à 6 h"),
    ("from tonight until 7 a.m.", "de ce soir à 7 h du matin"),
  ] {
    expect (french, compare(tab, english, french)) == (french, "Ready for review")
  }

  expect compare(tab, "Today at 7 a.m.", "Ce soir à 7 h") == "Facts differ"
  expect tab.texts(css(".difference h3")) == ["Time differs"]
  expect tab.texts(css(".side button")) == ["Change to 7 p.m."]
}

test "a time zone that differs or is missing needs a reason" {
  tab = open_tab("/")
  for (english, french) in [
    ("at 4 p.m. EST", "à 16 h HNP"),
    ("at 4 p.m. EST", "à 16 h"),
    ("at 2 p.m. Atlantic Standard Time", "à 14 h, heure avancée de l’Atlantique"),
  ] {
    expect (french, compare(tab, english, french)) == (french, "Needs a reason")
  }

  expect tab.texts(css(".difference h3")) == ["Time zone differs"]
  tab.click("Change to HNA")
  expect tab.value("Fees in French") == "à 14 h, HNA" and stage(tab, "Fees") == "Ready for review"

  for (english, french) in [
    ("at 4 p.m. EST", "à 16 h HNE"),
    ("at 2 p.m. AST", "à 14 h (heure normale de l’Atlantique)"),
    ("$50 plus PST", "50 $ plus la TVP"),
  ] {
    expect (french, compare(tab, english, french)) == (french, "Ready for review")
  }
}

test "short weekdays in a range are compared as the full ones are" {
  tab = open_tab("/")
  expect compare(tab, "Open Mon–Fri", "Ouvert du lun. au sam.") == "Needs a reason"
  expect compare(tab, "Open Mon–Fri", "Ouvert du lundi au vendredi") == "Ready for review"
  expect tab.texts(css(".matches li")) == ["Mon = lundi", "Fri = vendredi"]
  expect compare(
    tab,
    "Mon.–Fri., May 3–June 30, 2027",
    "du lundi au vendredi, du 3 mai au 30 juin 2027",
  ) == "Ready for review"
  expect compare(tab, "We sat in the sun", "Assis au bord de la mer") == "Ready for review"
  expect tab.count(css("#pair-fees mark")) == 0
}

test "a plural weekday is checked against every date of its list" {
  tab = open_tab("/")
  expect compare(tab, "Wednesdays, June 2, 9 and 17, 2027", "les mercredis 2, 9 et 17 juin 2027")
    == "Facts differ"
  expect tab.texts(css(".reading")) == ["That date is a Thursday.", "That date is a Thursday."]
  expect compare(tab, "Wednesdays, June 2, 9 and 16, 2027", "les mercredis 2, 9 et 16 juin 2027")
    == "Ready for review"
}

test "a number before a loose dash and a time may start a range" {
  tab = open_tab("/")
  expect compare(tab, "Open 1 – 4 p.m.", "Ouvert de 13 h à 16 h") == "Ready for review"
  expect tab.texts(css(".matches li")) == ["1 = 13 h", "4 p.m. = 16 h"]
  for french in ["Ouvert de 1 h à 16 h", "Ouvert de 14 h à 16 h"] {
    expect compare(tab, "Open 1 – 4 p.m.", french) == "Facts differ"
  }

  expect compare(tab, "Ward 3 – 7 p.m.", "Quartier 3 – 19 h") == "Ready for review"
}

test "the hours of a weigh scale are no ratio" {
  tab = open_tab("/")
  english = "Weigh scale 7:30 a.m. to 4:30 p.m."
  expect compare(tab, english, "Pesée de 7 h 30 à 16 h 30") == "Ready for review"
  expect compare(tab, english, "Pesée de 8 h 30 à 16 h 30") == "Facts differ"
  tab.click("Change to 8:30 a.m.")
  expect tab.value("Fees in English") == "Weigh scale 8:30 a.m. to 4:30 p.m."
}

test "the B of B.C. is no billion" {
  tab = open_tab("/")
  expect compare(tab, "$25 B.C. residents", "25 $ résidents de la C.-B.") == "Ready for review"
  expect compare(tab, "A $2 B plan", "Un plan de 2 milliards de dollars") == "Ready for review"
}

test "the minutes before \"heure locale\" belong to their time" {
  tab = open_tab("/")
  for french in ["Clôture à 16 h 30 heure locale", "Clôture à 16h30 heure locale"] {
    expect compare(tab, "Bids close at 4:30 p.m. local time", french) == "Ready for review"
  }

  expect compare(tab, "Bids close at 4 p.m. local time", "Clôture à 16 h 30 heure locale")
    == "Facts differ"
  expect tab.texts(css(".difference h3")) == ["Time differs"]
  expect compare(
    tab,
    "Bids close at 2:15 p.m. New Brunswick time",
    "Clôture à 14 h 15 heure du Nouveau-Brunswick",
  ) == "Ready for review"
}

test "an amount in U.S. funds is American, and a correction replaces those words too" {
  tab = open_tab("/")
  in_brackets = "Droits : 50 $ (en dollars américains)"
  for english in ["Fee: $50 (U.S. funds)", "Fee: $50 in U.S. dollars"] {
    expect compare(tab, english, "Droits : 50 $") == "Facts differ"
    tab.click("Change to $50")
    expect tab.value("Fees in English") == "Fee: $50"
    for french in ["Droits : 50 $ US", in_brackets] {
      expect compare(tab, english, french) == "Ready for review"
    }
  }

  expect compare(tab, "Fee: $50", in_brackets) == "Facts differ"
  for words in ["(Canadian funds)", "(U.S. residents)", "in U.S. ports"] {
    expect compare(tab, "Fee: $50 {words}", "Droits : 50 $") == "Ready for review"
  }
}

test "a pasted line break doesn't cut a value short" {
  tab = open_tab("/")
  grants = "Grants total $2\nmillion a year"
  for (english, french) in [
    (grants, "Les subventions totalisent 2 millions de dollars par an"),
    ("Opens at 7\np.m.", "Ouvre à 7 h\ndu soir"),
    ("Fee of $25", "Droits de 25\n$"),
    ("Due May\n3, 2027", "Échéance le 3\nmai 2027"),
  ] {
    expect (english, compare(tab, english, french)) == (english, "Ready for review")
    expect tab.value("Fees in English") == english and tab.value("Fees in French") == french
  }

  expect compare(tab, grants, "Les subventions totalisent 2 $ par an") == "Facts differ"
  expect compare(tab, "Due May 3,\n2027", "Échéance le 3 mai\n2028") == "Facts differ"
  tab.click(css("#pair-fees .side:last-child button"))
  expect tab.value("Fees in French") == "Échéance le 3\u{a0}mai 2027"
}

test "a line break still parts two rows" {
  tab = open_tab("/")
  for (english, french) in [
    ("Class 1\n$120\nClass 2\n$80", "Classe 1\n120 $\nClasse 2\n80 $"),
    ("March 5\nApril 6", "5 mars\n6 avril"),
    ("9 a.m.\n10 a.m.", "9 h\n10 h"),
    ("Step 1\nHours of service", "Étape 1\nHeures de service"),
  ] {
    expect (english, compare(tab, english, french)) == (english, "Ready for review")
  }
}

test "an American amount that's wrapped over three lines is matched and corrected whole" {
  tab = open_tab("/")
  english = "Grants of $2\nmillion in U.S.\nfunds"
  expect compare(tab, english, "Subventions de 2 M$ US") == "Ready for review"
  expect compare(tab, english, "Subventions de 2 M$") == "Facts differ"
  tab.click("Change to $2,000,000")
  expect tab.value("Fees in English") == "Grants of $2,000,000"
}

test "U.S. funds in brackets that go on count, but only the other half is offered a correction" {
  tab = open_tab("/")
  expect compare(tab, "Fee: $50 (U.S. funds only)", "Droits : 50 $") == "Facts differ"
  expect tab.count(css(".side button")) == 1
  tab.click(css(".side:last-child button"))
  expect tab.value("Fees in French") == "Droits : 50\u{a0}$\u{a0}US"
  expect stage(tab, "Fees") == "Ready for review"
}

test "one wrong time in a wrapped list is one difference, which only the French can mend" {
  tab = open_tab("/")
  expect compare(tab, "Tours at 10, 11:30\nand 2 p.m. AST", "Visites à 10 h, 23 h 30\net 14 h HNA")
    == "Facts differ"
  expect tab.count(css(".difference")) == 1 and tab.count(css(".side button")) == 1
  tab.click(css(".side:last-child button"))
  expect tab.value("Fees in French") == "Visites à 10 h, 11\u{a0}h\u{a0}30\net 14 h HNA"
  expect stage(tab, "Fees") == "Ready for review"
}

test "a limit and a local time are told apart in wrapped French" {
  tab = open_tab("/")
  expect compare(
    tab,
    "Parking is limited to 2 hours until 4:30 p.m. local time",
    "Stationnement limité\nà 2 heures jusqu’à 16 h 30\nheure locale",
  ) == "Ready for review"
  expect tab.texts(css(".matches li")) == ["2 hours = 2 heures", "4:30 p.m. = 16 h 30"]
}

test "a correction in the middle of a long table changes only its own fee" {
  set_time_limit(120s)
  tab = open_tab("/")
  tab.click("New notice")
  english = List.filled_by(40, row => "Class {row + 1}\t${row + 1}0").join("\n")
  french = List.filled_by(40, row => "Classe {row + 1}\t{row + 1}0 $").join("\n")
  tab.paste("Fees in English", english)
  tab.paste("Fees in French", french.replace("\t200 $", "\t205 $"))
  expect tab.count(css(".difference")) == 1
  expect tab.texts(css(".side button")) == ["Change to $205", "Change to 200 $"]
  tab.click(css(".side:last-child button"))
  expect tab.value("Fees in French") == french.replace("\t200 $", "\t200\u{a0}$")
  expect stage(tab, "Fees") == "Ready for review"
}
