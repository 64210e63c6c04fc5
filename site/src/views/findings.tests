import test_tabs { css, open_tab }
import ./helpers { compare, fill, stage }

with test_tabs

test "the example's matches and differences are listed and highlighted" {
  tab = open_tab("/")
  expect tab.texts(css("#pair-deadlines .matches li")) == [
    "March 8 = 8 mars",
    "May 16, 2027 = 16 mai 2027",
    "Friday, February 26, 2027 = vendredi 26 février 2027",
  ]
  expect tab.texts(css(".difference h3"))
    == ["Time differs", "Amount differs", "E-mail address differs"]
  expect tab.texts(css("#pair-fees .side strong")) == ["$1,250", "1,250 $"]
  expect tab.texts(css(".reading")) == ["reads as 2:30 p.m.", "reads as $1.25"]
  expect tab.texts(css("mark.tone-conflict")) == ["4:30 p.m.", "14 h 30", "$1,250", "1,250 $"]
  expect tab.texts(css("mark.tone-query")) == ["permits@example.ca", "permis@example.ca"]
}

test "a fact that appears once is pointed out, in whichever language" {
  tab = open_tab("/")
  fill(tab, "Affected places", "Moncton and Dieppe", "Moncton, le 3 mai")
  expect tab.texts(css("#pair-places .difference h3"))
    == ["Official name only in English", "Date only in French"]
  expect tab.texts(css("#pair-places .reading"))
    == ["Not mentioned", "Not mentioned", "reads as May 3"]
}

test "what can't be read says how to mend it" {
  tab = open_tab("/")
  fill(
    tab,
    "Affected places",
    "Grand Falls, 7:30, $12.50, Monday, March 2, 2027",
    "Grand Falls, 7 h 30, 12.50 $, 02/03/2027",
  )
  expect tab.texts(css("#pair-places .reading")) == [
    "The official name in this language is Grand-Sault.",
    "Add a.m. or p.m.",
    "reads as 7:30 a.m.",
    "French writes numbers like 1 250,50.",
    "That date is a Tuesday.",
    "Spell out the month, so that nobody takes it for the day.",
  ]
}

test "nothing is compared until both halves are written" {
  tab = open_tab("/")
  fill(tab, "Fees", "$5", "")
  expect tab.count(css("#pair-fees .difference")) == 0
  tab.type("Fees in French", "Gratuit")
  expect tab.count(css("#pair-fees .difference")) == 1
}

test "a click corrects either half" {
  tab = open_tab("/")
  tab.click(css("#pair-fees .side:last-child button"))
  expect tab.value("Fees in French").contains("Saison complète : 1\u{a0}250\u{a0}$\n")
  tab.click("Change to 2:30 p.m.")
  expect tab.value("Deadlines in English").contains("by 2:30 p.m. on Friday")
  expect tab.texts(css(".difference h3")) == ["E-mail address differs"]
}

test "what can't be checked is left to the reviewer, with a caution" {
  tab = open_tab("/")
  expect tab.count(css(".caution")) == 0
  fill(tab, "Affected places", "Homes near Harvey", "Près de Minto")
  fill(tab, "Fees", "Adults $9, children $5", "Adultes 5 $, enfants 9 $")
  expect tab.texts(css(".caution")) == [
    "Not listed, so not compared: Harvey and Minto. Add an official name",
    "Amount: the same values come in a different order. Check that each goes with the right thing.",
  ]
  expect not tab.is_disabled("Approve Affected places") and stage(tab, "Fees") == "Needs a reason"
}

test "the highlights lie under a true copy of the text" {
  tab = open_tab("/")
  fill(tab, "Fees", "Pay $5 by noon, please.", "Avant midi, payez 6 $ s.v.p.")
  expect tab.texts(css("#pair-fees .marks"))
    == ["Pay $5 by noon, please.", "Avant midi, payez 6 $ s.v.p."]
  expect tab.texts(css("#pair-fees mark.tone-same")) == ["noon", "midi"]
}

test "a pasted table's columns stay apart" {
  tab = open_tab("/")
  expect compare(tab, "Class 1\t$120", "Classe 1\t120 $") == "Ready for review"
  expect tab.texts(css(".matches li")) == ["1 = 1", "$120 = 120 $"]
  expect compare(tab, "Class 1\t$1,120", "Classe 1\t120 $") == "Facts differ"
  expect tab.texts(css(".difference h3")) == ["Amount differs"]
}

test "a range of dates may have a comma in the middle" {
  tab = open_tab("/")
  expect compare(
    tab,
    "from Monday, June 7, to Friday, June 11, 2027",
    "du lundi 7 juin au vendredi 11 juin 2027",
  ) == "Ready for review"
  expect tab.texts(css(".matches li"))
    == ["Monday, June 7 = lundi 7 juin", "Friday, June 11, 2027 = vendredi 11 juin 2027"]

  expect compare(
    tab,
    "from Tuesday, June 7, to Friday, June 11, 2027",
    "du mardi 7 juin, au vendredi 11 juin 2027",
  ) == "Facts differ"
  expect tab.texts(css(".reading")) == ["That date is a Monday.", "That date is a Monday."]
  expect tab.is_disabled("Approve Fees")
}

test "the 15th day of March is one date" {
  tab = open_tab("/")
  english = "Dated this 15th day of March, 2027"
  expect compare(tab, english, "Fait le 15 mars 2027") == "Ready for review"
  expect tab.texts(css(".matches li")) == ["15th day of March, 2027 = 15 mars 2027"]

  expect compare(tab, english, "Fait le 16e jour de mars 2027") == "Facts differ"
  expect tab.texts(css(".difference h3")) == ["Date differs"] and tab.is_disabled("Approve Fees")
  expect tab.count(css("#pair-fees form")) == 0
  tab.click(css(".side:last-child button"))
  expect tab.value("Fees in French") == "Fait le 15\u{a0}mars 2027"
}

test "a list of weekdays goes with the days after it" {
  tab = open_tab("/")
  english = "Saturday and Sunday, June 5 and 6, 2027"
  for french in [
    "le samedi 5 et le dimanche 6 juin 2027",
    "les samedi et dimanche 5 et 6 juin 2027",
  ] {
    expect compare(tab, english, french) == "Ready for review"
    expect tab.count(css(".matches li")) == 2
  }

  fill(tab, "Affected places", "Moncton, on {english}", "Moncton, les 5 et 6 juin 2027")
  expect stage(tab, "Affected places") == "Ready for review" and tab.count(css(".caution")) == 0

  expect compare(tab, english, "les vendredi et dimanche 5 et 6 juin 2027") == "Facts differ"
  expect tab.texts(css(".reading")) == ["reads as June 5, 2027", "That date is a Saturday."]
}

test "days that repeat over a long range are facts of their own" {
  tab = open_tab("/")
  english = "Monday through Friday, May 3 to June 30, 2027"
  expect compare(tab, english, "du lundi au vendredi, du 3 mai au 30 juin 2027")
    == "Ready for review"
  expect tab.texts(css(".matches li"))
    == ["Monday = lundi", "Friday = vendredi", "May 3 = 3 mai", "June 30, 2027 = 30 juin 2027"]
  expect compare(tab, english, "du lundi au samedi, du 3 mai au 30 juin 2027") == "Needs a reason"
  expect tab.texts(css(".side strong")) == ["Friday", "samedi"]

  for days in ["Saturdays", "every Saturday"] {
    for jours in ["le samedi, du", "chaque samedi,"] {
      expect compare(
        tab,
        "{days}, June 1 to October 31, 2027",
        "{jours} 1er juin au 31 octobre 2027",
      ) == "Ready for review"
    }
  }
}

test "a day that repeats is pointed out if the other half lacks it" {
  tab = open_tab("/")
  expect compare(
    tab,
    "Open Saturdays and Sundays, June 5 to August 29, 2027",
    "Ouvert tous les jours du 5 juin au 29 août 2027",
  ) == "Needs a reason"
  expect tab.texts(css(".difference h3"))
    == ["Day or month only in English", "Day or month only in English"]
  expect tab.texts(css(".side strong")) == ["Saturdays", "Sundays"]
}

test "any other weekday is checked against its date" {
  tab = open_tab("/")
  expect compare(tab, "Monday to Friday, June 7 to 11, 2027", "du lundi 7 au vendredi 11 juin 2027")
    == "Ready for review"
  expect compare(
    tab,
    "from Tuesday, June 7, to Friday, August 27, 2027",
    "du mardi 7 juin au vendredi 27 août 2027",
  ) == "Facts differ"
  expect tab.texts(css(".reading")) == ["That date is a Monday.", "That date is a Monday."]
  expect compare(tab, "Tuesdays, June 2, 9 and 16, 2027", "les mardis 2, 9 et 16 juin 2027")
    == "Facts differ"
  expect tab.texts(css(".reading")) == List.filled(6, Text("That date is a Wednesday."))
}

test "an age matches as many years, or the same plain number" {
  tab = open_tab("/")
  expect compare(
    tab,
    "Adults $12, seniors (65+) $8, children under 12 free",
    "Adultes 12 $, aînés (65 ans et plus) 8 $, gratuit pour les moins de 12 ans",
  ) == "Ready for review"
  expect tab.texts(css(".matches li")) == ["$12 = 12 $", "65 = 65 ans", "$8 = 8 $", "12 = 12 ans"]

  for (english, french, count) in [
    ("aged 6 to 17", "de 6 à 17 ans", 2),
    ("19 or older", "19 ans ou plus", 1),
    ("over 20 people", "plus de 20 personnes", 1),
  ] {
    expect compare(tab, english, french) == "Ready for review"
    expect tab.count(css(".matches li")) == count
  }
}

test "two different ages are one difference, which needs a reason" {
  tab = open_tab("/")
  expect compare(tab, "children under 12", "enfants de moins de 14 ans") == "Needs a reason"
  expect tab.texts(css(".difference h3")) == ["Age differs"]
  expect tab.texts(css(".side strong")) == ["12", "14 ans"]
  expect tab.texts(css(".side button")) == ["Change to 14", "Change to 12 ans"]
  tab.click("Change to 14")
  expect tab.value("Fees in English") == "children under 14"
  expect stage(tab, "Fees") == "Ready for review"

  expect compare(tab, "children under 12", "enfants de moins de 12 mois") == "Needs a reason"
  expect compare(tab, "Route 12 is closed", "Fermée pour 12 ans") == "Needs a reason"
  expect tab.count(css(".matches li")) == 0
}

test "no correction is offered that would spoil a fact that matches" {
  tab = open_tab("/")
  expect compare(tab, "$2 to $3 million", "de 2 à 4 millions de dollars") == "Facts differ"
  expect tab.texts(css(".difference h3")) == ["Amount differs"]
  expect tab.count(css(".side button")) == 0

  expect compare(tab, "June 7 to 11, 2027", "du 7 juin 2027 au 11 juin 2028") == "Facts differ"
  expect tab.texts(css(".side button")) == ["Change to 11 juin 2027"]
  tab.click(css(".side button"))
  expect stage(tab, "Fees") == "Ready for review"
  expect tab.value("Fees in French") == "du 7 juin 2027 au 11\u{a0}juin 2027"

  expect compare(tab, "at 2 and 7 p.m.", "à 14 h et à 9 h") == "Facts differ"
  expect tab.texts(css(".side button")) == ["Change to 19 h"]
}

test "a correction may change a neighbour that didn't match" {
  tab = open_tab("/")
  expect compare(tab, "June 7 to 11, 2027", "du 7 au 11 juin 2028") == "Facts differ"
  tab.click("Change to June 11, 2028")
  expect tab.value("Fees in English") == "June 7 to June 11, 2028"
  expect stage(tab, "Fees") == "Ready for review"
}

test "a field may open with a list of days" {
  tab = open_tab("/")
  expect compare(tab, "March 3 and 4, 2027", "3 et 4 mars 2027") == "Ready for review"
  expect compare(tab, "Dieppe, March 3 to 5", "Dieppe, 3 au 5 mars") == "Ready for review"
  expect compare(tab, "March 4, 2027", "3 et 4 mars 2027") == "Facts differ"
}

test "an area isn't a length or a volume" {
  tab = open_tab("/")
  expect compare(tab, "sheds up to 10 m²", "remises de 10 m³") == "Needs a reason"
  expect compare(tab, "within 5 km", "sur 5 km²") == "Needs a reason"
  expect compare(tab, "10 square metres", "10 mètres carrés") == "Ready for review"
}

test "web addresses that differ are pointed out, whatever they end in" {
  tab = open_tab("/")
  expect compare(tab, "See bit.ly/abc", "Voir bit.ly/xyz") == "Needs a reason"
  expect compare(tab, "example.ca/map!north", "example.ca/map!south") == "Needs a reason"
  expect compare(tab, "info@example.ca—or visit", "info@example.ca") == "Ready for review"
}

test "a year, a phone number or a link is corrected to one that can be used" {
  tab = open_tab("/")
  for (english, french, mended) in [
    ("Budget 2027", "Budget 2028", "Budget 2028"),
    ("Call 1-800-555-0142", "1 800 555-0143", "Call 1-800-555-0143"),
    ("example.ca/a", "https://www.example.ca/b/", "https://www.example.ca/b/"),
  ] {
    expect compare(tab, english, french) == "Needs a reason" and tab.count(css(".reading")) == 0
    tab.click(css(".side:not(:last-child) button"))
    expect tab.value("Fees in English") == mended
  }
}

test "short weekdays in a range are compared as the full ones are" {
  tab = open_tab("/")
  expect compare(tab, "Open Mon–Fri", "Ouvert du lun. au sam.") == "Needs a reason"
  expect compare(tab, "Open Mon–Fri", "Ouvert du lundi au vendredi") == "Ready for review"
  expect tab.texts(css(".matches li")) == ["Mon = lundi", "Fri = vendredi"]
  expect compare(
    tab,
    "Mon.–Fri., May 3–June 30, 2027",
    "du lundi au vendredi, du 3 mai au 30 juin 2027",
  ) == "Ready for review"
  expect compare(tab, "We sat in the sun", "Assis au bord de la mer") == "Ready for review"
  expect tab.count(css("#pair-fees mark")) == 0
}

test "a plural weekday is checked against every date of its list" {
  tab = open_tab("/")
  expect compare(tab, "Wednesdays, June 2, 9 and 17, 2027", "les mercredis 2, 9 et 17 juin 2027")
    == "Facts differ"
  expect tab.texts(css(".reading")) == ["That date is a Thursday.", "That date is a Thursday."]
  expect compare(tab, "Wednesdays, June 2, 9 and 16, 2027", "les mercredis 2, 9 et 16 juin 2027")
    == "Ready for review"
}

test "a pasted line break doesn't cut a value short" {
  tab = open_tab("/")
  grants = "Grants total $2\nmillion a year"
  for (english, french) in [
    (grants, "Les subventions totalisent 2 millions de dollars par an"),
    ("Opens at 7\np.m.", "Ouvre à 7 h\ndu soir"),
    ("Fee of $25", "Droits de 25\n$"),
    ("Due May\n3, 2027", "Échéance le 3\nmai 2027"),
  ] {
    expect (english, compare(tab, english, french)) == (english, "Ready for review")
    expect tab.value("Fees in English") == english and tab.value("Fees in French") == french
  }

  expect compare(tab, grants, "Les subventions totalisent 2 $ par an") == "Facts differ"
  expect compare(tab, "Due May 3,\n2027", "Échéance le 3 mai\n2028") == "Facts differ"
  tab.click(css("#pair-fees .side:last-child button"))
  expect tab.value("Fees in French") == "Échéance le 3\u{a0}mai 2027"
}

test "a line break still parts two rows" {
  tab = open_tab("/")
  for (english, french) in [
    ("Class 1\n$120\nClass 2\n$80", "Classe 1\n120 $\nClasse 2\n80 $"),
    ("March 5\nApril 6", "5 mars\n6 avril"),
    ("9 a.m.\n10 a.m.", "9 h\n10 h"),
    ("Step 1\nHours of service", "Étape 1\nHeures de service"),
  ] {
    expect (english, compare(tab, english, french)) == (english, "Ready for review")
  }
}

test "a correction in the middle of a long table changes only its own fee" {
  set_time_limit(120s)
  tab = open_tab("/")
  tab.click("New notice")
  english = List.filled_by(40, row => "Class {row + 1}\t${row + 1}0").join("\n")
  french = List.filled_by(40, row => "Classe {row + 1}\t{row + 1}0 $").join("\n")
  tab.paste("Fees in English", english)
  tab.paste("Fees in French", french.replace("\t200 $", "\t205 $"))
  expect tab.count(css(".difference")) == 1
  expect tab.texts(css(".side button")) == ["Change to $205", "Change to 200 $"]
  tab.click(css(".side:last-child button"))
  expect tab.value("Fees in French") == french.replace("\t200 $", "\t200\u{a0}$")
  expect stage(tab, "Fees") == "Ready for review"
}
