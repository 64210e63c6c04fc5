// How the page compares dates and weekdays. The readers have their own tests in reading/.
import test_tabs { css, open_tab }
import ./helpers { compare, fill, stage }

with test_tabs

test "the 15th day of March is one date" {
  tab = open_tab("/")
  english = "Dated this 15th day of March, 2027"
  expect compare(tab, english, "Fait le 15 mars 2027") == "Ready for review"
  expect tab.texts(css(".matches li")) == ["15th day of March, 2027 = 15 mars 2027"]

  expect compare(tab, english, "Fait le 16e jour de mars 2027") == "Facts differ"
  expect tab.texts(css(".difference h3")) == ["Date differs"] and tab.is_disabled("Approve Fees")
  expect tab.count(css("#pair-fees form")) == 0
  tab.click(css(".side:last-child button"))
  expect tab.value("Fees in French") == "Fait le 15\u{a0}mars 2027"
}

test "a range of dates may have a comma in the middle" {
  tab = open_tab("/")
  expect compare(
    tab,
    "from Monday, June 7, to Friday, June 11, 2027",
    "du lundi 7 juin au vendredi 11 juin 2027",
  ) == "Ready for review"
  expect tab.texts(css(".matches li"))
    == ["Monday, June 7 = lundi 7 juin", "Friday, June 11, 2027 = vendredi 11 juin 2027"]

  expect compare(
    tab,
    "from Tuesday, June 7, to Friday, June 11, 2027",
    "du mardi 7 juin, au vendredi 11 juin 2027",
  ) == "Facts differ"
  expect tab.texts(css(".reading")) == ["That date is a Monday.", "That date is a Monday."]
  expect tab.is_disabled("Approve Fees")
}

test "a field may open with a list of days" {
  tab = open_tab("/")
  expect compare(tab, "March 3 and 4, 2027", "3 et 4 mars 2027") == "Ready for review"
  expect compare(tab, "Dieppe, March 3 to 5", "Dieppe, 3 au 5 mars") == "Ready for review"
  expect compare(tab, "March 4, 2027", "3 et 4 mars 2027") == "Facts differ"
}

test "a list of weekdays goes with the days after it" {
  tab = open_tab("/")
  english = "Saturday and Sunday, June 5 and 6, 2027"
  for french in [
    "le samedi 5 et le dimanche 6 juin 2027",
    "les samedi et dimanche 5 et 6 juin 2027",
  ] {
    expect compare(tab, english, french) == "Ready for review"
    expect tab.count(css(".matches li")) == 2
  }

  fill(tab, "Affected places", "Moncton, on {english}", "Moncton, les 5 et 6 juin 2027")
  expect stage(tab, "Affected places") == "Ready for review" and tab.count(css(".caution")) == 0

  expect compare(tab, english, "les vendredi et dimanche 5 et 6 juin 2027") == "Facts differ"
  expect tab.texts(css(".reading")) == ["reads as June 5, 2027", "That date is a Saturday."]
}

test "any other weekday is checked against its date" {
  tab = open_tab("/")
  expect compare(tab, "Monday to Friday, June 7 to 11, 2027", "du lundi 7 au vendredi 11 juin 2027")
    == "Ready for review"
  expect compare(
    tab,
    "from Tuesday, June 7, to Friday, August 27, 2027",
    "du mardi 7 juin au vendredi 27 août 2027",
  ) == "Facts differ"
  expect tab.texts(css(".reading")) == ["That date is a Monday.", "That date is a Monday."]
  expect compare(tab, "Tuesdays, June 2, 9 and 16, 2027", "les mardis 2, 9 et 16 juin 2027")
    == "Facts differ"
  expect tab.texts(css(".reading")) == List.filled(6, Text("That date is a Wednesday."))
}

test "a plural weekday is checked against every date of its list" {
  tab = open_tab("/")
  expect compare(tab, "Wednesdays, June 2, 9 and 17, 2027", "les mercredis 2, 9 et 17 juin 2027")
    == "Facts differ"
  expect tab.texts(css(".reading")) == ["That date is a Thursday.", "That date is a Thursday."]
  expect compare(tab, "Wednesdays, June 2, 9 and 16, 2027", "les mercredis 2, 9 et 16 juin 2027")
    == "Ready for review"
}

test "days that repeat over a long range are facts of their own" {
  tab = open_tab("/")
  english = "Monday through Friday, May 3 to June 30, 2027"
  expect compare(tab, english, "du lundi au vendredi, du 3 mai au 30 juin 2027")
    == "Ready for review"
  expect tab.texts(css(".matches li"))
    == ["Monday = lundi", "Friday = vendredi", "May 3 = 3 mai", "June 30, 2027 = 30 juin 2027"]
  expect compare(tab, english, "du lundi au samedi, du 3 mai au 30 juin 2027") == "Needs a reason"
  expect tab.texts(css(".side strong")) == ["Friday", "samedi"]

  for days in ["Saturdays", "every Saturday"] {
    for jours in ["le samedi, du", "chaque samedi,"] {
      expect compare(
        tab,
        "{days}, June 1 to October 31, 2027",
        "{jours} 1er juin au 31 octobre 2027",
      ) == "Ready for review"
    }
  }
}

test "a day that repeats is pointed out if the other half lacks it" {
  tab = open_tab("/")
  expect compare(
    tab,
    "Open Saturdays and Sundays, June 5 to August 29, 2027",
    "Ouvert tous les jours du 5 juin au 29 août 2027",
  ) == "Needs a reason"
  expect tab.texts(css(".difference h3"))
    == ["Day or month only in English", "Day or month only in English"]
  expect tab.texts(css(".side strong")) == ["Saturdays", "Sundays"]
}

test "short weekdays in a range are compared as the full ones are" {
  tab = open_tab("/")
  expect compare(tab, "Open Mon–Fri", "Ouvert du lun. au sam.") == "Needs a reason"
  expect compare(tab, "Open Mon–Fri", "Ouvert du lundi au vendredi") == "Ready for review"
  expect tab.texts(css(".matches li")) == ["Mon = lundi", "Fri = vendredi"]
  expect compare(
    tab,
    "Mon.–Fri., May 3–June 30, 2027",
    "du lundi au vendredi, du 3 mai au 30 juin 2027",
  ) == "Ready for review"
  expect compare(tab, "We sat in the sun", "Assis au bord de la mer") == "Ready for review"
  expect tab.count(css("#pair-fees mark")) == 0
}
