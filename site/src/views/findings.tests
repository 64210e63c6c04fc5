// How a pair's findings are shown. The comparing_*.tests files have what matches what.
import test_tabs { css, open_tab }
import ./helpers { fill, stage }

with test_tabs

test "the example's matches and differences are listed and highlighted" {
  tab = open_tab("/")
  expect tab.texts(css("#pair-deadlines .matches li")) == [
    "March 8 = 8 mars",
    "May 16, 2027 = 16 mai 2027",
    "Friday, February 26, 2027 = vendredi 26 février 2027",
  ]
  expect tab.texts(css(".difference h3"))
    == ["Time differs", "Amount differs", "E-mail address differs"]
  expect tab.texts(css("#pair-fees .side strong")) == ["$1,250", "1,250 $"]
  expect tab.texts(css(".reading")) == ["reads as 2:30 p.m.", "reads as $1.25"]
  expect tab.texts(css("mark.tone-conflict")) == ["4:30 p.m.", "14 h 30", "$1,250", "1,250 $"]
  expect tab.texts(css("mark.tone-query")) == ["permits@example.ca", "permis@example.ca"]
}

test "a fact that appears once is pointed out, in whichever language" {
  tab = open_tab("/")
  fill(tab, "Affected places", "Moncton and Dieppe", "Moncton, le 3 mai")
  expect tab.texts(css("#pair-places .difference h3"))
    == ["Official name only in English", "Date only in French"]
  expect tab.texts(css("#pair-places .reading"))
    == ["Not mentioned", "Not mentioned", "reads as May 3"]
}

test "what can't be read says how to mend it" {
  tab = open_tab("/")
  fill(
    tab,
    "Affected places",
    "Grand Falls, 7:30, $12.50, Monday, March 2, 2027",
    "Grand Falls, 7 h 30, 12.50 $, 02/03/2027",
  )
  expect tab.texts(css("#pair-places .reading")) == [
    "The official name in this language is Grand-Sault.",
    "Add a.m. or p.m.",
    "reads as 7:30 a.m.",
    "French writes numbers like 1 250,50.",
    "That date is a Tuesday.",
    "Spell out the month, so that nobody takes it for the day.",
  ]
}

test "nothing is compared until both halves are written" {
  tab = open_tab("/")
  fill(tab, "Fees", "$5", "")
  expect tab.count(css("#pair-fees .difference")) == 0
  tab.type("Fees in French", "Gratuit")
  expect tab.count(css("#pair-fees .difference")) == 1
}

test "what can't be checked is left to the reviewer, with a caution" {
  tab = open_tab("/")
  expect tab.count(css(".caution")) == 0
  fill(tab, "Affected places", "Homes near Harvey", "Près de Minto")
  fill(tab, "Fees", "Adults $9, children $5", "Adultes 5 $, enfants 9 $")
  expect tab.texts(css(".caution")) == [
    "Not listed, so not compared: Harvey and Minto. Add an official name",
    "Amount: the same values come in a different order. Check that each goes with the right thing.",
  ]
  expect not tab.is_disabled("Approve Affected places") and stage(tab, "Fees") == "Needs a reason"
}

test "the highlights lie under a true copy of the text" {
  tab = open_tab("/")
  fill(tab, "Fees", "Pay $5 by noon, please.", "Avant midi, payez 6 $ s.v.p.")
  expect tab.texts(css("#pair-fees .marks"))
    == ["Pay $5 by noon, please.", "Avant midi, payez 6 $ s.v.p."]
  expect tab.texts(css("#pair-fees mark.tone-same")) == ["noon", "midi"]
}
