// Which corrections the page offers, and what a click on one does.
import test_tabs { css, open_tab }
import ./helpers { compare, stage }

with test_tabs

test "a click corrects either half" {
  tab = open_tab("/")
  tab.click(css("#pair-fees .side:last-child button"))
  expect tab.value("Fees in French").contains("Saison complète : 1\u{a0}250\u{a0}$\n")
  tab.click("Change to 2:30 p.m.")
  expect tab.value("Deadlines in English").contains("by 2:30 p.m. on Friday")
  expect tab.texts(css(".difference h3")) == ["E-mail address differs"]
}

test "a year, a phone number or a link is corrected to one that can be used" {
  tab = open_tab("/")
  for (english, french, mended) in [
    ("Budget 2027", "Budget 2028", "Budget 2028"),
    ("Call 1-800-555-0142", "1 800 555-0143", "Call 1-800-555-0143"),
    ("example.ca/a", "https://www.example.ca/b/", "https://www.example.ca/b/"),
  ] {
    expect compare(tab, english, french) == "Needs a reason" and tab.count(css(".reading")) == 0
    tab.click(css(".side:not(:last-child) button"))
    expect tab.value("Fees in English") == mended
  }
}

test "a correction in the middle of a long table changes only its own fee" {
  set_time_limit(120s)
  tab = open_tab("/")
  tab.click("New notice")
  english = List.filled_by(40, row => "Class {row + 1}\t${row + 1}0").join("\n")
  french = List.filled_by(40, row => "Classe {row + 1}\t{row + 1}0 $").join("\n")
  tab.paste("Fees in English", english)
  tab.paste("Fees in French", french.replace("\t200 $", "\t205 $"))
  expect tab.count(css(".difference")) == 1
  expect tab.texts(css(".side button")) == ["Change to $205", "Change to 200 $"]
  tab.click(css(".side:last-child button"))
  expect tab.value("Fees in French") == french.replace("\t200 $", "\t200\u{a0}$")
  expect stage(tab, "Fees") == "Ready for review"
}

test "no correction is offered that would spoil a fact that matches" {
  tab = open_tab("/")
  expect compare(tab, "$2 to $3 million", "de 2 à 4 millions de dollars") == "Facts differ"
  expect tab.texts(css(".difference h3")) == ["Amount differs"]
  expect tab.count(css(".side button")) == 0

  expect compare(tab, "June 7 to 11, 2027", "du 7 juin 2027 au 11 juin 2028") == "Facts differ"
  expect tab.texts(css(".side button")) == ["Change to 11 juin 2027"]
  tab.click(css(".side button"))
  expect stage(tab, "Fees") == "Ready for review"
  expect tab.value("Fees in French") == "du 7 juin 2027 au 11\u{a0}juin 2027"

  expect compare(tab, "at 2 and 7 p.m.", "à 14 h et à 9 h") == "Facts differ"
  expect tab.texts(css(".side button")) == ["Change to 19 h"]
}

test "a correction may change a neighbour that didn't match" {
  tab = open_tab("/")
  expect compare(tab, "June 7 to 11, 2027", "du 7 au 11 juin 2028") == "Facts differ"
  tab.click("Change to June 11, 2028")
  expect tab.value("Fees in English") == "June 7 to June 11, 2028"
  expect stage(tab, "Fees") == "Ready for review"
}
