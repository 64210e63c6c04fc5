// How the page compares amounts and percentages. The readers have their own tests in reading/.
import test_tabs { css, open_tab }
import ./helpers { compare, stage }

with test_tabs

test "an amount with hyphens matches its translation" {
  tab = open_tab("/")
  expect compare(
    tab,
    "a $2.5-million project and a 10-per-cent increase",
    "un projet de 2,5 millions de dollars et une hausse de 10 %",
  ) == "Ready for review"
  expect tab.texts(css(".matches li"))
    == ["$2.5-million = 2,5 millions de dollars", "10-per-cent = 10 %"]
}

test "an amount with hyphens is corrected whole" {
  tab = open_tab("/")
  expect compare(tab, "a $2.5-million project", "un projet de 2,50 $") == "Facts differ"
  expect tab.texts(css(".difference h3")) == ["Amount differs"] and tab.is_disabled("Approve Fees")
  tab.click(css(".side:last-child button"))
  expect tab.value("Fees in French") == "un projet de 2\u{a0}500\u{a0}000\u{a0}$"

  expect compare(tab, "a $2.5-million project", "un projet de 2,50 $") == "Facts differ"
  tab.click("Change to $2.50")
  expect tab.value("Fees in English") == "a $2.50 project"
  expect stage(tab, "Fees") == "Ready for review"
}

test "an amount is never off by its scale" {
  tab = open_tab("/")
  for (english, right, wrong) in [
    ("$2 B", "2 G$", "2 $"),
    ("$40 K", "40 k$", "40 $"),
    ("a quarter of a million dollars", "250 000 $", "un million de dollars"),
    ("$1.5 million", "un million et demi de dollars", "un million de dollars"),
  ] {
    expect compare(tab, english, right) == "Ready for review"
    expect compare(tab, english, wrong) == "Facts differ"
  }

  expect compare(tab, "15 cents", "quinze cents dollars") == "Facts differ"
}

test "the B of B.C. is no billion" {
  tab = open_tab("/")
  expect compare(tab, "$25 B.C. residents", "25 $ résidents de la C.-B.") == "Ready for review"
  expect compare(tab, "A $2 B plan", "Un plan de 2 milliards de dollars") == "Ready for review"
}

test "a fraction is part of its number" {
  tab = open_tab("/")
  for (english, french) in [("5⅛%", "5⅞ %"), ("½%", "¼ %"), ("Rate:.5%", "Taux : 5 %")] {
    expect compare(tab, english, french) == "Facts differ"
  }

  expect compare(tab, "5⅛% or ½%", "5,125 % ou 0,5 %") == "Ready for review"
}

test "the word us is no currency" {
  tab = open_tab("/")
  expect compare(tab, "Send us $50", "Envoyez-nous 50 $") == "Ready for review"
  expect tab.texts(css(".matches li")) == ["$50 = 50 $"]
  expect compare(tab, "Send us $50", "Envoyez-nous 50 $ US") == "Facts differ"
  expect tab.texts(css(".difference h3")) == ["Amount differs"]
}

test "U.S. before an amount and (US) after it make it American" {
  tab = open_tab("/")
  for english in ["U.S. $50", "$50 (US)"] {
    for french in ["50 $ US", "50 $ (US)"] {
      expect compare(tab, english, french) == "Ready for review"
      expect tab.texts(css(".matches li")) == ["{english} = {french}"]
    }

    expect compare(tab, "Pay {english}", "Payez 50 $") == "Facts differ"
    expect tab.texts(css(".difference h3")) == ["Amount differs"]
    tab.click("Change to $50")
    expect tab.value("Fees in English") == "Pay $50"
  }
}

test "American dollars never match Canadian ones" {
  tab = open_tab("/")
  for (english, right, wrong) in [
    ("US$10 to $20", "de 10 à 20 $ US", "de 10 $ US à 20 $"),
    ("$50", "50 $", "50 $ É.-U."),
    ("50 Canadian dollars", "50 dollars canadiens", "50 dollars des États-Unis"),
  ] {
    expect compare(tab, english, right) == "Ready for review"
    expect compare(tab, english, wrong) == "Facts differ"
  }
}

test "an amount in U.S. funds is American, and a correction replaces those words too" {
  tab = open_tab("/")
  in_brackets = "Droits : 50 $ (en dollars américains)"
  for english in ["Fee: $50 (U.S. funds)", "Fee: $50 in U.S. dollars"] {
    expect compare(tab, english, "Droits : 50 $") == "Facts differ"
    tab.click("Change to $50")
    expect tab.value("Fees in English") == "Fee: $50"
    for french in ["Droits : 50 $ US", in_brackets] {
      expect compare(tab, english, french) == "Ready for review"
    }
  }

  expect compare(tab, "Fee: $50", in_brackets) == "Facts differ"
  for words in ["(Canadian funds)", "(U.S. residents)", "in U.S. ports"] {
    expect compare(tab, "Fee: $50 {words}", "Droits : 50 $") == "Ready for review"
  }
}

test "U.S. funds in brackets that go on count, but only the other half is offered a correction" {
  tab = open_tab("/")
  expect compare(tab, "Fee: $50 (U.S. funds only)", "Droits : 50 $") == "Facts differ"
  expect tab.count(css(".side button")) == 1
  tab.click(css(".side:last-child button"))
  expect tab.value("Fees in French") == "Droits : 50\u{a0}$\u{a0}US"
  expect stage(tab, "Fees") == "Ready for review"
}

test "an American amount that's wrapped over three lines is matched and corrected whole" {
  tab = open_tab("/")
  english = "Grants of $2\nmillion in U.S.\nfunds"
  expect compare(tab, english, "Subventions de 2 M$ US") == "Ready for review"
  expect compare(tab, english, "Subventions de 2 M$") == "Facts differ"
  tab.click("Change to $2,000,000")
  expect tab.value("Fees in English") == "Grants of $2,000,000"
}
