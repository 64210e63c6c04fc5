// What the tabs and line breaks of pasted text do to the facts that the page compares.
import test_tabs { css, open_tab }
import ./helpers { compare }

with test_tabs

test "a pasted table's columns stay apart" {
  tab = open_tab("/")
  expect compare(tab, "Class 1\t$120", "Classe 1\t120 $") == "Ready for review"
  expect tab.texts(css(".matches li")) == ["1 = 1", "$120 = 120 $"]
  expect compare(tab, "Class 1\t$1,120", "Classe 1\t120 $") == "Facts differ"
  expect tab.texts(css(".difference h3")) == ["Amount differs"]
}

test "a pasted line break doesn't cut a value short" {
  tab = open_tab("/")
  grants = "Grants total $2\nmillion a year"
  for (english, french) in [
    (grants, "Les subventions totalisent 2 millions de dollars par an"),
    ("Opens at 7\np.m.", "Ouvre à 7 h\ndu soir"),
    ("Fee of $25", "Droits de 25\n$"),
    ("Due May\n3, 2027", "Échéance le 3\nmai 2027"),
  ] {
    expect (english, compare(tab, english, french)) == (english, "Ready for review")
    expect tab.value("Fees in English") == english and tab.value("Fees in French") == french
  }

  expect compare(tab, grants, "Les subventions totalisent 2 $ par an") == "Facts differ"
  expect compare(tab, "Due May 3,\n2027", "Échéance le 3 mai\n2028") == "Facts differ"
  tab.click(css("#pair-fees .side:last-child button"))
  expect tab.value("Fees in French") == "Échéance le 3\u{a0}mai 2027"
}

test "a line break still parts two rows" {
  tab = open_tab("/")
  for (english, french) in [
    ("Class 1\n$120\nClass 2\n$80", "Classe 1\n120 $\nClasse 2\n80 $"),
    ("March 5\nApril 6", "5 mars\n6 avril"),
    ("9 a.m.\n10 a.m.", "9 h\n10 h"),
    ("Step 1\nHours of service", "Étape 1\nHeures de service"),
  ] {
    expect (english, compare(tab, english, french)) == (english, "Ready for review")
  }
}
