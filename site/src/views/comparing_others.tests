// How the page compares ages, measurements and web addresses.
import test_tabs { css, open_tab }
import ./helpers { compare, stage }

with test_tabs

test "an age matches as many years, or the same plain number" {
  tab = open_tab("/")
  expect compare(
    tab,
    "Adults $12, seniors (65+) $8, children under 12 free",
    "Adultes 12 $, aînés (65 ans et plus) 8 $, gratuit pour les moins de 12 ans",
  ) == "Ready for review"
  expect tab.texts(css(".matches li")) == ["$12 = 12 $", "65 = 65 ans", "$8 = 8 $", "12 = 12 ans"]

  for (english, french, count) in [
    ("aged 6 to 17", "de 6 à 17 ans", 2),
    ("19 or older", "19 ans ou plus", 1),
    ("over 20 people", "plus de 20 personnes", 1),
  ] {
    expect compare(tab, english, french) == "Ready for review"
    expect tab.count(css(".matches li")) == count
  }
}

test "two different ages are one difference, which needs a reason" {
  tab = open_tab("/")
  expect compare(tab, "children under 12", "enfants de moins de 14 ans") == "Needs a reason"
  expect tab.texts(css(".difference h3")) == ["Age differs"]
  expect tab.texts(css(".side strong")) == ["12", "14 ans"]
  expect tab.texts(css(".side button")) == ["Change to 14", "Change to 12 ans"]
  tab.click("Change to 14")
  expect tab.value("Fees in English") == "children under 14"
  expect stage(tab, "Fees") == "Ready for review"

  expect compare(tab, "children under 12", "enfants de moins de 12 mois") == "Needs a reason"
  expect compare(tab, "Route 12 is closed", "Fermée pour 12 ans") == "Needs a reason"
  expect tab.count(css(".matches li")) == 0
}

test "an area isn't a length or a volume" {
  tab = open_tab("/")
  expect compare(tab, "sheds up to 10 m²", "remises de 10 m³") == "Needs a reason"
  expect compare(tab, "within 5 km", "sur 5 km²") == "Needs a reason"
  expect compare(tab, "10 square metres", "10 mètres carrés") == "Ready for review"
}

test "web addresses that differ are pointed out, whatever they end in" {
  tab = open_tab("/")
  expect compare(tab, "See bit.ly/abc", "Voir bit.ly/xyz") == "Needs a reason"
  expect compare(tab, "example.ca/map!north", "example.ca/map!south") == "Needs a reason"
  expect compare(tab, "info@example.ca—or visit", "info@example.ca") == "Ready for review"
}
