import test_tabs { becomes_true, css, open_tab, role }
import ./helpers { approve_example, compare, enter_name, fill, reason_field, stage }

with test_tabs

test "an added name is compared until it's removed, and each change needs a new approval" {
  tab = open_tab("/")
  fill(tab, "Affected places", "Main Street", "rue King")
  tab.click("Approve Affected places")
  enter_name(tab, " Main Street ", "rue Main")
  expect tab.texts(css("td span[lang]"))[..2] == ["Main Street", "rue Main"]
  expect tab.value("English name") == ""

  tab.click("Form")
  expect stage(tab, "Affected places") == "Needs a reason" and stage(tab, "Title") == "Approved"
  tab.type("Affected places in French", "rue Main")
  expect tab.texts(css("#pair-places .matches li")) == ["Main Street = rue Main"]

  tab.click("Official names")
  tab.click("Remove Main Street")
  tab.click("Form")
  expect tab.count(css("#pair-places .matches li")) == 0
}

test "a name that's incomplete, listed or self-contradictory is refused" {
  tab = open_tab("/#names")
  for (english, french, message) in [
    ("Main Street", " ", "Give the name in both languages."),
    ("5", "6", "Give the name in both languages."),
    ("Falls", "GRAND-SAULT", "That name is already listed."),
    ("4 p.m.", "14 h", "The two names give different dates, times or amounts."),
  ] {
    enter_name(tab, english, french)
    expect tab.texts(role(:alert)) == [message] and tab.value("English name") == english
  }

  enter_name(tab, "March 8 Square", "place du 8-Mars")
  expect tab.is_visible("Remove March 8 Square")
}

test "the list can be paged and searched in either language" {
  tab = open_tab("/#names")
  tab.click("Next page")
  expect tab.is_visible("Add name") and not tab.is_visible("Nova Scotia")
  tab.type("Search", "ecosse")
  expect becomes_true(
    2s,
    () => tab.texts(css("td span[lang]")) == ["Nova Scotia", "Nouvelle-Écosse"],
  )
}

test "a name that's added to a final notice's words needs a reason once it's reopened" {
  tab = open_tab("/")
  approve_example(tab)
  fill(tab, "Affected places", "Main Street", "rue King")
  tab.click("Approve Affected places")
  tab.click("Finalize both notices")
  enter_name(tab, "Main Street", "rue Main")
  tab.click("Preview")
  expect tab.is_visible("Both notices are final")

  tab.click("Form")
  expect stage(tab, "Affected places") == "Needs a reason" and tab.count(css(".pair form")) == 0
  expect tab.count(css("#pair-places .sign-off small")) == 1
  tab.click("Reopen")
  tab.click("Reopen both")
  expect tab.is_disabled("Finalize both notices")
    and tab.texts(css(".tally")) == ["4 of 5 approved"]
  tab.click("All notices")
  expect tab.is_visible("4 of 5 approved")

  tab.click("Form")
  tab.type(reason_field, "It was renamed")
  tab.click("Approve Affected places")
  tab.click("Finalize both notices")
  expect tab.is_visible("Both notices are final")
}

test "an added name can't make different dates or times match" {
  tab = open_tab("/#names")
  enter_name(tab, "Pier 2", "quai 2")
  enter_name(tab, "May", "Juin")
  tab.click("Form")
  expect compare(tab, "Meet at the pier 2 p.m.", "Rendez-vous au quai 2 h") == "Facts differ"
  expect compare(tab, "until May 2027", "jusqu’en juin 2027") == "Facts differ"
  expect compare(tab, "Pier 2, 2 p.m.", "quai 2, 14 h") == "Ready for review"
}
