import test_tabs { css, open_tab }
import ./helpers { approve_example, example_title, fill }

with test_tabs

test "a new notice starts empty, and the list says what's left to do in each" {
  tab = open_tab("/")
  tab.click("New notice")
  expect tab.is_focused("Title in English") and tab.value("Title in English") == ""
  fill(tab, "Title", "Ferry", "Traversier")
  tab.click("Approve Title")
  tab.click("Leave out Fees")
  tab.click("Leave out Deadlines")
  tab.type("Title in French", "Traversier fermé")
  tab.click("All notices")
  expect tab.texts(css(".titles button")) == ["Ferry", example_title]
  expect tab.texts(css("td .badge")) == ["2 of 5 approved", "1 of 5 approved"]
  expect tab.texts(css("td .stale")) == ["English: Title", "French: Instructions"]

  tab.click(example_title)
  tab.reload()
  expect tab.value("Title in English") == example_title
}

test "a final notice is listed as final" {
  tab = open_tab("/")
  approve_example(tab)
  tab.click("Finalize both notices")
  tab.click("All notices")
  expect tab.texts(css("td .badge")) == ["Final"]
}

test "a tab stays on its notice when another starts one, and is told if that's deleted" {
  (tab, other) = (open_tab("/"), open_tab("/"))
  other.click("New notice")
  expect tab.value("Title in English") == example_title

  other.click("All notices")
  other.click("Delete {example_title}")
  other.click("Cancel")
  expect tab.value("Title in English") == example_title
  other.click("Delete {example_title}")
  other.click("Delete")
  expect tab.has_text(css("main"), "No notice is open.")
}

test "every screen has something to say when there are no notices" {
  tab = open_tab("/#notices")
  tab.click("Delete {example_title}")
  tab.click("Delete")
  expect tab.is_visible("There are no notices yet.")
  for screen in ["Preview", "Form"] {
    tab.click(screen)
    expect tab.has_text(css("main"), "No notice is open.")
  }
}

test "a title in only the other language is listed under \"Untitled notice\", but names the file" {
  tab = open_tab("/")
  tab.click("New notice")
  tab.type("Title in French", "Avis routier")
  tab.click("Save a working copy")
  expect tab.downloads().map(file => file.name) == ["Avis routier.json"]
  tab.click("All notices")
  expect tab.texts(css(".titles button"))[0] == "Untitled notice"
  expect tab.texts(css(".titles small"))[0] == "Avis routier"
}
