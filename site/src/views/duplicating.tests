// Starting a notice from an earlier one. desk.tests has the tabs that are behind.
import test_tabs { BrowserTab, css, in_row, open_blank_tab, open_tab, wait }
import ./helpers { example_title, fill, reason_field, stage, stages }

with test_tabs

const made = "Duplicated. This is the new draft."

fn finalize(tab: BrowserTab) {
  for section in ["Title", "Instructions"] { tab.click("Approve {section}") }
  for section in ["Affected places", "Deadlines", "Fees"] { tab.click("Leave out {section}") }
  tab.click("Finalize both notices")
}

fn last_years() -> BrowserTab {
  tab = open_tab("/")
  tab.click("New notice")
  fill(tab, "Title", "Spring cleanup", "Grand ménage du printemps")
  fill(tab, "Instructions", "Put items out by May 3, 2027", "Sortez vos objets d’ici le 3 mai 2027")
  tab.type("Reviewer’s name", "Anne")
  finalize(tab)
  tab
}

// Duplicates the notice that's listed first.
fn duplicate(tab: BrowserTab) {
  tab.click("All notices")
  tab.click(css("tbody tr[aria-rowindex='2'] [aria-label^=Duplicate]"))
}

// Rows count from 1. Their titles can't tell them apart.
fn open_row(tab: BrowserTab, row: Int) {
  tab.click("All notices")
  tab.click(css("tbody tr[aria-rowindex='{row + 1}'] .titles button"))
}

fn halves(tab: BrowserTab) -> List<Text> {
  ["Title", "Affected places", "Deadlines", "Fees", "Instructions"].flat_map(section => [
    tab.value("{section} in English"),
    tab.value("{section} in French"),
  ])
}

const last_years_halves: List<Text> = [
  "Spring cleanup", "Grand ménage du printemps", "", "", "", "", "", "",
  "Put items out by May 3, 2027", "Sortez vos objets d’ici le 3 mai 2027",
]

fn download(tab: BrowserTab) -> Text {
  tab.click("Preview")
  tab.click("Download")
  (tab.downloads().last() else panic("nothing was downloaded")).text()
}

test "a final notice's duplicate is a draft with its words, which is listed first" {
  set_time_limit(120s)
  tab = last_years()
  duplicate(tab)
  expect tab.is_visible(made)
  for _ in ["before a reload", "after one"] {
    expect halves(tab) == last_years_halves
    expect stages(tab) == ["Ready for review", "Empty", "Empty", "Empty", "Ready for review"]
    expect tab.is_disabled("Finalize both notices") and tab.count(css(".sign-off small")) == 0
    tab.click("All notices")
    expect tab.texts(css(".titles button")) == ["Spring cleanup", "Spring cleanup", example_title]
    expect tab.texts(css("td .badge")) == ["0 of 5 approved", "Final", "1 of 5 approved"]
    tab.click("Form")
    tab.reload()
  }
}

test "a duplicate is issued with new dates, and last year's download is as it was" {
  set_time_limit(120s)
  tab = last_years()
  published = download(tab)
  duplicate(tab)
  fill(
    tab,
    "Instructions",
    "Put items out by May 1, 2028",
    "Sortez vos objets d’ici le 1er mai 2028",
  )
  finalize(tab)
  page = download(tab)
  expect page.contains("May 1, 2028") and page.contains("1er mai 2028")
  expect not page.contains("May 3, 2027") and not page.contains("3 mai 2027")
  open_row(tab, 2)
  expect download(tab) == published and published.contains("May 3, 2027")
}

test "the duplicate of a second version is issued on its own day, with no version number" {
  set_time_limit(120s)
  tab = last_years()
  tab.click("Reopen")
  tab.click("Reopen both")
  tab.click("Finalize both notices")
  expect tab.has_text(css(".paper[lang=en] footer"), "Version 2")
  wait(48h)
  duplicate(tab)
  finalize(tab)
  expect tab.texts(css(".paper footer")) == ["Issued March 3, 2027", "Publié le 3 mars 2027"]
}

test "a reason stays with the original" {
  set_time_limit(120s)
  tab = open_tab("/")
  tab.click("New notice")
  fill(tab, "Instructions", "Call 506-555-0101", "Composez le 506-555-0102")
  tab.type(reason_field, "Two lines")
  tab.click("Approve Instructions")
  duplicate(tab)
  expect stage(tab, "Instructions") == "Needs a reason" and tab.value(reason_field) == ""
  open_row(tab, 2)
  expect stage(tab, "Instructions") == "Approved" and tab.is_visible("Accepted because: Two lines")
}

test "an empty or half-written draft is duplicated as it is, with its tabs and line breaks" {
  set_time_limit(120s)
  fees = "Class 1\t$120\nClass 2\t$80"
  tab = open_tab("/")
  tab.click("New notice")
  duplicate(tab)
  expect halves(tab) == List.filled(10, Text("")) and stages(tab) == List.filled(5, Text("Empty"))

  tab.type("Title in English", "Road notice")
  tab.paste("Fees in English", fees)
  duplicate(tab)
  expect halves(tab) == ["Road notice", "", "", "", "", "", fees, "", "", ""]
  expect stages(tab) == ["French is missing", "Empty", "Empty", "French is missing", "Empty"]
  tab.click("All notices")
  expect tab.texts(css(".titles button"))
    == ["Road notice", "Road notice", "Untitled notice", example_title]
}

test "duplicates outlive their original, and change separately" {
  set_time_limit(120s)
  tab = last_years()
  duplicate(tab)
  duplicate(tab)
  tab.click("All notices")
  expect tab.texts(css(".titles button")).count(it => it == "Spring cleanup") == 3
  tab.click(in_row("Final", "Delete Spring cleanup"))
  tab.click("Delete")
  for row in [1, 2] {
    open_row(tab, row)
    expect halves(tab) == last_years_halves
  }

  tab.type("Title in English", "Fall cleanup")
  tab.click("All notices")
  expect tab.texts(css(".titles button")) == ["Spring cleanup", "Fall cleanup", example_title]
}

test "the keyboard duplicates in French too, and a second Enter changes no words" {
  title = "Restrictions de poids printanières sur la route 134"
  tab = open_tab("/#notices")
  tab.click("Français")
  tab.press_in("Dupliquer {title}", "enter")
  expect tab.is_visible("Avis dupliqué. Voici la nouvelle ébauche.")
  expect tab.is_focused(css("#pair-title"))
  tab.press("enter")
  expect tab.value("Titre en français") == title
  expect stages(tab) == [
    "Prêt à réviser", "Prêt à réviser", "Faits divergents", "Faits divergents", "Français périmé",
  ]
}

test "a tap duplicates on a phone" {
  tab = open_blank_tab()
  tab.add_touch_screen()
  tab.resize(360, 740)
  tab.visit("/#notices")
  expect not tab.bounding_box("Duplicate {example_title}")
    .overlaps(tab.bounding_box("Delete {example_title}"))
  tab.tap("Duplicate {example_title}")
  expect tab.is_visible(made) and tab.texts(css(".tally")) == ["0 of 5 approved"]
}

test "a double click makes one duplicate, and does nothing on its form" {
  tab = open_tab("/#notices")
  tab.double_click("Duplicate {example_title}")
  tab.click("All notices")
  expect tab.texts(css("td .badge")) == ["0 of 5 approved", "1 of 5 approved"]
}
