import test_tabs { BrowserTab, css, open_tab }
import ./helpers { approve_example, enter_name, fill, stage }

with test_tabs

test "until every pair is approved there are two drafts, and nothing to take away" {
  tab = open_tab("/")
  expect tab.texts(css(".tally")) == ["1 of 5 approved"]
    and tab.is_disabled("Finalize both notices")
  tab.click("Preview")
  expect tab.texts(css(".stamp")) == ["Draft", "Ébauche"] and not tab.is_visible("Download")
  expect tab.is_disabled("Finalize both notices")
  expect tab.is_visible("Still to approve: Affected places, Deadlines, Fees, and Instructions")
}

test "finalizing gives both notices, with the words that were approved" {
  tab = open_tab("/")
  approve_example(tab)
  expect tab.texts(css(".tally")) == ["5 of 5 approved"]
  tab.click("Finalize both notices")
  expect tab.count(css(".stamp")) == 0
  expect tab.texts(css(".paper h2")) == [
    "Spring weight restrictions on Route 134",
    "Restrictions de poids printanières sur la route 134",
  ]
  expect tab.texts(css(".paper[lang=fr] h3"))
    == ["Lieux touchés", "Dates limites", "Droits", "Marche à suivre"]
  expect tab.texts(css(".paper[lang=en] footer")) == ["Issued March 1, 2027"]

  tab.click("Copy text")
  expect tab.copied() is some(text)
    and text.contains("$1,250")
    and text.contains("1\u{a0}250\u{a0}$")
  tab.click("Download")
  [file] = tab.downloads() else panic("there should be one file")
  expect file.name == "notice-avis-2027-03-01.html"
  expect file.body.contains("4:30 p.m.") and file.body.contains("16\u{a0}h\u{a0}30")
}

test "an edit after the last approval holds back both notices" {
  tab = open_tab("/")
  approve_example(tab)
  tab.type("Title in French", "Route 134")
  expect tab.is_disabled("Finalize both notices") and tab.is_visible("Still to approve: Title")
}

test "a final notice is locked in every tab, until both languages are reopened" {
  (tab, other) = (open_tab("/"), open_tab("/"))
  approve_example(tab)
  tab.click("Finalize both notices")
  expect other.count(css("textarea[readonly]")) == 10
    and not other.is_visible("Withdraw approval of Title")

  tab.click("Reopen")
  tab.click("Cancel")
  expect tab.is_visible("Both notices are final")
  tab.click("Reopen")
  tab.click("Reopen both")
  expect other.count(css("textarea[readonly]")) == 0 and stage(tab, "Title") == "Approved"
  tab.click("Finalize both notices")
  expect tab.texts(css(".paper[lang=en] footer")) == ["Version 2, issued March 1, 2027"]
}

test "a final notice is printed without the form's logo and buttons" {
  tab = open_tab("/")
  approve_example(tab)
  tab.click("Finalize both notices")
  expect tab.is_visible("Avis · Notice") and tab.is_visible("Français")
  tab.set_printing(true)
  expect not tab.is_visible("Avis · Notice") and not tab.is_visible("Français")
  expect tab.is_visible(css(".paper[lang=en]")) and tab.is_visible(css(".paper[lang=fr]"))
}

// The words that would be on paper, apart from those of the two notices.
fn printed_extras(tab: BrowserTab) -> Text {
  tab.set_printing(true)
  var rest = tab.texts(css("body")).join("")
  for paper in tab.texts(css(".paper")) { rest = rest.replace(paper, "") }
  tab.set_printing(false)
  rest.trim()
}

test "a printout has nothing but the two notices, and only a draft's has stamps" {
  set_time_limit(120s)
  tab = open_tab("/")
  tab.click("Preview")
  expect printed_extras(tab) == ""
  tab.set_printing(true)
  expect tab.is_visible("Draft") and tab.is_visible("Ébauche")
  tab.set_printing(false)

  tab.click("Form")
  approve_example(tab)
  tab.click("Finalize both notices")
  tab.click("Copy text")
  expect tab.is_visible("Both notices were copied.") and printed_extras(tab) == ""
  tab.click("Français")
  tab.resize(390, 800)
  expect printed_extras(tab) == ""
  tab.set_printing(true)
  expect tab.count(css(".paper")) == 2 and tab.count(css(".stamp")) == 0
}

test "a title's lines stay apart in the notice" {
  tab = open_tab("/")
  heights = ["Route 10 250 $", "Route 10\n250 $"].map(title => {
    tab.click("Form")
    tab.type("Title in French", "")
    tab.paste("Title in French", title)
    tab.click("Preview")
    tab.bounding_box(css(".paper[lang=fr] h2")).height
  })

  expect heights[1] > heights[0] * 1.5
}

// test/tabs.py measures the gaps that they leave.
test "the saved, copied and downloaded text keep their tabs" {
  set_time_limit(120s)
  tab = open_tab("/")
  english = "Class 9\t$90\nClass 10\t$100\nClass 11\t$110"
  french = "Classe 9\t90 $\nClasse 10\t100 $\nClasse 11\t110 $"
  approve_example(tab)
  fill(tab, "Fees", english, french)
  tab.click("Approve Fees")
  tab.click("Finalize both notices")
  tab.click("Copy text")
  expect tab.copied() is some(text) and text.contains(english) and text.contains(french)
  tab.click("Download")
  expect tab.downloads()[0].body.count(byte => byte == '\t') == 6
  tab.click("Form")
  tab.reload()
  expect tab.value("Fees in English") == english and tab.value("Fees in French") == french
}

// Finalizes a notice whose halves name different halls in these sections.
fn finalize_with_halls(tab: BrowserTab, sections: [Str]) {
  tab.click("Form")
  tab.click("New notice")
  for section in ["Title", "Affected places", "Deadlines", "Fees", "Instructions"] {
    if sections.has(section) {
      fill(tab, section, "Meet at Maple Hall", "Rendez-vous à la salle des Pins")
    } else {
      fill(tab, section, "Yes", "Oui")
    }

    tab.click("Approve {section}")
  }

  tab.click("Finalize both notices")
}

// What the preview says has lapsed, and then what the list of notices does.
fn warnings(tab: BrowserTab) -> List<Text> {
  ["Preview", "All notices"].flat_map(screen => {
    tab.click(screen)
    tab.texts(css(".lapsed"))
  })
}

// The file, the copied text and the printout.
fn handed_over(tab: BrowserTab) -> List<Text> {
  tab.click("Preview")
  tab.click("Download")
  tab.click("Copy text")
  file = tab.downloads().last()?.body else panic("there should be a file")
  tab.set_printing(true)
  printout = tab.texts(css("body")).join("")
  tab.set_printing(false)
  [file.utf8_lossy(), tab.copied() else panic("it's copied"), printout]
}

test "a final notice that's found to differ says so, but not in what's handed over" {
  set_time_limit(120s)
  tab = open_tab("/")
  finalize_with_halls(tab, ["Instructions"])
  before = handed_over(tab)
  expect warnings(tab) == []

  enter_name(tab, "Maple Hall", "salle des Érables")
  expect warnings(tab) == List.filled(2, Text("Pairs that no longer stand approved: Instructions"))
  expect tab.texts(css("td .badge"))[0] == "Final"
  expect handed_over(tab) == before and printed_extras(tab) == ""

  tab.click("Official names")
  tab.click("Remove Maple Hall")
  expect warnings(tab) == []
}

test "the warning names just the pairs that have lapsed, in either language, until it's reopened" {
  set_time_limit(120s)
  tab = open_tab("/")
  finalize_with_halls(tab, ["Title", "Fees"])
  finalize_with_halls(tab, ["Affected places", "Deadlines", "Instructions"])
  enter_name(tab, "Maple Hall", "salle des Érables")
  (first, second) = ("Title and Fees", "Affected places, Deadlines, and Instructions")
  expect warnings(tab)
    == [second, second, first].map(names => "Pairs that no longer stand approved: {names}")

  tab.click("Preview")
  tab.click("Reopen")
  tab.click("Reopen both")
  expect warnings(tab) == ["Pairs that no longer stand approved: {first}"]
  tab.click("Français")
  expect tab.texts(css(".lapsed")) == ["Paires dont l’approbation ne tient plus : Titre et Droits"]
}

test "a final notice warns of whatever a newer reader finds in it, and can still be downloaded" {
  set_time_limit(120s)
  tab = open_tab("/")
  approve_example(tab)
  fill(tab, "Fees", "English words", "mots français")
  tab.click("Approve Fees")
  tab.click("Finalize both notices")
  saved = tab.stored(:unsent, "cabinet") else panic("it's saved")
  for (english, french) in [
    ("$9, $5", "5 $, 9 $"),
    ("by 11:59", "avant 11 h 59"),
    ("4 p.m. EST", "16 h HNP"),
  ] {
    tab.store(
      :unsent,
      "cabinet",
      saved.replace("English words", english).replace("mots français", french),
    )
    tab.reload()
    expect warnings(tab) == List.filled(2, Text("Pairs that no longer stand approved: Fees"))
    tab.click("Preview")
    tab.click("Download")
    expect tab.downloads().last()?.body.contains(french) == true
  }
}
