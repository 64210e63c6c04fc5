import test_tabs { css, open_tab, role }
import ./views/helpers { approve_example, fill, stage, stages }

with test_tabs

test "the README's first notice goes from empty fields to a download, just as it says" {
  tab = open_tab("/")
  tab.click("New notice")
  fill(tab, "Title", "Ferry closure", "Fermeture du traversier")
  english = "Cross by 4:30 p.m. on May 3, 2027."
  fill(tab, "Instructions", english, "Traversez avant 14 h 30 le 3 mai 2027.")
  expect stage(tab, "Instructions") == "Facts differ" and tab.is_disabled("Approve Instructions")
  expect tab.texts(css(".matches li")) == ["May 3, 2027 = 3 mai 2027"]
  expect tab.texts(css(".difference h3")) == ["Time differs"]
  expect tab.texts(css(".reading")) == ["reads as 2:30 p.m."]
  expect tab.texts(css(".side button")) == ["Change to 2:30 p.m.", "Change to 16 h 30"]

  tab.click("Change to 16\u{a0}h\u{a0}30")
  french = "Traversez avant 16\u{a0}h\u{a0}30 le 3 mai 2027."
  expect tab.value("Instructions in French") == french
  expect stage(tab, "Instructions") == "Ready for review"
  for section in ["Title", "Instructions"] { tab.click("Approve {section}") }
  for section in ["Affected places", "Deadlines", "Fees"] { tab.click("Leave out {section}") }
  expect stages(tab) == ["Approved", "Left out", "Left out", "Left out", "Approved"]

  tab.click("Finalize both notices")
  expect tab.is_visible("Both notices are final")
  tab.click("Download")
  [file] = tab.downloads() else panic("there should be one file")
  expect file.name == "notice-avis-2027-03-01.html"
  expect file.text().contains(english) and file.text().contains(french)
}

test "what's typed is still there after a reload" {
  tab = open_tab("/")
  expect tab.value("Title in English") == "Spring weight restrictions on Route 134"
  tab.type("Fees in French", "Gratuit")
  tab.reload()
  expect tab.value("Fees in French") == "Gratuit"
  expect tab.value("Fees in English").starts_with("Single trip")
}

test "a range that ends in the year 0 is still there after a reload, and can be mended" {
  tab = open_tab("/")
  tab.type("Instructions in English", "Saturdays, December 1 to 0000-01-30")
  tab.reload()
  expect tab.value("Instructions in English") == "Saturdays, December 1 to 0000-01-30"
  fill(tab, "Instructions", "Saturdays", "Les samedis")
  expect tab.texts(css("#pair-instructions .matches li")) == ["Saturdays = samedis"]
}

test "a chain of 5,000 times doesn't use up the stack" {
  set_time_limit(120s)
  tab = open_tab("/")
  fill(tab, "Fees", "", "")
  tab.paste("Fees in English", "10:00-".repeat(4999) + "11 p.m.")
  expect tab.count(css("#pair-fees mark")) == 5000
}

test "a screen has an address, which survives a reload and goes Back" {
  tab = open_tab("/")
  tab.click("Preview")
  tab.reload()
  expect tab.is_visible("Two drafts") and tab.attribute("Preview", "aria-current") == "page"
  tab.back()
  expect tab.is_visible("Finalize both notices") and not tab.is_visible("Two drafts")
}

test "the page speaks French too, and keeps the work when it switches" {
  tab = open_tab("/")
  tab.click("Approve Affected places")
  tab.click("Français")
  expect stages(tab)
    == ["Approuvé", "Approuvé", "Faits divergents", "Faits divergents", "Français périmé"]
  expect tab.texts(css("#pair-deadlines .reading")) == ["se lit 16 h 30"]
  tab.click("Aperçu")
  expect tab.is_visible("Deux ébauches") and tab.attribute("Aperçu", "aria-current") == "page"
  tab.click("English")
  expect tab.is_visible("Two drafts")
}

test "every screen fits a phone, even with a long word in it" {
  tab = open_tab("/")
  tab.resize(360, 740)
  fill(tab, "Title", "{"a".repeat(90)}@example.ca", "{"b".repeat(90)}@example.ca")
  for screen in ["Form", "Preview", "All notices", "Official names"] {
    tab.click(screen)
    expect not tab.overflows_horizontally(css("html"))
  }
}

test "a browser that can't save says so" {
  tab = open_tab("/")
  tab.set_storage_full(true)
  tab.type("Fees in French", "Gratuit")
  expect tab.is_visible("Your changes couldn't be saved on this device.")
}

test "random use breaks nothing, from a draft or from a final notice" {
  set_time_limit(120s)
  tab = open_tab("/")
  approve_example(tab)
  tab.click("Finalize both notices")
  tab.run_random_steps(40)
  open_tab("/", browser: "another").run_random_steps(60)
}

test "saved notices that can't be read don't vanish without a word" {
  tab = open_tab("/")
  tab.type("Title in English", "Ferry")
  expect tab.count(role(:alert)) == 0
  damaged = (tab.stored(:unsent, "cabinet") else panic("it's saved")).replace("next_id", "next")
  tab.store(:unsent, "cabinet", damaged)
  tab.reload()
  for screen in ["Form", "Preview", "All notices", "Official names"] {
    tab.click(screen)
    expect tab.texts(role(:alert)).any(text => text.contains("can’t be read"))
  }

  tab.click("Form")
  tab.type("Title in English", "Bridge")
  expect tab.stored(:unsent, "cabinet.unread") == damaged
}
