import test_tabs { css, open_tab }

with test_tabs

test "what's typed is still there after a reload" {
  tab = open_tab("/")
  expect tab.value("Title in English") == "Spring weight restrictions on Route 134"
  tab.type("Fees in French", "Gratuit")
  tab.reload()
  expect tab.value("Fees in French") == "Gratuit"
  expect tab.value("Fees in English").starts_with("Single trip")
}

test "a screen has an address, which survives a reload and goes Back" {
  tab = open_tab("/")
  tab.click("Preview")
  tab.reload()
  expect tab.is_visible("Two drafts") and tab.attribute("Preview", "aria-current") == "page"
  tab.back()
  expect tab.is_visible("Finalize both notices") and not tab.is_visible("Two drafts")
}

test "the page speaks French too, and keeps the work when it switches" {
  tab = open_tab("/")
  tab.click("Approve Affected places")
  tab.click("Français")
  expect tab.texts(css(".pair .stage"))
    == ["Approuvé", "Approuvé", "Faits divergents", "Faits divergents", "Français périmé"]
  expect tab.texts(css("#pair-deadlines .reading")) == ["se lit 16 h 30"]
  tab.click("Aperçu")
  expect tab.is_visible("Deux ébauches") and tab.attribute("Aperçu", "aria-current") == "page"
  tab.click("English")
  expect tab.is_visible("Two drafts")
}
