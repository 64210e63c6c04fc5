import test_tabs { open_tab }

with test_tabs

test "what's typed is still there after a reload" {
  tab = open_tab("/")
  expect tab.value("Title in English") == "Spring weight restrictions on Route 134"
  tab.type("Fees in French", "Gratuit")
  tab.reload()
  expect tab.value("Fees in French") == "Gratuit"
  expect tab.value("Fees in English").starts_with("Single trip")
}

test "a screen has an address, which survives a reload and goes Back" {
  tab = open_tab("/")
  tab.click("Preview")
  tab.reload()
  expect tab.is_visible("Two drafts") and tab.attribute("Preview", "aria-current") == "page"
  tab.back()
  expect tab.is_visible("Finalize both notices") and not tab.is_visible("Two drafts")
}
