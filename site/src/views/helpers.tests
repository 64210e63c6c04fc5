import test_tabs { BrowserTab, css }

pub const example_title = "Spring weight restrictions on Route 134"
pub const reason_field = "If the difference is intended, say why"

// Fills both halves of a pair, the English first.
pub fn fill(tab: BrowserTab, section: Str, english: Str, french: Str) {
  tab.type("{section} in English", english)
  tab.type("{section} in French", french)
}

pub fn stage(tab: BrowserTab, section: Str) -> Text {
  tab.texts(css("section[aria-label='{section}'] .stage")).join("")
}

pub fn stages(tab: BrowserTab) -> List<Text> { tab.texts(css(".pair .stage")) }

// This leaves the tab on Official names, whether or not the name is refused.
pub fn enter_name(tab: BrowserTab, english: Str, french: Str) {
  tab.click("Official names")
  tab.type("English name", english)
  tab.type("French name", french)
  tab.click("Add name")
}

// Mends the example's mistakes, and approves all of it.
pub fn approve_example(tab: BrowserTab) {
  tab.click(css("#pair-deadlines .side:last-child button"))
  tab.click(css("#pair-fees .side:last-child button"))
  tab.type("Instructions in French", "506 555-0142, permits@example.ca, dix jours ouvrables")
  for section in ["Affected places", "Deadlines", "Fees", "Instructions"] {
    tab.click("Approve {section}")
  }
}

// Types two texts into the empty Fees of a new notice, and returns where that pair stands.
pub fn compare(tab: BrowserTab, english: Str, french: Str) -> Text {
  tab.click("New notice")
  fill(tab, "Fees", english, french)
  stage(tab, "Fees")
}
