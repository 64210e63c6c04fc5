import test_tabs { BrowserTab, css }

// Fills both halves of a pair, the English first.
pub fn fill(tab: BrowserTab, section: Str, english: Str, french: Str) {
  tab.type("{section} in English", english)
  tab.type("{section} in French", french)
}

pub fn stage(tab: BrowserTab, section: Str) -> Text {
  tab.texts(css("section[aria-label='{section}'] .stage")).join("")
}
