import test_tabs { BrowserTab }

// Fills both halves of a pair, the English first.
pub fn fill(tab: BrowserTab, section: Str, english: Str, french: Str) {
  tab.type("{section} in English", english)
  tab.type("{section} in French", french)
}
