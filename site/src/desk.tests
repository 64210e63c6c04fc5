// What happens when a tab acts on what it has drawn, and another tab has just changed that.
import test_tabs { BrowserTab, css, open_tab }
import ./views/helpers { approve_example, enter_name, fill, stage }

with test_tabs

fn saved(tab: BrowserTab) -> Text {
  tab.stored(:unsent, "cabinet") else panic("nothing is saved")
}

// Takes the steps in another tab, and saves what they did without this one hearing of it.
fn behind_its_back(tab: BrowserTab, steps: fn(BrowserTab)) {
  other = open_tab("/", browser: "elsewhere")
  other.store(:unsent, "cabinet", saved(tab))
  steps(other)
  tab.store(:unsent, "cabinet", saved(other), is_heard: false)
  other.close()
}

test "a tab that's behind can't change a final notice" {
  for attempt in ["type", "withdraw"] {
    tab = open_tab("/", browser: attempt)
    approve_example(tab)
    behind_its_back(tab, other => other.click("Finalize both notices"))
    final = saved(tab)
    if attempt == "type" {
      tab.paste("Fees in French", "Gratuit")
    } else {
      tab.click("Withdraw approval of Fees")
    }

    expect saved(tab) == final and tab.count(css("textarea[readonly]")) == 10
  }
}

test "a tab that's behind can't finalize words that nobody has approved" {
  tab = open_tab("/")
  approve_example(tab)
  behind_its_back(tab, other => other.type("Title in French", "Route 134"))
  tab.click("Finalize both notices")
  expect tab.is_visible("Still to approve: Title") and tab.count(css("textarea[readonly]")) == 0
}

test "nobody approves or confirms words that they haven't seen" {
  tab = open_tab("/")
  fill(tab, "Fees", "$5", "5 $")
  behind_its_back(tab, other => fill(other, "Fees", "$6", "6 $"))
  tab.click("Approve Fees")
  expect stage(tab, "Fees") == "Ready for review" and tab.value("Fees in English") == "$6"

  behind_its_back(tab, other => other.type("Instructions in English", "Stay home."))
  tab.click("The French is still right")
  expect stage(tab, "Instructions") == "French is stale"
  expect tab.value("Instructions in English") == "Stay home."
}

test "a click on a correction is dropped once another tab has changed either half" {
  for (changed, english, french) in [
    ("neither", "$5", "5\u{a0}$"),
    ("English", "$7", "6 $"),
    ("French", "$5", "Environ 6 $"),
  ] {
    tab = open_tab("/", browser: changed)
    fill(tab, "Fees", "$5", "6 $")
    behind_its_back(tab, other => match changed {
      "English" => other.type("Fees in English", english)
      "French" => other.type("Fees in French", french)
      else => other.type("Title in French", "Route 134")
    })

    tab.click(css("#pair-fees .side:last-child button"))
    expect (tab.value("Fees in English"), tab.value("Fees in French")) == (english, french)
  }
}

test "a tab that's behind doesn't write in the notice that took a deleted one's place" {
  tab = open_tab("/")
  tab.type("Title in French", "Route 134")
  empty = `{"notices":[],"next_id":2}`
  behind_its_back(tab, other => {
    other.store(:unsent, "cabinet", empty)
    other.click("New notice")
  })

  before = saved(tab)
  tab.paste("Fees in French", "Gratuit")
  expect saved(tab) == before
}

test "a tab that's behind duplicates the words that are saved, and not those that it drew" {
  tab = open_tab("/")
  fill(tab, "Title", "Ferry", "Traversier")
  tab.click("All notices")
  behind_its_back(tab, other => {
    other.type("Title in English", "Bridge")
    other.click("New notice")
  })

  tab.click("Duplicate Ferry")
  expect tab.value("Title in English") == "Bridge"
  tab.click("All notices")
  expect tab.texts(css(".titles button")) == ["Bridge", "Untitled notice", "Bridge"]
}

test "a tab that's behind makes nothing of a notice that another has deleted" {
  tab = open_tab("/")
  fill(tab, "Title", "Ferry", "Traversier")
  tab.click("All notices")
  behind_its_back(tab, other => {
    other.click("New notice")
    other.click("All notices")
    other.click("Delete Ferry")
    other.click("Delete")
  })

  before = saved(tab)
  tab.click("Duplicate Ferry")
  expect saved(tab) == before and tab.texts(css(".titles button")) == ["Untitled notice"]
  expect not tab.is_visible("Duplicated. This is the new draft.")
}

test "a name that another tab has just added counts, even for a tab that's behind" {
  tab = open_tab("/")
  approve_example(tab)
  fill(tab, "Affected places", "Main Street", "rue King")
  tab.click("Approve Affected places")
  behind_its_back(tab, other => {
    other.click("Finalize both notices")
    enter_name(other, "Main Street", "rue Main")
    other.click("Form")
    other.click("Reopen")
    other.click("Reopen both")
  })

  tab.click("Finalize both notices")
  expect stage(tab, "Affected places") == "Needs a reason"
  expect tab.count(css("textarea[readonly]")) == 0
}

const unseen =
  " \n\u{a0}\u{ad}\u{34f}\u{200b}\u{200d}\u{200e}\u{202a}\u{2060}\u{3164}\u{fe0f}\u{feff}"

test "a half is written just when it has something to see, and then keeps all that was typed" {
  tab = open_tab("/")
  tab.click("New notice")
  tab.type("Fees in French", "Gratuit")
  for char in unseen.char_list() {
    for text in ["{char}", "\u{200b}{char} "] {
      tab.type("Fees in English", text)
      expect (text, stage(tab, "Fees")) == (text, "English is missing")
    }

    tab.type("Fees in English", "")
    tab.paste("Fees in English", "{char}a{char}")
    expect stage(tab, "Fees") == "Ready for review"
    expect tab.value("Fees in English") == "{char}a{char}"
  }
}
