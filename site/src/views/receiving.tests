// Working copies are sent, looked over and accepted, among browsers that share nothing.
import test_tabs { BrowserTab, css, open_tab, role, wait }
import ./helpers { enter_name, fill, reason_field, stage, stages }

with test_tabs

const left_out = ["Affected places", "Deadlines", "Fees"]

fn browser(name: Str) -> BrowserTab { open_tab("/", browser: name) }

fn save(tab: BrowserTab) -> List<u8> {
  tab.click("Form")
  tab.click("Save a working copy")
  (tab.downloads().last() else panic("nothing was downloaded")).body
}

fn open(tab: BrowserTab, file: [u8]) {
  tab.click(css("nav a[href='#notices']"))
  tab.add_file("copy.json", "application/json", file)
  tab.type(css("input[type=file]"), "copy.json")
}

fn send(from: BrowserTab, to: BrowserTab) {
  open(to, save(from))
  to.click("Accept")
}

fn stored(tab: BrowserTab) -> Text? { tab.stored(:unsent, "cabinet") }

// Opens a file that can't be accepted, and returns what the page says of it.
fn refusal(tab: BrowserTab, file: [u8]) -> Text {
  before = stored(tab)
  open(tab, file)
  said = tab.texts(css("dialog [role=alert]")).join("")
  expect not tab.is_visible("Accept")
  tab.click("Close")
  expect stored(tab) == before
  tab.click("Form")
  said
}

const nothing_new = "This file has nothing new, so nothing was changed."

fn halves(tab: BrowserTab, section: Str) -> (Text, Text) {
  (tab.value("{section} in English"), tab.value("{section} in French"))
}

fn signatures(tab: BrowserTab) -> List<Text> { tab.texts(css(".sign-off small")) }

fn count_titled(tab: BrowserTab, title: Str) -> Int {
  tab.click("All notices")
  tab.texts(css(".titles button")).count(it => it == title)
}

fn road_notice(tab: BrowserTab) {
  tab.click("New notice")
  tab.type("Title in English", "Road notice")
  tab.type("Instructions in English", "The road is open")
  for section in left_out { tab.click("Leave out {section}") }
}

fn translate(tab: BrowserTab) {
  tab.type("Title in French", "Avis routier")
  tab.type("Instructions in French", "La route est ouverte")
  tab.type("Reviewer’s name", "Translation desk")
  for section in ["Title", "Instructions"] { tab.click("Approve {section}") }
}

// A has sent its notice to B, who has translated and approved it.
fn translated() -> (BrowserTab, BrowserTab) {
  (a, b) = (browser("A"), browser("B"))
  road_notice(a)
  send(a, b)
  translate(b)
  (a, b)
}

test "a draft goes to a translator and comes back approved, directly or by a third browser" {
  set_time_limit(120s)
  is_direct = each(true, false)
  (a, b, c) = (browser("A"), browser("B"), browser("C"))
  road_notice(a)
  open(b, save(a))
  expect b.texts(css("dialog .summary"))[0].starts_with("“Road notice” will be added")
  expect stored(b) is none
  b.click("Accept")
  expect stages(b) == ["French is missing", "Left out", "Left out", "Left out", "French is missing"]
  expect halves(b, "Title") == ("Road notice", "")
    and halves(b, "Instructions") == ("The road is open", "")

  wait(5m)
  translate(b)
  wait(5m)
  if not is_direct { send(b, c) }
  open(a, save(if is_direct { b } else { c }))
  expect a.texts(css("#change-title .stage")) == ["French is missing", "Approved"]
  expect a.texts(css("dialog ins")) == ["Avis routier", "La route est ouverte"]
  expect a.texts(css("dialog .signature")) == [signatures(b)[0], signatures(b)[4]]
  expect a.count(css("dialog .unchanged")) == 3
  a.click("Accept")
  expect stages(a) == ["Approved", "Left out", "Left out", "Left out", "Approved"]
  expect signatures(a) == signatures(b) and signatures(a)[0].starts_with("Translation desk, ")
  a.click("Finalize both notices")
  expect a.is_visible("Both notices are final") and count_titled(a, "Road notice") == 1
}

test "a translation of words that have since changed is stale, whichever way it's sent" {
  set_time_limit(120s)
  is_sent_back = each(true, false)
  (a, b) = translated()
  a.type("Instructions in English", "The road is closed")
  (from, to) = if is_sent_back { (b, a) } else { (a, b) }
  send(from, to)
  to.reload()
  expect stage(to, "Title") == "Approved" and stage(to, "Instructions") == "French is stale"
  expect halves(to, "Instructions") == ("The road is closed", "La route est ouverte")
  expect to.texts(css(".revision del")) == ["open"] and to.texts(css(".revision ins")) == ["closed"]
}

test "a half that both changed has to be chosen" {
  set_time_limit(120s)
  takes_file = each(true, false)
  (a, b) = (browser("A"), browser("B"))
  a.click("New notice")
  fill(a, "Fees", "$25", "25 $")
  a.click("Approve Fees")
  send(a, b)
  a.type("Fees in English", "$30")
  fill(b, "Fees", "$35", "35 $")
  b.type("Reviewer’s name", "Luc")
  b.click("Approve Fees")

  (file, before) = (save(b), stored(a))
  choice = css("#change-fees input[value={if takes_file { "file" } else { "here" }}]")
  for button in ["Cancel", "Accept"] {
    expect stored(a) == before
    open(a, file)
    expect a.texts(css("fieldset .words")) == ["$30", "$35"] and a.is_disabled("Accept")
    expect a.texts(css("#change-fees .stage")) == ["French is stale", "Needs a choice"]
    a.click(choice)
    a.click(button)
  }

  if takes_file {
    expect halves(a, "Fees") == ("$35", "35 $") and stage(a, "Fees") == "Approved"
    expect signatures(a) == signatures(b)
  } else {
    expect halves(a, "Fees") == ("$30", "35 $") and stage(a, "Fees") == "French is stale"
  }

  expect refusal(a, file) == nothing_new
}

test "older files have nothing new, and a withdrawal and a revision travel on" {
  set_time_limit(120s)
  (a, b) = translated()
  send(b, a)
  a.click("Withdraw approval of Title")
  a.type("Instructions in French", "La route est rouverte")
  for tab in [a, b] { expect refusal(a, tab.downloads()[0].body) == nothing_new }

  send(a, b)
  expect stage(b, "Title") == "Ready for review" and stage(b, "Instructions") == "English is stale"
  expect b.value("Instructions in French") == "La route est rouverte"
}

test "the names that a draft mentions go with it, and one that's refused is skipped" {
  set_time_limit(120s)
  (a, b, c) = (browser("A"), browser("B"), browser("C"))
  enter_name(a, "Maple Hall", "salle des Érables")
  enter_name(a, "Birch Arena", "aréna des Bouleaux")
  a.click("Form")
  a.click("New notice")
  fill(a, "Instructions", "Meet at Maple Hall", "Rendez-vous à la salle des Érables")
  a.click("Approve Instructions")

  fill(b, "Affected places", "Maple Hall", "salle des Érables")
  b.click("Approve Affected places")
  open(b, save(a))
  expect b.texts(css("dialog .names li")) == ["Maple Hall / salle des Érables Will be added"]
  expect b.texts(css("dialog .names .alert")) == [
    "Adding names withdraws approvals in “Spring weight restrictions on Route 134”: Affected places",
  ]
  b.click("Accept")
  expect stage(b, "Instructions") == "Approved"
  b.click("Official names")
  expect b.is_visible("Remove Maple Hall") and not b.is_visible("Remove Birch Arena")

  enter_name(c, "Maple Hall", "salle des Pins")
  open(c, save(a))
  expect c.texts(css("dialog .names li"))
    == ["Maple Hall / salle des Érables Skipped That name is already listed."]
  expect c.texts(css("#change-instructions .stage")) == ["Needs a reason"]
  c.click("Accept")
  expect stage(c, "Instructions") == "Needs a reason"
}

test "a final notice refuses a file until it's reopened, and its version number travels" {
  set_time_limit(120s)
  (a, b, c) = (browser("A"), browser("B"), browser("C"))
  road_notice(a)
  translate(a)
  send(a, b)
  a.click("Finalize both notices")
  a.click("Download")
  b.type("Title in French", "Avis de voirie")
  file = save(b)
  expect refusal(a, file).starts_with("This notice is final here")
  a.click("Preview")
  a.click("Download")
  expect a.downloads()[1] == a.downloads()[2]

  a.click("Reopen")
  a.click("Reopen both")
  open(a, file)
  a.click("Accept")
  expect stage(a, "Title") == "English is stale"
  open(c, save(a))
  expect c.is_visible("It was last finalized as version 1.")
  for button in ["Accept", "The English is still right", "Approve Title", "Finalize both notices"] {
    c.click(button)
  }

  expect c.texts(css(".paper footer"))[0].starts_with("Version 2, ")
}

test "notices that were started separately stay apart, and a deleted one comes back as it was" {
  set_time_limit(120s)
  (a, b) = (browser("A"), browser("B"))
  road_notice(a)
  road_notice(b)
  _ = save(b)
  translate(a)
  a.type("Instructions in English", "The road is closed")
  send(a, b)
  expect count_titled(b, "Road notice") == 2

  signed = signatures(a)
  a.click("All notices")
  a.click("Delete Road notice")
  a.click("Delete")
  open(a, a.downloads()[0].body)
  a.click("Accept")
  expect stages(a) == ["Approved", "Left out", "Left out", "Left out", "French is stale"]
  expect signatures(a) == signed and a.texts(css(".revision del")) == ["open"]
}

test "a file that's damaged, of another kind or over 5 MB is refused" {
  set_time_limit(120s)
  (a, b) = translated()
  file = save(b)
  b.click("Finalize both notices")
  b.click("Download")
  for other in [[], file[..file.size / 2], b.downloads()[1].body, "\{}".bytes, [0xff, 0xfe]] {
    expect refusal(a, other)
      == "That file is damaged, or isn’t a working copy. Nothing was changed."
  }

  padded = concat([file, " ".repeat(5_000_000 - file.size)])
  expect refusal(a, concat([padded, " "])) == "That file is over 5 MB, so it can’t be opened."
  open(a, padded)
  expect a.is_visible("Accept")
}

test "what another tab writes meanwhile isn't overwritten, even if this one hasn't heard of it" {
  set_time_limit(120s)
  is_heard = each(true, false)
  (a, b) = translated()
  open(a, save(b))
  expect a.count(css("dialog [role=alert]")) == 0
  other = browser(if is_heard { "A" } else { "elsewhere" })
  if not is_heard { other.store(:unsent, "cabinet", stored(a)) }
  other.click("All notices")
  other.click("Road notice")
  other.type("Title in French", "Avis de voirie")
  if not is_heard {
    a.store(:unsent, "cabinet", stored(other), is_heard: false)
    a.click("Accept")
  }

  expect stored(a) == stored(other) and a.is_disabled("Accept")
  expect a.texts(role(:alert)).any(text => text.contains("shown afresh"))
  expect a.texts(css("fieldset .words")) == ["Avis de voirie", "Avis routier"]
}

test "a choice lapses when another tab changes the words that it was between" {
  set_time_limit(120s)
  (a, b) = translated()
  a.type("Title in French", "Avis de voirie")
  open(a, save(b))
  a.click(css("input[value=file]"))
  expect not a.is_disabled("Accept")
  browser("A").type("Title in French", "Avis de fermeture")
  expect a.is_disabled("Accept") and not a.is_checked(css("input[value=file]"))
}

test "a file is looked over and accepted by keyboard, in French, on a phone" {
  set_time_limit(120s)
  (a, b) = translated()
  a.type("Title in French", "Avis".repeat(40))
  a.click("Français")
  a.resize(360, 740)
  open(a, save(b))
  expect a.texts(css("legend")) == ["Titre en français : quel texte faut-il garder?"]
  box = a.bounding_box(css("dialog.opening"))
  expect box.x >= 0
    and box.x + box.width <= 360
    and not a.overflows_horizontally(css("dialog.opening"))
  for key in ["tab", "down"] { a.press(key) }
  expect a.is_checked(css("input[value=file]"))
  for key in ["tab", "tab", "enter"] { a.press(key) }
  expect a.value("Titre en français") == "Avis routier"
}

test "a reason for an order travels in a working copy, but not into a duplicate" {
  set_time_limit(120s)
  (a, b) = (browser("A"), browser("B"))
  a.click("New notice")
  fill(a, "Instructions", "Call 911, then 811", "Avant le 811, composez le 911")
  a.type(reason_field, "Same meaning")
  a.click("Approve Instructions")
  send(a, b)
  expect stage(b, "Instructions") == "Approved" and b.is_visible("Accepted because: Same meaning")

  b.click("All notices")
  b.click("Duplicate Untitled notice")
  expect stage(b, "Instructions") == "Needs a reason"
}
