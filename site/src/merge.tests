import ./notice { Notice }
import ./notice_helpers { approve_as, new_stamp, write_both }
import ./pair { Stage }
import ./reading/helpers { usual_names }

fn saved(edit notice: Notice) -> Notice {
  notice.stamp(new_stamp())
  notice
}

// Two copies of a notice that have just parted.
fn parted(english: Str, french: Str, reviewer: Str? = none) -> (Notice, Notice) {
  var notice = Notice(1)
  write_both(edit notice, :fees, english, french)
  if reviewer is some(name) { approve_as(edit notice, :fees, name) }
  file = saved(edit notice)
  (notice, file)
}

fn write(edit notice: Notice, language: Language, text: Str) {
  notice.write(:fees, language, text, usual_names)
}

fn send(edit from: Notice, edit to: Notice) { expect to.merge(saved(edit from), Map()) }

// Merges a file whose English has to be chosen.
fn choose(edit notice: Notice, file: Notice, side: Side) {
  expect not notice.merge(file, Map())
  clash = notice.meeting(file, :fees).clash(:english) else panic("there's no choice")
  expect notice.merge(file, Map.of([clash], it => (it, side)))
}

fn shown(notice: Notice) -> (Text, Text, Stage) {
  pair = notice.pair(:fees)
  (pair.texts.english, pair.texts.french, pair.stage(usual_names))
}

fn reviewer(notice: Notice) -> Text? { notice.pair(:fees).approval?.reviewer }

test "a half that one copy changed takes its words, even if it was emptied or the other's edit was undone" {
  var (a, b) = parted("Free", "Gratuit")
  for text in ["Fre", "Free"] { write(edit a, :english, text) }
  write(edit b, :english, "")
  send(edit b, edit a)
  expect shown(a) == ("", "Gratuit", :missing(:english))
}

test "words that are changed back are later than those in between" {
  var (a, b) = parted("Free", "")
  for text in ["$5", "Free"] {
    write(edit a, :english, text)
    send(edit a, edit b)
    expect shown(b).0 == text
  }
}

test "a change that both made is no clash, and either can go on from it" {
  var (a, b) = parted("Free", "")
  write(edit a, :english, "$5")
  write(edit b, :english, "$5")
  send(edit b, edit a)
  write(edit b, :english, "$6")
  send(edit b, edit a)
  expect shown(a).0 == "$6"
}

test "a choice travels, and isn't asked again unless the other words change" (side: Side) {
  var (a, b) = parted("$25", "25 $")
  write(edit a, :english, "$30")
  write(edit b, :english, "$35")
  choose(edit a, saved(edit b), side)
  send(edit b, edit a)

  var later = copy b, again = copy a
  write(edit later, :english, "$40")
  expect again.merge(saved(edit later), Map()) == (side == :file)

  send(edit a, edit b)
  expect shown(b) == (if side == :here { "$30" } else { "$35" }, "25 $", :stale(:french))
}

test "after opposite choices nobody can tell which is later, until one more is made" (
  side: Side,
  last: Side,
) {
  var (a, b) = parted("$25", "25 $")
  write(edit a, :english, "$30")
  write(edit b, :english, "$35")
  (from_a, from_b) = (saved(edit a), saved(edit b))
  choose(edit a, from_b, side)
  choose(edit b, from_a, side)
  choose(edit a, saved(edit b), last)
  send(edit a, edit b)
  expect shown(a) == shown(b) and shown(a).0 == if side == last { "$30" } else { "$35" }
}

test "of two halves that were never together, the one that alone was behind is stale, or else the file's" (
  changed_here: Language,
) {
  from_file = changed_here.other()
  for (english, french, revised, expected) in [
    ("Open", "", "", Language.french),
    ("", "Ouvert", "", :english),
    ("Open", "Ouvert", "Ajar", :french),
    ("Open", "Ouvert", "", from_file),
    ("", "", "", from_file),
  ] {
    var (a, b) = parted(english, french)
    if not revised.is_empty() {
      write(edit a, :english, revised)
      send(edit a, edit b)
    }

    write(edit a, changed_here, "Here")
    write(edit b, from_file, "There")
    send(edit b, edit a)
    expect (english, french, shown(a).2) == (english, french, :stale(expected))
    expect a.pair(:fees).revised_half() == expected.other()
  }
}

test "files that cross don't hide when the copies last parted" {
  var (a, b) = parted("Open", "")
  write(edit b, :french, "Ouvert")
  write_both(edit a, :title, "Road", "Route")
  (from_a, from_b) = (saved(edit a), saved(edit b))
  expect a.merge(from_b, Map()) and b.merge(from_a, Map())
  write(edit a, :english, "Closed")
  write(edit b, :french, "Rouvert")
  send(edit a, edit b)
  expect shown(b) == ("Closed", "Rouvert", :stale(:english))
}

test "a confirmation travels with the two halves that it was about, and no others" {
  var (a, b) = parted("Open", "Ouvert", reviewer: "Anne")
  write(edit a, :english, "Now open")
  write(edit b, :english, "Now open")
  b.confirm(:fees)
  var changed = copy a
  send(edit b, edit a)
  expect shown(a) == ("Now open", "Ouvert", :ready)

  write(edit changed, :english, "Closed")
  choose(edit changed, b, :here)
  expect shown(changed) == ("Closed", "Ouvert", :stale(:french))
}

test "of two approvals each browser's stays, until either is withdrawn" {
  var (a, b) = parted("Open", "Ouvert")
  approve_as(edit a, :fees, "Anne")
  approve_as(edit b, :fees, "Luc")
  for _ in 0..2 {
    (from_a, from_b) = (saved(edit a), saved(edit b))
    expect a.merge(from_b, Map()) and b.merge(from_a, Map())
    expect reviewer(a) == "Anne" and reviewer(b) == "Luc"
  }

  b.withdraw(:fees)
  send(edit b, edit a)
  expect shown(a).2 == :ready
}

test "an approval that stayed doesn't go when the other one is replaced" {
  var (a, b) = parted("Open", "Ouvert")
  approve_as(edit a, :fees, "Anne")
  approve_as(edit b, :fees, "Luc")
  send(edit b, edit a)
  b.withdraw(:fees)
  approve_as(edit b, :fees, "Marie")
  send(edit b, edit a)
  expect reviewer(a) == "Anne"
}

test "a withdrawal wins over an approval that it hasn't heard of, and not over a later one" {
  var (a, b) = parted("Open", "Ouvert")
  approve_as(edit a, :fees, "Anne")
  approve_as(edit b, :fees, "Luc")
  b.withdraw(:fees)
  send(edit a, edit b)
  send(edit b, edit a)
  expect reviewer(a) is none and reviewer(b) is none

  approve_as(edit a, :fees, "Anne")
  send(edit a, edit b)
  expect reviewer(b) == "Anne"
}

test "if both copies withdraw an approval and give another, this browser's stays" {
  var (a, b) = parted("Open", "Ouvert", reviewer: "First")
  a.withdraw(:fees)
  b.withdraw(:fees)
  approve_as(edit a, :fees, "Anne")
  approve_as(edit b, :fees, "Luc")
  send(edit b, edit a)
  expect reviewer(a) == "Anne"
}

test "no file brings back an approval that an edit withdrew, though the edit is undone" {
  var (a, b) = parted("Open", "Ouvert", reviewer: "Anne")
  for text in ["Closed", "Open"] { write(edit a, :english, text) }
  send(edit b, edit a)
  send(edit a, edit b)
  expect shown(a) == ("Open", "Ouvert", :ready) and shown(b) == shown(a)
}

test "editing a translation that has arrived makes the other half stale" {
  var (a, b) = parted("Open", "")
  write(edit b, :french, "Ouvert")
  send(edit b, edit a)
  write(edit a, :french, "Fermé")
  expect shown(a).2 == :stale(:english)
}

test "notices that were started separately aren't merged" {
  var (a, _) = parted("Open", "")
  expect not a.merge(parted("Open", "").1, Map())
}
