import json
import ./notice_helpers { approve_as, new_stamp, try_approving, write_both }
import ./pair { Stage }
import ./reading/directory { Directory }

const maple = Both { english: "Maple Hall", french: "salle des Érables" }

fn with_draft(english: Str, french: Str) -> Cabinet {
  var cabinet = Cabinet { notices: [], next_id: 1 }
  _ = cabinet.add_notice()
  write_both(edit cabinet.notices[0], :places, english, french)
  cabinet
}

// Two browsers whose first notices are copies.
fn sharing(take first: Cabinet) -> (Cabinet, Cabinet) {
  var second = Cabinet { notices: [], next_id: 7 }
  _ = send(edit first, edit second)
  (first, second)
}

fn saved(edit cabinet: Cabinet) -> WorkingCopy {
  cabinet.working_copy(cabinet.notices[0].id, new_stamp()) else panic("it's a draft")
}

fn changes_in(cabinet: Cabinet, file: WorkingCopy) -> Changes {
  :changes(changes) = outlook(cabinet, file, Map()) else panic("nothing would change")
  changes
}

fn send(edit from: Cabinet, edit to: Cabinet) -> Changes {
  file = saved(edit from)
  changes = changes_in(to, file)
  expect accept(edit to, file, Map(), changes)
  changes
}

// Approves by that browser's own names.
fn approve_places(edit cabinet: Cabinet, reviewer: Str, reason: Str = "") {
  directory = Directory(cabinet.names)
  expect try_approving(edit cabinet.notices[0], :places, reviewer, reason, directory)
}

fn standing(cabinet: Cabinet) -> (Stage, Text?) {
  pair = cabinet.notices[0].pair(:places)
  (pair.stage(Directory(cabinet.names)), pair.approval?.reviewer)
}

test "a notice that's lacking is added as it was saved, under an id of this browser's" {
  (a, b) = sharing(Cabinet.with_example(Clock.now()))
  expect b.notices == [a.notices[0].renumbered(7)] and b.next_id == 8
}

test "a draft that comes back untouched has nothing new" {
  var (a, b) = sharing(Cabinet.with_example(Clock.now()))
  expect outlook(a, saved(edit b), Map()) == :nothing_new([])
}

test "a new name is listed with the other drafts' approvals that it withdraws" {
  var a = with_draft("Maple Hall", "salle des Érables")
  var b = with_draft("Maple Hall", "salle des Érables")
  write_both(edit b.notices[0], :title, "Meeting", "Réunion")
  for section in [Section.title, :places] { approve_as(edit b.notices[0], section, "Luc") }
  _ = b.add_notice()
  expect a.add_name(maple) is none
  changes = send(edit a, edit b)
  expect changes.new_names == [NewName { name: maple, refusal: none }] and b.names == [maple]
  expect changes.lapses.map(it => (it.notice.id, it.sections)) == [(1, [:places])]
  expect standing(b) == (:ready, none)
}

test "an approval that was given with a new name arrives, and the one that it withdraws doesn't" (
  is_approved_first: Bool,
  is_approved_again: Bool,
) {
  var first = with_draft("Maple Hall", "salle des Érables")
  if is_approved_first { approve_places(edit first, "Anne") }
  var (a, b) = sharing(first)
  if not is_approved_first { approve_places(edit a, "Anne") }
  expect b.add_name(maple) is none
  if is_approved_again { approve_places(edit b, "Luc") }
  expect send(edit b, edit a).lapses.is_empty()
  expect standing(a) == if is_approved_again { (:approved, some("Luc")) } else { (:ready, none) }
}

test "a reason that's given where an approval doesn't stand takes that approval's place" {
  var a = with_draft("Maple Hall", "salle des Érables")
  approve_places(edit a, "Anne")
  var c = Cabinet { notices: [], next_id: 1, names: [Both { ..maple, french: "salle des Pins" }] }
  expect a.add_name(maple) is none
  approve_places(edit a, "Anne")
  expect send(edit a, edit c).new_names == [NewName { name: maple, refusal: :listed }]
  expect standing(c).0 == :needs_reason
  approve_places(edit c, "Luc", reason: "Renamed")
  _ = send(edit c, edit a)
  expect standing(a) == (:approved, some("Luc"))
}

test "a name is news by itself, but not in a file that has been seen or passed" {
  var (a, b) = sharing(with_draft("Maple Hall", ""))
  expect a.add_name(maple) is none
  passed = saved(edit a)
  _ = send(edit a, edit b)
  b.remove_name(maple.english)
  expect outlook(b, passed, Map()) == :nothing_new([])

  expect b.add_name(Both { ..maple, french: "salle des Pins" }) is none
  expect outlook(b, saved(edit a), Map())
    == :nothing_new([NewName { name: maple, refusal: :listed }])
}

test "a final notice refuses a file, and the higher version number is kept either way" {
  var first = with_draft("", "")
  for section in [Section.title, :instructions] {
    write_both(edit first.notices[0], section, "Open", "Ouvert")
  }

  for section in Section.all { approve_as(edit first.notices[0], section, "Anne") }
  var (a, b) = sharing(first)
  b.notices[0].withdraw(:fees)
  file = saved(edit b)
  shown = changes_in(a, file)
  expect a.finalize(1, Clock.now())
  expect outlook(a, file, Map()) == :final and not accept(edit a, file, Map(), shown)

  a.notices[0].reopen()
  expect send(edit b, edit a).after.edition == 1
  expect send(edit a, edit b).after.edition == 1 and not b.notices[0].is_final()
}

test "nothing is accepted but what was shown, with each choice made" {
  var (a, b) = sharing(with_draft("Moncton", ""))
  write_both(edit b.notices[0], :places, "Dieppe", "")
  file = saved(edit b)
  shown = changes_in(a, file)
  write_both(edit a.notices[0], :places, "Sussex", "")
  before = copy a
  expect not accept(edit a, file, Map(), shown)
  expect not accept(edit a, file, Map(), changes_in(before, file)) and a == before
}

test "a draft that was saved before there were working copies can be sent, with the oldest approval" {
  texts = json.encode(Both { english: "$9, $5", french: "5 $, 9 $" })
  pair = `{"texts":#,"baseline":#,"approval":{"texts":#,"reviewer":"Anne","at":"2027-01-04T09:00:00Z","reason":"Intended"}}`
  earlier = `{"notices":[{"id":4,"pairs":[{},?,{},{},{}]}],"next_id":5}`
    .replace("?", pair)
    .replace("#", texts)
  var a = json.try_decode<Cabinet>(earlier) else panic("it can still be read")
  file = WorkingCopy.read(saved(edit a).as_text()) else panic("it's whole")
  var b = Cabinet { notices: [], next_id: 1 }
  expect accept(edit b, file, Map(), changes_in(b, file))
  expect standing(b) == (:approved, some("Anne"))
}
