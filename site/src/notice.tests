import ./correction { propose }
import ./language { Both }
import ./notice_helpers { try_approving }
import ./reading/helpers { usual_names }

const with_bridge = Directory([Both { english: "Ashworth Bridge", french: "pont d’Ashworth" }])

fn approved_notice() -> Notice {
  var notice = Notice(1)
  for section in [Section.title, :instructions] {
    notice.write(section, :french, "Pont Ashworth fermé", usual_names)
    notice.write(section, :english, "Ashworth Bridge closed", usual_names)
  }

  for section in Section.all { expect try_approving(edit notice, section) }
  notice
}

test "a notice needs a title and instructions, and the rest may be left out" {
  var notice = Notice(1)
  expect Section.all.map(section => try_approving(edit notice, section))
    == [false, true, true, true, false]
  expect notice.unfinished(usual_names) == [:title, :instructions]
  expect not notice.finalize(Clock.now(), usual_names)
}

test "a final notice can't be changed until it's reopened" {
  var notice = approved_notice()
  notice.write(:fees, :english, "555-0142", usual_names)
  notice.write(:fees, :french, "555-0143", usual_names)
  expect try_approving(edit notice, :fees, reason: "Two lines")
  texts = copy notice.pair(:fees).texts
  findings = check(texts, usual_names)
  correction = propose(texts, findings, findings[0], :french, usual_names) else panic("it's clear")

  expect notice.finalize(Clock.now(), usual_names) and not notice.finalize(Clock.now(), usual_names)
  final = copy notice
  notice.write(:title, :english, "Open", usual_names)
  notice.correct(:fees, correction, usual_names)
  notice.withdraw(:title)
  notice.confirm(:title)
  notice.recheck(usual_names, with_bridge)
  expect not try_approving(edit notice, :title)
  expect notice == final

  notice.reopen()
  expect notice.finalize(Clock.now(), usual_names) and notice.edition == 2

  notice.reopen()
  notice.correct(:fees, correction, usual_names)
  expect notice.pair(:fees).texts.french == "555-0142" and notice.pair(:fees).approval is none
}

test "coming back to a translation revises it" {
  var notice = Notice(1)
  notice.write(:title, :english, "Closed", usual_names)
  notice.write(:title, :french, "Fermé", usual_names)
  notice.write(:fees, :english, "None", usual_names)
  notice.write(:title, :french, "Ouvert", usual_names)
  expect notice.pair(:title).stage(usual_names) == :stale(:english)
}

test "a new name withdraws the approvals of the pairs that mention it" {
  var notice = approved_notice()
  notice.recheck(usual_names, with_bridge)
  expect notice.unfinished(with_bridge) == [:title, :instructions]
}

test "a saved notice that's been made final by hand isn't read" {
  saved = json.encode(Notice(1))
  expect json.try_decode<Notice>(saved) == Notice(1)
  expect json.try_decode<Notice>(
    saved.replace(`"id":1`, `"id":1,"finalized_at":"2027-01-09T00:00:00Z"`)
  ) is none
}
