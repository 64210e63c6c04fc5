import json
import ./notice { Notice }
import ./notice_helpers { approve_as, new_stamp, write_both }
import ./reading/helpers { usual_names }

fn title_trail(notice: Notice) -> Trail {
  (notice.history else panic("it has been saved")).trail(:title, notice.pair(:title))
}

fn save(edit notice: Notice) -> Stamp {
  stamp = new_stamp()
  notice.stamp(stamp)
  stamp
}

test "a save stamps just what has changed, and an edit that's undone is no change" {
  var notice = Notice(1)
  write_both(edit notice, :title, "Open", "Ouvert")
  expect notice.history is none
  first = save(edit notice)
  for text in ["Shut", "Open"] { notice.write(:title, :english, text, usual_names) }
  _ = save(edit notice)
  expect title_trail(notice).review == [first]

  notice.write(:title, :french, "Fermé", usual_names)
  third = save(edit notice)
  trail = title_trail(notice)
  expect (trail.english, trail.french, trail.review) == ([first], [third], [third])
  expect notice.history?.first == first and notice.history?.saves.size == 3
}

test "what was last done about two halves is known, even if it leaves them as they were" {
  var notice = Notice(1)
  write_both(edit notice, :title, "Open", "Ouvert")
  for _ in 0..2 {
    _ = save(edit notice)
    approve_as(edit notice, :title, "Anne")
    notice.withdraw(:title)
    expect title_trail(notice).standing == :withdrawn and title_trail(notice).review.is_empty()
  }

  notice.write(:title, :english, "Now open", usual_names)
  expect title_trail(notice).standing == :stale(:french)
  notice.confirm(:title)
  expect title_trail(notice).standing == :vouched
}

test "an excused withdrawal leaves the halves vouched for, which is saved under its first name" {
  var notice = Notice(1)
  write_both(edit notice, :title, "Open", "Ouvert")
  approve_as(edit notice, :title, "Anne")
  _ = save(edit notice)
  earlier = copy notice
  notice.withdraw(:title)
  expect title_trail(notice).standing == :withdrawn
  notice.excuse_withdrawals(earlier)
  expect title_trail(notice).standing == :vouched and notice.pair(:title).approval is none

  saved = json.encode(notice)
  expect saved.contains(`"standing":"confirmed"`) and json.try_decode<Notice>(saved) == notice
}

test "a save has a milestone when the half that's behind has changed" {
  var notice = Notice(1)
  for (language, text) in [
    (Language.english, "Open"),
    (:english, "Now open"),
    (:french, "Ouvert"),
    (:english, "Closed"),
  ] {
    notice.write(:title, language, text, usual_names)
    _ = save(edit notice)
  }

  expect title_trail(notice).milestones.map(it => it.behind)
    == [some(Language.french), none, some(Language.french)]
}
