import ./notice_helpers { approve_as, new_stamp, write_both }
import ./opening { outlook }
import ./reading/helpers { usual_names }

fn holding(notice: Notice) -> Cabinet { Cabinet { notices: [notice], next_id: notice.id + 1 } }

fn duplicate_of(notice: Notice) -> Notice {
  var cabinet = holding(notice)
  expect cabinet.duplicate(notice.id) == notice.id + 1
  [original, added] = cabinet.notices else panic("there should be two notices")
  expect original == notice
  added
}

test "a duplicate has the same characters, whatever they are" (texts: Both, section: Section) {
  var notice = Notice(1)
  write_both(edit notice, section, texts.english, texts.french)
  expect duplicate_of(notice).pair(section).texts == texts
}

test "a duplicate of a final notice keeps nothing of its review, its editions or its trips" {
  var notice = Notice(1)
  for section in [Section.title, :instructions] { write_both(edit notice, section, "Yes", "Oui") }
  for section in Section.all { approve_as(edit notice, section, "Anne") }
  notice.stamp(new_stamp())
  expect notice.finalize(Clock.now(), usual_names)

  added = duplicate_of(notice)
  expect Section.all.map(section => added.pair(section).stage(usual_names))
    == [:ready, :empty, :empty, :empty, :ready]
  expect (added.finalized_at, added.edition) == (none, 0) and added.history is none
  expect not json.encode(added).contains("Anne")
}

test "a stale half is stale in a duplicate, which shows the same revision" {
  changed = each(Language.english, Language.french)
  var notice = Notice(1)
  write_both(edit notice, :title, "Ferry", "Ferry")
  approve_as(edit notice, :title, "Anne")
  notice.write(:title, changed, "Bridge", usual_names)

  pair = duplicate_of(notice).pair(:title)
  expect pair.stage(usual_names) == :stale(changed.other())
    and pair.earlier_text(changed) == "Ferry"
}

test "changing either half of a duplicate makes the other stale, even the one written last" {
  (changed, is_approved) = (each(Language.english, Language.french), each(true, false))
  var notice = Notice(1)
  write_both(edit notice, :title, "Closed", "Fermé")
  if is_approved { approve_as(edit notice, :title, "Anne") }

  var added = duplicate_of(notice)
  added.write(:title, changed, "Pause", usual_names)
  expect added.pair(:title).stage(usual_names) == :stale(changed.other())
}

test "a duplicate's working copy is never merged into the original, nor the other way round" {
  var cabinet = holding(Notice(1))
  originals = cabinet.working_copy(1, new_stamp()) else panic("it's a draft")
  expect cabinet.duplicate(1) == 2
  duplicates = cabinet.working_copy(2, new_stamp()) else panic("it's a draft")
  for (here, file) in [(originals, duplicates), (duplicates, originals)] {
    expect outlook(holding(here.notice), file, Map()) is :changes(changes)
      and changes.before is none
  }
}

test "nothing is made of a notice that isn't there" {
  var cabinet = holding(Notice(2))
  expect cabinet.duplicate(1) is none and cabinet == holding(Notice(2))
}
