// What opening a working copy would do to all that's saved, and doing just that.
import ./cabinet { Cabinet, NameRefusal }
import ./language { Both, Language }
import ./merge { Choices, Clash }
import ./notice { Notice }
import ./section { Section }
import ./working_copy { WorkingCopy }

// A name that this browser lacks. It's added unless there's a refusal.
pub data NewName { name: Both, refusal: NameRefusal? }

// Another draft, and the approvals that the new names withdraw from it.
pub data Lapse { notice: Notice, sections: List<Section> }

// `before` is none if this browser lacks the notice. In `after`, a half that's still to be chosen
// has this browser's words. `all_names` are the added names that it will be judged by.
pub data Changes {
  before: Notice?,
  after: Notice,
  clashes: List<Clash>,
  new_names: List<NewName>,
  all_names: List<Both>,
  lapses: List<Lapse>,
}

pub fn Changes.is_decided(self, choices: Choices) -> Bool { @clashes.all(it => choices.has(it)) }

pub type Outlook = final | nothing_new(skipped: List<NewName>) | changes(Changes)

pub fn outlook(cabinet: Cabinet, file: WorkingCopy, choices: Choices) -> Outlook {
  var trial = copy cabinet
  open(edit trial, file, choices)
}

// `shown` is what the editor saw, which another tab may have made untrue since.
pub fn accept(edit cabinet: Cabinet, file: WorkingCopy, choices: Choices, shown: Changes) -> Bool {
  claim result or cabinet == old cabinet
  claim if result {
    shown.is_decided(choices) and cabinet.notices.has(shown.after)
  }

  claim cabinet.has_finals_of(old cabinet) and keeps_other_words(cabinet, old cabinet, file)

  var trial = copy cabinet
  if not shown.is_decided(choices) or open(edit trial, file, choices) != :changes(shown) {
    return false
  }

  cabinet = trial
  true
}

// No notice's words change, unless it's a copy of the file's.
spec fn keeps_other_words(cabinet: Cabinet, earlier: Cabinet, file: WorkingCopy) -> Bool {
  cabinet.notices.size >= earlier.notices.size and every at, notice in earlier.notices {
    notice.is_copy_of(file.notice) or every section: Section {
      cabinet.notices[at].pair(section).texts == notice.pair(section).texts
    }
  }
}

fn open(edit cabinet: Cabinet, file: WorkingCopy, choices: Choices) -> Outlook {
  claim cabinet.has_finals_of(old cabinet) and keeps_other_words(cabinet, old cabinet, file)
  claim if result is :changes(changes) { cabinet.notices.has(changes.after) }

  place = cabinet.notices.find_where(notice => notice.is_copy_of(file.notice))
  before = place.map(at => cabinet.notices[at])
  if before is some(notice) {
    if notice.is_final() { return :final }
    if notice.has_seen(file.notice) { return :nothing_new([]) }
  }

  earlier = copy cabinet.notices
  new_names = add_names(edit cabinet, file.names)
  lapses = earlier.filter_map(notice => {
    if notice.is_copy_of(file.notice) { none } else { lapse(notice, try cabinet.notice(notice.id)) }
  })

  var clashes = List<Clash>()
  after = if place is some(at) {
    edit notice = cabinet.notices[at]
    notice.excuse_withdrawals(earlier[at])
    meetings = Section.all.map(section => notice.meeting(file.notice, section))
    clashes =
      meetings.flat_map(meeting => Language.all.filter_map(language => meeting.clash(language)))
    if not notice.merge(file.notice, Map.of(clashes, it => (it, choices.get(it) else :here))) {
      panic("a draft's copy can be merged once each half is chosen")
    }

    is_news = meetings.any(it => it.has_news())
      or not clashes.is_empty()
      or not notice.looks_like(earlier[at])
    if not is_news and new_names.all(it => it.refusal is not none) {
      return :nothing_new(new_names)
    }

    copy notice
  } else {
    cabinet.add_copy(file.notice)
  }

  :changes(Changes { before, after, clashes, new_names, all_names: cabinet.names, lapses })
}

fn add_names(edit cabinet: Cabinet, names: [Both]) -> List<NewName> {
  var new_names = List<NewName>()
  for name in names {
    if not cabinet.names.has(name) {
      new_names.push(NewName { name, refusal: cabinet.add_name(name) })
    }
  }

  new_names
}

fn lapse(before: Notice, after: Notice) -> Lapse? {
  sections = after.withdrawn_since(before)
  if sections.is_empty() { none } else { Lapse { notice: before, sections } }
}
