// The editor's work, which is saved in the browser. Other files change it through the functions
// here.
import storage
import unicode
import uuid
import ./cabinet { Cabinet, NameRefusal }
import ./correction { Correction }
import ./language { Both, Language }
import ./merge { Choices }
import ./notice { Notice }
import ./opening { Changes, Outlook }
import ./pair { Approval, as_kept }
import ./reading/directory { Directory }
import ./section { Section }
import ./working_copy { WorkingCopy }

var opened_at = Clock.now()

live store = storage.slot("cabinet", Cabinet.with_example(@opened_at), area: :unsent)

// Each tab has its own open notice.
live chosen = storage.slot<Int?>("open-notice", none, area: :session)

pub live is_unreadable = @store.is_unreadable
pub live added_names = @store.value.names
pub live directory = Directory(@added_names)
pub live reviewer = @store.value.reviewer
pub live notices = @store.value.notices

pub live open_notice = if @chosen.value is some(id) {
  @notices.first_where(notice => notice.id == id)
} else {
  @notices.last()
}

// A tab holds on to its notice, so that it doesn't jump to one that another tab has just started.
task keep_notice {
  run while @chosen.value is none and @open_notice is not none

  if @open_notice is some(notice) { open(notice.id) }
}

pub fn open(id: Int) { @chosen.set(id) }

pub fn add_notice() -> Int { @store.change(saved => saved.add_notice()) }

pub fn duplicate(id: Int) -> Int? { @store.change(saved => saved.duplicate(id)) }

pub fn delete(id: Int) {
  @store.change(saved => saved.notices.retain(notice => notice.id != id))
  if @chosen.value == id { @chosen.set(none) }
}

pub fn write(id: Int, section: Section, language: Language, text: Str) {
  names = @directory
  @store.change(saved => if edit saved.notice(id) is some(notice) {
    notice.write(section, language, as_kept(text), names)
  })
}

pub fn correct(id: Int, section: Section, correction: Correction) {
  names = @directory
  @store.change(saved => if edit saved.notice(id) is some(notice) {
    notice.correct(section, correction, names)
  })
}

// This and `approve` take the notice as it was drawn, so that nobody vouches for words unseen.
pub fn confirm(seen: Notice, section: Section) {
  @store.change(saved => {
    edit notice = saved.notice(seen.id) else return
    if notice.pair(section).texts == seen.pair(section).texts { notice.confirm(section) }
  })
}

pub fn approve(seen: Notice, section: Section, reason: Str = "") -> Bool {
  approval = Approval {
    texts: seen.pair(section).texts,
    reviewer: unicode.trim(@reviewer),
    at: Clock.now(),
    reason: unicode.trim(reason),
  }

  names = @directory
  @store.change(saved => {
    edit saved.notice(seen.id) is some(notice) and notice.approve(section, approval, names)
  })
}

pub fn withdraw(id: Int, section: Section) {
  @store.change(saved => if edit saved.notice(id) is some(notice) { notice.withdraw(section) })
}

pub fn set_reviewer(name: Str) { @store.change(saved => saved.reviewer = name) }

pub fn finalize(id: Int) -> Bool {
  now = Clock.now()
  @store.change(saved => saved.finalize(id, now))
}

pub fn reopen(id: Int) {
  @store.change(saved => if edit saved.notice(id) is some(notice) { notice.reopen() })
}

pub fn working_copy(id: Int) -> WorkingCopy? {
  stamp = uuid.v4(Random.bytes(16))
  @store.change(saved => saved.working_copy(id, stamp))
}

pub fn copy_of(file: WorkingCopy) -> Notice? {
  @notices.first_where(notice => notice.is_copy_of(file.notice))
}

pub fn outlook(file: WorkingCopy, choices: Choices) -> Outlook {
  opening.outlook(@store.value, file, choices)
}

pub fn accept(file: WorkingCopy, choices: Choices, shown: Changes) -> Bool {
  @store.change(saved => opening.accept(edit saved, file, choices, shown))
}

pub fn add_name(name: Both) -> NameRefusal? { @store.change(saved => saved.add_name(name)) }

pub fn remove_name(english: Str) { @store.change(saved => saved.remove_name(english)) }
