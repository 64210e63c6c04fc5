// All that the page saves.
import json { Json }
import unicode
import ./check { check, is_conflict }
import ./example { example_notice }
import ./history { Stamp }
import ./language { Both, Language }
import ./notice { Notice }
import ./reading/directory { Directory }
import ./section { Section }
import ./working_copy { WorkingCopy }

// `names` are the official names that editors have added.
pub data Cabinet {
  notices: List<Notice>,
  next_id: Int,
  names: List<Both> = [],
  reviewer: Text = "",
}

pub Cabinet is Json

pub fn Cabinet.with_example(now: Moment) -> Cabinet {
  Cabinet { notices: [example_notice(1, now)], next_id: 2 }
}

// Another tab may have deleted the notice, and then there's nothing to change.
pub fn Cabinet.notice(self, id: Int) -> edit Notice? {
  @notices[try @notices.find_where(notice => notice.id == id)]
}

// Ids aren't used twice, so a tab that's behind never writes in the wrong notice.
pub fn Cabinet.add_notice(edit self) -> Int {
  @notices.push(Notice(@next_id))
  @next_id += 1
  @next_id - 1
}

// Returns the new draft's id, or none if another tab has just deleted the original.
pub fn Cabinet.duplicate(edit self, id: Int) -> Int? {
  claim if (old self).notice(id) is some(original) {
    @notices.last() is some(added)
      and added.starts_over_from(original)
      and result == added.id
      and added.id == old @next_id
      and self == Cabinet { ..old self, notices: old @notices + [added], next_id: added.id + 1 }
  } else {
    result is none and self == old self
  }

  // Nothing that was there, published or not, is changed or lost.
  claim @notices.size >= old @notices.size
  claim every at, notice in old @notices { @notices[at] == notice }

  draft = (try @notice(id)).duplicate(@next_id)
  @notices.push(draft)
  @next_id += 1
  @next_id - 1
}

// Takes in a draft that was started in another browser, or that was deleted from this one.
pub fn Cabinet.add_copy(edit self, notice: Notice) -> Notice {
  claim result == notice.renumbered(old @next_id) and @notices == old @notices + [result]

  added = notice.renumbered(@next_id)
  @notices.push(added)
  @next_id += 1
  added
}

// Whether the final notices are just those that were final, and are as they were.
pub spec fn Cabinet.has_finals_of(self, earlier: Cabinet) -> Bool {
  @notices.size >= earlier.notices.size and every at, notice in @notices {
    if at < earlier.notices.size and earlier.notices[at].is_final() {
      notice == earlier.notices[at]
    } else {
      not notice.is_final()
    }
  }
}

// This goes by the names that are saved, which a tab that's behind may not have heard of.
pub fn Cabinet.finalize(edit self, id: Int, now: Moment) -> Bool {
  claim @names == old @names and @notices.size == old @notices.size
  claim every at, notice in @notices {
    notice == old @notices[at]
      or (notice.id == id
        and notice.is_final()
        and every section: Section { notice.pair(section).stands_approved(Directory(@names)) })
  }

  // It refuses no draft that's ready, and says which it did.
  claim result
    == ((old self).notice(id) is some(draft)
      and not draft.is_final()
      and every section: Section { draft.pair(section).stands_approved(Directory(@names)) })
  claim if result { @notice(id)?.is_final() == true } else { self == old self }

  directory = Directory(@names)
  edit @notice(id) is some(notice) and notice.finalize(now, directory)
}

// Returns none if another tab has just finalized or deleted the notice.
pub fn Cabinet.working_copy(edit self, id: Int, stamp: Stamp) -> WorkingCopy? {
  edit notice = @notice(id) else return none
  notice.stamp(stamp)
  WorkingCopy.of(try @notice(id), @names)
}

pub type NameRefusal = incomplete | listed | conflicting

// Returns none once the name has been added.
pub fn Cabinet.add_name(edit self, typed: Both) -> NameRefusal? {
  claim if result is none { @follows_names(old self) } else { self == old self }

  name = Both { english: unicode.trim(typed.english), french: unicode.trim(typed.french) }
  directory = Directory(@names)
  for language in Language.all {
    if not name.get(language).char_list().any(unicode.is_letter) { return :incomplete }
    if directory.has(name.get(language), language) { return :listed }
  }

  // Otherwise the directory could be used to make "4 p.m." match "14 h".
  if check(name, directory).any(is_conflict) { return :conflicting }

  @set_names(@names + [name])
  none
}

pub fn Cabinet.remove_name(edit self, english: Str) {
  claim @follows_names(old self) and @names.all(name => name.english != english)

  @set_names(@names.filter(name => name.english != english))
}

// Whether each notice has been checked again, now that the names have changed.
spec fn Cabinet.follows_names(self, earlier: Cabinet) -> Bool {
  @notices.size == earlier.notices.size and every at, notice in @notices {
    notice.is_rechecked(earlier.notices[at], Directory(earlier.names), Directory(@names))
  }
}

fn Cabinet.set_names(edit self, take names: List<Both>) {
  claim @names == old names and @follows_names(old self)

  (before, after) = (Directory(@names), Directory(names))
  for edit notice in @notices { notice.recheck(before, after) }
  @names = names
}
