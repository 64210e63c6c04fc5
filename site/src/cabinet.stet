// All that the page saves.
import json { Json }
import unicode
import ./check { check, is_conflict }
import ./example { example_notice }
import ./language { Both, Language }
import ./notice { Notice }
import ./reading/directory { Directory }

// `names` are the official names that editors have added.
pub data Cabinet {
  notices: List<Notice>,
  next_id: Int,
  names: List<Both> = [],
  reviewer: Text = "",
}

pub Cabinet is Json

pub fn Cabinet.with_example(now: Moment) -> Cabinet {
  Cabinet { notices: [example_notice(1, now)], next_id: 2 }
}

// Another tab may have deleted the notice, and then there's nothing to change.
pub fn Cabinet.notice(self, id: Int) -> edit Notice? {
  @notices[try @notices.find_where(notice => notice.id == id)]
}

// Ids aren't used twice, so a tab that's behind never writes in the wrong notice.
pub fn Cabinet.add_notice(edit self) -> Int {
  @notices.push(Notice(@next_id))
  @next_id += 1
  @next_id - 1
}

pub type NameRefusal = incomplete | listed | conflicting

// Returns none once the name has been added.
pub fn Cabinet.add_name(edit self, typed: Both) -> NameRefusal? {
  name = Both { english: unicode.trim(typed.english), french: unicode.trim(typed.french) }
  directory = Directory(@names)
  for language in Language.all {
    if not name.get(language).char_list().any(unicode.is_letter) { return :incomplete }
    if directory.has(name.get(language), language) { return :listed }
  }

  // Otherwise the directory could be used to make "4 p.m." match "14 h".
  if check(name, directory).any(is_conflict) { return :conflicting }

  @set_names(@names + [name])
  none
}

pub fn Cabinet.remove_name(edit self, english: Str) {
  @set_names(@names.filter(name => name.english != english))
}

fn Cabinet.set_names(edit self, take names: List<Both>) {
  (before, after) = (Directory(@names), Directory(names))
  for edit notice in @notices { notice.recheck(before, after) }
  @names = names
}
