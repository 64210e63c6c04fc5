// All that the page saves.
import json { Json }
import ./example { example_notice }
import ./notice { Notice }

pub data Cabinet { notices: List<Notice>, next_id: Int, reviewer: Text = "" }
pub Cabinet is Json

pub fn Cabinet.with_example(now: Moment) -> Cabinet {
  Cabinet { notices: [example_notice(1, now)], next_id: 2 }
}

// Another tab may have deleted the notice, and then there's nothing to change.
pub fn Cabinet.notice(self, id: Int) -> edit Notice? {
  @notices[try @notices.find_where(notice => notice.id == id)]
}

// Ids aren't used twice, so a tab that's behind never writes in the wrong notice.
pub fn Cabinet.add_notice(edit self) -> Int {
  @notices.push(Notice(@next_id))
  @next_id += 1
  @next_id - 1
}
