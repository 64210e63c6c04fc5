import uuid
import ./history { Stamp }
import ./notice { Notice, Section }
import ./pair { Approval }
import ./reading/helpers { usual_names }

pub fn new_stamp() -> Stamp { uuid.v4(Random.bytes(16)) }

// Writes both halves of a pair, the English first.
pub fn write_both(edit notice: Notice, section: Section, english: Str, french: Str) {
  notice.write(section, :english, english, usual_names)
  notice.write(section, :french, french, usual_names)
}

pub fn approve_as(edit notice: Notice, section: Section, reviewer: Str) {
  approval = Approval { texts: notice.pair(section).texts, reviewer, at: Clock.now() }
  expect notice.approve(section, approval, usual_names)
}
