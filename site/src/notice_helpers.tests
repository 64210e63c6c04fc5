// Steps that the tests of pairs, notices and working copies share. It has no tests of its own.
import uuid
import ./history { Stamp }
import ./notice { Notice }
import ./pair { Approval, Pair }
import ./reading/directory { Directory }
import ./reading/helpers { usual_names }
import ./section { Section }

pub fn new_stamp() -> Stamp { uuid.v4(Random.bytes(16)) }

// Writes both halves of a pair, the English first.
pub fn write_both(edit notice: Notice, section: Section, english: Str, french: Str) {
  notice.write(section, :english, english, usual_names)
  notice.write(section, :french, french, usual_names)
}

// An approval of the words that the pair has now.
pub fn approval_of(pair: Pair, reviewer: Str = "Anne", reason: Str = "") -> Approval {
  Approval { texts: pair.texts, reviewer, at: Clock.now(), reason }
}

// Returns whether the approval was accepted.
pub fn try_approving(
  edit notice: Notice,
  section: Section,
  reviewer: Str = "Anne",
  reason: Str = "",
  directory: Directory = usual_names,
) -> Bool {
  notice.approve(section, approval_of(notice.pair(section), reviewer, reason), directory)
}

// Fails the test if the approval is refused.
pub fn approve_as(edit notice: Notice, section: Section, reviewer: Str) {
  expect try_approving(edit notice, section, reviewer)
}
