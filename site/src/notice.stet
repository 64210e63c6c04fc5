// A notice is five pairs, and becomes final in both languages at once or not at all.
import json { Json }
import ./check { check }
import ./correction { Correction }
import ./history { History, Stamp, Trail }
import ./language { Language }
import ./merge { Choices, Meeting, Version }
import ./order { reorderings }
import ./pair { Approval, Pair }
import ./reading/directory { Directory }
import ./section { Section }

// There's one `finalized_at` for the two languages, so neither can be final alone. `edition` counts
// the times that the notice has been finalized. It has no `history` until a working copy is saved.
pub type Notice {
  pub readonly id: Int,
  pub readonly finalized_at: Moment? = none,
  pub readonly edition: Int = 0,
  pub readonly history: History? = none,
  pairs: List<Pair>,
  last_written: Section? = none,
}
  claim @pairs.size == Section.all.size
  // In a final notice, every pair is approved.
  claim if @finalized_at is not none { @pairs.all(pair => pair.approval is not none) }
  // A section that's required is never approved while it's empty.
  claim every section in Section.all {
    pair = @pairs[Int(section)]
    if section.is_required and pair.approval is not none {
      pair.is_written(:english) and pair.is_written(:french)
    }
  }
  // A final notice is locked against all but `reopen`, including any method that's added later.
  claim every method except [reopen] {
    if (old self).is_final() { self == old self }
  }
  // Only `finalize` makes it final.
  claim every method except [finalize] { (old self).is_final() or not @is_final() }
  // Only `approve` gives an approval, and any change to a pair's words withdraws it. `merge` can
  // bring in another copy's.
  claim every method except [approve, merge] {
    every section: Section {
      (before, after) = ((old self).pair(section), @pair(section))
      after.approval is none or (after.approval == before.approval and after.texts == before.texts)
    }
  }
  // Nothing but new words, or somebody's word that it's still right, freshens a stale half. Either
  // may come from another copy.
  claim every method except [write, correct, confirm, merge] {
    every section: Section {
      every language: Language {
        @pair(section).is_stale(language) == (old self).pair(section).is_stale(language)
      }
    }
  }

pub Notice is Json

pub fn Notice.new(id: Int) -> Notice { Notice { id, pairs: List.filled(Section.all.size, Pair()) } }

pub fn Notice.pair(self, section: Section) -> read Pair { @pairs[Int(section)] }

pub fn Notice.is_final(self) -> Bool { @finalized_at is not none }

// Whether nothing but one of its pairs has changed.
spec fn Notice.differs_only_in(self, before: Notice, section: Section) -> Bool {
  (@id, @finalized_at, @edition) == (before.id, before.finalized_at, before.edition)
    and every other: Section { other == section or @pair(other) == before.pair(other) }
}

pub fn Notice.write(
  edit self,
  section: Section,
  language: Language,
  text: Str,
  directory: Directory,
) {
  claim @is_final() or @pair(section).texts.get(language) == text
  claim @pair(section).texts.get(language.other())
    == (old self).pair(section).texts.get(language.other())

  // An edit withdraws that pair's approval, and leaves the others as they are.
  claim if @pair(section).texts != (old self).pair(section).texts {
    @pair(section).approval is none
  }

  claim @differs_only_in(old self, section)

  // Rewording one half of an approved pair makes the other stale.
  spec before = (old self).pair(section)
  claim if before.approval is not none and @pair(section).texts != before.texts {
    @pair(section).is_stale(language.other())
      or not (@pair(section).is_written(:english) and @pair(section).is_written(:french))
  }

  claim @pair(section).keeps_other_stale(before, language)
  claim @pair(section).stays_stale_if_respaced(before, language)

  if @is_final() { return }

  // Coming back to a pair after writing in another starts a new revision of it.
  if @last_written != section { @pairs[Int(section)].settle(directory) }
  @last_written = section
  @pairs[Int(section)].write(language, text)
}

// A correction is right only for the two texts that it was made for, so it's dropped if another tab
// has just changed either.
pub fn Notice.correct(edit self, section: Section, correction: Correction, directory: Directory) {
  spec before = (old self).pair(section).texts
  claim @differs_only_in(old self, section)
  claim if not @is_final() and correction.suits(before, directory) {
    @pair(section).texts == correction.mended()
  } else {
    self == old self
  }

  // A click never writes over newer words, and never undoes a match.
  claim if self != old self {
    before == correction.texts and correction.undoes_no_match(check(before, directory), directory)
  }

  // Nor does it pass for a translation, whichever half it's in.
  spec was = (old self).pair(section)
  claim @pair(section).keeps_other_stale(was, correction.language)
  claim if was.is_stale(correction.language) and @pair(section).is_written(correction.language) {
    @pair(section).is_stale(correction.language)
  }

  if @is_final() or not correction.suits(@pair(section).texts, directory) { return }
  @pairs[Int(section)].correct(correction.language, correction.after)
}

pub fn Notice.confirm(edit self, section: Section) {
  spec before = (old self).pair(section)
  claim @differs_only_in(old self, section)
  claim @pair(section).texts == before.texts and @pair(section).approval == before.approval
  claim every language: Language { not @pair(section).is_stale(language) }

  if @is_final() { return }
  was_stale = @pair(section).stale_half() is not none
  @pairs[Int(section)].confirm()
  if was_stale and edit @history is some(history) {
    history.note_confirmation(section, @pairs[Int(section)])
  }
}

// A section that isn't required may be approved empty, and is then left out of both notices.
pub fn Notice.approve(
  edit self,
  section: Section,
  approval: Approval,
  directory: Directory,
) -> Bool {
  spec before = (old self).pair(section)
  claim @differs_only_in(old self, section) and @pair(section).texts == before.texts
  claim result
    == (not @is_final()
      and before.accepts(approval, directory)
      and (before.is_written(:english) or not section.is_required))
  claim if result { @pair(section).is_signed(approval, directory) } else { self == old self }

  if @is_final() or (section.is_required and not @pair(section).is_written(:english)) {
    return false
  }

  if not @pairs[Int(section)].approve(approval, directory) { return false }
  if edit @history is some(history) { history.note_approval(section, @pairs[Int(section)]) }
  true
}

pub fn Notice.withdraw(edit self, section: Section) {
  claim @differs_only_in(old self, section)
    and @pair(section).texts == (old self).pair(section).texts
  claim @is_final() or @pair(section).approval is none

  if not @is_final() { @pairs[Int(section)].withdraw() }
}

// A change to the directory withdraws the approval of any pair that it makes read differently,
// unless the notice is final.
pub spec fn Notice.is_rechecked(
  self,
  earlier: Notice,
  before: Directory,
  after: Directory,
) -> Bool {
  if earlier.is_final() { return self == earlier }
  not @is_final() and every section: Section {
    was = earlier.pair(section)
    if check(was.texts, before) == check(was.texts, after) {
      @pair(section) == was
    } else {
      @pair(section).approval is none and @pair(section).texts == was.texts
    }
  }
}

pub fn Notice.recheck(edit self, before: Directory, after: Directory) {
  claim @is_rechecked(old self, before, after)

  for section in Section.all {
    texts = @pair(section).texts
    if check(texts, before) != check(texts, after) { @withdraw(section) }
  }
}

pub fn Notice.unfinished(self, directory: Directory) -> List<Section> {
  claim every section: Section {
    result.has(section) != @pair(section).stands_approved(directory)
  }

  Section.all.filter(
    section => @pair(section).approval is none or @pair(section).stage(directory) != :approved
  )
}

pub fn Notice.finalize(edit self, now: Moment, directory: Directory) -> Bool {
  claim result
    == (not (old self).is_final()
      and every section: Section { (old self).pair(section).stands_approved(directory) })
  claim if result {
    @id == old @id
      and @finalized_at == now
      and @edition == old @edition + 1
      and @pairs == old @pairs
  } else {
    self == old self
  }

  // Readers of one language never get a section that the others don't, a stale translation, or a
  // date, time or amount that doesn't match.
  claim if result {
    every pair in @pairs {
      pair.is_written(:english) == pair.is_written(:french)
        and not pair.is_stale(:english)
        and not pair.is_stale(:french)
        and every finding in check(pair.texts, directory) {
          finding.is_match() or finding.kind() is not :date | :time | :amount | :percentage
        }
    }
  }

  // Nor do they get a contact, a name, an age or a day that differs, unless a reviewer has said
  // why.
  claim if result {
    every pair in @pairs {
      every finding in check(pair.texts, directory) {
        finding.is_match() or (pair.approval is some(approval) and approval.has_reason_for(finding))
      }
    }
  }

  // The same goes for values in a different order.
  claim if result {
    every pair in @pairs {
      every reordering in reorderings(check(pair.texts, directory)) {
        pair.approval is some(approval) and approval.has_reason_for_order(reordering)
      }
    }
  }

  if @is_final() or not @unfinished(directory).is_empty() { return false }
  @finalized_at = now
  @edition += 1
  true
}

// Makes both languages drafts again. Its approvals are kept, and count if they still stand.
pub fn Notice.reopen(edit self) {
  claim self == Notice { ..old self, finalized_at: none }

  @finalized_at = none
}

// Notes that a working copy is being saved.
pub fn Notice.stamp(edit self, stamp: Stamp) {
  claim self == Notice { ..old self, history: @history }
  claim @is_final() or (@history is some(history) and history.saves.has(stamp))

  if @is_final() { return }
  var history = @history.take() else History(stamp)
  history.save(@pairs, stamp)
  @history = history
}

// Notices that were started separately are never copies of each other, however alike they are.
pub fn Notice.is_copy_of(self, other: Notice) -> Bool {
  @history is some(own) and other.history is some(theirs) and own.first == theirs.first
}

// Whether this descends from the very save that made the file.
pub fn Notice.has_seen(self, file: Notice) -> Bool {
  @history is some(own) and file.history is some(theirs) and own.saves.has_all(theirs.saves)
}

pub fn Notice.renumbered(self, id: Int) -> Notice { Notice { ..self, id } }

// A new draft with the same words. It's a notice of its own, and not a copy that could be merged.
pub fn Notice.duplicate(self, id: Int) -> Notice {
  claim result.id == id and result.starts_over_from(self)

  var pairs = @pairs
  for edit pair in pairs { pair.withdraw() }
  Notice { id, pairs }
}

// Whether it has just the original's words, and has never been approved, issued or sent. A stale
// half has to stay stale, or duplicating would pass an old translation off as a current one.
pub spec fn Notice.starts_over_from(self, original: Notice) -> Bool {
  not @is_final() and @edition == 0 and @history is none and every section: Section {
    (pair, was) = (@pair(section), original.pair(section))
    pair.texts == was.texts
      and pair.approval is none
      and every language: Language { pair.is_stale(language) == was.is_stale(language) }
  }
}

pub fn Notice.looks_like(self, other: Notice) -> Bool {
  @pairs == other.pairs and @edition == other.edition
}

pub fn Notice.withdrawn_since(self, earlier: Notice) -> List<Section> {
  Section.all.filter(it => earlier.pair(it).approval is not none and @pair(it).approval is none)
}

// The approvals that a file's names have just withdrawn stay withdrawn. But nobody here chose that,
// so it mustn't win over the approvals that were given with those names, and that come in the same
// file.
pub fn Notice.excuse_withdrawals(edit self, earlier: Notice) {
  claim self == Notice { ..old self, history: @history } and @history?.first == old @history?.first

  if @is_final() { return }
  for section in @withdrawn_since(earlier) {
    if edit @history is some(history) { history.excuse_withdrawal(section, @pairs[Int(section)]) }
  }
}

pub fn Notice.meeting(self, file: Notice, section: Section) -> Meeting {
  proved require @is_copy_of(file)

  Meeting { section, here: @version(section), file: file.version(section) }
}

fn Notice.version(self, section: Section) -> Version {
  proved require @history is not none

  (pair, history) = (@pair(section), @history else never)
  Version { pair, trail: history.trail(section, pair), saves: history.saves }
}

// Returns false if the notice is final, or the file is of another, or there's a choice to make.
pub fn Notice.merge(edit self, file: Notice, choices: Choices) -> Bool {
  claim result
    == (not (old self).is_final() and (old self).is_copy_of(file) and every section: Section {
      (old self).meeting(file, section).merged(choices) is not none
    })

  claim @id == old @id and @finalized_at == old @finalized_at
  claim if result { @edition == max(old @edition, file.edition) } else { self == old self }
  claim if result {
    every section: Section {
      meeting = (old self).meeting(file, section)
      meeting.loses_no_words(@pair(section), choices)
        and meeting.freshens_nothing(@pair(section))
        and meeting.invents_no_approval(@pair(section))
    }
  }

  if @is_final() or not @is_copy_of(file) { return false }
  var pairs = List<Pair>(), trails = List<Trail>()
  for section in Section.all {
    merged = @meeting(file, section).merged(choices) else return false
    pairs.push(merged.pair)
    trails.push(merged.trail)
  }

  // Words that have arrived aren't a translation that the editor is still in the middle of.
  if @last_written is some(last) and pairs[Int(last)].texts != @pair(last).texts {
    @last_written = none
  }

  @pairs = pairs
  @edition = max(@edition, file.edition)
  if edit @history is some(history) { history.merge(file.history else never, trails) }
  true
}
