// What a notice remembers once it has been sent, so that two copies can tell which of them is
// later. No clock is trusted. Each save of a working copy has a random stamp, which goes on
// whatever has changed since the save before, and a copy keeps the stamp of every save that it
// descends from.
import json { Json }
import uuid { Uuid }
import ./language { Both, Language }
import ./pair { Pair }
import ./section { Section }

pub type Stamp = Uuid

// What was last done about a pair's two halves. `fresh` and `stale` come of writing them.
// Two halves are `vouched` for if they have no approval, but somebody has said that they're in step
// and nobody has taken that back. Either a stale one was confirmed as still right, or they had an
// approval that only a file's names withdrew.
pub type Standing = fresh | stale(Language) | vouched | approved | withdrawn

// This is the name that it has in saved notices and working copies.
pub Standing is Json { vouched as "confirmed" }

// From this save on, one half alone was empty or stale, or neither was. `depth` counts the
// milestones that its copy had, with itself, so it's deeper than any that came before it.
pub data Milestone { stamp: Stamp, behind: Language?, depth: Int }

// A pair as it was last looked at. `english` and `french` have the stamps of those words, and
// `review` has those of the two together with their standing. There are several if copies did the
// same work, and none if it has been done here since the last save. An approval has only its own
// stamp. Those that it was kept in place of are `set_aside`, and count as withdrawn only once it
// is.
pub data Trail {
  texts: Both = Both {},
  standing: Standing = :fresh,
  english: List<Stamp> = [],
  french: List<Stamp> = [],
  review: List<Stamp> = [],
  set_aside: List<Stamp> = [],
  milestones: List<Milestone> = [],
}

pub fn Trail.stamps(self, language: Language) -> [Stamp] {
  if language == :english { @english } else { @french }
}

// Catches up with the pair. Typing leaves a trail alone, so an edit that's undone is no change.
pub fn Trail.follow(edit self, pair: Pair) {
  claim @texts == pair.texts and @milestones == old @milestones
  claim (@standing == :approved) == (pair.approval is not none)

  // Nothing that has changed passes for what another copy has seen.
  claim every language: Language {
    is_same = @texts.get(language) == (old self).texts.get(language)
    if is_same {
      @stamps(language) == (old self).stamps(language)
    } else {
      @stamps(language).is_empty()
    }
  }

  claim if (@texts, @standing) == old (@texts, @standing) {
    @review == old @review and @set_aside == old @set_aside
  } else {
    @review.is_empty() and @set_aside.is_empty()
  }

  standing: Standing = match (pair.stale_half(), @standing) {
    _ if pair.approval is not none => :approved
    (some(language), _) => :stale(language)
    _ if pair.texts != @texts => :fresh
    (none, :approved | :withdrawn) => :withdrawn
    (none, :vouched) => :vouched
    (none, :fresh | :stale(_)) => :fresh
  }

  if pair.texts.english != @texts.english { @english.clear() }
  if pair.texts.french != @texts.french { @french.clear() }
  if pair.texts != @texts or standing != @standing { @forget_review() }
  @texts = pair.texts
  @standing = standing
}

pub fn Trail.forget_review(edit self) {
  @review.clear()
  @set_aside.clear()
}

// An act of review is a new one, even if the pair looks as it did at the last save.
fn Trail.note_act(edit self, pair: Pair, standing: Standing) {
  @follow(pair)
  @forget_review()
  @standing = standing
}

fn Trail.save(edit self, pair: Pair, stamp: Stamp) {
  @follow(pair)
  if @english.is_empty() { @english = [stamp] }
  if @french.is_empty() { @french = [stamp] }
  if @review.is_empty() { @review = [stamp] }

  (behind, depth) = (pair.half_behind(), @milestones.size)
  if not @milestones.any(it => it.depth == depth and it.behind == behind) {
    @milestones.push(Milestone { stamp, behind, depth: depth + 1 })
  }
}

// Copies are of one notice just if they have the same `first` save.
pub type History {
  pub readonly first: Stamp,
  pub readonly saves: Set<Stamp> = Set(),
  trails: List<Trail>,
}
  claim @trails.size == Section.all.size

pub History is Json

pub fn History.new(first: Stamp) -> History {
  History { first, trails: List.filled(Section.all.size, Trail {}) }
}

// The trail of a pair as it is now.
pub fn History.trail(self, section: Section, pair: Pair) -> Trail {
  var trail = @trails[Int(section)]
  trail.follow(pair)
  trail
}

pub fn History.save(edit self, pairs: [Pair], stamp: Stamp) {
  proved require pairs.size == Section.all.size
  claim @first == old @first and @saves.has(stamp)

  @saves.add(stamp)
  for at, pair in pairs { @trails[at].save(pair, stamp) }
}

pub fn History.note_approval(edit self, section: Section, pair: Pair) {
  @trails[Int(section)].note_act(pair, :approved)
}

pub fn History.note_confirmation(edit self, section: Section, pair: Pair) {
  @trails[Int(section)].note_act(pair, :vouched)
}

// The pair's approval has been withdrawn by a file's names, and by nobody's choice. Left to itself,
// the trail would say `withdrawn`, which in a merge outweighs any new approval in that file.
pub fn History.excuse_withdrawal(edit self, section: Section, pair: Pair) {
  @trails[Int(section)].note_act(pair, :vouched)
}

// Takes in another copy's saves, along with the trails that were merged from the two.
pub fn History.merge(edit self, other: History, take trails: List<Trail>) {
  proved require trails.size == Section.all.size
  claim @first == old @first and @saves.has_all(other.saves) and @saves.has_all(old @saves)

  @saves.add_all(other.saves)
  @trails = trails
}
