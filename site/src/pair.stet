// One field of a notice in both languages: its texts, which of them is stale, and its approval.
import json { Json }
import unicode
import ./check { check, is_conflict }
import ./language { Both, Language }
import ./matching { Finding }
import ./order { Reordering, reorderings }
import ./reading/directory { Directory }

// `reason` says why the `differences` that were left are acceptable, and the `orders` of values
// that have changed places. `Pair.approve` fills those in, so the differences are none only in an
// approval that was saved before the page kept them.
pub data Approval {
  texts: Both,
  reviewer: Text,
  at: Moment,
  reason: Text = "",
  differences: List<Both>? = none,
  orders: List<Both> = [],
}

// The same words can come to differ in a new way, when the official names or the reader change.
pub fn Approval.has_reason_for(self, difference: Finding) -> Bool {
  claim if result { not is_blank(@reason) }
  claim if @differences is some(shown) {
    result == (not is_blank(@reason) and shown.has(difference.words()))
  }

  not is_blank(@reason) and (@differences else return true).has(difference.words())
}

// A reason for something else doesn't cover an order. The oldest don't say what they were for.
pub fn Approval.has_reason_for_order(self, reordering: Reordering) -> Bool {
  claim if result { not is_blank(@reason) }
  claim if result and @differences is not none { @orders.has(reordering.words) }

  not is_blank(@reason) and (@differences is none or @orders.has(reordering.words))
}

// The approval, with a note of what its reason is for.
fn Approval.given_for(self, findings: [Finding]) -> Approval {
  claim result == Approval { ..self, differences: result.differences, orders: result.orders }
  claim result.orders == reorderings(findings).map(reordering => reordering.words)
  claim result.differences is some(shown) and every words in shown {
    findings.any(finding => not finding.is_match() and finding.words() == words)
  }

  claim if not is_blank(@reason) {
    (every finding in findings { finding.is_match() or result.has_reason_for(finding) })
      and every reordering in reorderings(findings) { result.has_reason_for_order(reordering) }
  }

  Approval {
    ..self,
    differences: findings.filter(it => not it.is_match()).map(it => it.words()),
    orders: reorderings(findings).map(it => it.words),
  }
}

// What a pair needs next.
pub type Stage =
  | empty
  | missing(Language)
  | stale(Language)
  | conflicting
  | needs_reason
  | ready
  | approved

// `baseline` has the texts as they were when the two were last in step. A stale half's follows its
// corrections and its white space, since those don't bring it up to date.
// Halves that come from two copies of a notice never were in step. Until they are, `unjoined` has
// the baseline of the copy that the stale one came from.
pub type Pair {
  pub readonly texts: Both = Both {},
  pub readonly approval: Approval? = none,
  baseline: Both = Both {},
  last_written: Language = :english,
  unjoined: Both? = none,
}
  // An approval is only ever of the words that are there now, in both languages.
  claim if @approval is some(approval) { approval.texts == @texts and @baseline == @texts }
  claim if @approval is not none { is_blank(@texts.english) == is_blank(@texts.french) }

pub Pair is Json

pub fn Pair.new() -> Pair { Pair {} }

pub fn Pair.is_written(self, language: Language) -> Bool { not is_blank(@texts.get(language)) }

pub fn Pair.is_left_out(self) -> Bool { @approval is not none and not @is_written(:english) }

pub fn is_blank(text: Str) -> Bool { unicode.trim(text).is_empty() }

// What a field should keep of a text. One that shows nothing loses its invisible characters, and so
// is blank. `is_blank` can't skip them itself, since saved approvals are read only if they meet it.
pub fn as_kept(text: Str) -> Text {
  visible = without_invisibles(text)
  if is_blank(visible) { visible } else { Text(text) }
}

fn without_invisibles(text: Str) -> Text {
  var visible = ""
  for char in text.chars {
    if not unicode.is_default_ignorable(char) { visible.push_char(char) }
  }

  visible
}

// A character that shows nothing, such as a zero-width space, counts as white space here.
fn without_spaces(text: Str) -> Text {
  visible = without_invisibles(text)
  unicode.words(visible).join("")
}

// A half is stale if the other has been changed since they were in step, and it hasn't.
pub fn Pair.is_stale(self, language: Language) -> Bool {
  @is_written(language)
    and not @has_changed(language)
    and @earlier_text(language.other()) is not none
}

pub fn Pair.stale_half(self) -> Language? {
  if @is_stale(:english) { :english } else if @is_stale(:french) { :french } else { none }
}

// The half that alone is empty or stale.
pub fn Pair.half_behind(self) -> Language? {
  match (@is_written(:english), @is_written(:french)) {
    (true, false) => :french
    (false, true) => :english
    _ => @stale_half()
  }
}

// If a half has been revised since the two were in step, returns what it said then.
pub fn Pair.earlier_text(self, language: Language) -> Str? {
  if @has_changed(language) and @is_written(language) and @has_earlier(language) {
    @baseline.get(language)
  } else {
    none
  }
}

// A half's first words are no revision, unless the other half was written where they weren't seen.
fn Pair.has_earlier(self, language: Language) -> Bool {
  not is_blank(@baseline.get(language)) or @unjoined is not none
}

// The half whose revision the other has to follow, or is following now.
pub fn Pair.revised_half(self) -> Language? {
  source = if @has_changed(@last_written.other()) { @last_written.other() } else { @last_written }
  if @is_written(source.other()) and @earlier_text(source) is not none { source } else { none }
}

fn Pair.has_changed(self, language: Language) -> Bool {
  @texts.get(language) != @baseline.get(language)
}

fn Pair.has_stale_half(self) -> Bool { @is_stale(:english) or @is_stale(:french) }

// More changes to the original don't freshen a stale translation, unless they undo the first.
pub spec fn Pair.keeps_other_stale(self, before: Pair, changed: Language) -> Bool {
  if before.is_stale(changed.other())
      and @is_written(changed)
      and @texts.get(changed) != before.earlier_text(changed) {
    @is_stale(changed.other())
  }
}

// Changing only its white space never freshens a stale half.
pub spec fn Pair.stays_stale_if_respaced(self, before: Pair, changed: Language) -> Bool {
  if before.is_stale(changed)
      and @is_written(changed)
      and without_spaces(@texts.get(changed)) == without_spaces(before.texts.get(changed)) {
    @is_stale(changed)
  }
}

pub fn Pair.write(edit self, language: Language, text: Str) {
  spec other = language.other()
  spec is_edit = text != (old self).texts.get(language)
  claim @texts.get(language) == text and @texts.get(other) == (old self).texts.get(other)

  // Editing either half withdraws the approval.
  claim if is_edit { @approval is none } else { self == old self }

  // Rewording one half of an approved pair makes the other stale.
  claim if is_edit and old @approval is not none and @is_written(language) and @is_written(other) {
    @is_stale(other)
  }

  claim @keeps_other_stale(old self, language)
  claim @stays_stale_if_respaced(old self, language)

  if text == @texts.get(language) { return }
  @approval = none

  if @stays_behind(language, text) {
    @baseline.set(language, text)
  } else {
    // Turning to the other half starts a new revision, unless that's to bring it up to date.
    if language != @last_written and not @has_stale_half() { @confirm() }
    @last_written = language
  }

  @texts.set(language, text)

  // Undoing what a join brought in doesn't freshen a half that was stale before it.
  if @texts == @baseline and @is_written(language) { @baseline = @unjoined.take() else return }
}

// This pair's `kept` half, beside the `text` that another copy has for the other half.
pub fn Pair.joined(self, kept: Language, text: Str) -> Pair {
  proved require text != @texts.get(kept.other())
  claim result.texts.get(kept) == @texts.get(kept) and result.texts.get(kept.other()) == text
  claim result.approval is none
  claim if @is_written(kept) and not is_blank(text) { result.is_stale(kept) }

  other = kept.other()
  var pair = self
  pair.write(other, text)
  if not @is_written(kept) or is_blank(text) { return pair }

  // A half that was stale already has to follow all that has changed since it was written.
  var baseline = @texts
  if @is_stale(kept) and @baseline.get(other) != text { baseline = @baseline }
  unjoined = if @has_stale_half() { @baseline } else { @texts }
  Pair { texts: pair.texts, baseline, last_written: other, unjoined }
}

// Whether a half that has to follow the other's revision would still have its old words.
fn Pair.stays_behind(self, language: Language, text: Str) -> Bool {
  other = language.other()
  @has_changed(other)
    and @has_earlier(other)
    and (language == @last_written or not @has_changed(language))
    and without_spaces(text) == without_spaces(@baseline.get(language))
}

// Mends one fact in a half. That's neither a revision, nor a translation of one.
pub fn Pair.correct(edit self, language: Language, text: Str) {
  spec other = language.other()
  claim @texts.get(language) == text and @texts.get(other) == (old self).texts.get(other)
  claim if @texts != old @texts { @approval is none }
  claim if @is_stale(other) { (old self).is_stale(other) }
  claim @keeps_other_stale(old self, language)
  claim if (old self).is_stale(language) and not is_blank(text) { @is_stale(language) }

  (was_stale, other_was_stale) = (@is_stale(language), @is_stale(language.other()))
  @write(language, text)
  if was_stale { @baseline.set(language, text) }
  if @is_stale(language.other()) and not other_was_stale { @confirm() }
}

// Records that the two halves are in step as they stand.
pub fn Pair.confirm(edit self) {
  claim not @has_stale_half() and @texts == old @texts and @approval == old @approval

  @baseline = @texts
  @unjoined = none
}

// Takes a translation as finished if nothing is known to be wrong with it, so that the next change
// to it counts as a revision.
pub fn Pair.settle(edit self, directory: Directory) {
  claim @texts == old @texts and @approval == old @approval
  claim every language: Language { @is_stale(language) == (old self).is_stale(language) }

  if @stage(directory) is :ready | :needs_reason { @confirm() }
}

// An approval isn't taken on trust, whenever it was given. It stands only while each date, time,
// amount and percentage has its match, and it has a reason for everything else that differs and for
// any values that have changed places.
pub spec fn Pair.stands_approved(self, directory: Directory) -> Bool {
  findings = check(@texts, directory)
  @approval is some(approval)
    and (every finding in findings {
      finding.is_match()
        or (finding.kind() is not :date | :time | :amount | :percentage
          and approval.has_reason_for(finding))
    })
    and every reordering in reorderings(findings) { approval.has_reason_for_order(reordering) }
}

fn Pair.has_reason_for(self, difference: Finding) -> Bool {
  @approval is some(approval) and approval.has_reason_for(difference)
}

fn Pair.has_reason_for_order(self, reordering: Reordering) -> Bool {
  @approval is some(approval) and approval.has_reason_for_order(reordering)
}

pub fn Pair.stage(self, directory: Directory) -> Stage {
  claim never panics
  claim (result == :approved) == @stands_approved(directory)

  spec found = check(@texts, directory)
  spec is_clear = found.all(it => it.is_match()) and reorderings(found).is_empty()
  claim (result is :missing(_) | :stale(_) | :conflicting)
    == (@is_written(:english) != @is_written(:french)
      or @has_stale_half()
      or found.any(is_conflict))
  claim if result is :empty | :ready { is_clear }
  claim if result == :needs_reason { not is_clear }

  findings = check(@texts, directory)
  match (@is_written(:english), @is_written(:french)) {
    (true, false) => :missing(:french)
    (false, true) => :missing(:english)
    _ if @is_stale(:english) => :stale(:english)
    _ if @is_stale(:french) => :stale(:french)
    _ if findings.any(is_conflict) => :conflicting
    _ if not findings.all(it => it.is_match() or @has_reason_for(it)) => :needs_reason
    _ if not reorderings(findings).all(it => @has_reason_for_order(it)) => :needs_reason
    _ if @approval is not none => :approved
    (false, false) => :empty
    (true, true) => :ready
  }
}

// When an approval has to be accepted, and when it has to be refused.
pub spec fn Pair.accepts(self, approval: Approval, directory: Directory) -> Bool {
  findings = check(@texts, directory)
  not @stands_approved(directory)
    and approval.texts == @texts
    and @is_written(:english) == @is_written(:french)
    and not @has_stale_half()
    and not findings.any(is_conflict)
    and ((findings.all(it => it.is_match()) and reorderings(findings).is_empty())
      or not is_blank(approval.reason))
}

// Whether it has this approval, as one of just the differences and orders that it has now.
pub spec fn Pair.is_signed(self, approval: Approval, directory: Directory) -> Bool {
  @stands_approved(directory)
    and @approval is some(it)
    and it == Approval { ..approval, differences: it.differences, orders: it.orders }
    and it.orders == reorderings(check(@texts, directory)).map(reordering => reordering.words)
    and it.differences is some(shown)
    and every words in shown {
      check(@texts, directory).any(finding => not finding.is_match() and finding.words() == words)
    }
}

// `approval.texts` are the words that the reviewer saw, which another tab may have changed since.
pub fn Pair.approve(edit self, approval: Approval, directory: Directory) -> Bool {
  claim result == (old self).accepts(approval, directory)
  claim if result {
    @is_signed(approval, directory) and @texts == old @texts
  } else {
    self == old self
  }

  is_allowed = match @stage(directory) {
    :empty | :ready => true
    :needs_reason => not is_blank(approval.reason)
    else => false
  }

  if not is_allowed or approval.texts != @texts { return false }
  @confirm()
  @approval = approval.given_for(check(@texts, directory))
  true
}

pub fn Pair.withdraw(edit self) {
  claim @approval is none and @texts == old @texts

  @approval = none
}
