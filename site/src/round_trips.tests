// Three browsers work on one pair and pass files at random, late and out of order. Each also has a
// plain memory of all that has happened, with no stamps, by which every opening is judged.
import random
import ./cabinet { Cabinet }
import ./language { Both, Language }
import ./merge { Choices, Clash }
import ./notice { Notice }
import ./notice_helpers { new_stamp }
import ./opening { accept, outlook }
import ./pair { Approval, Pair }
import ./reading/helpers { usual_names }
import ./working_copy { WorkingCopy }

// Each approval has a reviewer of its own. Two copies may both withdraw one, so `withdrawals` has
// the turn of each time. `saves` are places in the list of files.
data Memory {
  words: Set<(Language, Text)> = Set(),
  approvals: Set<Text> = Set(),
  withdrawn: Set<Text> = Set(),
  withdrawals: Set<Int> = Set(),
  saves: Set<Int> = Set(),
}

data Browser { cabinet: Cabinet, memory: Memory = Memory {} }
data Sent { file: WorkingCopy, memory: Memory }

// `approved` has the words that each reviewer saw. `repeated` are those that were written or chosen
// after some copy had moved on from them, so that the words alone don't tell which copy is later.
data World {
  browsers: List<Browser>,
  files: List<Sent> = [],
  approved: Map<Text, Both> = Map(),
  repeated: Set<Text> = Set(),
}

fn Browser.pair(self) -> read Pair { @cabinet.notices[0].pair(:fees) }

fn Memory.note(edit self, pair: Pair) {
  for language in Language.all { @words.add((language, Text(pair.texts.get(language)))) }
  if pair.approval is some(approval) { @approvals.add(approval.reviewer) }
}

fn Memory.knows(self, pair: Pair, language: Language) -> Bool {
  @words.has((language, Text(pair.texts.get(language))))
}

fn Browser.act(edit self, turn: Int, step: fn(edit Notice)) {
  before = @pair().approval?.reviewer
  step(edit @cabinet.notices[0])
  @memory.note(@cabinet.notices[0].pair(:fees))
  if before is some(reviewer) and @pair().approval is none {
    @memory.withdrawn.add(reviewer)
    @memory.withdrawals.add(turn)
  }
}

fn World.save(edit self, at: Int) {
  edit browser = @browsers[at]
  browser.memory.note(browser.cabinet.notices[0].pair(:fees))
  browser.memory.saves.add(@files.size)
  file = browser.cabinet.working_copy(1, new_stamp()) else panic("it's a draft")
  @files.push(Sent { file, memory: browser.memory })
}

fn World.open(edit self, at: Int, sent: Sent, edit rng: random.Rng) {
  before = copy @browsers[at]
  clashes = clashes_in(before.cabinet, sent.file)
  choices: Choices = Map.of(clashes, it => (it, if rng.below(2) == 0 { :here } else { :file }))
  if outlook(before.cabinet, sent.file, choices) is :changes(shown) {
    expect not before.memory.saves.has_all(sent.memory.saves)
    edit browser = @browsers[at]
    expect accept(edit browser.cabinet, sent.file, choices, shown)
    browser.memory.words.add_all(sent.memory.words)
    browser.memory.approvals.add_all(sent.memory.approvals)
    browser.memory.withdrawn.add_all(sent.memory.withdrawn)
    browser.memory.withdrawals.add_all(sent.memory.withdrawals)
    browser.memory.saves.add_all(sent.memory.saves)
  }

  result = copy @browsers[at].pair()
  @judge_words(before, sent, choices, result)
  @judge_staleness(before, sent, result)
  @judge_approval(before, sent, result)
  expect outlook(@browsers[at].cabinet, sent.file, Map()) == :nothing_new([])
  expect_agreement(@browsers[at].cabinet, sent.file)
}

fn clashes_in(cabinet: Cabinet, file: WorkingCopy) -> List<Clash> {
  if outlook(cabinet, file, Map()) is :changes(changes) { changes.clashes } else { [] }
}

fn World.judge_words(edit self, before: Browser, sent: Sent, choices: Choices, result: Pair) {
  for language in Language.all {
    (own, theirs) = (before.pair(), sent.file.notice.pair(:fees))
    (here, file) = (own.texts.get(language), theirs.texts.get(language))
    (is_here_seen, is_file_seen) =
      (sent.memory.knows(own, language), before.memory.knows(theirs, language))
    words = result.texts.get(language)
    if choices.get(Clash { section: :fees, language, here, file }) is some(side) {
      expect here != file and words == if side == :here { here } else { file }
      expect is_here_seen == is_file_seen or @repeated.has(here) or @repeated.has(file)
      if is_here_seen or is_file_seen { @repeated.add(words) }
    } else {
      expect (words == here and (is_file_seen or here == file)) or (words == file and is_here_seen)
    }
  }
}

fn World.judge_staleness(self, before: Browser, sent: Sent, result: Pair) {
  holders = [before.pair(), sent.file.notice.pair(:fees)].filter(it => it.texts == result.texts)
  if not holders.is_empty() {
    expect holders.any(it => it.stale_half() == result.stale_half())
  } else if result.is_written(:english) and result.is_written(:french) {
    expect result.stale_half() is some(stale) and result.revised_half() == stale.other()

    // The copies parted at the one save that both know and that descends from all such, if there is
    // one.
    shared = before.memory.saves.intersection(sent.memory.saves)
    last = shared.keys().first_where(it => @files[it].memory.saves.has_all(shared)) else return
    parted = @files[last].file.notice.pair(:fees)
    behind = Language.all.filter(it => not parted.is_written(it) or parted.is_stale(it))
    if behind is [alone] {
      expect result.is_stale(alone)
    } else {
      expect Language.all.any(
        it => result.is_stale(it) and result.texts.get(it) != before.pair().texts.get(it)
      )
    }
  }
}

fn World.judge_approval(self, before: Browser, sent: Sent, result: Pair) {
  if result.approval is some(approval) {
    expect @approved.get(approval.reviewer) == result.texts
    expect not before.memory.withdrawn.has(approval.reviewer)
    expect not sent.memory.withdrawn.has(approval.reviewer)
  }

  // A new approval of these words counts if the other copy has no news of any approval, unless this
  // browser's stays.
  for (pair, own, other) in [
    (before.pair(), before.memory, sent.memory),
    (sent.file.notice.pair(:fees), sent.memory, before.memory),
  ] {
    approval = pair.approval else continue
    if pair.texts == result.texts
        and not other.approvals.has(approval.reviewer)
        and own.approvals.has_all(other.approvals)
        and own.withdrawals.has_all(other.withdrawals) {
      expect result.approval is some(it) and (it == approval or it == before.pair().approval)
    }
  }
}

// Sent straight back, the pair is the same at both ends, and nothing is asked.
fn expect_agreement(take cabinet: Cabinet, file: WorkingCopy) {
  reply = cabinet.working_copy(1, new_stamp()) else panic("it's a draft")
  var sender = file.notice
  expect sender.merge(reply.notice, Map())
  (own, theirs) = (reply.notice.pair(:fees), sender.pair(:fees))
  expect (own.texts, own.stage(usual_names)) == (theirs.texts, theirs.stage(usual_names))
}

test "whatever the browsers do, opening a file keeps the rules" (seed: u32, has_few_words: Bool) {
  var rng = random.new(seed)
  first = Browser { cabinet: Cabinet { notices: [Notice(1)], next_id: 2 } }
  var world = World { browsers: [first], repeated: Set.of([Text(""), "a", "b"]) }
  world.save(0)
  world.browsers = List.filled(3, world.browsers[0])
  for step in 0..60 {
    at = rng.below(3)
    match rng.below(12) {
      0..=2 => {
        language = Language.all[rng.below(2)]
        words = if has_few_words { ["", "a", "b"][rng.below(3)] } else { "w".repeat(step + 1) }
        world.browsers[at].act(step, notice => notice.write(:fees, language, words, usual_names))
      }
      3 | 4 => {
        approval = Approval {
          texts: world.browsers[at].pair().texts,
          reviewer: "{step}",
          at: Clock.now(),
        }

        world.approved[approval.reviewer] = approval.texts
        world.browsers[at].act(step, notice => _ = notice.approve(:fees, approval, usual_names))
      }
      5 => world.browsers[at].act(step, notice => notice.confirm(:fees))
      6 => world.browsers[at].act(step, notice => notice.withdraw(:fees))
      7 | 8 => world.save(at)
      else => {
        age = rng.below(min(world.files.size, 4))
        world.open(at, copy world.files[world.files.size - 1 - age], edit rng)
      }
    }
  }
}
