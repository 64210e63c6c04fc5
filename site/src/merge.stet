// Makes one pair out of two copies of it: this browser's, and a file's.
import ./history { Stamp, Standing, Trail }
import ./language { Both, Language }
import ./pair { Pair, is_blank }
import ./section { Section }

pub type Side = here | file

table Side.other(self) -> Side {
  :here => :file
  :file => :here
}

// A half that the editor has to choose. A choice is of these very words, and lapses if they change.
pub data Clash { section: Section, language: Language, here: Text, file: Text }
pub type Choices = Map<Clash, Side>

// One copy of a pair, with every save that the copy descends from.
pub data Version { pair: Pair, trail: Trail, saves: Set<Stamp> }

fn Version.has_dropped(self, review: Stamp) -> Bool {
  @saves.has(review) and not @trail.review.has(review) and not @trail.set_aside.has(review)
}

pub data Meeting { section: Section, here: Version, file: Version }
pub data Merged { pair: Pair, trail: Trail }

fn Meeting.on(self, side: Side) -> read Version {
  if side == :here { @here } else { @file }
}

fn Meeting.text(self, side: Side, language: Language) -> Str { @on(side).pair.texts.get(language) }

// Whether the other copy has had this one's words, and has moved on from them.
fn Meeting.has_old_words(self, side: Side, language: Language) -> Bool {
  other = @on(side.other())
  @on(side).trail
    .stamps(language)
    .any(it => other.saves.has(it) and not other.trail.stamps(language).has(it))
}

// The same, for its two halves together with their standing.
fn Meeting.has_old_review(self, side: Side) -> Bool {
  @on(side).trail.review.any(it => @on(side.other()).has_dropped(it))
}

// Whether the file has any work on this pair that this browser hasn't seen.
pub fn Meeting.has_news(self) -> Bool {
  trail = @file.trail
  not (trail.english + trail.french + trail.review).all(stamp => @here.saves.has(stamp))
}

// Neither's words are old if both have changed them, and both are after opposite choices.
pub fn Meeting.clash(self, language: Language) -> Clash? {
  (here, file) = (@text(:here, language), @text(:file, language))
  if here == file or @has_old_words(:here, language) != @has_old_words(:file, language) {
    return none
  }

  Clash { section: @section, language, here, file }
}

// Opening a file never loses words that the other copy hasn't seen, unless the editor chooses to.
pub spec fn Meeting.loses_no_words(self, pair: Pair, choices: Choices) -> Bool {
  every language: Language {
    (here, file) = (@here.pair.texts.get(language), @file.pair.texts.get(language))
    choice = choices.get(Clash { section: @section, language, here, file })
    words = pair.texts.get(language)
    (words == here or words == file)
      and (words == here
        or choice == :file
        or @here.trail.stamps(language).any(it => @file.saves.has(it)))
      and (words == file
        or choice == :here
        or @file.trail.stamps(language).any(it => @here.saves.has(it)))
  }
}

// A translation of words that have since changed never arrives fresh.
pub spec fn Meeting.freshens_nothing(self, pair: Pair) -> Bool {
  if pair.is_written(:english) and pair.is_written(:french) and pair.stale_half() is none {
    (@here.pair.texts == pair.texts and @here.pair.stale_half() is none)
      or (@file.pair.texts == pair.texts and @file.pair.stale_half() is none)
  }
}

// An approval is one that a copy has now, of exactly these two halves. If the other copy has seen
// it, then that still has it too, or has kept another of the same halves in its place.
pub spec fn Meeting.invents_no_approval(self, pair: Pair) -> Bool {
  pair.approval is none or any side: Side {
    (holder, other) = (@on(side), @on(side.other()))
    holder.pair.approval == pair.approval
      and holder.pair.texts == pair.texts
      and every stamp in holder.trail.review {
        other.trail.review.has(stamp)
          or other.trail.set_aside.has(stamp)
          or not other.saves.has(stamp)
      }
  }
}

// Returns none while there's a choice to make.
pub fn Meeting.merged(self, choices: Choices) -> Merged? {
  claim (result is none)
    == any language: Language { @clash(language) is some(clash) and not choices.has(clash) }
  claim if result is some(merged) {
    @loses_no_words(merged.pair, choices)
      and @freshens_nothing(merged.pair)
      and @invents_no_approval(merged.pair)
  }

  (english, french) = (try @side_of(:english, choices), try @side_of(:french, choices))
  texts = Both { english: @text(english, :english), french: @text(french, :french) }
  var merged = if @leader(texts) is some(side) {
    @led_by(side)
  } else {
    Merged { pair: @joined(texts), trail: Trail {} }
  }

  merged.trail.follow(merged.pair)
  merged.trail.english = @stamps_of(:english, english)
  merged.trail.french = @stamps_of(:french, french)
  merged.trail.milestones =
    @here.trail.milestones + @file.trail.milestones.filter(it => not @here.saves.has(it.stamp))
  merged
}

fn Meeting.side_of(self, language: Language, choices: Choices) -> Side? {
  if @clash(language) is some(clash) { return choices.get(clash) }
  if @has_old_words(:here, language) { :file } else { :here }
}

// Old words that are chosen count as written anew, so that the choice travels.
fn Meeting.stamps_of(self, language: Language, side: Side) -> List<Stamp> {
  (here, file) = (@here.trail.stamps(language), @file.trail.stamps(language))
  if @text(:here, language) == @text(:file, language) { return @pooled(here, file) }
  if @has_old_words(side, language) { [] } else { @on(side).trail.stamps(language) }
}

// The stamps of work that both copies did, apart from any that one of them has moved on from.
fn Meeting.pooled(self, here: [Stamp], file: [Stamp]) -> List<Stamp> {
  here.filter(it => file.has(it) or not @file.saves.has(it))
    + file.filter(it => not @here.saves.has(it))
}

// The copy whose staleness and approval count, or none if neither had these two halves together.
fn Meeting.leader(self, texts: Both) -> Side? {
  match (@here.pair.texts == texts, @file.pair.texts == texts) {
    (false, false) => none
    (true, false) => :here
    (false, true) => :file
    _ if @has_old_review(:here) != @has_old_review(:file) => if @has_old_review(:here) {
      :file
    } else {
      :here
    }
    _ => if weight(@file.trail.standing) > weight(@here.trail.standing) { :file } else { :here }
  }
}

// If both copies have acted on the same two halves, the weightier act counts. An approval that only
// a file's names withdrew is `vouched` and not `withdrawn`, so it gives way to a new one.
table weight(standing: Standing) -> Int {
  :fresh     => 0
  :stale(_)  => 1
  :vouched   => 2
  :approved  => 3
  :withdrawn => 4
}

fn Meeting.led_by(self, side: Side) -> Merged {
  (own, other) = (@on(side), @on(side.other()))
  var merged = Merged { pair: own.pair, trail: own.trail }
  is_same = (own.trail.texts, own.trail.standing) == (other.trail.texts, other.trail.standing)
  if @has_old_review(side) {
    merged.pair.withdraw()
    merged.trail.forget_review()
  } else if own.trail.standing == :approved {
    rivals = if is_same { other.trail.review + other.trail.set_aside } else { [] }
    merged.trail.set_aside = own.trail.set_aside.filter(it => not other.has_dropped(it))
      + rivals.filter(it => not own.saves.has(it))
  } else if is_same and not @has_old_review(side.other()) {
    merged.trail.review = @pooled(@here.trail.review, @file.trail.review)
  }

  merged
}

// Each copy gives one of these halves.
fn Meeting.joined(self, texts: Both) -> Pair {
  proved require texts != @here.pair.texts and texts != @file.pair.texts
  proved require every language: Language {
    texts.get(language) == @text(:here, language) or texts.get(language) == @text(:file, language)
  }

  from_file: Language = if texts.english == @here.pair.texts.english { :french } else { :english }
  kept: Language = match (is_blank(texts.english), is_blank(texts.french)) {
    (false, true) => :english
    (true, false) => :french
    _ => @behind_at_parting() else from_file
  }

  @on(if kept == from_file { :file } else { :here }).pair.joined(kept, texts.get(kept.other()))
}

fn Meeting.behind_at_parting(self) -> Language? {
  shared = @here.trail.milestones.filter(it => @file.saves.has(it.stamp))
  (try shared.max_by(it => it.depth)).behind
}
