// A text cut into words, runs of digits and symbols, which is what the readers of facts work on.
import text_search
import unicode
import ../language { Language }

pub type Shape = word | digits | symbol

// What comes before a token. A tab or several spaces make a wide gap.
type Gap = nothing | space | wide

// `start` and `end` count bytes of the original text. `plain` has no case, accents or typographic
// variants, so that "Août" is "aout" and a curly apostrophe is a straight one.
data Token { shape: Shape, plain: Text, start: Size, end: Size, gap: Gap }

// A token's position, or one near it. It's bounded so that no step from it can overflow.
pub type Place = Int where -0x200_0000_0000_0000 <= it <= 0x200_0000_0000_0000

// The methods take a token's position, and it's fine to ask about one that's past either end.
pub type Passage { pub readonly language: Language, pub readonly text: Text, tokens: List<Token> }
  claim are_cut_from(@tokens, @text, @text.size)

// Whether the tokens are whole characters of the text, in order, and none is past `limit`.
spec fn are_cut_from(tokens: [Token], text: Str, limit: Int) -> Bool {
  (every token in tokens {
    token.start < token.end <= limit
      and text.is_boundary(token.start)
      and text.is_boundary(token.end)
  })
    and every later in 0..tokens.size {
      every earlier in 0..later { tokens[earlier].end <= tokens[later].start }
    }
}

pub fn Passage.new(text: Str, language: Language) -> Passage {
  var tokens = List<Token>(), gap = Gap.space, rest = text
  loop {
    invariant rest.size <= text.size and rest.bytes == text.bytes[text.size - rest.size..]
    invariant are_cut_from(tokens, text, text.size - rest.size)

    start = text.size - rest.size
    char = rest.next_char() else break
    end = text.size - rest.size
    if unicode.is_default_ignorable(char) { continue }
    if is_space(char) {
      gap = if gap == :nothing and char != '\t' { :space } else { :wide }
      continue
    }

    (shape, plain) = (shape_of(char), plain_form(char))
    if gap == :nothing and shape != :symbol and tokens.last()?.shape == shape {
      edit last = tokens[tokens.size - 1]
      last.plain.add(plain)
      last.end = end
    } else {
      tokens.push(Token { shape, plain, start, end, gap })
    }

    gap = if char == '\n' { :space } else { :nothing }
  }

  Passage { language, text, tokens }
}

// French typography uses several kinds of space. A line break is a symbol, which ends a fact
// unless it's taken out.
fn is_space(char: Char) -> Bool {
  char is ' ' | '\t' | '\r' | '\u{a0}' | '\u{2000}'..='\u{200a}' | '\u{202f}' | '\u{3000}'
}

fn shape_of(char: Char) -> Shape {
  if unicode.digit_value(char) is not none { return :digits }
  is_letter = unicode.is_letter(char) or unicode.mark_category(char) is not none
  if is_letter and char != 'ʼ' { :word } else { :symbol }
}

fn plain_form(char: Char) -> Text {
  if unicode.digit_value(char) is some(digit) { return "{digit}" }
  match char {
    '’' | '‘' | 'ʼ' => "'"
    '\u{2010}'..='\u{2015}' | '−' => "-"
    'ᵉ' => "e"
    'ʳ' => "r"
    else => text_search.fold("{char}")
  }
}

// Whether this token is a line break between two lines that aren't blank.
pub fn Passage.is_single_break(self, at: Place) -> Bool {
  @plain(at) == "\n" and @plain(at - 1) is not "" | "\n" and @plain(at + 1) is not "" | "\n"
}

// Takes out the line breaks at these places. Each leaves one space, whatever spaces were beside it,
// or else a wide gap if that's asked for or a tab was there.
pub fn Passage.without_breaks(self, places: [Int], is_wide: Bool = false) -> Passage {
  claim result.text == @text

  dropped = Set.of(places)
  var tokens = List<Token>()
  for at, token in @tokens {
    invariant are_cut_from(tokens, @text, if at == 0 { 0 } else { @tokens[at - 1].end })

    if dropped.has(at) { continue }
    if dropped.has(at - 1) {
      has_tab = @text.bytes[(tokens.last()?.end else 0)..token.start].has('\t')
      tokens.push(Token { ..token, gap: if is_wide or has_tab { :wide } else { :space } })
    } else {
      tokens.push(token)
    }
  }

  Passage { language: @language, text: @text, tokens }
}

pub fn Passage.size(self) -> Size { @tokens.size }

// Whether `from..to` are one or more of the tokens. Each reader claims this of what it has read,
// which is why reading moves forward and stays inside the text.
pub spec fn Passage.holds(self, from: Int, to: Int) -> Bool { 0 <= from < to <= @tokens.size }

pub fn Passage.plain(self, at: Int) -> Str {
  if @tokens.get(at) is some(token) { token.plain } else { "" }
}

pub fn Passage.plain_tokens(self) -> List<Text> { @tokens.map(token => token.plain) }

pub fn Passage.has(self, at: Int, shape: Shape) -> Bool { @tokens.get(at)?.shape == shape }

pub fn Passage.is_capitalized(self, at: Int) -> Bool {
  @has(at, :word) and unicode.is_upper(@typed(at, at + 1).char_list()[0])
}

pub fn Passage.starts_small(self, at: Int) -> Bool {
  @has(at, :word) and unicode.is_lower(@typed(at, at + 1).char_list()[0])
}

// Whether there's no space between this token and the one before it.
pub fn Passage.is_joined(self, at: Int) -> Bool { @tokens.get(at)?.gap == :nothing }

// Whether there's a wide gap before this token, as between a table's columns. That ends a number.
pub fn Passage.is_apart(self, at: Int) -> Bool { @tokens.get(at)?.gap == :wide }

// Whether this token is the symbol, with no space on either side, as the colon in 9:30 is.
pub fn Passage.is_joint(self, at: Int, symbol: Str) -> Bool {
  @plain(at) == symbol and @is_joined(at) and @is_joined(at + 1)
}

// A long dash has a hyphen's plain form, but parts two clauses, as in "$5—millions pay it".
pub fn Passage.is_long_dash(self, at: Int) -> Bool {
  @has(at, :symbol) and @typed(at, at + 1) is "—" | "―"
}

fn Passage.is_hyphen(self, at: Int) -> Bool { @is_joint(at, "-") and not @is_long_dash(at) }

// Steps over a hyphen that stands for the space before a word, as in "a 30-day period".
pub fn Passage.skip_hyphen(self, at: Int) -> Int {
  if @is_hyphen(at) and @has(at + 1, :word) { at + 1 } else { at }
}

// The value of a run of `fewest` to `most` digits.
pub fn Passage.number(self, at: Int, fewest: Int, most: Int) -> Int? {
  claim if result is some(number) {
    @holds(at, at + 1)
      and number >= 0
      and (most > 2 or number <= 99)
      and (most > 4 or number <= 9999)
  }

  if @has(at, :digits) and fewest <= @plain(at).size <= most {
    @plain(at).parse_digits(10)
  } else {
    none
  }
}

// Where the tokens `from..to` are in the text.
pub fn Passage.span(self, from: Int, to: Int) -> (Size, Size) {
  proved require @holds(from, to)
  claim result.0 < result.1 and @text.is_boundary(result.0) and @text.is_boundary(result.1)

  (@tokens[from].start, @tokens[to - 1].end)
}

// The tokens `from..to`, as they were typed.
pub fn Passage.typed(self, from: Int, to: Int) -> Str {
  proved require @holds(from, to)
  claim not result.is_empty()

  (start, end) = @span(from, to)
  @text[start..end]
}

// The plain forms of the tokens `from..to`, with a separator between them.
pub fn Passage.joined_plain(self, from: Int, to: Int, separator: Str) -> Text {
  proved require 0 <= from <= to <= @tokens.size

  @tokens[from..to].map(token => token.plain).join(separator)
}

// If one of the phrases starts here, returns where the longest ends. Phrases are written in their
// plain form, with a bar between them, as in "a.m.|du matin".
pub fn Passage.after(self, at: Int, phrases: Str, is_compound: Bool = false) -> Int? {
  claim if result is some(end) { @holds(at, end) }

  if not phrases.contains(@plain(at)) { return none }

  var longest: Int? = none
  for phrase in phrases.split('|') {
    if @after_phrase(at, phrase, is_compound) is some(end) and end > (longest else at) {
      longest = end
    }
  }

  longest
}

// Like `after`, but a hyphen may stand for any space before a phrase or in it, as in "10-per-cent".
pub fn Passage.after_compound(self, at: Int, phrases: Str) -> Int? {
  claim if result is some(end) { @holds(at, end) }

  @after(@skip_hyphen(at), phrases, is_compound: true)
}

// Like `after`, for phrases that may be left out.
pub fn Passage.skip(self, at: Int, phrases: Str) -> Int { @after(at, phrases) else at }

pub fn Passage.starts(self, at: Int, phrases: Str) -> Bool { @after(at, phrases) is not none }

// Whether one of the phrases, which have up to three tokens, ends just before this token.
pub fn Passage.follows(self, at: Place, phrases: Str) -> Bool {
  for length in 1..=3 {
    if @after(at - length, phrases) == at { return true }
  }

  false
}

pub fn Passage.after_phrase(self, at: Int, phrase: Str, is_compound: Bool = false) -> Int? {
  claim if result is some(end) { @holds(at, end) }

  if phrase.is_empty() { return none }
  var rest = phrase, next = at
  while not rest.is_empty() {
    invariant if next == at { not rest.is_empty() } else { @holds(at, next) }

    token = try @tokens.get(next)
    rest = try rest.strip_prefix(token.plain)
    stops_inside_word = token.shape != :symbol and rest.get(0) is some('a'..='z' | '0'..='9')
    if stops_inside_word { return none }
    next += if is_compound and rest.starts_with(" ") and @is_hyphen(next + 1) { 2 } else { 1 }
    rest = rest.trim_start()
  }

  next
}
