// Reads whole numbers that are spelled out, such as "quatre-vingt-dix".
import ./passage { Passage, Place }

pub data Spelled { number: Size, end: Place }

// Round millions are left to the caller, which reads "two million" as it does "2 million".
pub fn read_spelled(passage: Passage, at: Place) -> Spelled? {
  claim if result is some(spelled) { passage.holds(at, spelled.end) }

  first = try read_thousands(passage, at)
  end = passage.after_compound(first.end, "million|millions") else return first
  rest = read_thousands(passage, passage.skip_hyphen(end)) else return first
  if is_own_number(passage, end, rest) { return first }
  Spelled { number: first.number * 1_000_000 + rest.number, end: rest.end }
}

fn read_thousands(passage: Passage, at: Place) -> Spelled? {
  claim if result is some(spelled) {
    passage.holds(at, spelled.end) and spelled.number < 100_000_000
  }

  first = read_hundreds(passage, at)
  if first is some(spelled) and passage.is_apart(spelled.end) { return first }
  end = passage.after(skip_dash_after_word(passage, first?.end else at), "thousand|mille")
    else return first
  thousands = Spelled { number: (first?.number else 1) * 1000, end }
  add_rest(passage, thousands, read_hundreds(passage, skip_and(passage, end)))
}

fn read_hundreds(passage: Passage, at: Place) -> Spelled? {
  claim if result is some(spelled) { passage.holds(at, spelled.end) and spelled.number < 30_000 }

  first = read_tens(passage, at)
  if first is some(spelled) and passage.is_apart(spelled.end) { return first }

  // "Deux cents" is two hundred, but "un cent" and "quinze cents" are money, unless they count it.
  counts_money =
    passage.starts(skip_dash_after_word(passage, first?.end else at) + 1, "dollars|euros|$|€")
  word = match (passage.language, first?.number) {
    (:english, _) => "hundred"
    (:french, none) => "cent"
    (:french, some(2..=9)) => "cent|cents"
    (:french, some(11..=19)) if counts_money => "cent|cents"
    else => return first
  }

  end = passage.after(skip_dash_after_word(passage, first?.end else at), word) else return first
  hundreds = Spelled { number: (first?.number else 1) * 100, end }
  add_rest(passage, hundreds, read_tens(passage, skip_and(passage, end)))
}

fn read_tens(passage: Passage, at: Place) -> Spelled? {
  claim if result is some(spelled) { passage.holds(at, spelled.end) and spelled.number < 200 }

  first = try read_word(passage, at)
  if first.number < 20 or passage.is_apart(first.end) { return first }

  // French counts on to nineteen after sixty and eighty.
  is_long = passage.language == :french and first.number is 60 | 80
  next = skip_dash_after_word(passage, first.end)
  has_et = passage.starts(next, "et un|et une|et onze|et-un|et-une|et-onze")
  rest = read_word(passage, if has_et { skip_dash_after_word(passage, next + 1) } else { next })
    else return first
  if rest.number >= (if is_long { 20 } else { 10 }) { return first }
  Spelled { number: first.number + rest.number, end: rest.end }
}

fn add_rest(passage: Passage, first: Spelled, rest: Spelled?) -> Spelled {
  proved require first.number + (rest?.number else 0) <= Size.largest()

  last = rest else return first
  if is_own_number(passage, first.end, last) {
    first
  } else {
    Spelled { number: first.number + last.number, end: last.end }
  }
}

// The "two" in "between one hundred and two hundred" starts a number of its own.
fn is_own_number(passage: Passage, scale_end: Place, rest: Spelled) -> Bool {
  passage.is_apart(scale_end)
    or passage.plain(passage.skip_hyphen(rest.end)) == passage.plain(scale_end - 1)
}

// Steps over the dash in "twenty-five". Unlike `Passage.skip_hyphen`, this asks for a word before
// the dash and not after it, and takes a long dash too.
fn skip_dash_after_word(passage: Passage, at: Place) -> Int {
  if passage.is_joint(at, "-") and passage.has(at - 1, :word) { at + 1 } else { at }
}

// Steps over any "and" or dash between two parts of a number, as in "one-hundred-and-five".
fn skip_and(passage: Passage, at: Place) -> Int {
  skip_dash_after_word(passage, passage.after_compound(at, "and") else at)
}

// Most words aren't numbers, and this rules them out quickly.
const first_words = Set.of(Word.all.flat_map(word => {
  Passage("{word.name} {word.french}", :french).plain_tokens()
}))

fn read_word(passage: Passage, at: Place) -> Spelled? {
  claim if result is some(spelled) { passage.holds(at, spelled.end) and spelled.number < 100 }

  if not first_words.has(passage.plain(at)) { return none }
  Word.all
    .filter_map(word => {
      spellings = if passage.language == :english { word.name } else { word.french }
      Spelled { number: word.number, end: try passage.after(at, spellings) }
    })
    .filter(spelled => spelled.end == at + 1 or not passage.is_apart(at + 1))
    .max_by(spelled => spelled.end)
}

table Word  | number: Size | french: Str {
  zero      | 0            | "zero"
  one       | 1            | "un|une"
  two       | 2            | "deux"
  three     | 3            | "trois"
  four      | 4            | "quatre"
  five      | 5            | "cinq"
  six       | 6            | "six"
  seven     | 7            | "sept"
  eight     | 8            | "huit"
  nine      | 9            | "neuf"
  ten       | 10           | "dix"
  eleven    | 11           | "onze"
  twelve    | 12           | "douze"
  thirteen  | 13           | "treize"
  fourteen  | 14           | "quatorze"
  fifteen   | 15           | "quinze"
  sixteen   | 16           | "seize"
  seventeen | 17           | "dix-sept"
  eighteen  | 18           | "dix-huit"
  nineteen  | 19           | "dix-neuf"
  twenty    | 20           | "vingt"
  thirty    | 30           | "trente"
  forty     | 40           | "quarante"
  fifty     | 50           | "cinquante"
  sixty     | 60           | "soixante"
  seventy   | 70           | "septante"
  eighty    | 80           | "quatre-vingt|quatre-vingts|quatre vingt|quatre vingts"
  ninety    | 90           | "nonante"
}
