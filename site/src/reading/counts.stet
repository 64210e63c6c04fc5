// Finds how far a number runs in a passage, and reads it.
import ./number_words { read_spelled }
import ./numeral { Numeral }
import ./passage { Passage, Place }

// `size` is none for digits that break the language's conventions.
pub data Count { size: Numeral?, end: Int }

pub fn read_count(passage: Passage, at: Place) -> Count? {
  claim if result is some(count) { passage.holds(at, count.end) }

  count = try (read_digits(passage, at) else read_words(passage, at))
  if passage.is_apart(count.end) { return count }
  end = passage.after_compound(count.end, "and a half") else return count
  Count { size: if count.size is some(size) { size.plus_half() } else { none }, end }
}

const scales = "million|billion|milliard"
const halved = scales + "|dollar|hour|heure|day|journee"

// The words for a share, its hundredths, and what it can be a share of.
const shares: [(Str, Size, Str)] = [
  ("half a|half an|half of a|un demi-|une demi-", 50, halved),
  ("a quarter|a quarter of a|one quarter of a|quarter of a|un quart de", 25, scales),
  ("three quarters of a|trois quarts de", 75, scales),
]

fn read_words(passage: Passage, at: Place) -> Count? {
  claim if result is some(count) { passage.holds(at, count.end) }

  is_a_count = passage.language == :english and passage.starts(at, "a dollar|a million|a billion")
  if is_a_count { return Count { size: Numeral.of(1), end: at + 1 } }

  for (words, hundredths, wholes) in shares {
    if passage.after(at, words, is_compound: true) is some(end)
        and passage.starts(passage.skip_hyphen(end), wholes) {
      return Count { size: Numeral.of(hundredths).shifted(-2), end }
    }
  }

  spelled = try read_spelled(passage, at)
  size = Numeral.of(spelled.number)

  // Legal writing repeats a number in digits, as in "thirty (30) days".
  if passage.plain(spelled.end) == "("
      and read_digits(passage, spelled.end + 1) is some(repeated)
      and repeated.size == size
      and passage.plain(repeated.end) == ")" {
    return Count { size, end: repeated.end + 1 }
  }

  Count { size, end: spelled.end }
}

pub fn read_digits(passage: Passage, at: Place) -> Count? {
  claim if result is some(count) { passage.holds(at, count.end) }

  if is_fraction(passage, at) { return with_fraction(passage, "0", at) }
  if not passage.has(at, :digits) and not is_leading_mark(passage, at) { return none }

  var text: Text = passage.plain(at), end = at + 1
  if not passage.has(at, :digits) {
    text.add(passage.plain(end))
    end += 1
  } else if text.size <= 3 {
    while is_spaced_group(passage, end) {
      text.add(" {passage.plain(end)}")
      end += 1
    }
  }

  while is_mark(passage, end) {
    text.add("{passage.plain(end)}{passage.plain(end + 1)}")
    end += 2
  }

  if is_fraction(passage, end) and not passage.is_apart(end) {
    return with_fraction(passage, text, end)
  }

  Count { size: Numeral.read(text, passage.language), end }
}

fn is_fraction(passage: Passage, at: Place) -> Bool {
  passage.has(at, :symbol) and "¼½¾⅐⅑⅒⅓⅔⅕⅖⅗⅘⅙⅚⅛⅜⅝⅞".contains(passage.plain(at))
}

// Adds the fraction that's here to some digits. A third has no exact decimals, and so no size.
fn with_fraction(passage: Passage, whole: Str, at: Place) -> Count {
  proved require passage.holds(at, at + 1)

  digits = fraction_digits(passage.plain(at)) else return Count { size: none, end: at + 1 }
  var text: Text = whole
  text.push(passage.language.decimal_mark)
  Count { size: Numeral.read(text + digits, passage.language), end: at + 1 }
}

// The marks in "$.50", "-.5%" and " ,50 $" start a number, and those in "no.50" and "5 $,10 $"
// don't.
fn is_leading_mark(passage: Passage, at: Place) -> Bool {
  is_point = passage.plain(at) == "."
  (is_point or (passage.plain(at) == "," and passage.language == :french))
    and passage.has(at + 1, :digits)
    and passage.is_joined(at + 1)
    and (not passage.is_joined(at)
      or passage.follows(at, "(|[|:|=|+|-|±|~|<|>|/|«|“|\"")
      or (is_point and passage.follows(at, "$|€")))
}

// Three digits continue a number, unless they start a phone number.
fn is_spaced_group(passage: Passage, at: Place) -> Bool {
  starts_phone = passage.is_joint(at + 1, "-")
    and passage.number(at + 2, 3, 4) is not none
    and passage.is_joint(at + 3, "-")
  passage.number(at, 3, 3) is not none and not passage.is_apart(at) and not starts_phone
}

fn is_mark(passage: Passage, at: Place) -> Bool {
  (passage.is_joint(at, ",") or passage.is_joint(at, ".")) and passage.has(at + 1, :digits)
}

table fraction_digits(symbol: Str) -> Str? {
  "⅒"  => "1"
  "⅛"  => "125"
  "⅕"  => "2"
  "¼"  => "25"
  "⅜"  => "375"
  "⅖"  => "4"
  "½"  => "5"
  "⅗"  => "6"
  "⅝"  => "625"
  "¾"  => "75"
  "⅘"  => "8"
  "⅞"  => "875"
  else => none
}
