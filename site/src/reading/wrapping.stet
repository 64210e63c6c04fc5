// Reads the words round a number: its currency, its scale and its unit.
import ../language { Language }
import ../unit { Unit, american_dollars }
import ./counts { read_count }
import ./numeral { Power }
import ./passage { Passage, Place }

// `power` is 6 for millions, and -2 for cents. "Millions et demi" also `adds_half` of one.
pub data Wrapping { unit: Unit, power: Power = 0, adds_half: Bool = false, end: Place }

pub fn read_currency_prefix(passage: Passage, at: Place) -> Wrapping? {
  claim if result is some(wrapping) { passage.holds(at, wrapping.end) }

  if is_ordinary_word(passage, at) { return none }
  if passage.after(at, "$|c$|ca$|can$|cad|cad $") is some(end) {
    return Wrapping { unit: :dollars, end }
  }

  if passage.after(at, "us$|u.s.$|usd|usd $") is some(end) {
    return Wrapping { unit: :us_dollars, end }
  }

  Wrapping { unit: :euros, end: try passage.after(at, "€") }
}

// The letters in "send us $50", "a can $50" and "Class C $50" only look like a currency.
fn is_ordinary_word(passage: Passage, at: Place) -> Bool {
  passage.plain(at) is "us" | "c" | "ca" | "can"
    and passage.typed(at, at + 1) is not "US" | "CA" | "CAN"
    and not (passage.plain(at + 1) == "$" and passage.is_joined(at + 1))
    and not passage.starts(at + 1, "dollar|dollars")
}

// Reads what follows a number, given the currency that came before it, or :bare.
pub fn read_ending(passage: Passage, at: Place, prefix: Unit) -> Wrapping {
  claim result.end == at or passage.holds(at, result.end)

  if starts_next_column(passage, at) { return Wrapping { unit: prefix, end: at } }

  ending = if prefix == :bare {
    read_suffix(passage, at)
  } else {
    read_after_price(passage, at, prefix)
  }

  read_dollar_marks(passage, ending)
}

// Reads all that follows an amount to say which dollars it's in.
pub fn read_dollar_marks(passage: Passage, amount: Wrapping) -> Wrapping {
  claim result.end == amount.end or passage.holds(amount.end, result.end)

  worded = read_dollar_words(passage, amount)
  marked = read_bracketed(passage, worded) else worded
  read_american_funds(passage, marked) else marked
}

fn read_dollar_words(passage: Passage, take amount: Wrapping) -> Wrapping {
  claim result.end == old amount.end or passage.holds(old amount.end, result.end)

  while read_dollar_word(passage, amount) is some(longer) {
    decreases passage.size() - amount.end

    amount = longer
  }

  amount
}

// Reads brackets that say only which dollars an amount is in, as in "$50 (US)".
fn read_bracketed(passage: Passage, amount: Wrapping) -> Wrapping? {
  claim if result is some(longer) { passage.holds(amount.end, longer.end) }

  start = try passage.after(amount.end, "(")
  inside = read_dollar_words(passage, Wrapping { ..amount, end: start })
  if inside.end == start { return none }
  Wrapping { ..inside, end: try passage.after(inside.end, ")") }
}

// Reads words such as "in U.S. funds". They count even in brackets that go on, as in "$50 (U.S.
// funds only)", but the amount stops short of those, or a correction would leave half of them.
fn read_american_funds(passage: Passage, amount: Wrapping) -> Wrapping? {
  claim if result is some(it) { it.end == amount.end or passage.holds(amount.end, it.end) }

  if amount.unit is not :dollars | :us_dollars { return none }
  inside = passage.skip(amount.end, "(|[")
  end = try after_american_funds(passage, passage.skip(inside, "in|en"))
  Wrapping {
    ..amount,
    unit: :us_dollars,
    end: if inside == amount.end { end } else { passage.after(end, ")|]") else amount.end },
  }
}

fn after_american_funds(passage: Passage, at: Place) -> Int? {
  claim if result is some(end) { passage.holds(at, end) }

  if passage.after(at, "us|u.s.|american") is some(next) {
    if is_ordinary_word(passage, at) { return none }
    return passage.after(next, "funds|dollars|currency")
  }

  // The letters in "$50 in dollars US$40" belong to the next amount.
  end = try passage.after(
    try passage.after(at, "dollars|fonds|devises"),
    "us|americains|americaines",
  )
  if passage.is_joint(end, "$") { none } else { end }
}

// A unit or a scale can follow a wide gap, but not if it starts another number, as in "$ 45".
fn starts_next_column(passage: Passage, at: Place) -> Bool {
  if not passage.is_apart(at) { return false }
  prefix = if passage.language == :english { read_currency_prefix(passage, at) } else { none }
  read_count(passage, prefix?.end else at) is not none
}

const american_marks = "us|u.s.|americain|americains|e.-u.|e-u|des etats-unis|" + american_dollars

// Reads one more word that says which dollars an amount is in, as in "$5 US" and "5 $ CA".
fn read_dollar_word(passage: Passage, amount: Wrapping) -> Wrapping? {
  claim if result is some(longer) { passage.holds(amount.end, longer.end) }

  if amount.unit is not :dollars | :us_dollars { return none }

  at = amount.end
  if read_american_funds(passage, amount) is some(longer) and longer.end > at { return longer }

  // The letters in "$50 US$40" belong to the next amount.
  if passage.is_joint(passage.after(at, "u.s.") else (at + 1), "$")
      or starts_next_column(passage, at) {
    return none
  }

  if passage.language == :english and is_ordinary_word(passage, at) { return none }

  // Of these words, only "US" is looked for in a table's next column.
  if passage.is_apart(at) and not passage.starts(at, "us|usd|u.s.") { return none }
  if passage.after_compound(at, american_marks) is some(end) {
    return Wrapping { ..amount, unit: :us_dollars, end }
  }

  if passage.after(at - 1, "dollars americaines") == at + 1 {
    return Wrapping { ..amount, unit: :us_dollars, end: at + 1 }
  }

  if passage.after_compound(at, "dollar|dollars") is some(end) { return Wrapping { ..amount, end } }
  if amount.unit == :us_dollars { return none }

  // "Ça" and the English "can" are words.
  is_code = passage.language == :french
    and passage.has(at, :word)
    and passage.typed(at, at + 1) is "CA" | "CAN"
  canadian = "cad|cdn|canadien|canadiens|canadian dollar|canadian dollars"
  Wrapping {
    ..amount,
    end: if is_code { at + 1 } else { try passage.after_compound(at, canadian) },
  }
}

// Reads the scale that can follow "$5", such as "million".
fn read_after_price(passage: Passage, at: Place, currency: Unit) -> Wrapping {
  claim result.end == at or passage.holds(at, result.end)

  word = passage.skip_hyphen(at)
  if is_monday(passage, word) or is_initial(passage, word) {
    return Wrapping { unit: currency, end: at }
  }

  is_abbreviated = (word == at and passage.is_joined(at))
    or (is_loose_scale(passage, word) and not passage.is_apart(at))
  power = scale_word(passage.language, passage.plain(word))
    else if is_abbreviated { scale_letter(passage.language, passage.plain(word)) } else { none }
  Wrapping { unit: currency, power: power else 0, end: if power is none { at } else { word + 1 } }
}

// After a space, one letter is a scale only as a capital, and not in "$20 K-12" or "$90 B&B".
fn is_loose_scale(passage: Passage, at: Place) -> Bool {
  if not passage.has(at, :word) or passage.is_joint(at + 1, "&") { return false }
  match passage.typed(at, at + 1) {
    "K" | "B" => not (passage.is_joint(at + 1, "-") and passage.has(at + 2, :digits))
    "M" | "MM" | "mn" | "Mn" | "mil" | "bn" | "Bn" | "BN" => true
    else => false
  }
}

// The "M" in "$5 M-F" isn't a million.
fn is_monday(passage: Passage, at: Place) -> Bool {
  passage.plain(at) == "m"
    and (passage.is_joint(at + 1, "-") or passage.is_joint(at + 1, "/"))
    and passage.starts(at + 2, "tu|w|th|f|fri|s|sa|sat|su|sun")
}

// Nor is the "B" in "$25 B.C. residents" a billion.
pub fn is_initial(passage: Passage, at: Place) -> Bool {
  passage.plain(at).size == 1 and passage.is_joint(at + 1, ".") and passage.has(at + 2, :word)
}

// Reads what can follow a number that has no currency before it, such as "millions de dollars".
fn read_suffix(passage: Passage, at: Place) -> Wrapping {
  claim result.end == at or passage.holds(at, result.end)

  word = passage.skip_hyphen(at)
  if scale_word(passage.language, passage.plain(word)) is some(power) {
    end = passage.after_compound(word + 1, "et demi|and a half") else word + 1
    after = read_unit(passage, passage.after_compound(end, "de|d'") else end)
      else Wrapping { unit: :bare, end }
    return Wrapping { ..after, power: after.power + power, adds_half: end > word + 1 }
  }

  if scale_letter(passage.language, passage.plain(word)) is some(power)
      and read_unit(passage, word + 1) is some(after)
      and passage.starts(word + 1, "$|€") {
    return Wrapping { ..after, power }
  }

  read_unit(passage, at) else Wrapping { unit: :bare, end: at }
}

pub fn read_unit(passage: Passage, at: Place) -> Wrapping? {
  claim if result is some(wrapping) { passage.holds(at, wrapping.end) and wrapping.power <= 0 }

  // In "Zone 2 $50", the sign belongs to the next number.
  starts_price = passage.has(at + 1, :digits) and passage.is_joined(at + 1)
  if (starts_price and passage.starts(at, "$|€")) or starts_next_column(passage, at) { return none }
  if passage.after_compound(at, "¢|cent|cents") is some(end) {
    return Wrapping { unit: :dollars, power: -2, end }
  }

  Unit.all
    .filter_map(unit => Wrapping { unit, end: try passage.after_compound(at, unit.spellings()) })
    .max_by(wrapping => wrapping.end)
}

pub fn is_scale(passage: Passage, at: Place) -> Bool {
  scale_word(passage.language, passage.plain(at)) is not none
}

// A French "billion" is a thousand English ones.
table scale_word(language: Language, word: Str) -> Int? {
  _        | "thousand" or "mille"     => 3
  _        | "million" or "millions"   => 6
  _        | "milliard" or "milliards" => 9
  :english | "billion"                 => 9
  :english | "trillion"                => 12
  :french  | "billion" or "billions"   => 12
  _        | _                         => none
}

table scale_letter(language: Language, letter: Str) -> Int? {
  _        | "k"                   => 3
  _        | "m"                   => 6
  :english | "mm" or "mn" or "mil" => 6
  _        | "b" or "bn" or "g"    => 9
  :french  | "md" or "mds"         => 9
  _        | _                     => none
}
