// Reads amounts of money, percentages, lengths of time, measures and bare numbers.
import ../fact { Quantity }
import ../language { Language }
import ../unit { Unit }
import ./counts { read_count }
import ./found { Found }
import ./numeral { Numeral }
import ./passage { Passage }
import ./ranges { range_end_start }

// What the words round a number say about it. `power` is 6 for millions, and -2 for cents.
data Wrapping { unit: Unit, power: Int = 0, end: Int }

pub fn read_quantity(passage: Passage, at: Int) -> Found? {
  read_range_start(passage, at) else read_lone_quantity(passage, at)
}

// The "2" in "de 2 à 3 millions de dollars" shares the unit and the scale of the "3", and so does
// the "$2" in "$2 to $3 million". One that's the larger of the two stands by itself.
fn read_range_start(passage: Passage, at: Int) -> Found? {
  prefix = read_currency_prefix(passage, at)
  first = try read_count(passage, prefix?.end else at)
  next = try range_end_start(passage, at, first.end)
  next_prefix = read_currency_prefix(passage, next)
  if prefix?.unit != next_prefix?.unit { return none }

  second = try read_count(passage, next_prefix?.end else next)
  shared = read_ending(passage, second.end, prefix?.unit else :bare)
  size = try first.size
  if not size.is_less(try second.size) or (shared.unit == :bare and shared.power == 0) {
    return none
  }

  quantity = Quantity { size: size.shifted(shared.power), unit: shared.unit }
  Found { value: :quantity(quantity), from: at, to: first.end }
}

// Reads a quantity without looking at any range that it may start.
pub fn read_lone_quantity(passage: Passage, at: Int) -> Found? {
  is_negative = is_minus(passage, at)
  start = if is_negative { at + 1 } else { at }
  prefix = read_currency_prefix(passage, start) else Wrapping { unit: :bare, end: start }
  has_inner_minus = prefix.unit != :bare and passage.is_joint(prefix.end, "-")
  count = try read_count(passage, if has_inner_minus { prefix.end + 1 } else { prefix.end })
  suffix = read_ending(passage, count.end, prefix.unit)

  // These words are seldom numbers unless they have a unit, as in "no one" and "un permis neuf".
  if suffix.end == at + 1 and passage.starts(at, "one|un|une|neuf") { return none }

  size = count.size
    else return Found { value: :unclear(suffix.unit.kind, :bad_numeral), from: at, to: suffix.end }

  quantity = Quantity {
    size: size.shifted(suffix.power),
    unit: suffix.unit,
    is_negative: is_negative or has_inner_minus,
  }

  found = Found { value: :quantity(quantity), from: at, to: suffix.end }
  with_cents(passage, quantity, found) else with_half(passage, quantity, found) else found
}

// French puts a half after the unit, as in "deux jours et demi".
fn with_half(passage: Passage, quantity: Quantity, found: Found) -> Found? {
  to = try passage.after(found.to, "et demi|et demie|and a half")
  if quantity.unit.kind == :amount or passage.follows(found.to, "million|millions") {
    return Found { ..found, value: :unclear(quantity.unit.kind, :bad_numeral), to }
  }

  Found {
    ..found,
    value: :quantity(Quantity { ..quantity, size: try quantity.size.plus_half() }),
    to,
  }
}

// "Five dollars and fifty cents" is one amount.
fn with_cents(passage: Passage, dollars: Quantity, found: Found) -> Found? {
  if not passage.follows(found.to, "dollar|dollars") or dollars.size.fraction != "" { return none }
  count = try read_count(passage, passage.skip(found.to, "and|et"))
  to = try passage.after(count.end, "cent|cents")
  cents = (try count.size).shifted(-2)
  if cents.whole != "" { return none }

  size = try Numeral.read("{dollars.size.whole}.{cents.fraction}", :english)
  Found { ..found, value: :quantity(Quantity { ..dollars, size }), to }
}

// The dash in "−5" is a sign, and those in "3-5" and "- 5" aren't.
fn is_minus(passage: Passage, at: Int) -> Bool {
  passage.plain(at) == "-"
    and passage.is_joined(at + 1)
    and (not passage.is_joined(at) or passage.follows(at, "(|:"))
}

fn read_currency_prefix(passage: Passage, at: Int) -> Wrapping? {
  if passage.after(at, "$|c$|ca$|can$|cad|cad $") is some(end) {
    return Wrapping { unit: :dollars, end }
  }

  if passage.after(at, "us$|usd|usd $") is some(end) { return Wrapping { unit: :us_dollars, end } }
  Wrapping { unit: :euros, end: try passage.after(at, "€") }
}

fn read_ending(passage: Passage, at: Int, prefix: Unit) -> Wrapping {
  if prefix == :bare { read_suffix(passage, at) } else { read_after_price(passage, at, prefix) }
}

// Reads what can follow "$5", such as "million" or "US".
fn read_after_price(passage: Passage, at: Int, currency: Unit) -> Wrapping {
  is_abbreviated =
    passage.is_joined(at) or (passage.plain(at) == "m" and passage.typed(at, at + 1) == "M")
  power = scale_word(passage.language, passage.plain(at))
    else if is_abbreviated { scale_letter(passage.plain(at)) } else { none }
  end = if power is none { at } else { at + 1 }
  if passage.after(end, "us|usd|u.s.") is some(last) {
    return Wrapping { unit: :us_dollars, power: power else 0, end: last }
  }

  Wrapping { unit: currency, power: power else 0, end }
}

// Reads what can follow a number that has no currency before it, such as "millions de dollars".
fn read_suffix(passage: Passage, at: Int) -> Wrapping {
  if scale_word(passage.language, passage.plain(at)) is some(power) {
    after = read_unit(passage, passage.skip(at + 1, "de|d'"))
      else Wrapping { unit: :bare, end: at + 1 }
    return Wrapping { ..after, power: after.power + power }
  }

  if scale_letter(passage.plain(at)) is some(power)
      and read_unit(passage, at + 1) is some(after)
      and passage.starts(at + 1, "$|€") {
    return Wrapping { ..after, power }
  }

  // English joins a unit by a hyphen, as in "a 30-day period".
  start = if passage.is_joint(at, "-") and passage.has(at + 1, :word) { at + 1 } else { at }
  read_unit(passage, start) else Wrapping { unit: :bare, end: at }
}

fn read_unit(passage: Passage, at: Int) -> Wrapping? {
  // In "Zone 2 $50", the sign belongs to the next number.
  starts_price = passage.has(at + 1, :digits) and passage.is_joined(at + 1)
  if starts_price and passage.starts(at, "$|€") { return none }
  if passage.after(at, "¢|cent|cents") is some(end) {
    return Wrapping { unit: :dollars, power: -2, end }
  }

  Unit.all
    .filter_map(unit => Wrapping { unit, end: try passage.after(at, unit.spellings()) })
    .max_by(wrapping => wrapping.end)
}

// A French "billion" is a thousand English ones.
table scale_word(language: Language, word: Str) -> Int? {
  _        | "thousand" or "mille"     => 3
  _        | "million" or "millions"   => 6
  _        | "milliard" or "milliards" => 9
  :english | "billion"                 => 9
  :english | "trillion"                => 12
  :french  | "billion" or "billions"   => 12
  _        | _                         => none
}

table scale_letter(letter: Str) -> Int? {
  "k"                => 3
  "m"                => 6
  "b" or "bn" or "g" => 9
  else               => none
}
