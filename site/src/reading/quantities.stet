// Reads amounts of money, percentages, lengths of time, measures and bare numbers.
import ../fact { Quantity }
import ./counts { read_count }
import ./currencies { Currency, follows_american_prefix, read_all_marks, read_currency_prefix }
import ./endings { is_initial, is_scale, read_ending, read_unit }
import ./found { Found }
import ./numeral { Numeral }
import ./passage { Passage, Place }
import ./ranges { has_hanging_hyphen, loose_links, range_end_start }

pub fn read_quantity(passage: Passage, at: Place) -> Found? {
  claim if result is some(found) { found.starts_at(passage, at) }

  read_range_start(passage, at)
    else read_range_end(passage, at)
    else read_american_end(passage, at)
    else read_lone_quantity(passage, at)
}

// The "2" in "de 2 à 3 millions de dollars" shares the unit and the scale of the "3", and so does
// the "$2" in "$2 to $3 million". But "$500 to $2 million" starts at just $500.
fn read_range_start(passage: Passage, at: Place) -> Found? {
  claim if result is some(found) { found.starts_at(passage, at) }

  prefix = read_currency_prefix(passage, at)
  first = try read_count(passage, prefix?.end else at)
  next = range_end_start(passage, at, first.end)
    else if prefix is none { return none } else { try passage.after(first.end, loose_links) }
  is_dashed = passage.is_joint(first.end, "-") and next == first.end + 1
  if is_dashed and is_scale(passage, next) { return none }

  next_prefix = read_currency_prefix(passage, next)
  is_short_form = next_prefix is none and is_dashed
  is_marked_once = prefix?.unit == :us_dollars and next_prefix?.unit == :dollars
  if prefix?.unit != next_prefix?.unit and not is_short_form and not is_marked_once { return none }

  second = try read_count(passage, next_prefix?.end else next)
  shared = read_ending(passage, second.end, prefix?.unit else :bare)
  size = try first.size
  if shared.unit == :bare and shared.power == 0 { return none }

  // A range falls only if it says so, as in "passe de 7 à 5 $", and a year doesn't start one.
  may_fall = shared.power == 0 and passage.follows(at, "de|from") and size.whole.size != 4
  if not may_fall and not size.is_less(try second.size) { return none }

  quantity = Quantity { size: size.shifted(shared.power), unit: shared.unit }
  to = if has_hanging_hyphen(passage, first.end) { first.end + 1 } else { first.end }
  Found { value: :quantity(quantity), from: at, to }
}

// The "20" in "$10-20" shares the currency of the "$10".
fn read_range_end(passage: Passage, at: Place) -> Found? {
  claim if result is some(found) { found.starts_at(passage, at) }

  if not passage.is_joint(at - 1, "-") { return none }
  var start = at - 1
  while passage.has(start - 1, :digits) or passage.plain(start - 1) is "," | "." { start -= 1 }
  if not passage.follows(start, "$") or not passage.is_joined(start) or start == at - 1 {
    return none
  }

  count = try read_count(passage, at)
  if read_unit(passage, count.end) is not none and not is_initial(passage, count.end) {
    return none
  }

  is_american = follows_american_prefix(passage, start)
  ending = read_ending(passage, count.end, if is_american { :us_dollars } else { :dollars })
  quantity = Quantity { size: (try count.size).shifted(ending.power), unit: ending.unit }
  Found { value: :quantity(quantity), from: at, to: ending.end }
}

// The "$20" in "US$10 to $20" is American too. The one in "US$15 or $20" is another way to pay.
fn read_american_end(passage: Passage, at: Place) -> Found? {
  claim if result is some(found) { found.starts_at(passage, at) }

  if passage.plain(at) != "$" or not ends_american_range(passage, at) { return none }
  count = try read_count(passage, at + 1)
  ending = read_ending(passage, count.end, :us_dollars)
  is_marked_canadian = read_ending(passage, count.end, :dollars).end > ending.end
  if is_marked_canadian { return none }
  quantity = Quantity { size: (try count.size).shifted(ending.power), unit: :us_dollars }
  Found { value: :quantity(quantity), from: at, to: ending.end }
}

fn ends_american_range(passage: Passage, at: Size) -> Bool {
  if passage.follows(at, "or") { return false }

  // The longest start is about that of "U.S.$1,000,000.50 million to".
  for start in at - 16..at {
    if read_currency_prefix(passage, start)?.unit != :us_dollars { continue }
    end = read_lone_quantity(passage, start)?.to else continue
    if (range_end_start(passage, start, end) else passage.after(end, loose_links)) == at {
      return true
    }
  }

  false
}

// Reads a quantity without looking at any range that it may start.
pub fn read_lone_quantity(passage: Passage, at: Place) -> Found? {
  claim if result is some(found) { found.starts_at(passage, at) }

  is_negative = is_minus(passage, at)
  start = if is_negative { at + 1 } else { at }
  prefix = read_currency_prefix(passage, start) else Currency { unit: :bare, end: start }
  has_inner_minus = prefix.unit != :bare and passage.is_joint(prefix.end, "-")
  count = try read_count(passage, if has_inner_minus { prefix.end + 1 } else { prefix.end })
  suffix = read_ending(passage, count.end, prefix.unit)

  // These words are seldom numbers unless they have a unit, as in "no one" and "un permis neuf".
  if suffix.end == at + 1 and passage.starts(at, "one|un|une|neuf") { return none }

  unscaled = if suffix.adds_half { count.size?.plus_half() } else { count.size }
  size = unscaled
    else return Found { value: :unclear(suffix.unit.kind, :bad_numeral), from: at, to: suffix.end }

  quantity = Quantity {
    size: size.shifted(suffix.power),
    unit: suffix.unit,
    is_negative: is_negative or has_inner_minus,
  }

  // "24 heures sur 24" and "7 jours sur 7" give one number each.
  to = if suffix.unit.kind == :duration {
    passage.skip(suffix.end, "sur {size.whole}")
  } else {
    suffix.end
  }

  found = Found { value: :quantity(quantity), from: at, to }

  // "$5 in U.S. dollars and 50 cents" is two amounts.
  if not suffix.says_in and with_cents(passage, quantity, found) is some(sum) { return sum }
  with_half(passage, quantity, found) else found
}

// French puts a half after the unit, as in "deux jours et demi".
fn with_half(passage: Passage, quantity: Quantity, found: Found) -> Found? {
  proved require found.other_reading is none

  to = try passage.after_compound(found.to, "et demi|et demie|and a half")
  if quantity.unit.kind == :amount {
    return Found { ..found, value: :unclear(quantity.unit.kind, :bad_numeral), to }
  }

  Found {
    ..found,
    value: :quantity(Quantity { ..quantity, size: try quantity.size.plus_half() }),
    to,
  }
}

// "Five dollars and fifty cents" is one amount.
fn with_cents(passage: Passage, dollars: Quantity, found: Found) -> Found? {
  proved require found.other_reading is none

  if not passage.follows(found.to, "dollar|dollars") or dollars.size.fraction != "" { return none }
  if passage.is_apart(found.to) { return none }

  start = passage.skip_hyphen(passage.after_compound(found.to, "and|et") else found.to)
  count = try read_count(passage, start)
  to = try passage.after_compound(count.end, "cent|cents")
  cents = (try count.size).shifted(-2)
  if cents.whole != "" { return none }

  size = try Numeral.read("{dollars.size.whole}.{cents.fraction}", :english)
  marked = read_all_marks(passage, Currency { unit: dollars.unit, end: to })
  Found {
    ..found,
    value: :quantity(Quantity { ..dollars, size, unit: marked.unit }),
    to: marked.end,
  }
}

// The dash in "−5" is a sign, and those in "3-5" and "- 5" aren't.
fn is_minus(passage: Passage, at: Place) -> Bool {
  passage.plain(at) == "-"
    and passage.is_joined(at + 1)
    and (not passage.is_joined(at) or passage.follows(at, "(|:"))
}
