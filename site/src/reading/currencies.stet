// Reads the currency before a number, and the marks after an amount that say which dollars it's in.
import ../unit { Unit }
import ./counts { read_count }
import ./passage { Passage, Place }

// These are all the ways to say that dollars are American. The first stand before the number.
const american_prefixes = "us$|u.s.$|usd|usd $"

// These can be a number's whole unit, as in "50 US dollars".
pub const american_units = "usd|us dollar|us dollars|u.s. dollar|u.s. dollars|american dollar|"
  + "american dollars|united states dollar|united states dollars"

// These follow an amount that's in dollars already. Only the initials count after a wide gap.
const american_initials = "us|u.s.|usd"

const american_words = "us|u.s.|americain|americains|e.-u.|e-u|des etats-unis|{american_units}"

// Words about funds are any of the first and then any of the second, as in "U.S. funds".
const english_funds = ("us|u.s.|american", "funds|dollars|currency")
const french_funds = ("dollars|fonds|devises", "us|americains|americaines")

const canadian_prefixes = "$|c$|ca$|can$|cad|cad $"
const canadian_words = "cad|cdn|canadien|canadiens|canadian dollar|canadian dollars"

// An amount's currency, as far as it has been read. It `says_in` if its marks have an "in" or an
// "en", as "$5 in U.S. dollars" does.
pub data Currency { unit: Unit, says_in: Bool = false, end: Place }

pub fn read_currency_prefix(passage: Passage, at: Place) -> Currency? {
  claim if result is some(currency) { passage.holds(at, currency.end) }

  if is_ordinary_word(passage, at) { return none }
  if passage.after(at, canadian_prefixes) is some(end) { return Currency { unit: :dollars, end } }
  if passage.after(at, american_prefixes) is some(end) {
    return Currency { unit: :us_dollars, end }
  }

  Currency { unit: :euros, end: try passage.after(at, "€") }
}

// Each prefix with its number of tokens, which is how far back it starts.
const sized_american_prefixes = american_prefixes.split('|')
  .list()
  .map(prefix => (Text(prefix), Passage(prefix, :english).size()))

pub fn follows_american_prefix(passage: Passage, at: Place) -> Bool {
  sized_american_prefixes.any(((prefix, size)) => {
    passage.after(at - size, prefix) == at and not is_ordinary_word(passage, at - size)
  })
}

// The letters in "send us $50", "a can $50" and "Class C $50" only look like a currency.
fn is_ordinary_word(passage: Passage, at: Place) -> Bool {
  passage.plain(at) is "us" | "c" | "ca" | "can"
    and passage.typed(at, at + 1) is not "US" | "CA" | "CAN"
    and not (passage.plain(at + 1) == "$" and passage.is_joined(at + 1))
    and not passage.starts(at + 1, "dollar|dollars")
}

// A unit or a scale can follow a wide gap, but not if it starts another number, as in "$ 45".
pub fn starts_next_column(passage: Passage, at: Place) -> Bool {
  if not passage.is_apart(at) { return false }
  prefix = if passage.language == :english { read_currency_prefix(passage, at) } else { none }
  read_count(passage, prefix?.end else at) is not none
}

// Reads all that follows an amount to say which dollars it's in. That's a run of marks, and then
// maybe another in brackets, as in "$50 (US dollars)". Only words about funds can follow those.
pub fn read_all_marks(passage: Passage, amount: Currency) -> Currency {
  claim result.end == amount.end or passage.holds(amount.end, result.end)

  if amount.unit is not :dollars | :us_dollars { return amount }
  marked = read_run_of_marks(passage, amount)
  bracketed = read_bracketed(
    passage,
    marked,
    :of_marks,
    inside => read_run_of_marks(passage, inside),
  ) else return marked
  read_one_mark(passage, bracketed, is_funds_only: true) else bracketed
}

fn read_run_of_marks(passage: Passage, take amount: Currency) -> Currency {
  claim result.end == old amount.end or passage.holds(old amount.end, result.end)

  while read_one_mark(passage, amount) is some(marked) {
    decreases passage.size() - amount.end

    if marked.end == amount.end { return marked }
    amount = marked
  }

  amount
}

// A mark is a currency's name, or some words about funds, which may have brackets of their own.
fn read_one_mark(passage: Passage, amount: Currency, is_funds_only: Bool = false) -> Currency? {
  claim if result is some(it) { it.end == amount.end or passage.holds(amount.end, it.end) }

  read_funds(passage, amount)
    else read_bracketed(passage, amount, :of_funds, inside => read_funds(passage, inside))
    else if is_funds_only { none } else { read_currency_name(passage, amount) }
}

// Words about funds count even in brackets that go on, as in "$50 (U.S. funds only)". The amount
// then stops short of the brackets, or a correction would leave half of them.
table Brackets | opening: Str | closing: Str | may_go_on: Bool {
  of_marks     | "("          | ")"          | false
  of_funds     | "(|["        | ")|]"        | true
}

fn read_bracketed(
  passage: Passage,
  amount: Currency,
  brackets: Brackets,
  read_inside: fn(Currency) -> Currency?,
) -> Currency? {
  claim if result is some(it) {
    passage.holds(amount.end, it.end) or (brackets.may_go_on and it.end == amount.end)
  }

  start = try passage.after(amount.end, brackets.opening)
  inside = try read_inside(Currency { ..amount, end: start })
  if inside.end <= start { return none }
  if passage.after(inside.end, brackets.closing) is some(end) { return Currency { ..inside, end } }
  if brackets.may_go_on { Currency { ..inside, end: amount.end } } else { none }
}

// Reads words such as "in U.S. funds" and "en devises américaines".
fn read_funds(passage: Passage, amount: Currency) -> Currency? {
  claim if result is some(marked) { passage.holds(amount.end, marked.end) }

  at = passage.skip(amount.end, "in|en")
  end = try after_funds(passage, at)
  Currency { unit: :us_dollars, says_in: amount.says_in or at > amount.end, end }
}

fn after_funds(passage: Passage, at: Place) -> Int? {
  claim if result is some(end) { passage.holds(at, end) }

  next = passage.after(at, english_funds.0) else return after_french_funds(passage, at)
  if is_ordinary_word(passage, at) { none } else { passage.after(next, english_funds.1) }
}

fn after_french_funds(passage: Passage, at: Int) -> Int? {
  claim if result is some(end) { passage.holds(at, end) }

  // The letters in "$50 in dollars US$40" belong to the next amount.
  end = try passage.after(try passage.after(at, french_funds.0), french_funds.1)
  if passage.is_joint(end, "$") { none } else { end }
}

// Reads the "US" of "$5 US", the "CA" of "5 $ CA" or the "dollars" of "$5 million dollars".
fn read_currency_name(passage: Passage, amount: Currency) -> Currency? {
  claim if result is some(marked) { passage.holds(amount.end, marked.end) }

  at = amount.end
  if is_unrelated(passage, at) { return none }
  if after_american_word(passage, at) is some(end) {
    return Currency { ..amount, unit: :us_dollars, end }
  }

  if passage.after_compound(at, "dollar|dollars") is some(end) { return Currency { ..amount, end } }
  if amount.unit == :us_dollars { return none }
  Currency { ..amount, end: try after_canadian_word(passage, at) }
}

// Whether the word here has nothing to do with the amount before it, whatever it looks like.
fn is_unrelated(passage: Passage, at: Place) -> Bool {
  // The letters in "$50 US$40" belong to the next amount.
  passage.is_joint(passage.after(at, "u.s.") else (at + 1), "$")
    or starts_next_column(passage, at)
    or (passage.language == :english and is_ordinary_word(passage, at))
    or (passage.is_apart(at) and not passage.starts(at, american_initials))
}

fn after_american_word(passage: Passage, at: Place) -> Int? {
  claim if result is some(end) { passage.holds(at, end) }

  if passage.after_compound(at, american_words) is some(end) { return end }

  // "Dollars américaines" are words about funds. But in "20 dollars américaines", the first of them
  // has just been read as the number's unit.
  if after_french_funds(passage, at - 1) == at + 1 { at + 1 } else { none }
}

fn after_canadian_word(passage: Passage, at: Place) -> Int? {
  claim if result is some(end) { passage.holds(at, end) }

  // "Ça" and the English "can" are words.
  is_code = passage.language == :french
    and passage.has(at, :word)
    and passage.typed(at, at + 1) is "CA" | "CAN"
  if is_code { at + 1 } else { passage.after_compound(at, canadian_words) }
}
