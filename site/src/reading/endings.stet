// Reads the words that follow a number: its scale, its unit and which dollars it's in.
import ../language { Language }
import ../unit { Unit }
import ./currencies { Currency, american_units, read_all_marks, starts_next_column }
import ./numeral { Power }
import ./passage { Passage, Place }

// `power` is 6 for millions, and -2 for cents. "Millions et demi" also `adds_half` of one.
// `says_in` is as in a `Currency`.
pub data Ending {
  unit: Unit,
  power: Power = 0,
  adds_half: Bool = false,
  says_in: Bool = false,
  end: Place,
}

// Reads what follows a number, given the currency that came before it, or :bare.
pub fn read_ending(passage: Passage, at: Place, prefix: Unit) -> Ending {
  claim result.end == at or passage.holds(at, result.end)

  if starts_next_column(passage, at) { return Ending { unit: prefix, end: at } }

  ending = if prefix == :bare {
    read_suffix(passage, at)
  } else {
    read_after_price(passage, at, prefix)
  }

  marked = read_all_marks(passage, Currency { unit: ending.unit, end: ending.end })
  Ending { ..ending, unit: marked.unit, says_in: marked.says_in, end: marked.end }
}

// Reads the scale that can follow "$5", such as "million".
fn read_after_price(passage: Passage, at: Place, currency: Unit) -> Ending {
  claim result.end == at or passage.holds(at, result.end)

  word = passage.skip_hyphen(at)
  if is_monday(passage, word) or is_initial(passage, word) {
    return Ending { unit: currency, end: at }
  }

  is_abbreviated = (word == at and passage.is_joined(at))
    or (is_loose_scale(passage, word) and not passage.is_apart(at))
  power = scale_word(passage.language, passage.plain(word))
    else if is_abbreviated { scale_letter(passage.language, passage.plain(word)) } else { none }
  Ending { unit: currency, power: power else 0, end: if power is none { at } else { word + 1 } }
}

// After a space, one letter is a scale only as a capital, and not in "$20 K-12" or "$90 B&B".
fn is_loose_scale(passage: Passage, at: Place) -> Bool {
  if not passage.has(at, :word) or passage.is_joint(at + 1, "&") { return false }
  match passage.typed(at, at + 1) {
    "K" | "B" => not (passage.is_joint(at + 1, "-") and passage.has(at + 2, :digits))
    "M" | "MM" | "mn" | "Mn" | "mil" | "bn" | "Bn" | "BN" => true
    else => false
  }
}

// The "M" in "$5 M-F" isn't a million.
fn is_monday(passage: Passage, at: Place) -> Bool {
  passage.plain(at) == "m"
    and (passage.is_joint(at + 1, "-") or passage.is_joint(at + 1, "/"))
    and passage.starts(at + 2, "tu|w|th|f|fri|s|sa|sat|su|sun")
}

// Nor is the "B" in "$25 B.C. residents" a billion.
pub fn is_initial(passage: Passage, at: Place) -> Bool {
  passage.plain(at).size == 1 and passage.is_joint(at + 1, ".") and passage.has(at + 2, :word)
}

// Reads what can follow a number that has no currency before it, such as "millions de dollars".
fn read_suffix(passage: Passage, at: Place) -> Ending {
  claim result.end == at or passage.holds(at, result.end)

  word = passage.skip_hyphen(at)
  if scale_word(passage.language, passage.plain(word)) is some(power) {
    end = passage.after_compound(word + 1, "et demi|and a half") else word + 1
    after = read_unit(passage, passage.after_compound(end, "de|d'") else end)
      else Ending { unit: :bare, end }
    return Ending { ..after, power: after.power + power, adds_half: end > word + 1 }
  }

  if scale_letter(passage.language, passage.plain(word)) is some(power)
      and read_unit(passage, word + 1) is some(after)
      and passage.starts(word + 1, "$|€") {
    return Ending { ..after, power }
  }

  read_unit(passage, at) else Ending { unit: :bare, end: at }
}

pub fn read_unit(passage: Passage, at: Place) -> Ending? {
  claim if result is some(ending) { passage.holds(at, ending.end) and ending.power <= 0 }

  // In "Zone 2 $50", the sign belongs to the next number.
  starts_price = passage.has(at + 1, :digits) and passage.is_joined(at + 1)
  if (starts_price and passage.starts(at, "$|€")) or starts_next_column(passage, at) { return none }
  if passage.after_compound(at, "¢|cent|cents") is some(end) {
    return Ending { unit: :dollars, power: -2, end }
  }

  Unit.all
    .filter_map(unit => Ending { unit, end: try passage.after_compound(at, spellings(unit)) })
    .max_by(ending => ending.end)
}

pub fn is_scale(passage: Passage, at: Place) -> Bool {
  scale_word(passage.language, passage.plain(at)) is not none
}

// A French "billion" is a thousand English ones.
table scale_word(language: Language, word: Str) -> Int? {
  _        | "thousand" or "mille"     => 3
  _        | "million" or "millions"   => 6
  _        | "milliard" or "milliards" => 9
  :english | "billion"                 => 9
  :english | "trillion"                => 12
  :french  | "billion" or "billions"   => 12
  _        | _                         => none
}

table scale_letter(language: Language, letter: Str) -> Int? {
  _        | "k"                   => 3
  _        | "m"                   => 6
  :english | "mm" or "mn" or "mil" => 6
  _        | "b" or "bn" or "g"    => 9
  :french  | "md" or "mds"         => 9
  _        | _                     => none
}

// What's read as this unit after a number, in either language.
pub table spellings(unit: Unit) -> Str {
  :bare          => ""
  :dollars       => "$|dollar|dollars|cad|canadian dollar|canadian dollars"
  :us_dollars    => american_units
  :euros         => "€|euro|euros|eur"
  :percent       => "%|percent|per cent|pour cent|p. 100"
  :minutes       => "minute|minutes|min"
  :hours         => "hour|hours|hr|hrs|heure|heures|h"
  :days          => "day|days|calendar day|calendar days|jour|jours|jours civils|journee|journees"
  :business_days => "business day|business days|working day|working days|jour ouvrable|jours ouvrables"
  :weeks         => "week|weeks|semaine|semaines"
  :months        => "month|months|mois"
  :years         => "year|years|an|ans|annee|annees"
  :km_an_hour    => "km/h|kilometre per hour|kilometres per hour|kilometres a l'heure"
  :kilometres    => "km|kilometre|kilometres|kilometer|kilometers"
  :metres        => "m|metre|metres|meter|meters"
  :centimetres   => "cm|centimetre|centimetres"
  :square_km     => "km²|square km|square kilometre|square kilometres|kilometre carre|kilometres carres"
  :square_metres => "m²|square metre|square metres|square meters|metre carre|metres carres"
  :square_cm     => "cm²|square centimetre|square centimetres|centimetre carre|centimetres carres"
  :cubic_metres  => "m³|cubic metre|cubic metres|cubic meters|metre cube|metres cubes"
  :cubic_cm      => "cm³|cubic centimetre|cubic centimetres|centimetre cube|centimetres cubes"
  :hectares      => "ha|hectare|hectares"
  :litres        => "litre|litres|liter|liters"
  :kilograms     => "kg|kilogram|kilograms|kilogramme|kilogrammes"
  :tonnes        => "tonne|tonnes"
  :celsius       => "°c|degree celsius|degrees celsius|degres celsius"
}
