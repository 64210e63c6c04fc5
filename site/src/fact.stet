// A fact is something that a text states, such as a date or a fee, apart from how it's written.
import ./calendar { Date, Month, Weekday }
import ./clock { Time }
import ./language { Both, Language }
import ./reading/numeral { Numeral }
import ./time_zones { zones }
import ./unit { Unit }

// Two facts that differ are shown side by side only if they're of one kind.
pub type Kind =
  | date
  | day_or_month
  | time
  | time_zone
  | amount
  | percentage
  | duration
  | age
  | measure
  | number
  | phone
  | email
  | link
  | postal_code
  | reference
  | name

// Nobody may approve a difference of these kinds. Other facts can have a good reason to differ, as
// when each language has its own phone line.
pub fn must_match(kind: Kind) -> Bool { kind is :date | :time | :amount | :percentage }

// Why some words that look like a fact can't be given a value.
pub type Doubt =
  | bad_numeral
  | no_such_time
  | no_half
  | no_such_date
  | unknown_order
  | wrong_weekday(actual: Weekday)
  | untranslated(name: Both)

pub data Quantity { size: Numeral, unit: Unit, is_negative: Bool = false }

pub type Value =
  | date(Date)
  | month(Month, year: Int?)
  | weekday(Weekday)
  | time(Time)
  | time_zone(name: Both)
  | quantity(Quantity)
  | age(years: Numeral)
  | phone(number: Text, extension: Text?)
  | email(Text)
  | link(Text)
  | postal_code(Text)
  | reference(Text)
  | name(Both)
  | unclear(Kind, Doubt)

// Only an hour has a second reading, as a time or a length of time, and a number that may be an age
// or a time. So a date, an amount or a percentage has none, and is no fact's.
pub fn are_alternatives(value: Value, other_reading: Value?) -> Bool {
  match (value, other_reading else return true) {
    (:quantity(number), :age(years)) | (:age(years), :quantity(number)) =>
      number.unit is :bare | :years and number.size == years
    (:quantity(number), :time(_)) | (:time(_), :quantity(number)) if number.unit == :bare => true
    (:quantity(length), hour) | (hour, :quantity(length)) =>
      length.unit == :hours and hour is :time(_) | :unclear(:time, _)
    else => false
  }
}

// `start` and `end` count bytes of the text, and `words` are what's between them.
// A few phrases have two meanings, and then `value` is the likelier.
pub data Fact { value: Value, other_reading: Value? = none, words: Text, start: Size, end: Size }
  where are_alternatives(value, other_reading)

// A fact's value and any other reading, or nothing if there's no fact.
pub fn readings(fact: Fact?) -> List<Value> {
  [fact?.value, fact?.other_reading].filter_map(it => it)
}

// Whether this is the fact that was found, or that fact with its two readings swapped.
pub spec fn Fact.is_reading_of(self, found: Fact) -> Bool {
  (@words, @start, @end) == (found.words, found.start, found.end)
    and (self == found or (found.other_reading == @value and @other_reading == found.value))
}

// The fact as the other half should give it, or none if it's unclear. Its value leaves out some
// things that a reader needs, such as the 1 before a phone number and a link's "https://www.".
pub fn Fact.written(self, language: Language) -> Text? {
  claim never panics
  claim if @value.kind() is not :number | :phone | :link { result == @value.written(language) }

  written = try @value.written(language)
  match @value {
    // Plain digits may be a year or a file's number, which is never grouped and keeps its zeros.
    :quantity(Quantity { size, unit: :bare, is_negative: false })
      if @words.bytes.all(byte => byte.is_digit()) and Numeral.read(@words, language) == size =>
        @words
    :phone(number, _) if @words.trim_prefix("+").starts_with("1") and not number.starts_with("1") =>
      "1-{written}"
    :link(_) => @words
    else => written
  }
}

// What an official name stands for, which may be a time zone. It's unclear in the other language.
pub fn Value.named(name: Both, is_foreign: Bool = false) -> Value {
  claim result is :name(_) | :time_zone(_) | :unclear(:name | :time_zone, _)

  value: Value = if zones.any(zone => zone.name == name) { :time_zone(name) } else { :name(name) }
  if is_foreign { :unclear(value.kind(), :untranslated(name)) } else { value }
}

pub fn Value.kind(self) -> Kind {
  match self {
    :date(_) | :month(_, some(_)) => :date
    :month(_, none) | :weekday(_) => :day_or_month
    :time(_) => :time
    :time_zone(_) => :time_zone
    :quantity(quantity) => quantity.unit.kind
    :age(_) => :age
    :phone(_, _) => :phone
    :email(_) => :email
    :link(_) => :link
    :postal_code(_) => :postal_code
    :reference(_) => :reference
    :name(_) => :name
    :unclear(kind, _) => kind
  }
}

// The value in a language's own style, or none if it's unclear.
pub fn Value.written(self, language: Language) -> Text? {
  claim never panics

  match self {
    :date(date) => date.written(language)
    :month(month, some(year)) => "{month.written(language)} {year}"
    :month(month, none) => month.written(language)
    :weekday(weekday) => weekday.written(language)
    :time(time) => time.written(language)
    :quantity(quantity) => quantity.written(language)
    :age(size) =>
      Quantity { size, unit: if language == :english { :bare } else { :years } }.written(language)
    :phone(number, some(extension)) =>
      "{number}, {if language == :english { "ext." } else { "poste" }} {extension}"
    :phone(text, none) | :email(text) | :link(text) | :postal_code(text) | :reference(text) => text
    :name(name) | :time_zone(name) => name.get(language)
    :unclear(_, _) => none
  }
}

fn Quantity.written(self, language: Language) -> Text {
  sign = if @is_negative { "−" } else { "" }
  digits = @size.written(language, places: if @unit.kind == :amount { 2 } else { 0 })
  is_plural = match language {
    :english => @size != Numeral.of(1)
    :french => @size.whole != "" and @size.whole != "1"
  }

  written =
    @unit.pattern(language).replace("#", digits).replace("(s)", if is_plural { "s" } else { "" })
  match language {
    :english => sign + written
    // French keeps a number on one line with its groups and its unit.
    :french => sign + written.replace(" ", "\u{a0}")
  }
}
