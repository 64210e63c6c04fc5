// A fact is something that a text states, such as a date or a fee, apart from how it's written.
import ./clock { Time }
import ./language { Language }
import ./reading/numeral { Numeral }
import ./unit { Unit }

// Two facts that differ are shown side by side only if they're of one kind.
pub type Kind = time | amount | percentage | duration | measure | number

// Why some words that look like a fact can't be given a value.
pub type Doubt = bad_numeral | no_such_time | no_half

pub data Quantity { size: Numeral, unit: Unit, is_negative: Bool = false }

pub type Value = time(Time) | quantity(Quantity) | unclear(Kind, Doubt)

// `start` and `end` count bytes of the text, and `words` are what's between them.
// A few French phrases have two meanings, and then `value` is the likelier.
pub data Fact { value: Value, other_reading: Value? = none, words: Text, start: Size, end: Size }

pub fn Value.kind(self) -> Kind {
  match self {
    :time(_) => :time
    :quantity(quantity) => quantity.unit.kind
    :unclear(kind, _) => kind
  }
}

// The value in a language's own style, or none if it's unclear.
pub fn Value.written(self, language: Language) -> Text? {
  match self {
    :time(time) => time.written(language)
    :quantity(quantity) => quantity.written(language)
    :unclear(_, _) => none
  }
}

fn Quantity.written(self, language: Language) -> Text {
  sign = if @is_negative { "−" } else { "" }
  digits = @size.written(language, places: if @unit.kind == :amount { 2 } else { 0 })
  is_plural = match language {
    :english => @size != Numeral.of(1)
    :french => @size.whole != "" and @size.whole != "1"
  }

  written =
    @unit.pattern(language).replace("#", digits).replace("(s)", if is_plural { "s" } else { "" })
  match language {
    :english => sign + written
    // French keeps a number on one line with its groups and its unit.
    :french => sign + written.replace(" ", "\u{a0}")
  }
}
