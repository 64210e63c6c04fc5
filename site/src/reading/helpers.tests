import ../fact { Fact, Value }
import ../language { Language }
import ./directory { Directory }
import ./reader { read_facts }

pub const usual_names = Directory([])

pub fn facts_in(text: Str, language: Language) -> List<Fact> {
  read_facts(text, language, usual_names)
}

// Each fact of the text, written out in English style, or else its doubt.
fn readings(text: Str, language: Language) -> List<Text> {
  facts_in(text, language).map(fact => match fact.value {
    :unclear(kind, _) => "unclear {kind.name}"
    else => fact.value.written(:english) else panic("a clear value can be written")
  })
}

pub fn english(text: Str) -> Text { readings(text, :english).join("; ") }
pub fn french(text: Str) -> Text { readings(text, :french).join("; ") }

pub fn values(text: Str, language: Language) -> List<Value> {
  facts_in(text, language).map(fact => fact.value)
}

// Each fact's words and value.
pub fn stated(text: Str, language: Language) -> List<(Text, Value)> {
  facts_in(text, language).map(fact => (fact.words, fact.value))
}
