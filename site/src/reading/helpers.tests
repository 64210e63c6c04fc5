import ../language { Language }
import ./reader { read_facts }

// Each fact of the text, written out in English style, or else its doubt.
fn readings(text: Str, language: Language) -> List<Text> {
  read_facts(text, language).map(fact => match fact.value {
    :unclear(kind, _) => "unclear {kind.name}"
    else => fact.value.written(:english) else panic("a clear value can be written")
  })
}

pub fn english(text: Str) -> Text { readings(text, :english).join("; ") }
pub fn french(text: Str) -> Text { readings(text, :french).join("; ") }
