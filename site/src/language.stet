// The two languages of a notice, and values that come once in each.
import json { Json }

pub table Language | code: Literal | decimal_mark: Ascii | group_mark: Ascii {
  english          | "en"          | '.'                 | ','
  french           | "fr"          | ','                 | ' '
}

pub Language is Json

pub table Language.other(self) -> Language {
  :english => :french
  :french  => :english
}

// A text in English and in French.
pub data Both { english: Text = "", french: Text = "" }
pub Both is Json

pub fn Both.get(self, language: Language) -> Str {
  match language {
    :english => @english
    :french => @french
  }
}

pub fn Both.set(edit self, language: Language, text: Str) {
  match language {
    :english => @english = text
    :french => @french = text
  }
}
