// The five parts of a notice, each of which is a pair of fields.
import ./language { Language }

pub table Section | english: Str      | french: Str       | is_required: Bool {
  title           | "Title"           | "Titre"           | true
  places          | "Affected places" | "Lieux touchés"   | false
  deadlines       | "Deadlines"       | "Dates limites"   | false
  fees            | "Fees"            | "Droits"          | false
  instructions    | "Instructions"    | "Marche à suivre" | true
}

pub fn Section.heading(self, language: Language) -> Str {
  if language == :english { @english } else { @french }
}
