// Everything that the page says. Its French is in site/catalogs/fr.json.
import messages
import ./language { Language }
import ./notice { Section }

pub table Say | text: Literal? {
  page_name | `Bilingual Public Notice Form`
  brand | `Avis · Notice`
  tagline | `Write each field in both languages, in either order. Their dates, amounts, contacts and names are compared as you type.`
  english | `English`
  french | `French`
  title | `Title`
  places | `Affected places`
  deadlines | `Deadlines`
  fees | `Fees`
  instructions | `Instructions`
  half(section: Text, language: Language) | `{section} in {language, select, english {English} other {French}}`
  untitled | `Untitled notice`
}

pub Say is translated

pub fn section_name(section: Section) -> Text {
  say(match section {
    :title => :title
    :places => :places
    :deadlines => :deadlines
    :fees => :fees
    :instructions => :instructions
  })
}
