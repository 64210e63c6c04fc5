// The two notices that the public gets.
import markup
import time
import ./calendar { Date, Month }
import ./language { Both, Language }
import ./notice { Notice }
import ./pair { is_blank }
import ./section { Section }

pub data Part { heading: Text, body: Text }
pub data Document { language: Language, title: Text, parts: List<Part> }

// Only `publish` makes an Edition, and every file and copy that leaves the page is made from one.
pub type Edition {
  pub readonly english: Document,
  pub readonly french: Document,
  pub readonly number: Int,
}

pub fn publish(notice: Notice) -> Edition? {
  // There's no edition of a draft, and none in just one language.
  claim (result is not none) == notice.is_final()

  // Each notice has the words that were approved, and the two have the same sections.
  claim if result is some(edition) {
    edition.english.title == approved_texts(notice, :title).english
      and edition.french.title == approved_texts(notice, :title).french
      and edition.english.parts == approved_parts(notice, :english)
      and edition.french.parts == approved_parts(notice, :french)
  }

  if not notice.is_final() { return none }
  Edition {
    english: draft(notice, :english),
    french: draft(notice, :french),
    number: notice.edition,
  }
}

// Which sections appear is judged by the English, for both languages.
spec fn approved_parts(notice: Notice, language: Language) -> [Part] {
  [Section.places, :deadlines, :fees, :instructions]
    .filter(section => not is_blank(approved_texts(notice, section).english))
    .map(section => Part {
      heading: section.heading(language),
      body: approved_texts(notice, section).get(language),
    })
}

spec fn approved_texts(notice: Notice, section: Section) -> Both {
  notice.pair(section).approval?.texts else Both {}
}

// One language's notice as it stands.
pub fn draft(notice: Notice, language: Language) -> Document {
  var parts = List<Part>()
  for section in Section.all {
    if section != :title and notice.pair(section).is_written(language) {
      parts.push(Part {
        heading: section.heading(language),
        body: notice.pair(section).texts.get(language),
      })
    }
  }

  Document { language, title: notice.pair(:title).texts.get(language), parts }
}

pub fn Document.banner(self) -> Str {
  if @language == :english { "Public notice" } else { "Avis public" }
}

// The line that dates a notice, and numbers it if it has been issued before.
pub fn imprint(language: Language, day: time.Date, number: Int) -> Text {
  date = Date { year: day.year, month: Month.all[day.month - 1], day: day.day }.written(language)
  match (language, number) {
    (:english, 1) => "Issued {date}"
    (:french, 1) => "Publié le {date}"
    (:english, _) => "Version {number}, issued {date}"
    (:french, _) => "Version {number}, publiée le {date}"
  }
}

pub fn Edition.as_text(self, day: time.Date) -> Text {
  [@english, @french]
    .map(document => {
      parts = document.parts.map(part => "{part.heading}\n{part.body}\n\n").join("")
      "{document.banner().upper_ascii()}\n{document.title}\n\n{parts}{imprint(document.language, day, @number)}\n"
    })
    .join("\n* * *\n\n")
}

const style: Html = embed "edition_style.html"

// A page that stands alone, with the two notices side by side.
pub fn Edition.as_html(self, day: time.Date) -> Html {
  articles =
    [@english, @french].map(document => document.as_html(imprint(document.language, day, @number)))

  // A window's title would show a tab as one space.
  title = "{@english.title} / {@french.title}".replace("\t", "\u{a0}".repeat(4))
  """
    <!doctype html>
    <meta charset="utf-8">
    <meta name="viewport" content="width=device-width, initial-scale=1">
    <title>{title}</title>
    {style}
    <main>{articles}</main>
    """
}

fn Document.as_html(self, imprint: Str) -> Html {
  var parts = List<Html>()
  for part in @parts {
    parts.push("<h2>{part.heading}</h2><p>{typed_html(part.body)}</p>\n")
  }

  """
    <article lang="{@language.code}">
    <header>{@banner()}</header>
    <h1>{typed_html(@title)}</h1>
    {parts}<footer>{imprint}</footer>
    </article>
    """
}

// Each tab is marked, so that the styles can keep it wide.
fn typed_html(text: Str) -> List<Html> {
  var cells = List<Html>()
  for at, cell in text.split('\t').list() {
    cells.push(if at == 0 { "{cell}" } else { "<span class=\"tab\">\t</span>{cell}" })
  }

  cells
}
