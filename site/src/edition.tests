import ./notice_helpers { approve_as, write_both }
import ./reading/helpers { usual_names }

const day = time.Date { year: 2027, month: 3, day: 1 }

fn approved_notice() -> Notice {
  var notice = Notice(1)
  for (section, english, french) in [
    (Section.title, "Ferry", "Traversier"),
    (:fees, "$5", "5 $"),
    (:instructions, "Wait <here>", "Attendez"),
  ] {
    write_both(edit notice, section, english, french)
  }

  for section in Section.all { approve_as(edit notice, section, "") }
  notice
}

fn published() -> Edition {
  var notice = approved_notice()
  expect notice.finalize(Clock.now(), usual_names)
  publish(notice) else panic("it's final")
}

test "approval alone doesn't make an edition" { expect publish(approved_notice()) is none }

test "the text has both notices, without the sections that were left out" {
  expect published().as_text(day) == """
    PUBLIC NOTICE
    Ferry

    Fees
    $5

    Instructions
    Wait <here>

    Issued March 1, 2027

    * * *

    AVIS PUBLIC
    Traversier

    Droits
    5 $

    Marche à suivre
    Attendez

    Publié le 1er\u{a0}mars 2027

    """
}

test "the page has both notices, each marked with its language, and typed tags stay text" {
  html = published().as_html(day).text()
  (english, some(french)) = html.cut_text(`<article lang="fr">`) else panic("there's no French")
  expect english.contains(`<article lang="en">`) and english.contains("<p>Wait &lt;here&gt;</p>")
  expect french.contains("<h1>Traversier</h1>") and french.contains("<h2>Droits</h2><p>5 $</p>")
}

expect imprint(:english, day, 2) == "Version 2, issued March 1, 2027"

test "every element that shows typed words keeps their tabs and line breaks" {
  html = published().as_html(day).text()
  (_, some(articles)) = html.cut_text("<main>") else panic("it has a body")
  keeping = html.lines()
    .filter(line => line.contains("white-space: pre-wrap"))
    .flat_map(line => line.cut('{').0.replace(",", " ").words().list().map(tag => Text(tag)))
  for words in ["Ferry", "$5", "Wait", "Traversier", "5 $", "Attendez"] {
    (before, _) = articles.cut_text(">{words}")
    tag = before.cut_last('<').1 else panic("it's in an element")
    expect (tag, keeping.has(tag)) == (tag, true)
  }
}
