// Cuts a text into pieces, so that its facts can be highlighted where they stand.
import ./check { is_conflict }
import ./language { Language }
import ./matching { Finding }

pub type Tone = same | query | conflict

pub data Piece { text: Text, tone: Tone? = none }

pub fn tone_of(finding: Finding) -> Tone {
  if finding.is_match() { :same } else if is_conflict(finding) { :conflict } else { :query }
}

pub fn pieces(text: Str, language: Language, findings: [Finding]) -> List<Piece> {
  marks = findings
    .filter_map(
      finding => finding.get(language).map(fact => (fact.start, fact.end, tone_of(finding)))
    )
    .sorted_by(mark => mark.0)

  var pieces = List<Piece>(), at = 0
  for (start, end, tone) in marks {
    pieces.push(Piece { text: text[at..start] })
    pieces.push(Piece { text: text[start..end], tone })
    at = end
  }

  pieces + [Piece { text: text[at..] }]
}
