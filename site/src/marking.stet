// Cuts a text into pieces, so that its facts can be highlighted where they stand.
import ./check { is_conflict }
import ./language { Language }
import ./matching { Finding }

pub type Tone = same | query | conflict

pub data Piece { text: Text, tone: Tone? = none }

pub fn tone_of(finding: Finding) -> Tone {
  if finding.is_match() { :same } else if is_conflict(finding) { :conflict } else { :query }
}

pub fn pieces(text: Str, language: Language, findings: [Finding]) -> List<Piece> {
  claim never panics

  // The pieces lie under the field, so together they have to be its text.
  claim result.flat_map(piece => piece.text.bytes) == text.bytes

  marks = findings
    .filter_map(
      finding => finding.get(language).map(fact => (fact.start, fact.end, tone_of(finding)))
    )
    .sorted_by(mark => mark.0)

  var pieces = List<Piece>(), at = 0
  for (start, end, tone) in marks {
    invariant text.is_boundary(at)
      and pieces.flat_map(piece => piece.text.bytes) == text.bytes[..at]

    // That facts don't overlap is only tested, and it's better to lose a highlight than the field.
    (some(plain), some(marked)) = (text.slice(at, start), text.slice(start, end)) else continue
    pieces.push(Piece { text: plain })
    pieces.push(Piece { text: marked, tone })
    at = end
  }

  pieces + [Piece { text: text[at..] }]
}
