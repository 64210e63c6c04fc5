// The field for one language of a pair, with its facts highlighted.
import ../language { Language }
import ../marking { pieces }
import ../matching { Finding }

// A textarea can't color its words. So it's transparent, and lies over a copy of its text that can.
pub view HalfField(
  text: Str,
  language: Language,
  findings: [Finding],
  is_compared: Bool,
  prompt: Str,
  ...textarea,
) {
  <div class="half" lang={language.code}>
    <span class="language-tag" aria-hidden="true">{language.code}</span>
    <div class="marks" aria-hidden="true">
      // The copy gives the field its height, so it has to hold the prompt too.
      if text.is_empty() { {prompt} }
      for at, piece in pieces(text, language, findings) key at {
        if piece.tone is some(tone) {
          <mark class={if is_compared { "tone-{tone.name}" } else { "tone-waiting" }}>
            {piece.text}
          </mark>
        } else {
          {piece.text}
        }
      }
    </div>
    <textarea value={text} placeholder={prompt} ...></textarea>
  </div>
}
