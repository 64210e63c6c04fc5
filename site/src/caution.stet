// Things that a reviewer should look at, though they may be right. Only an order needs a reason.
import unicode
import ./fact { Kind }
import ./language { Both, Language }
import ./marking { pieces }
import ./matching { Finding }
import ./order { reorderings }
import ./reading/passage { Passage }
import ./reading/weekdays { read_weekday }
import ./section { Section }

pub type Caution = reordered(Kind) | same_words | unlisted(names: List<Text>)

pub fn cautions(section: Section, texts: Both, findings: [Finding]) -> List<Caution> {
  claim never panics
  claim terminates

  var found = reorderings(findings).map(it => Caution.reordered(it.kind))
  if is_copied(texts, findings) { found.push(:same_words) }
  if section == :places {
    names = Language.all.flat_map(language => unlisted_names(texts, findings, language))
    if not names.is_empty() { found.push(:unlisted(names)) }
  }

  found
}

// A list of towns can be the same in both languages, but a sentence can't.
fn is_copied(texts: Both, findings: [Finding]) -> Bool {
  if unicode.trim(texts.english) != unicode.trim(texts.french) { return false }
  prose = without_facts(texts, findings, :english)
  unicode.words(prose).count(word => word.char_list().any(unicode.is_letter)) >= 2
}

// Runs of capitalized words that weren't read as facts, and that the other half doesn't repeat.
fn unlisted_names(texts: Both, findings: [Finding], language: Language) -> List<Text> {
  passage = Passage(without_facts(texts, findings, language), language)
  var names = List<Text>(), at = 0
  while at < passage.size() {
    end = end_of_capitals(passage, at)
    if end > at and not only_opens_sentence(passage, at, end) { names.push(passage.typed(at, end)) }
    at = max(end, at + 1)
  }

  names.filter(name => not texts.get(language.other()).contains(name))
}

fn end_of_capitals(passage: Passage, at: Int) -> Int {
  claim result == at or passage.holds(at, result)

  var end = at
  while could_be_name(passage, end) {
    end += if passage.is_joint(end + 1, "-") and could_be_name(passage, end + 2) { 2 } else { 1 }
  }

  end
}

fn only_opens_sentence(passage: Passage, from: Int, to: Int) -> Bool {
  is_first = from == 0 or passage.plain(from - 1) is "." | "\n"
  is_first and to == from + 1 and passage.plain(to) is not "" | "\n" | "," | "."
}

// A weekday in a list is checked with its date, though it isn't among that fact's words.
fn could_be_name(passage: Passage, at: Int) -> Bool {
  passage.is_capitalized(at) and read_weekday(passage, at) is none
}

fn without_facts(texts: Both, findings: [Finding], language: Language) -> Text {
  pieces(texts.get(language), language, findings)
    .map(piece => if piece.tone is none { piece.text } else { "#" })
    .join("")
}
