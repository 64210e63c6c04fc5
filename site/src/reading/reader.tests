import ./helpers { facts_in }

const pieces: List<Text> = [
  "1", "12", "30", "555", "2027", "0142", "$", "%", ".", ",", ":", "-", "/", "(", ")", "@", "\n",
  "h", "p.m.", "to", "à", "de", "du", "le", "et", "March", "mars", "lundi", "Monday", "midi", "er",
  "million", "cent", "two", "deux", "ca", "A", "½", "heures", "dollars", "half past", "poste",
]

test "no digit is overlooked, and no facts overlap" (
  choices: List<(u8, Bool)>,
  language: Language,
) {
  var text = ""
  for (choice, is_spaced) in choices {
    text.add("{pieces[Int(choice) % pieces.size]}{if is_spaced { " " } else { "" }}")
  }

  var unread = "", at = 0
  for fact in facts_in(text, language) {
    expect at <= fact.start < fact.end
    unread.add(text[at..fact.start])
    at = fact.end
  }

  expect not (unread + text[at..]).bytes.any(byte => byte.is_digit())
}

test "any text can be read" (text: Text, language: Language) {
  for fact in facts_in(text, language) { expect text[fact.start..fact.end] == fact.words }
}
