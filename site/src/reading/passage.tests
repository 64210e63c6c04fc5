fn plain_tokens(text: Str) -> List<Text> { Passage(text, :french).plain_tokens() }

test "a text is cut into plain words, digits and symbols" {
  expect plain_tokens("Jusqu’au 1ᵉʳ AOÛT") == ["jusqu", "'", "au", "1", "er", "aout"]
  expect plain_tokens("1\u{202f}250,50\u{a0}$\n9h–17h")
    == ["1", "250", ",", "50", "$", "\n", "9", "h", "-", "17", "h"]
}

test "what can't be seen doesn't split a word or a number" {
  expect plain_tokens("fe\u{301}v\u{ad}rier 1\u{200b}5") == ["fevrier", "15"]
}

test "a phrase matches whole tokens, and the longest wins" {
  passage = Passage("dès 8 h de l’après-midi", :french)
  expect passage.after(3, "de|de l'apres-midi|du soir") == 9
  expect passage.after(0, "de") is none
  expect passage.after(3, "del") is none
  expect passage.follows(1, "a|des") and not passage.follows(2, "a|des")
  expect passage.typed(1, 3) == "8 h"
}

test "every token can be found again in any text" (text: Text) {
  passage = Passage(text, :english)
  for at in 0..passage.size() { expect not passage.typed(at, at + 1).is_empty() }
}
