import ./check { check }
import ./language { Both }
import ./reading/helpers { usual_names }

test "each fact is marked where it stands, in the tone of its finding" {
  texts = Both { english: "$5 by May 1", french: "D’ici le 2 mai à Dieppe, 5 $" }
  expect pieces(texts.french, :french, check(texts, usual_names)).map(it => (it.text, it.tone)) == [
    ("D’ici le ", none),
    ("2 mai", some(:conflict)),
    (" à ", none),
    ("Dieppe", some(:query)),
    (", ", none),
    ("5 $", some(:same)),
    ("", none),
  ]
}

test "the findings of another text leave this one whole" {
  findings = check(Both { english: "a $5 or $600 fee" }, usual_names)
  expect pieces("aé $5", :english, findings + findings) == [Piece { text: "aé $5" }]
}
