import ./check { check }
import ./reading/helpers { usual_names }

fn about(english: Str, french: Str, section: Section = :fees) -> List<Caution> {
  texts = Both { english, french }
  cautions(section, texts, check(texts, usual_names))
}

test "fees that have changed places are noticed" {
  expect about("Adults $9, children $5", "Adultes 5 $, enfants 9 $") == [:reordered(:amount)]
  expect about("$9 by May 1, then $5", "Avant le 1er mai 9 $, puis 5 $") == []
  expect about("$9, $5", "5 $, 8 $") == []
}

test "ages that have changed places are noticed" {
  expect about(
    "Under 12 free, over 65 half price",
    "Moins de 65 ans gratuit, plus de 12 ans réduit",
  ) == [:reordered(:age)]
}

test "a sentence that was pasted into both halves is noticed" {
  expect about("No charge", "No charge ") == [:same_words]
  expect about("Moncton, Dieppe", "Moncton, Dieppe") == []
}

test "places that aren't in the directory are pointed out, unless both halves have them" {
  english = "Homes in Alma, Moncton and Harvey\nMinto"
  french = "Maisons à Alma, Moncton et Petit-Rocher"
  expect about(english, french, section: :places)
    == [:unlisted(["Harvey", "Minto", "Petit-Rocher"])]
  expect about(english, french) == []
}

test "a phone number that differs doesn't hide two that have changed places" {
  english = "Fire 555-0141, police 555-0142, questions 555-0143"
  expect about(english, "Feu 555-0142, police 555-0141, questions 555-0144") == [:reordered(:phone)]
  expect about(english, "Feu 555-0141, police 555-0142, questions 555-0144") == []
}
