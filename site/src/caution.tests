import ./check { check }
import ./reading/helpers { usual_names }

fn about(english: Str, french: Str, section: Section = :fees) -> List<Caution> {
  texts = Both { english, french }
  cautions(section, texts, check(texts, usual_names))
}

test "fees that have changed places are noticed" {
  expect about("Adults $9, children $5", "Adultes 5 $, enfants 9 $") == [:reordered(:amount)]
  expect about("$9 by May 1, then $5", "Avant le 1er mai 9 $, puis 5 $") == []
  expect about("$9, $5", "5 $, 8 $") == []
}

test "ages that have changed places are noticed" {
  expect about(
    "Under 12 free, over 65 half price",
    "Moins de 65 ans gratuit, plus de 12 ans réduit",
  ) == [:reordered(:age)]
}

test "a sentence that was pasted into both halves is noticed" {
  expect about("No charge", "No charge ") == [:same_words]
  expect about("Moncton, Dieppe", "Moncton, Dieppe") == []
}

test "places that aren't in the directory are pointed out, unless both halves have them" {
  english = "Homes in Alma, Moncton and Harvey\nMinto"
  french = "Maisons à Alma, Moncton et Petit-Rocher"
  expect about(english, french, section: :places)
    == [:unlisted(["Harvey", "Minto", "Petit-Rocher"])]
  expect about(english, french) == []
}

test "a phone number that differs doesn't hide two that have changed places" {
  english = "Fire 555-0141, police 555-0142, questions 555-0143"
  expect about(english, "Feu 555-0142, police 555-0141, questions 555-0144") == [:reordered(:phone)]
  expect about(english, "Feu 555-0141, police 555-0142, questions 555-0144") == []
}

test "a plain number has its place among the phone numbers just if it's one that's dialled" {
  dialled = [211, 311, 411, 511, 611, 711, 811, 911]
  for number in 0..1200 {
    swapped = about("Route {number}, or 555-0101", "555-0101, ou route {number}")
    expect (number, swapped)
      == (number, if dialled.has(number) { [:reordered(:phone)] } else { [] })
  }
}

type Service = Int where 2 <= it <= 9

test "two service numbers keep their order however they're written, but not with a unit" (
  first: Service,
  second: Service,
) {
  for (ours, theirs) in [("11", "11"), ("11", "-1-1"), ("-1-1", "11"), ("-1-1", "-1-1")] {
    english = "Call {first}{ours} or {second}{ours}"
    expect about(english, "Composez le {first}{theirs} ou le {second}{theirs}") == []
    expect about(english, "Composez le {second}{theirs} ou le {first}{theirs}")
      == if first == second { [] } else { [:reordered(:phone)] }
  }

  for (english, french) in [("$#", "# $"), ("#%", "# %"), ("# km", "# km"), ("# days", "# jours")] {
    expect about(
      "{english.replace("#", "{first}11")}; {second}11; 555-0101",
      "{second}11; 555-0101; {french.replace("#", "{first}11")}",
    ) == []
  }
}

test "a place that has a line to itself is pointed out, however the next line starts" {
  expect about("Minto\nand area", "Chipman\net environs", section: :places)
    == [:unlisted(["Minto", "Chipman"])]
}

test "a list's dashes don't let 911 and 811 change places, though they're read as minus signs" {
  expect about("-911 fire\n-811 advice", "-811 feu\n-911 conseils") == [:reordered(:phone)]
}
