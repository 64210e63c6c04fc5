import ./check { check }
import ./reading/helpers { usual_names }

fn corrected(english: Str, french: Str, language: Language) -> Text? {
  texts = Both { english, french }
  finding = try check(texts, usual_names).first_where(finding => not finding.is_match())
  (try propose(texts, finding, language, usual_names)).after.replace("\u{a0}", " ")
}

test "either half can take the other's value, in its own style" {
  expect corrected("Fee:\n$1,250.50 each", "Droits :\n12,5 $ chacun", :french)
    == "Droits :\n1 250,50 $ chacun"
  expect corrected("Fee:\n$1,250.50 each", "Droits :\n12,5 $ chacun", :english)
    == "Fee:\n$12.50 each"
  expect corrected("By May 1, 2027.", "Le 2 mai.", :french) == "Le 1er mai 2027."
  expect corrected("Come at noon.", "Venez à 13 h.", :english) == "Come at 1 p.m."
}

test "a name that wasn't translated gets its official form" {
  expect corrected("Grand-Sault", "Grand Falls", :french) == "Grand-Sault"
}

test "nothing is proposed from a fact that's missing or unclear" {
  expect corrected("$5", "Gratuit", :french) is none
    and corrected("$5", "Gratuit", :english) is none
  expect corrected("$5", "5.50 $", :english) is none
}

test "nothing is proposed that would be read as something else" {
  expect corrected("$250", "lot 12 50 $", :french) is none
}
