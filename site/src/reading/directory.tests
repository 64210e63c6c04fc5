import ./helpers { english, facts_in, french, usual_names }
import ./reader { read_facts }

test "every listed name is read as itself in both languages" {
  for name in official_names {
    for language in Language.all {
      expect facts_in(name.get(language), language).map(fact => fact.value) == [Value.named(name)]
    }
  }
}

test "the longest name wins" {
  expect english("the Saint John River at Saint John, N.B.")
    == "Saint John River; Saint John; New Brunswick"
  expect french("Service Nouveau-Brunswick, COMTE D'ALBERT")
    == "Service New Brunswick; Albert County"
}

test "a name that's left in the other language is unclear" {
  expect french("à Grand Falls") == "unclear name"
  expect english("in Grand-Sault") == "unclear name"
}

test "an editor's own name is read, even if it looks like a date" {
  name = Both { english: "March 8 Square", french: "place du 8-Mars" }
  expect not usual_names.has(name.french, :french) and Directory([name]).has(name.french, :french)
  expect read_facts("At March 8 Square", :english, Directory([name])).map(fact => fact.value)
    == [:name(name)]
}

test "a name of invisible letters is never found, even at an accent that stands alone" {
  names = Directory([Both { english: "\u{3164}", french: "\u{115f}" }])
  expect read_facts("Dieppe \u{301}", :english, names).map(fact => fact.words) == ["Dieppe"]
}
