import ../fact { Quantity }
import ../language { Language }
import ./helpers { english, facts_in, french }
import ./numeral { Numeral }

type Low = Int where 1 <= it <= 499

test "an amount is American just when it's marked so, and takes in no word beside it" {
  for amount in ["$50", "$ 50", "$2.5-million", "$10-20", "$2 to $3 million", "50 dollars"] {
    alone = facts_in(amount, :english).map(fact => (fact.words, fact.value))
    for word in ["us", "Us", "them", "bus", "C", "can"] {
      for text in ["Send {word} {amount} now", "the {amount} {word} residents pay"] {
        expect facts_in(text, :english).map(fact => (fact.words, fact.value)) == alone
      }
    }
  }

  for text in ["US$50", "US $50", "$50 US", "us$50", "USD 50", "$50 U.S.", "50 US dollars"] {
    expect english("Send us {text}") == "US$50"
  }

  for text in ["US$10-20", "US $10-20", "USD $10-20"] { expect english(text) == "US$10; US$20" }
  expect french("50 $ US, 50 $US, 50 $ us, 50 dollars US") == "US$50; US$50; US$50; US$50"
}

// The values of a text's facts, each of which has to be in American dollars.
fn american_sizes(text: Str, language: Language) -> List<Numeral?> {
  facts_in(text, language).map(fact => match fact.value {
    :quantity(Quantity { size, unit: :us_dollars, .. }) => some(size)
    else => none
  })
}

test "every mark makes every amount American, before it, after it or in brackets" (
  dollars: u16,
  language: Language,
) {
  (low, high) = (Size(dollars), Size(dollars) + 1)
  one: List<Numeral?> = [Numeral.of(low)]
  two: List<Numeral?> = [Numeral.of(low), Numeral.of(high)]
  millions: List<Numeral?> = [Numeral.of(low * 1_000_000)]
  amounts = match language {
    :english => [("${low}", one), ("${low} million", millions), ("${low}-{high}", two)]
    :french => [("{low} $", one), ("{low} M$", millions), ("de {low} à {high} $", two)]
  }

  for (amount, sizes) in amounts {
    for mark in ["US", "U.S.", "USD"] {
      var texts: List<Text> = ["{amount} {mark}", "{amount} ({mark})", "{amount}({mark} dollars)"]
      if language == :english { texts += ["{mark} {amount}", "{mark}{amount}"] }
      for text in texts {
        expect american_sizes(text, language) == sizes
        expect facts_in(text, language).last()?.end == text.size
        expect facts_in(text, language).first()?.start == if text.starts_with("de") { 3 } else { 0 }
      }
    }
  }
}

test "brackets that say more than the currency are no part of an amount" {
  expect english("$50 (US$40); $50 (U.S. $40); $50 U.S.$40") == "$50; US$40; $50; US$40; $50; US$40"
  expect english("$50 (US residents); $50 (us); 50 (US); $50 (US") == "$50; $50; 50; $50"
  expect english("$50\tU.S. $40; $50\t(US)") == "$50; US$40; US$50"
  expect french("50 $ (40 $ US); 50 $ (CA)") == "$50; US$40; $50"
}

test "a range shares its scale even if only its start is marked American" {
  for mark in ["US", "U.S. "] {
    expect english("{mark}$2 to $3 million") == "US$2,000,000; US$3,000,000"
    expect english("{mark}$2 to {mark}$3 million") == "US$2,000,000; US$3,000,000"
  }

  expect english("$2 to $3 million (US)") == "US$2,000,000; US$3,000,000"
}

test "a country's name says whose dollars they are" (count: Low) {
  for (prefix, in_english, in_french) in [
    ("US", "American|United States|US|U.S.", "américains|É.-U.|É-U|des États-Unis|(É.-U.)"),
    ("", "Canadian", "canadiens"),
  ] {
    for (scale, in_words, zeros) in [("", "", ""), (" million", " millions de", ",000,000")] {
      expected = "{prefix}${count}{zeros}"
      for name in in_english.split('|') {
        expect english("{count}{scale} {name} dollars") == expected
        expect english("${count}{scale} {name} dollars") == expected
      }

      for name in in_french.split('|') {
        expect french("{count}{in_words} dollars {name}") == expected
      }
    }
  }

  expect english("$50 American Express fee; 50 Canadian towns") == "$50; 50"
}

test "both ends of a range are American if its start is, unless the end says otherwise" (
  low: Low,
  rise: Low,
) {
  for mark in ["US", "US ", "U.S. ", "USD "] {
    for (opening, link) in [("", " to "), ("", "–"), ("", " – "), ("between ", " and ")] {
      start = "{opening}{mark}${low}{link}"
      expect english("{start}${low + rise}") == "US${low}; US${low + rise}"
      expect english("{start}${low + rise} million") == "US${low},000,000; US${low + rise},000,000"
      expect english("{start}${low + rise} CAD").ends_with("; ${low + rise}")
      expect english("{start}C${low + rise}").ends_with("; ${low + rise}")
    }

    // These give one price in two currencies.
    for link in [" or ", " and ", ", ", " (", "/"] {
      expect english("{mark}${low}{link}${low + rise}") == "US${low}; ${low + rise}"
    }
  }

  expect english("US$1.5 million to $2 million") == "US$1,500,000; US$2,000,000"
}

fn combined(firsts: [Str], lasts: [Str]) -> List<Text> {
  firsts.flat_map(first => lasts.map(last => "{first} {last}"))
}

test "each wording for American funds makes any amount American, and belongs to it" {
  set_time_limit(120s)
  wordings = combined(["US", "U.S.", "American"], ["funds", "dollars", "currency"])
    + combined(["dollars", "fonds", "devises"], ["US", "américains", "américaines"])
  for (language, amount, size) in [
    (Language.english, "$50", "50"),
    (:english, "US$50", "50"),
    (:english, "$2.5 million", "2,500,000"),
    (:english, "fifty dollars", "50"),
    (:english, "five dollars and ten cents", "5.10"),
    (:french, "50 $", "50"),
    (:french, "50 $ US", "50"),
    (:french, "2,5 millions de dollars", "2,500,000"),
    (:french, "75 cents", "0.75"),
  ] {
    for setting in [" #", " in #", " en #", " (#)", " (in #)", " (en #)", "[#]", "  in #"] {
      for wording in wordings {
        words = amount + setting.replace("#", wording)
        expect facts_in("x {words} x", language)
            .map(fact => (fact.words, fact.value.written(:english) else "unclear"))
          == [(words, "US${size}")]
      }
    }
  }
}

test "American funds reach back across a range, and count in brackets that go on" {
  expect english("$10 to $20 in U.S. funds; $2-3 million (US currency)")
    == "US$10; US$20; US$2,000,000; US$3,000,000"
  expect french("de 10 à 20 $ en devises américaines") == "US$10; US$20"
  expect french("de 10 à 20 dollars américaines") == "US$10; US$20"

  // A correction mustn't take one bracket and leave the other.
  expect english("$50 (U.S. funds only)") == "US$50"
  expect facts_in("$50 (U.S. funds only)", :english)[0].words == "$50"
}

test "no other words about America or funds change an amount" {
  for words in [
    ", payable in U.S. funds", ". U.S. funds", " or U.S. funds", " in funds", " in Canadian funds",
    " in U.S. ports", " (U.S. residents)", " in American stores", " in us funds the park",
  ] {
    expect facts_in("$50{words}", :english).map(fact => fact.words) == ["$50"]
    expect english("$50{words}") == "$50"
  }

  expect french("50 $ en fonds publics; 50 $ en devises; 50 $ (fonds usés)") == "$50; $50; $50"
  expect english("€50 in U.S. funds; 50 American funds; $50 in dollars US$40")
    == "€50; 50; $50; US$40"
  expect english("$50 in U.S. dollars and 25 cents a page") == "US$50; $0.25"
}

test "more marks can follow words about funds, but only such words can follow other brackets" {
  for (text, words) in [
    ("$50 [U.S. funds] dollars", "$50 [U.S. funds] dollars"),
    ("$50 (US) in U.S. funds dollars", "$50 (US) in U.S. funds"),
    ("$50 (US) dollars", "$50 (US)"),
    ("$50 [US]", "$50"),
  ] {
    expect facts_in(text, :english).map(fact => fact.words) == [words]
  }
}
