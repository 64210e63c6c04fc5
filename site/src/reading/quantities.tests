import unicode
import ../language { Language }
import ../unit { Unit }
import ./endings { spellings }
import ./helpers { english, facts_in, french }
import ./numeral { Numeral }

test "an amount is read in each language's style" {
  expect english("Pay $1,250.50, or $1250.5.") == "$1,250.50; $1,250.50"
  expect french("Payez 1 250,50 $, ou 1250,5$.") == "$1,250.50; $1,250.50"
  expect french("1\u{202f}250,50\u{a0}$ ou 50 dollars") == "$1,250.50; $50"
  expect english("$50.00, $ 50, 50 dollars, CAD 50 or $10 000") == "$50; $50; $50; $50; $10,000"
}

test "cents are hundredths of a dollar" {
  expect english("75 cents, 75¢, $.75 or $0.125") == "$0.75; $0.75; $0.75; $0.125"
  expect french("75 cents, 75 ¢, 0,75 $ ou 12,5 ¢") == "$0.75; $0.75; $0.75; $0.125"
}

test "millions are multiplied out, and a French billion isn't an English one" {
  expect english("$2.5 million, $2.5M, $2.5 M or $40K")
    == "$2,500,000; $2,500,000; $2,500,000; $40,000"
  expect french("2,5 millions de dollars, 2,5 M$ ou 40 k$") == "$2,500,000; $2,500,000; $40,000"
  expect english("$1 billion") == french("1 milliard de dollars")
  expect french("1 billion de dollars") == "$1,000,000,000,000"
}

test "the currency and the sign are part of an amount" {
  expect english("US$5, $5 US, €5, -$5, $-5") == "US$5; US$5; €5; −$5; −$5"
  expect french("5 $ US, 5 $ CA, 5 €, −5 $") == "US$5; $5; €5; −$5"
  expect english("$50 US$40, 5 dollars US") == "$50; US$40; US$5"
  expect french("5 dollars américains, 5 millions de dollars US") == "US$5; US$5,000,000"
  expect english("- $5\n- $10-$20") == "$5; $10; $20"
  expect french("- 5 $\n- 10 $-20 $") == "$5; $10; $20"
}

test "one language's marks aren't taken for the other's" {
  expect french("1,500 $") == "$1.50"
  expect french("12.50 $ ou $1,250.50") == "unclear amount; unclear amount"
  expect english("12,50 $") == "unclear amount"
}

test "numbers that stand side by side stay apart" {
  expect english("Zone 2 $50") == "2; $50"
  expect french("en 2027 100 places à 5 $ 20 $") == "2,027; 100; $5; $20"
  expect french("lot 12\n500 $") == "12; $500"
}

test "a tab or two spaces end a number, and one space doesn't" {
  expect french("Classe 1\t120 $; Classe 1  120 $") == "1; $120; 1; $120"
  expect french("Classe 1 120 $") == "$1,120"
  expect french("120  $; 30  jours") == "$120; 30 days"
  expect english("Class 1\t$  120\tM-F; $2.5  million") == "1; $120; $2,500,000"
  expect french("quatre\tvingt; 50 $\tAméricains") == "4; 20; $50"
}

test "other units are read too" {
  expect english("15%, a 30-day wait, 10 business days") == "15%; 30 days; 10 business days"
  expect french("15 %, 30 jours, 10 jours ouvrables") == "15%; 30 days; 10 business days"
  expect english("2.5 km at 50 km/h, 2½ weeks, -5°C") == "2.5 km; 50 km/h; 2.5 weeks; −5°C"
  expect french("2,5 km à 50 km/h, 5 m, 3 millions de litres")
    == "2.5 km; 50 km/h; 5 m; 3,000,000 litres"
}

test "the start of a range shares the unit of its end" {
  expect french("de 10 à 20 $; entre un et trois jours") == "$10; $20; 1 day; 3 days"
  expect english("5-10 km; $2 to $3 million") == "5 km; 10 km; $2,000,000; $3,000,000"
  expect english("$10-20; $1.5-2 million; $5-10 km")
    == "$10; $20; $1,500,000; $2,000,000; $5; 10 km"
  expect french("passe de 7 à 5 $; de 2027 à 5 $") == "$7; $5; 2,027; $5"
  expect french("de 2 à 3 millions de dollars") == "$2,000,000; $3,000,000"
}

test "a number that only stands next to an amount isn't one" {
  expect english("$500 to $2 million; Option 1 - $50; 2 to $5") == "$500; $2,000,000; 1; $50; 2; $5"
  expect french("en 2027 à 50 $; zone 2 à 50 $") == "2,027; $50; 2; $50"
}

test "a half isn't dropped" {
  expect english("two and a half days; two and a half million dollars") == "2.5 days; $2,500,000"
  expect english("half a million dollars") == "$500,000"
  expect french("un demi-million de dollars") == "$500,000"
  expect french("deux jours et demi; deux dollars et demi") == "2.5 days; unclear amount"
}

// These write a price without any help from the code that's being tested.
fn in_english(cents: Size) -> Text { "${(cents / 100).with_commas()}.{(cents % 100).zero_pad(2)}" }

fn in_french(cents: Size, space: Str) -> Text {
  "{(cents / 100).with_commas().replace(",", space)},{(cents % 100).zero_pad(2)}{space}$"
}

test "two prices are read as equal just when they are" (cents: Size, other: Size) {
  reading = english("The fee is {in_english(cents)}.")
  for space in [" ", "\u{a0}", "\u{202f}"] {
    for candidate in [cents, other, cents / 10, cents / 1000] {
      is_equal = french("Les droits sont de {in_french(candidate, space)}.") == reading
      expect is_equal == (candidate == cents)
    }
  }
}

test "a quantity reads back as the page writes it" (
  units: Size,
  is_negative: Bool,
  language: Language,
) {
  for unit in Unit.all {
    quantity = Quantity { size: Numeral.of(units).shifted(-2), unit, is_negative }
    text = fact.Value.quantity(quantity).written(language) else panic("it's clear")
    expect facts_in(text, language).map(found => found.value) == [:quantity(quantity)]
  }
}

test "a scale or a unit may be joined by hyphens" {
  expect english("a $2.5-million or $3-billion plan") == "$2,500,000; $3,000,000,000"
  expect english("two-million-dollar; 5-million-litre") == "$2,000,000; 5,000,000 litres"
  expect english("10-per-cent; five-business-day") == "10%; 5 business days"
  expect english("five-working-day; 50-kilometre-per-hour") == "5 business days; 50 km/h"
  expect english("half-a-million-dollar; five-dollar-and-ten-cent") == "$500,000; $5.10"
  expect english("one-million-two-hundred-thousand-dollar") == "$1,200,000"
  expect english("$2.5-M; $5-million-US; 5-MILLION TREES") == "$2,500,000; US$5,000,000; 5,000,000"
  expect french("2,5-millions de dollars; dix-pour-cent; 5-M$") == "$2,500,000; 10%; $5,000,000"
}

test "a range may be joined by hyphens too" {
  for text in ["$2 to $3-million", "$2- to $3-million", "$2-to-$3-million", "$2-3-million"] {
    expect english(text) == "$2,000,000; $3,000,000"
  }

  expect facts_in("five- to ten-day", :english).map(fact => fact.words) == ["five-", "ten-day"]
  expect english("two-million-three-million") == "2,000,000; 3,000,000"
  expect english("between one-hundred and two-hundred") == "100; 200"
}

test "not every dash joins a scale to a price" {
  expect english("$5—millions pay it; $20-b; $10-per-day") == "$5; $20; $10"
  expect english("Lot 2-A 50 km") == "2-A; 50 km"
}

// Each number comes with its value in tenths.
const numbers: [(Str, Size)] = [
  ("5", 50),
  ("2.5", 25),
  ("two", 20),
  ("twenty five", 250),
  ("two and a half", 25),
  ("two hundred and fifty", 2500),
]

const scales: [(Str, Size)] = [
  ("", 1),
  (" thousand", 1000),
  (" million", 1_000_000),
  (" billion", 1_000_000_000),
]

// The bits of `choices` say which spaces become hyphens.
fn hyphenated(phrase: Str, choices: u8) -> Text {
  var text = ""
  for at, word in phrase.split(' ').list() {
    if at > 0 {
      text.add(if (Int(choices) >> (at % 8)) & 1 == 0 { "-" } else { " " })
    }

    text.add(word)
  }

  text
}

test "a quantity is one fact of the right value, whichever of its spaces are hyphens" (
  count_at: u8,
  scale_at: u8,
  choices: u8,
) {
  (count, tenths) = numbers[Int(count_at) % numbers.size]
  (scale, factor) = scales[Int(scale_at) % scales.size]
  var phrases: List<(Text, Unit)> = [("${count}{scale}", :dollars)]
  for unit in Unit.all {
    for spelling in spellings(unit).split('|') {
      if spelling.get(0) is some('a'..='z') { phrases.push(("{count}{scale} {spelling}", unit)) }
    }
  }

  for (phrase, unit) in phrases {
    words = hyphenated(phrase, choices)
    quantity = Quantity { size: Numeral.of(tenths * factor).shifted(-1), unit }
    expect facts_in("the {words} plan", :english).map(fact => (fact.words, fact.value))
      == [(words, :quantity(quantity))]
  }
}

type Low = Int where 1 <= it <= 499

test "a range of prices shares its scale across every link" (low: Low, rise: Low) {
  for link in [" to ", " through ", "-", "–", " - ", " – "] {
    expect english("from ${low}{link}${low + rise} million")
      == "${low},000,000; ${low + rise},000,000"
  }

  // A loose dash also parts a label from its price.
  expect french("Option {low} – {low + rise} $") == "{low}; ${low + rise}"
  expect english("Option {low} – {low + rise}%") == "{low}; {low + rise}%"
}

test "every fraction that Unicode has is read exactly, or else is unclear" (whole: u8) {
  for fraction in "¼½¾⅐⅑⅒⅓⅔⅕⅖⅗⅘⅙⅚⅛⅜⅝⅞".char_list() {
    (top, some(bottom)) = unicode.nfkd("{fraction}").cut_text("\u{2044}") else panic("it has a bar")
    (over, under) = (top.to_int() else 0, bottom.to_int() else 0)
    for (start, units) in [(Text(""), 0), ("{whole}", Int(whole)), ("{whole} ", Int(whole))] {
      size = Numeral.of(Size(units * 1000 + over * 1000 / under)).shifted(-3)
      value: fact.Value = if over * 1000 % under == 0 {
        :quantity(Quantity { size, unit: :percent })
      } else {
        :unclear(:percentage, :bad_numeral)
      }

      for language in Language.all {
        expect facts_in("{start}{fraction} %", language).map(found => found.value) == [value]
      }
    }
  }
}

test "a decimal mark starts a number wherever it ends no word or number" (digits: u8) {
  size = Numeral.of(Size(digits)).shifted(-3)
  for opening in ["", "x ", "x\n", "(", "x:", "x=", "±", "~", "<", "x/", "x–", "«", "\""] {
    for (language, mark) in [(Language.english, "."), (:french, ",")] {
      text = "{opening}{mark}{digits.zero_pad(3)} %"
      expect (text, facts_in(text, language).map(found => found.value))
        == (text, [:quantity(Quantity { size, unit: :percent })])
    }
  }

  expect english("-.5%; .5-.75%; €.50") == "−0.5%; 0.5%; 0.75%; €0.50"
  expect english("no.50; fee...50; (fee).50; 5%.50; ,50") == "50; 50; 50; 5%; 50; 50"
  expect french("5 $,10 $; frais,10 $; 5 €,10 €; 5 %,10 %") == "$5; $10; $10; €5; €10; 5%; 10%"
}

test "every way to give a scale multiplies the whole amount" (count: Low) {
  for (power, in_english, in_french) in [
    (3, "K|k| K| thousand", " k$| K$| mille dollars"),
    (6, "M|m| M|MM| MM|mn| mn| mil| million", " M$| M $| millions de dollars"),
    (9, "B|b| B|bn| bn| Bn| billion", " G$| Md$| Mds$| milliards de dollars"),
  ] {
    expected = "${count}{",000".repeat(power / 3)}"
    for scale in in_english.split('|') { expect english("a ${count}{scale} plan") == expected }
    for scale in in_french.split('|') { expect french("un plan de {count}{scale}") == expected }
  }

  expect french("{count} millions et demi de dollars") == "${count},500,000"
  expect french("{count} milliards et demi d’euros") == "€{count},500,000,000"
}

test "a letter that starts something else is no scale" {
  expect english("$20 K-12 pupils; $90 B&B; $5 b; $5 m; $5\tB") == "$20; K-12; $90; $5; $5; $5"
  expect english("$2 B-$3 B") == "$2,000,000,000; $3,000,000,000"
}

test "a share of a million, and French hundreds past ten, have their whole value" {
  for (share, thousands) in [
    ("half a|half of a", 500),
    ("a quarter of a|a quarter-|a quarter|one quarter of a|quarter of a", 250),
    ("three quarters of a|three-quarters of a", 750),
  ] {
    for words in share.split('|') {
      expect english("{words} million dollars".replace("- ", "-")) == "${thousands},000"
    }
  }

  expect french("un quart de million de dollars; trois quarts de million de dollars")
    == "$250,000; $750,000"
  for at, word in "onze douze treize quatorze quinze seize dix-sept dix-huit dix-neuf".words()
      .list() {
    expect french("{word} cents dollars; {word} cents la page") == "$1,{at + 1}00; $0.1{at + 1}"
  }
}
