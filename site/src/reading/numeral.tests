fn in_english(text: Str, language: Language) -> Text? {
  (try Numeral.read(text, language)).written(:english)
}

test "each language has its own marks" {
  expect in_english("1,250.5", :english) == "1,250.5"
  expect in_english("1 250,5", :french) == "1,250.5"
  expect in_english("1,250", :english) == "1,250"
  expect in_english("1,250", :french) == "1.25"
}

test "grouping and extra zeros make no difference" {
  for text in ["1250000", "1 250 000", "1,250,000", "01250000.00"] {
    expect Numeral.read(text, :english) == Numeral.of(1_250_000)
  }

  expect in_english(".50", :english) == "0.5"
  expect in_english("0,00", :french) == "0"
}

test "what breaks a language's conventions isn't read" {
  for text in ["", ".", "12,50", "1,2345", "1,250 000", "1.2.3", ",250", "1.250,50"] {
    expect Numeral.read(text, :english) is none
  }

  for text in ["12.50", "1,250.50", "1,250,000", "12 50"] {
    expect Numeral.read(text, :french) is none
  }
}

test "a price keeps both digits of its cents" {
  expect Numeral("1250", "5").written(:french, places: 2) == "1 250,50"
  expect Numeral("1250", "").written(:french, places: 2) == "1 250"
  expect Numeral("", "125").written(:english, places: 2) == "0.125"
}

test "shifting moves the decimal mark" {
  expect Numeral("2", "5").shifted(6) == Numeral.of(2_500_000)
  expect Numeral("5", "").shifted(-2) == Numeral("", "05")
  expect Numeral.of(0).shifted(9) == Numeral.of(0)
}

test "a number reads back in either language" (units: Size, places: u8, language: Language) {
  number = Numeral.of(units).shifted(-Int(places % 20))
  expect Numeral.read(number.written(language, places: 2), language) == number
}
