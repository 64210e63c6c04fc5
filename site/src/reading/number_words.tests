import ./helpers { english, french }

test "English numbers are read from words" {
  expect english("thirty days, twenty-one weeks, Fifty dollars") == "30 days; 21 weeks; $50"
  expect english("two hundred and five; a thousand; twelve thousand three hundred")
    == "205; 1,000; 12,300"
  expect english("between one hundred and two hundred") == "100; 200"
  expect english("a million dollars, ten per cent, a dollar") == "$1,000,000; 10%; $1"
}

test "French counts by twenties" {
  expect french("vingt et un; soixante-dix; soixante et onze; soixante-dix-sept")
    == "21; 70; 71; 77"
  expect french("quatre-vingts; quatre-vingt-un; quatre-vingt-dix-neuf") == "80; 81; 99"
  expect french("un million deux cent mille dollars") == "$1,200,000"
  expect french("entre vingt et trente") == "20; 30"
  expect french("mille deux cent cinquante dollars; deux-mille-cent") == "$1,250; 2,100"
}

test "a French cent may be a hundred, a coin or a percentage" {
  expect french("deux cents dollars; cent dollars") == "$200; $100"
  expect french("cinquante cents; un cent; dix pour cent") == "$0.50; $0.01; 10%"
}

test "one and un count only with a unit" {
  expect english("No one may park for more than one week") == "1 week"
  expect french("Un permis neuf est valide un an ou neuf mois") == "1 year; 9 months"
}

test "a number that's repeated in brackets is one fact, if the two agree" {
  expect english("thirty (30) days") == "30 days"
  expect french("trente (60) jours") == "30; 60"
}

test "dollars and cents make one amount" {
  expect english("five dollars and five cents") == "$5.05"
  expect french("5 dollars 50 cents") == "$5.50"
  expect english("$5 and 50 cents a page") == "$5; $0.50"
}
