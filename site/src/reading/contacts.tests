import ./helpers { english, french }

test "a phone number is the same however it's punctuated" {
  for text in [
    "506-555-0142", "(506) 555-0142", "506 555-0142", "1 506 555 0142", "+1.506.555.0142",
  ] {
    expect english("Call {text}.") == "506-555-0142"
    expect french("Composez le {text}.") == "506-555-0142"
  }

  expect english("Route 10 506-555-0142") == "10; 506-555-0142"
  expect english("1. 506-555-0142") == "1; 506-555-0142"
  expect english("555-0142 or 9-1-1") == french("555-0142 ou le 911")
  expect french("500-1000 $") == "$500; $1,000"
}

test "an extension is part of its number" {
  expect english("506-555-0142, ext. 12") == "506-555-0142, ext. 12"
  expect french("506 555-0142 (poste 12)") == "506-555-0142, ext. 12"
}

test "an address ends before the sentence's punctuation" {
  expect english("Write to Roads.2027@Example.ca.") == "roads.2027@example.ca"
  expect french("l’adresse:info@example.ca (https://www.Example.ca/Routes/10/).")
    == "info@example.ca; example.ca/Routes/10"
  expect english("See example.ca, e.g. on weekends...or not") == "example.ca"
}

test "a postal code is read with or without its space" {
  expect english("E3B 5H1 or e3b5h1") == "E3B 5H1; E3B 5H1"
}

test "a reference keeps its letters, and a clause keeps its point" {
  expect english("File EIA-2027-014, unit 12B, section 4.2, 5KM") == "EIA-2027-014; 12B; 4.2; 5 km"
  expect french("Dossier EIA‑2027‑014, unité 12B, article 4.2, mi-2027")
    == "EIA-2027-014; 12B; 4.2; 2,027"
}

// All that RFC 3986 allows between the letters of a path or a query.
const path_marks = "-._~!$&'()*+,;=:@/?#%[]"

test "a web address is one whole fact, whatever its ending and its path" (
  ending: u8,
  marks: List<u8>,
) {
  endings: [Str] = ["ca", "com", "ly", "fr", "io", "gl", "museum"]
  path = marks.map(mark => "{Char(path_marks[Int(mark) % path_marks.size])}b2").join("")
  address = "example.{endings[Int(ending) % endings.size]}/a{path}"
  for (before, after) in [("See ", "."), ("(", "), then"), ("Apply—", "—or call"), ("“", "”")] {
    expect english("{before}{address}{after}") == address
    expect french("{before}https://www.{address}{after}") == address
  }
}

test "an address with no path is known by its ending, and other words with dots aren't one" {
  expect english("example.fr, example.io or example.ca,example.org")
    == "example.fr; example.io; example.ca; example.org"
  expect english("a.m./p.m., Mon.-Fri./Sat., and/or, e.g./i.e, U.S/Canada")
    == "Monday; Friday; Saturday"
  expect french("les étudiant.es/parents") == ""
  expect english("$1.50/day, 2.5km/h, $5/day/person") == "$1.50; 2.5 km/h; $5"
}
