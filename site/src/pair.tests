import ./notice_helpers { approval_of }
import ./reading/helpers { usual_names }

fn written(english: Str, french: Str) -> Pair {
  var pair = Pair()
  pair.write(:english, english)
  pair.write(:french, french)
  pair
}

test "the halves can be written in either order, a key at a time" (first: Language) {
  var pair = Pair()
  for text in ["a", "ab"] { pair.write(first, text) }
  expect pair.stage(usual_names) == :missing(first.other())
  for text in ["x", "xy"] { pair.write(first.other(), text) }
  expect pair.stage(usual_names) == :ready

  pair.write(first, "abc")
  expect pair.stage(usual_names) == :stale(first.other()) and pair.earlier_text(first) == "ab"
  for text in ["xyz", "xyzz"] { pair.write(first.other(), text) }
  expect pair.stage(usual_names) == :ready
}

test "undoing an edit clears the staleness, and doesn't bring the approval back" {
  var pair = written("Open", "Ouvert")
  expect pair.approve(approval_of(pair), usual_names)
  pair.write(:french, "Fermé")
  expect pair.stage(usual_names) == :stale(:english)
    and not pair.approve(approval_of(pair), usual_names)
  pair.write(:french, "Ouvert")
  expect pair.stage(usual_names) == :ready
}

test "a translation that's touched and put back is still stale" {
  var pair = written("Open", "Ouvert")
  pair.write(:english, "Closed")
  for text in ["Ouverte", "Ouvert"] { pair.write(:french, text) }
  expect pair.is_stale(:french)
  pair.confirm()
  expect pair.stage(usual_names) == :ready
}

test "clearing a half and typing it again doesn't hide the change" {
  var pair = written("Open", "Ouvert")
  for text in ["", "C", "Closed"] { pair.write(:english, text) }
  expect pair.is_stale(:french)
}

test "a finished translation can be revised in turn, but mending a conflict is no revision" {
  var finished = written("$5", "5 $"), conflicting = written("$5", "6 $")
  finished.settle(usual_names)
  finished.write(:french, "5 $ par jour")
  expect finished.is_stale(:english)

  conflicting.settle(usual_names)
  conflicting.write(:french, "5 $")
  expect conflicting.stage(usual_names) == :ready
}

test "a correction doesn't make the other half stale" {
  var pair = written("$5", "6 $")
  pair.correct(:english, "$6")
  expect pair.stage(usual_names) == :ready
}

test "a correction doesn't freshen a stale half" {
  var pair = written("$5", "5 $")
  pair.write(:english, "$6, in cash")
  pair.correct(:french, "6 $")
  expect pair.stage(usual_names) == :stale(:french) and pair.revised_half() == :english
}

test "a conflict can't be approved, and another difference needs a reason" {
  var fees = written("$5", "6 $"), phones = written("555-0142", "555-0143")
  expect not fees.approve(approval_of(fees, reason: "Close enough"), usual_names)
  expect not phones.approve(approval_of(phones, reason: "\u{a0} "), usual_names)
  expect phones.approve(approval_of(phones, reason: "Each language has a line"), usual_names)
    and phones.stage(usual_names) == :approved
}

test "words that the reviewer didn't see aren't approved" {
  var pair = written("Open", "Ouvert")
  approval = approval_of(pair, reviewer: "")
  pair.write(:french, "Fermé")
  expect not pair.approve(approval, usual_names)
}

test "a reason is for the differences that the reviewer was shown, and no later one" {
  with_street = Directory([Both { english: "Main Street", french: "rue Main" }])
  var pair = written("Main Street, 555-0142", "rue King, 555-0143")
  expect pair.approve(approval_of(pair, reason: "Each language has a line"), usual_names)
  expect pair.stage(usual_names) == :approved and pair.stage(with_street) == :needs_reason

  again = approval_of(pair, reviewer: "Luc", reason: "Renamed")
  expect not pair.approve(again, usual_names)
  expect not pair.approve(Approval { ..again, reason: "" }, with_street)
  expect pair.approve(again, with_street) and pair.stage(with_street) == :approved
}

// A pair as the page saved it before an approval kept its differences.
fn saved_earlier(english: Str, french: Str, reason: Str) -> Pair {
  texts = json.encode(Both { english, french })
  approval = `{"texts":#,"reviewer":"Anne","at":"2027-01-04T09:00:00Z","reason":"?"}`
  saved = `{"texts":#,"baseline":#,"approval":!}`.replace("!", approval).replace("?", reason)
  json.try_decode<Pair>(saved.replace("#", texts)) else panic("it can still be read")
}

test "an approval that was saved earlier stands only if what differs has a reason" {
  for (english, french) in [
    ("555-0142", "555-0143"),
    ("a@example.ca", "b@example.ca"),
    ("Moncton", "Dieppe"),
    ("$9, $5", "5 $, 9 $"),
    ("under 12", "moins de 14 ans"),
    ("Saturdays, June 5 to 26, 2027", "du 5 au 26 juin 2027"),
  ] {
    expect saved_earlier(english, french, "").stage(usual_names) == :needs_reason
    expect saved_earlier(english, french, "Intended").stage(usual_names) == :approved
  }

  expect saved_earlier("$5", "5 $", "").stage(usual_names) == :approved
  expect saved_earlier("$5", "6 $", "Intended").stage(usual_names) == :conflicting
}

// Each row has three values of a kind whose order matters.
const ordered: [(Str, Str)] = [
  ("May 1|June 2|July 3", "1er mai|2 juin|3 juillet"),
  ("9 a.m.|noon|4 p.m.", "9 h|midi|16 h"),
  ("$5|$9|$1,250", "5 $|9 $|1 250 $"),
  ("5%|9%|15%", "5 %|9 %|15 %"),
  ("555-0141|555-0142|555-0143", "555-0141|555-0142|555-0143"),
  ("911|8-1-1|555-0143", "9-1-1|811|555-0143"),
  ("5 days|9 days|2 weeks", "5 jours|9 jours|2 semaines"),
  ("under 5|under 9|over 65", "5 ans|9 ans|65 ans"),
]

type Third = Int where 0 <= it <= 2
type Thirds = List<Third> where 1 <= it.size <= 4

fn chosen(values: Str, choices: [Third]) -> Text {
  all = values.split('|').list()
  choices.map(choice => all[choice]).join("; ")
}

// A pair as the page saved it before an approval kept the order of its values.
fn saved_with_inboxes(english: Str, french: Str) -> Pair {
  inboxes = Both { english: "a@example.ca", french: "b@example.ca" }
  texts = Both { english: "{english}; {inboxes.english}", french: "{french}; {inboxes.french}" }
  approval =
    `{"texts":#,"reviewer":"","at":"2027-01-04T09:00:00Z","reason":"Two inboxes","differences":[?]}`
  saved = `{"texts":#,"baseline":#,"approval":!}`.replace("!", approval)
  json.try_decode<Pair>(saved.replace("?", json.encode(inboxes)).replace("#", json.encode(texts)))
    else panic("it can still be read")
}

test "values in any other order are approved just with a reason that was given for that" (
  choices: Thirds,
  places: (u8, u8),
) {
  var moved = copy choices
  moved.swap(Int(places.0) % moved.size, Int(places.1) % moved.size)
  for (in_english, in_french) in ordered {
    (english, french) = (chosen(in_english, choices), chosen(in_french, moved))
    var pair = written(english, french)
    expect (french, pair.approve(approval_of(pair), usual_names)) == (french, moved == choices)
    expect moved == choices
      or pair.approve(
        approval_of(pair, reason: "The French puts it the other way round"),
        usual_names,
      )
    expect pair.stage(usual_names) == :approved

    expect saved_with_inboxes(english, french).stage(usual_names)
      == if moved == choices { :approved } else { :needs_reason }
  }
}

const spaces: [Str] = [
  "",
  " ",
  "  ",
  "\n",
  "\t",
  "\r\n",
  "\u{a0}",
  "\u{202f}",
  "\u{3000}",
  "\u{200b}",
]

fn space(choice: u8) -> Str { spaces[Int(choice) % spaces.size] }

test "however its white space changes, a stale half stays stale until its words do" (
  edits: List<(u8, u8, u8)>,
  stale: Language,
) {
  var pair = written("Route 10", "Route 10")
  expect pair.approve(approval_of(pair), usual_names)
  pair.write(stale.other(), "Route 10 (2)")
  for (first, second, third) in edits {
    pair.write(stale, "{space(first)}Route{space(second)}10{space(third)}")
    expect pair.stage(usual_names) == :stale(stale) and pair.revised_half() == stale.other()
    expect pair.earlier_text(stale.other()) == "Route 10"
  }

  pair.write(stale, "Route 10 (2)")
  expect pair.stage(usual_names) == :ready
}

test "white space still withdraws an approval, and makes the other half stale" {
  var pair = written("Open", "Ouvert")
  expect pair.approve(approval_of(pair), usual_names)
  pair.write(:english, "Open ")
  expect pair.approval is none and pair.stage(usual_names) == :stale(:french)
  pair.write(:french, "Ouvert ")
  expect pair.is_stale(:french) and not pair.is_stale(:english)
  pair.write(:french, "Ouvert.")
  expect pair.stage(usual_names) == :ready
}

test "a space doesn't freshen a half by way of other edits" {
  var touched = written("Open", "Ouvert")
  touched.write(:english, "Closed")
  for text in ["Ouvert ", "Ouvert x", "Ouvert  "] { touched.write(:french, text) }
  expect touched.is_stale(:french)

  var cleared = written("Open", "Ouvert")
  cleared.write(:english, "")
  cleared.write(:french, "Ouvert ")
  cleared.write(:english, "Closed")
  expect cleared.is_stale(:french)
}

test "a half that's joined to other words is stale, and has those that it was written for" {
  var pair = written("Open", "Ouvert")
  expect pair.approve(approval_of(pair), usual_names)
  joined = pair.joined(:french, "Closed")
  expect joined.stage(usual_names) == :stale(:french) and joined.approval is none
  expect joined.revised_half() == :english and joined.earlier_text(:english) == "Open"

  pair.write(:english, "Ajar")
  expect pair.joined(:french, "Closed").earlier_text(:english) == "Open"
  expect pair.joined(:french, "Open").earlier_text(:english) == "Ajar"
}

test "a half that was written beside nothing is stale once it's joined, until its words change" {
  var pair = written("", "Ouvert").joined(:french, "Closed")
  expect pair.earlier_text(:english) == ""
  for (language, text) in [
    (Language.french, "Ouvert "),
    (:french, "Ouvert"),
    (:english, ""),
    (:english, "Shut"),
  ] {
    pair.write(language, text)
    expect pair.is_stale(:french) == (text != "")
  }

  pair.write(:french, "Fermé")
  expect pair.stage(usual_names) == :ready
}

test "undoing a join leaves the pair as stale or as fresh as it was" {
  var fresh = written("Open", "Ouvert").joined(:french, "Closed")
  fresh.write(:english, "Open")
  expect fresh.stage(usual_names) == :ready
  fresh.write(:english, "Shut")
  expect fresh.is_stale(:french)

  var stale = written("Open", "Ouvert")
  stale.write(:english, "Closed")
  stale = stale.joined(:english, "Rouvert")
  expect stale.stale_half() == :english
  stale.write(:french, "Ouvert")
  expect stale.stale_half() == :french and stale.earlier_text(:english) == "Open"
}

test "a half that's joined to an empty one goes stale when that's written in other words" {
  var pair = written("Open", "Ouvert").joined(:french, "")
  expect pair.stage(usual_names) == :missing(:english)
  pair.write(:english, "Closed")
  expect pair.is_stale(:french)
}

test "an earlier approval stands just if its pair still passes as it's read now" {
  for (english, french, stage) in [
    ("$50 in U.S. funds", "50 $", Stage.conflicting),
    ("$2\nmillion", "2 $", :conflicting),
    ("4 p.m.", "16 h 30 heure locale", :conflicting),
    ("911 or 811", "811 ou 911", :needs_reason),
    ("$50 in U.S. funds", "50 $ en devises américaines", :approved),
    ("May 3,\n2027", "3 mai\n2027", :approved),
  ] {
    expect (english, saved_with_inboxes(english, french).stage(usual_names)) == (english, stage)
  }
}
