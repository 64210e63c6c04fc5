// The first number of a range often leaves its unit to the second, as in "de 10 à 20 $".
import ./passage { Passage, Place }

// A number after one of these names something, as in "salle 12 à 14 h", and starts no range.
const labels = "route|highway|autoroute|exit|sortie|room|salle|local|suite|bureau|gate|porte|"
  + "zone|ward|quartier|lot|section|article|phase|step|etape|class|classe|no|no.|numero"

pub fn is_labelled(passage: Passage, at: Place) -> Bool { passage.follows(at, labels) }

// If the tokens `from..to` could start a range, returns where its other end starts.
pub fn range_end_start(passage: Passage, from: Place, to: Place) -> Int? {
  if is_labelled(passage, from) { return none }

  // Without its "from", the 3 in "Bridge 3 until 4 p.m." starts nothing.
  links = if passage.follows(from, "between|entre") {
    "and|et"
  } else if passage.follows(from, "from") {
    "to|or|until|till|through|thru"
  } else {
    "to|a|or|ou"
  }

  if has_hanging_hyphen(passage, to) { return passage.after(to + 1, links) }
  if not passage.is_joint(to, "-") { return passage.after(to, links) }

  // A hyphen links the two ends, alone or with a word, as in "5-to-10-day".
  end = passage.skip(to + 1, links)
  if end > to + 1 and passage.is_joint(end, "-") { end + 1 } else { to + 1 }
}

// These join two things that are plainly times, or plainly prices, as in "$5 – $10 million".
pub const loose_links = "-|until|till|through|thru"

// Whether the number that ends here leaves a hyphen open, as in "5- to 10-day".
pub fn has_hanging_hyphen(passage: Passage, end: Place) -> Bool {
  passage.plain(end) == "-" and passage.is_joined(end) and not passage.is_joined(end + 1)
}
