// The first number of a range often leaves its unit to the second, as in "de 10 à 20 $".
import ./passage { Passage }

// A number after one of these names something, as in "salle 12 à 14 h", and starts no range.
const labels = "route|highway|autoroute|exit|sortie|room|salle|local|suite|bureau|gate|porte|"
  + "zone|ward|quartier|lot|section|article|phase|step|etape|class|classe|no|no.|numero"

pub fn is_labelled(passage: Passage, at: Int) -> Bool { passage.follows(at, labels) }

// If the tokens `from..to` could start a range, returns where its other end starts.
pub fn range_end_start(passage: Passage, from: Int, to: Int) -> Int? {
  if is_labelled(passage, from) { return none }
  if passage.is_joint(to, "-") { return to + 1 }
  passage.after(to, if passage.follows(from, "between|entre") { "and|et" } else { "to|a|or|ou" })
}
