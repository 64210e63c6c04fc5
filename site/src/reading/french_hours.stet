// French says "4 heures" for both 4 a.m. and four hours. This tells which is meant.
import unicode
import ../fact { Value }
import ./faces { Face, read_face }
import ./found { Found }
import ./passage { Passage, Place }
import ./ranges { range_end_start }

const duration_leads = "pendant|durant|sous|en|dans|dans les|toutes les|premieres|prochaines|"
  + "delai de|duree de|periode de|preavis de|plus de|moins de|au moins|maximum de|minimum de"

// Whether the words before some hours make them a length of time. A limit covers both ends of a
// range, as in "limité à 2 ou 3 h".
pub fn is_length(passage: Passage, face: Face) -> Bool {
  at = face.from
  is_limit = follows_limit(passage, at)
    or (follows_limit(passage, at - 2) and range_end_start(passage, at - 2, at - 1) == at)
  passage.follows(at, duration_leads)
    or (passage.follows(at, "y a") and not follows_at(passage, at))
    or (is_limit and not passage.starts(face.to, "du matin|de l'apres-midi|du soir"))
}

// The accent tells "à" from the verb "a", and "dès" from "des". A capital A often goes without it.
pub fn follows_at(passage: Passage, at: Place) -> Bool {
  passage.has(at - 1, :word)
    and unicode.nfc(passage.typed(at - 1, at)) is "à" | "À" | "A" | "dès" | "Dès" | "DÈS"
}

// The accent tells "limité à 2 heures" from "date limite à 2 heures".
pub fn follows_limit(passage: Passage, at: Place) -> Bool {
  if passage.plain(at - 1) != "a" or not passage.has(at - 2, :word) { return false }
  match passage.plain(at - 2).trim_suffix("s") {
    "limitee" | "estimee" | "evaluee" | "reduit" | "reduite" => true
    "limite" | "estime" | "evalue" =>
      unicode.lower(unicode.nfc(passage.typed(at - 2, at - 1))).trim_suffix("s").ends_with("é")
    else => false
  }
}

// `time` is what the face says if it's a time. Where the words round it don't settle whether it is,
// this gives the likelier reading and notes the other.
pub fn read_french_hour(passage: Passage, face: Face, time: Value) -> Found? {
  proved require time.kind() == :time

  found = Found { value: time, from: face.from, to: face.to }
  if face.minute is not none { return found }
  if face.hour > 24 or passage.starts(face.to, "sur 24") { return none }
  if is_appointment(passage, face) { return found }

  is_likely_time = face.hour < 24
    and (face.marker == :h or passage.follows(face.from, "a|de|et|-|avant|apres|entre|d'ici"))
  if is_likely_time {
    Found { ..found, other_reading: face.as_duration() }
  } else {
    Found { ..found, value: face.as_duration(), other_reading: found.value }
  }
}

// "À 4 heures" is a time, but "jusqu'à 4 heures", "de 2 à 4 heures" and "à 4 heures de route" may
// not be.
pub fn is_appointment(passage: Passage, face: Face) -> Bool {
  ends_range = read_face(passage, face.from - 2)?.marker == :nothing
  (follows_at(passage, face.from) or passage.follows(face.from, "vers"))
    and not passage.follows(face.from, "jusqu'a")
    and not passage.starts(face.to, "de route|par jour|par semaine")
    and not ends_range
}
