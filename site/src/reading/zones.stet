// Reads the time zone that follows a time, as in "4 p.m. EST" and "16 h (heure de l'Est)".
import unicode
import ../fact { Value }
import ../language { Both, Language }
import ../time_zones { Zone, zones }
import ./found { Found }
import ./passage { Passage, Place }

// Where a zone would start, after a time that ends here.
pub fn zone_start(passage: Passage, time_end: Place) -> Int {
  passage.skip(passage.skip(time_end, ","), "(|[")
}

// Steps over a zone that follows a time, and over its brackets.
pub fn skip_zone(passage: Passage, time_end: Place) -> Int {
  zone = read_zone(passage, zone_start(passage, time_end)) else return time_end
  passage.skip(zone.to, ")|]")
}

// Like an official name, a zone is unclear if it's left in the other language.
pub fn read_zone(passage: Passage, at: Place) -> Found? {
  claim if result is some(found) { found.starts_at(passage, at) }

  if not passage.has(at, :word) { return none }
  for zone in plain_zones {
    for language in Language.all {
      to = passage.after(at, zone.full_forms.get(language))
        else after_abbreviation(passage, at, zone, language)
        else continue
      return Found {
        value: Value.named(zone.name, is_foreign: language != passage.language),
        from: at,
        to,
      }
    }
  }

  none
}

const plain_zones = zones.map(zone => Zone {
  ..zone,
  full_forms: Both {
    english: plain(zone.full_forms.english),
    french: plain(zone.full_forms.french),
  },
})

fn plain(phrases: Str) -> Text {
  phrases.split('|')
    .list()
    .map(phrase => Passage(phrase, :english).plain_tokens().join(" "))
    .join("|")
}

fn after_abbreviation(passage: Passage, at: Place, zone: Zone, language: Language) -> Int? {
  proved require passage.holds(at, at + 1)
  claim if result is some(end) { end == at + 1 }

  letters = passage.typed(at, at + 1)
  if not zone.abbreviations.get(language).split('|').list().has(letters) { return none }

  // Two letters of the other language are likelier to be something else, as in "5 p.m., HR office".
  if language != passage.language and letters.size == 2 { return none }

  // "PT12" is a reference, and these three are words in a line of capitals, as in "7 P.M. AT CITY
  // HALL".
  is_word = if passage.language == :english { letters is "AT" | "HAT" } else { letters == "EST" }
  goes_on = if passage.has(at + 1, :digits) {
    is_word or passage.is_joined(at + 1)
  } else {
    is_word and passage.has(at + 1, :word) and is_in_capitals(passage.typed(at + 1, at + 2))
  }

  if goes_on { none } else { at + 1 }
}

fn is_in_capitals(word: Str) -> Bool { not word.char_list().any(unicode.is_lower) }
