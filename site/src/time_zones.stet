// Canada's six time zones, each on standard time, on daylight time, and with neither said.
import ./language { Both }

// A bar parts the ways to write one thing, and the first is the usual way.
table Region   | english: Str                             | french: Str                                 | letter: Str | lettre: Str {
  newfoundland | "Newfoundland|Newfoundland and Labrador" | "de Terre-Neuve|de Terre-Neuve-et-Labrador" | "N"         | "T|TN"
  atlantic     | "Atlantic"                               | "de l’Atlantique"                           | "A"         | "A"
  eastern      | "Eastern"                                | "de l’Est"                                  | "E"         | "E"
  central      | "Central"                                | "du Centre"                                 | "C"         | "C"
  mountain     | "Mountain"                               | "des Rocheuses"                             | "M"         | "R"
  pacific      | "Pacific"                                | "du Pacifique"                              | "P"         | "P"
}

// `#` stands for a region's words or its letter.
table Season | english: Str      | french: Str       | letters: Str | lettres: Str {
  standard   | "# Standard Time" | "heure normale #" | "#ST"        | "HN#"
  daylight   | "# Daylight Time|# Daylight Saving Time|# Daylight Savings Time" | "heure avancée #|heure d’été #" | "#DT" | "HA#"
  unsaid     | "# Time"          | "heure #"         | "#T"         | "H#"
}

// `name` is how the page writes it, which is also how the official names list some.
pub data Zone { name: Both, full_forms: Both, abbreviations: Both }

pub const zones: List<Zone> = Region.all.flat_map(region => Season.all.map(season => {
  full_forms = Both {
    english: filled(season.english, region.english),
    french: filled(season.french, region.french),
  }

  abbreviations = Both {
    english: filled(season.letters, region.letter),
    french: filled(season.lettres, region.lettre),
  }

  usual = if season == :unsaid { full_forms } else { abbreviations }
  name = Both { english: usual.english.cut('|').0, french: usual.french.cut('|').0 }
  Zone { name, full_forms, abbreviations }
}))

fn filled(patterns: Str, regions: Str) -> Text {
  regions.split('|').list().map(region => patterns.replace("#", region)).join("|")
}
