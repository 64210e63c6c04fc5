// Finds the facts in a text.
import ../fact { Fact, Quantity, must_match }
import ../language { Language }
import ./ages { note_ages }
import ./breaks { unwrapped }
import ./contacts { read_contact }
import ./dates { read_dates, read_day_or_month }
import ./directory { Directory }
import ./endings { is_scale }
import ./found { Found }
import ./passage { Passage, Place }
import ./quantities { read_quantity }
import ./references { read_reference }
import ./time_lists { read_time_list }
import ./time_ranges { time_before_dash }
import ./times { read_time }
import ./zones { read_zone, zone_start }

// The facts are in the order of the text, and don't overlap.
pub fn read_facts(text: Str, language: Language, directory: Directory) -> List<Fact> {
  // Any text can be read. One that couldn't would take its pair off the form, and stay saved.
  claim never panics
  claim terminates

  // A fact has the very words that were typed, with any line break that's among them.
  claim every fact in result { text.slice(fact.start, fact.end) == fact.words }

  passage = unwrapped(Passage(text, language))
  var all_found = List<Found>(), at = 0
  while at < passage.size() {
    invariant 0 <= at <= passage.size() and every found in all_found { found.is_within(passage, 0) }
    decreases passage.size() - at

    follows_time =
      all_found.last() is some(last) and may_be_time(last) and zone_start(passage, last.to) == at
    found_here = read_at(passage, at, directory, follows_time)
    at = found_here.last()?.to else at + 1
    all_found.append(found_here)
  }

  note_ages(passage, edit all_found)
  all_found.map(found => {
    (start, end) = passage.span(found.from, found.to)
    Fact {
      value: found.value,
      other_reading: found.other_reading,
      words: text[start..end],
      start,
      end,
    }
  })
}

fn may_be_time(found: Found) -> Bool {
  found.value.kind() == :time or found.other_reading?.kind() == :time
}

// The readers that know the most about what they're looking for go first.
fn read_at(passage: Passage, at: Place, directory: Directory, follows_time: Bool) -> List<Found> {
  claim every found in result { found.is_within(passage, at) }
  proved require passage.holds(at, at + 1)

  if read_contact(passage, at) is some(contact) { return [contact] }
  zone = if follows_time { read_zone(passage, at) } else { none }
  if directory.read_name(passage, at) is some(name)
      and name.to > (zone?.to else at)
      and not cuts_value(passage, name) {
    return [name]
  }

  if zone is some(found) { [found] } else { read_values(passage, at) }
}

// Whether a name ends inside a date, a time or an amount, as "Pier 2" does in "pier 2 p.m.". It
// would hide that, so that any other value could pass for its translation.
fn cuts_value(passage: Passage, name: Found) -> Bool {
  proved require passage.holds(name.from, name.to)

  for at in name.from..name.to {
    for found in read_values(passage, at) {
      if must_match(found.value.kind()) and found.from < name.to < found.to { return true }
    }
  }

  false
}

fn read_values(passage: Passage, at: Place) -> List<Found> {
  claim every found in result { found.is_within(passage, at) }
  proved require passage.holds(at, at + 1)

  dates = read_dates(passage, at)
  if not dates.is_empty() { return dates }

  times = read_time_list(passage, at)
  if not times.is_empty() { return times }

  found = read_day_or_month(passage, at)
    else read_time(passage, at)
    else read_quantity_or_reference(passage, at)
    else return []
  if found.value is :quantity(Quantity { unit: :bare, .. })
      and time_before_dash(passage, at, found.to) is some(time) {
    return [Found { ..found, other_reading: :time(time) }]
  }

  [found]
}

// "5KM" is a distance and "5-MILLION" is a number, but "5B" is a reference.
fn read_quantity_or_reference(passage: Passage, at: Place) -> Found? {
  claim if result is some(found) { found.starts_at(passage, at) }

  quantity = read_quantity(passage, at)
  has_ending =
    quantity is some(found) and (found.value.kind() != :number or is_scale(passage, found.to - 1))
  if has_ending { quantity } else { read_reference(passage, at) else quantity }
}
