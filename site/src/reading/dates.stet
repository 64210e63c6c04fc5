// Reads dates, and ranges and lists of them, such as "March 3 to 5, 2027" and "du 3 au 5 mars
// 2027".
import ../calendar { Date, Day, Month, Weekday, Year }
import ../fact { Value }
import ./date_parts { read_day, read_full_month, read_month, read_year, stands_alone }
import ./found { Found }
import ./passage { Passage, Place }
import ./ranges { is_labelled }
import ./weekdays { follows_weekday, read_weekday }

// One day in a list of them, which may leave its month and its year to its neighbours.
// It starts at `from` with its weekday, if it has one, and the rest starts at `date_from`.
// A weekday that `is_listed` with others has their words between it and its day. One that `repeats`
// is about a whole range, and not about this day.
pub data Mention {
  weekday: Weekday?,
  is_listed: Bool = false,
  repeats: Bool = false,
  month: Month? = none,
  day: Day = 0,
  year: Year? = none,
  from: Size,
  date_from: Size,
  to: Size,
}

// Whether it's made of the passage's tokens, from `at` on.
spec fn Mention.is_within(self, passage: Passage, at: Place) -> Bool {
  at <= @from <= @date_from and passage.holds(@from, @to) and @date_from < @to
}

// Whether each is in the passage from `at` on, and has been given its month.
spec fn are_days(mentions: [Mention], passage: Passage, at: Place) -> Bool {
  every mention in mentions { mention.is_within(passage, at) and mention.month is not none }
}

// Whether each is in the same place as it was, and has the same month.
spec fn are_same_days(after: [Mention], before: [Mention]) -> Bool {
  after.size == before.size and every at, mention in after {
    mention == Mention { ..before[at], year: mention.year, repeats: mention.repeats }
  }
}

const range_links = "to|through|until|au|jusqu'au|-"
const links = range_links + "|and|or|et|ou|,"

// A comma is a link by itself, and makes no difference before another.
pub fn after_link(passage: Passage, at: Place) -> Int? {
  passage.after(passage.skip(at, ","), links) else passage.after(at, ",")
}

fn after_range_link(passage: Passage, at: Place) -> Int? {
  passage.after(passage.skip(at, ","), range_links)
}

pub fn read_dates(passage: Passage, at: Size) -> List<Found> {
  claim every found in result { found.is_within(passage, at) }

  if read_in_digits(passage, at) is some(found) { return [found] }

  var mentions = read_mentions(passage, at)
  mark_repeating(passage, edit mentions)

  // A plural weekday is about each day of its list, as far as a range or another weekday.
  var all_found = List<Found>(), plural: Weekday? = none
  for mention in mentions {
    if mention.weekday is not none { plural = mention.single_plural(passage) }
    all_found.append(mention.facts(passage, plural))
    if after_range_link(passage, mention.to) is not none { plural = none }
  }

  all_found.sorted_by(found => found.from)
}

// Reads linked days, as far as one that has a year. A plural weekday's list goes on past that.
pub fn read_mentions(passage: Passage, at: Size) -> List<Mention> {
  claim are_days(result, passage, at)

  var mentions = read_weekday_list(passage, at) else read_one_month(passage, at, is_linked: false)
  while mentions.last() is some(last) and (last.year is none or is_plural_list(passage, mentions)) {
    decreases passage.size() - (mentions.last()?.to else 0)

    next = after_link(passage, last.to) else break
    more = read_weekday_list(passage, passage.skip(next, "les")) else read_one_month(passage, next)
    if more.is_empty() { break }
    mentions.extend(more)
  }

  share_years(edit mentions)
  mentions
}

// Whether a day that's listed after these would belong to a plural weekday.
fn is_plural_list(passage: Passage, mentions: [Mention]) -> Bool {
  last = mentions.last() else return false
  named = mentions.last_where(mention => mention.weekday is not none) else return false
  named.single_plural(passage) is not none and after_range_link(passage, last.to) is none
}

// Its weekday, if that's plural and isn't one of several, as in "Wednesdays, June 2, 9 and 16".
fn Mention.single_plural(self, passage: Passage) -> Weekday? {
  is_single = not @is_listed and not follows_weekday(passage, @from)
  if is_single and passage.plain(@from).ends_with("s") { @weekday } else { none }
}

// Reads a weekday or a month that has no day with it.
pub fn read_day_or_month(passage: Passage, at: Place) -> Found? {
  claim if result is some(found) { found.starts_at(passage, at) }

  if read_weekday(passage, at) is some((weekday, to)) {
    return Found { value: :weekday(weekday), from: at, to }
  }

  if read_month(passage, at) is some((month, end)) and read_year(passage, end) is some((year, to)) {
    return Found { value: :month(month, year), from: at, to }
  }

  (month, to) = try read_full_month(passage, at)
  could_be_verb = passage.starts(at, "may|march")
    and not passage.follows(at, "in|of|from|to|until|through|by|since|and|or|early|late|-")
  if could_be_verb { none } else { Found { value: :month(month, none), from: at, to } }
}

// Reads several weekdays and as many days, which go together in order, as in "Saturday and Sunday,
// June 5 and 6".
fn read_weekday_list(passage: Passage, at: Size) -> List<Mention>? {
  claim if result is some(days) { are_days(days, passage, at) }

  first = read_opening(passage, at)
  if first.weekday is none { return none }

  // A list is counted from its first weekday. The longest link is "., jusqu'au".
  for earlier in first.from - 6..first.from {
    if next_weekday(passage, earlier)?.from == first.from { return none }
  }

  var openings: List<Mention> = [first]
  while next_weekday(passage, openings[openings.size - 1].from) is some(next) {
    invariant openings.size > 0 and every opening in openings {
      at <= opening.from <= openings[openings.size - 1].from < passage.size()
    }

    decreases passage.size() - openings[openings.size - 1].from

    openings.push(next)
  }

  if openings.size == 1 { return none }

  var days = read_one_month(passage, openings[openings.size - 1].from)
  while days.size < openings.size {
    invariant are_days(days, passage, openings[openings.size - 1].from)

    more = read_one_month(passage, try after_link(passage, (try days.last()).to))
    if more.is_empty() { return none }
    days.extend(more)
  }

  // A day that has its own weekday is past the end of the list.
  count = 1 + (days[1..].find_where(day => day.weekday is not none) else days.size - 1)
  if count != openings.size { return none }
  for index, opening in openings {
    days[index] = Mention {
      ..days[index],
      weekday: opening.weekday,
      is_listed: true,
      from: opening.from,
    }
  }

  days
}

// If there's a weekday here that's linked to another, reads the other.
fn next_weekday(passage: Passage, at: Place) -> Mention? {
  claim if result is some(next) { passage.holds(at, next.from) and next.from < passage.size() }

  (_, end) = try read_weekday(passage, at)
  next = read_opening(passage, try after_link(passage, end))
  if next.weekday is none { none } else { next }
}

// Reads days that share a month, and gives it to each of them. `is_linked` says that a date comes
// just before them.
fn read_one_month(passage: Passage, at: Size, is_linked: Bool = true) -> List<Mention> {
  claim are_days(result, passage, at)

  days = read_month_first(passage, at)
  if days.is_empty() { read_days_first(passage, at, is_linked) } else { days }
}

fn read_month_first(passage: Passage, at: Size) -> List<Mention> {
  claim are_days(result, passage, at)

  if passage.language == :french { return [] }
  opening = read_opening(passage, at)
  (month, day_at) = read_month(passage, opening.to) else return []
  (day, to) = read_day(passage, passage.skip(day_at, "the")) else return []
  if number_goes_on(passage, to) { return [] }
  var days: List<Mention> = [Mention { ..opening, month, day, to }.with_year(passage)]
  var count = 1
  while days.last() is some(last) and last.year is none {
    invariant are_days(days, passage, at)
    decreases passage.size() - (days.last()?.to else 0)

    next = read_bare_day(passage, after_link(passage, last.to) else break) else break
    is_day = next.day > last.day
      and stands_alone(passage, next.date_from)
      and read_month(passage, skip_to_month(passage, next.to)) is none
    if not is_day { break }
    days.push(Mention { ..next, month }.with_year(passage))

    // A list doesn't end on a comma or a loose dash, as "March 3, 15 Main Street" would. A year
    // settles that a dash joins a range.
    is_dashed = passage.is_joint(last.to, "-")
      or (passage.follows(next.from, "-") and read_year(passage, next.to) is not none)
    is_loose = passage.follows(next.from, ",|-") and not is_dashed
    if not is_loose or leads_to_month(passage, next.to) { count = days.size }
  }

  days.truncate(count)
  days
}

// Whether the number that ends here is more than a day, as in "in June 5,000 people" and "in June
// 10%". A unit doesn't settle that, since "July 1 day camp" has a date.
fn number_goes_on(passage: Passage, end: Size) -> Bool {
  if not passage.has(end - 1, :digits) or passage.is_apart(end) { return false }
  passage.starts(end, "%|percent|per cent|million|billion")
    or (passage.is_joint(end, ",") and passage.number(end + 1, 3, 3) is not none)
    or (passage.is_joint(end, ".") and passage.number(end + 1, 1, 2) is not none)
    or (passage.is_joint(end, ":") and passage.number(end + 1, 2, 2) is not none)
}

// Whether a list goes on into another month, as in "June 29, 30 and July 1".
fn leads_to_month(passage: Passage, end: Place) -> Bool {
  (_, day_at) = read_month(passage, after_link(passage, end) else return false) else return false
  read_day(passage, day_at) is not none
}

fn read_days_first(passage: Passage, at: Size, is_linked: Bool) -> List<Mention> {
  claim are_days(result, passage, at)

  var days = List<Mention>(), next = at
  loop {
    invariant at <= next and every day in days { day.is_within(passage, at) }
    decreases max(passage.size() - next, 0)

    mention = read_bare_day(passage, next) else return []
    if mention.day <= (days.last()?.day else -1) { return [] }
    if read_month_after_day(passage, mention.to) is some((month, to)) {
      days.push(Mention { ..mention, to }.with_year(passage))
      return days.map(day => Mention { ..day, month })
    }

    // The 10 in "route 10, 15 mars" isn't a day.
    is_introduced = is_linked
      or mention.date_from > at
      or passage.follows(at, "du|le|les|des|from|between|on|the|:")
      or passage.is_joint(mention.to, "-")
      or opens_list(passage, at, mention.to)
    if days.is_empty() and not is_introduced { return [] }
    days.push(mention)
    next = after_link(passage, mention.to) else return []
  }
}

// Whether the number `from..to` has no word before it that it could belong to, as in "Dieppe, 3 et
// 4 mars". One before a loose dash may still be an item's number.
fn opens_list(passage: Passage, from: Size, to: Size) -> Bool {
  if is_labelled(passage, from) or passage.plain(to) == "-" { return false }
  follows_pause = passage.follows(from, ",|-")
    and not passage.is_joined(from)
    and not passage.has(from - 2, :digits)
  from == 0 or passage.follows(from, "\n|(|;|•|*") or follows_pause or passage.is_apart(from)
}

// In "Route 10 March 5", the month goes with the number after it.
fn read_month_after_day(passage: Passage, at: Place) -> (Month, Int)? {
  claim if result is some((_, end)) { passage.holds(at, end) }

  start = if passage.is_joint(at, "-") { at + 1 } else { skip_to_month(passage, at) }
  (month, to) = try read_month(passage, start)
  has_own_day =
    passage.language == :english and read_day(passage, to) is not none and stands_alone(passage, to)
  if has_own_day { none } else { (month, to) }
}

const day_of = "day of|days of|day of the month of|jour de|jour d'|jours de|jours d'|"
  + "jour du mois de|jour du mois d'|jours du mois de|jours du mois d'"

// Steps from the end of a day to its month. "15th day of March" is a date, and "15 days of March"
// isn't.
fn skip_to_month(passage: Passage, at: Place) -> Int {
  is_ordinal = passage.has(at - 1, :word)
  passage.skip(if is_ordinal { passage.skip(at, day_of) } else { at }, "of")
}

fn read_opening(passage: Passage, at: Size) -> Mention {
  claim at <= result.from <= result.date_from and result.date_from == result.to
  claim if result.weekday is not none { passage.holds(result.from, result.to) }
  claim result.to == at or passage.holds(at, result.to)

  start = if passage.plain(at) == "le" and passage.follows(at, links) { at + 1 } else { at }
  (weekday, end) = read_weekday(passage, start)
    else return Mention { weekday: none, from: start, date_from: start, to: start }
  to = passage.skip(passage.skip(end, ","), "the|le|les")
  Mention { weekday, from: start, date_from: to, to }
}

fn read_bare_day(passage: Passage, at: Size) -> Mention? {
  claim if result is some(day) { day.is_within(passage, at) }

  opening = read_opening(passage, at)
  (day, to) = try read_day(passage, opening.to)
  Mention { ..opening, day, to }
}

fn Mention.with_year(self, passage: Passage) -> Mention {
  (year, to) = read_year(passage, @to) else return self
  Mention { ..self, year, to }
}

// A day with no year takes that of the next one, unless it's later in the year, as at New Year.
fn share_years(edit mentions: List<Mention>) {
  proved require mentions.all(mention => mention.month is not none)
  claim are_same_days(mentions, old mentions)

  for at in reverse 1..mentions.size {
    (earlier, later) = (mentions[at - 1].date(), mentions[at].date())
    if earlier.year is none and earlier.is_earlier_in_year(later) {
      mentions[at - 1].year = later.year
    }
  }
}

// Marks the weekdays in "Saturdays and Sundays, June 5 to August 29".
fn mark_repeating(passage: Passage, edit mentions: List<Mention>) {
  proved require mentions.all(mention => mention.month is not none)
  claim are_same_days(mentions, old mentions)

  var repeats = false
  for at in 0..mentions.size {
    // The later weekdays of a list stand before the same range as its first does.
    if at == 0 or mentions[at].from >= mentions[at - 1].to {
      first = mentions[at]
      repeats = first.weekday is not none
        and (first.is_listed or may_repeat(passage, first.from))
        and range_end(passage, first, mentions.get(at + 1)) is some(last)
        and first.date().days_until(last) >= 7
    }

    mentions[at].repeats = repeats
  }
}

// Whether the weekday here is plural, follows "every", or is the last of several.
fn may_repeat(passage: Passage, at: Size) -> Bool {
  passage.plain(at).ends_with("s")
    or passage.follows(at, "every|each|chaque")
    or follows_weekday(passage, at)
}

// If a day starts a range, returns its last day. `next` is the day that was read with it.
fn range_end(passage: Passage, first: Mention, next: Mention?) -> Date? {
  proved require if next is some(last) { last.month is not none }

  at = try after_range_link(passage, first.to)
  if next is some(last) { return last.date() }
  if read_in_digits(passage, at)?.value is some(:date(date)) { return date }
  (try read_mentions(passage, passage.skip(at, "the")).first()).date()
}

pub fn Mention.date(self) -> Date {
  proved require @month is not none

  Date { year: @year, month: @month else never, day: @day }
}

// With a year, a weekday can be checked against the calendar. Without one, or if it repeats, it's a
// fact of its own. A day that has no weekday is checked against the `plural` one of its list.
fn Mention.facts(self, passage: Passage, plural: Weekday?) -> List<Found> {
  proved require @month is not none and @from < @to

  date = @date()
  found = Found {
    value: checked(date, weekday: if @weekday is none { plural } else { none }),
    from: @date_from,
    to: @to,
  }

  (weekday, weekday_end) = read_weekday(passage, @from) else return [found]
  if @repeats or date.weekday() is none {
    return [Found { value: :weekday(weekday), from: @from, to: weekday_end }, found]
  }

  value = checked(date, weekday: weekday)
  [Found { value, from: if @is_listed { @date_from } else { @from }, to: @to }]
}

fn checked(date: Date, weekday: Weekday? = none) -> Value {
  if weekday is some(named) and date.weekday() is some(actual) and actual != named {
    return :unclear(:date, :wrong_weekday(actual))
  }

  if date.exists() { :date(date) } else { :unclear(:date, :no_such_date) }
}

// Reads 2027-03-04. Canadians write 03/04/2027 in both orders, so no date of that shape is trusted.
pub fn read_in_digits(passage: Passage, at: Size) -> Found? {
  claim if result is some(found) { found.starts_at(passage, at) }

  mark = passage.plain(at + 1)
  if mark is not "-" | "/" | "."
      or not passage.is_joint(at + 1, mark)
      or not passage.is_joint(at + 3, mark) {
    return none
  }

  middle = try passage.number(at + 2, 1, 2)
  found = Found { value: :unclear(:date, :no_such_date), from: at, to: at + 5 }
  if passage.number(at, 4, 4) is some(year) and passage.number(at + 4, 1, 2) is some(day) {
    month = Month.all.get(middle - 1) else return found
    return Found { ..found, value: checked(Date { year, month, day }) }
  }

  has_year_last = passage.number(at, 1, 2) is not none
    and passage.number(at + 4, if mark == "/" { 2 } else { 4 }, 4) is not none
  if has_year_last { Found { ..found, value: :unclear(:date, :unknown_order) } } else { none }
}
