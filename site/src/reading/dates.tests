import time
import ../language { Language }
import ./helpers { english, facts_in, french, stated }

test "a date is read in each language's order" {
  for text in [
    "March 1, 2027",
    "Mar. 1st 2027",
    "1 March 2027",
    "the 1st of March, 2027",
    "2027-03-01",
  ] {
    expect english("Apply by {text}.") == "March 1, 2027"
  }

  for text in ["1er mars 2027", "1ᵉʳ MARS 2027", "premier mars 2027", "2027/03/01"] {
    expect french("Avant le {text}.") == "March 1, 2027"
  }

  expect french("le 7 sept. 2027, le 15 aout") == "September 7, 2027; August 15"
}

test "every day of a leap year reads back from both languages" {
  for day in time.Date { year: 2028, month: 1, day: 1 }.through(time.Date {
    year: 2028,
    month: 12,
    day: 31,
  }) {
    date = Date { year: 2028, month: Month.all[day.month - 1], day: day.day }
    expected = date.written(:english)
    expect english("{day}") == expected and english(expected) == expected
    expect french(date.written(:french)) == expected
  }
}

test "days in a range or a list share their month and year" {
  range = "March 3, 2027; March 5, 2027"
  expect english("March 3 to 5, 2027") == range and english("March 3–5, 2027") == range
  expect french("du 3 au 5 mars 2027") == range and french("entre le 3 et le 5 mars 2027") == range
  expect english("March 3, 10 and 17 or April 2, 2027")
    == french("les 3, 10 et 17 mars ou le 2 avril 2027")
  expect french("du 30 mars au 2 avril 2027") == "March 30, 2027; April 2, 2027"
  expect english("December 28 to January 3, 2028") == "December 28; January 3, 2028"
}

test "a number beside a date isn't taken for part of it" {
  expect english("March 3, 15 Main Street") == "March 3; 15"
  expect english("March 3 and 20 days later") == "March 3; 20 days"
  expect english("March 3, 9 to 5 p.m.") == "March 3; 9 a.m.; 5 p.m."
  expect english("Route 10 March 15") == "10; March 15"
  expect french("route 10, 15 mars, 2000 $") == "10; March 15; $2,000"
  expect french("du 15 mars 2027 à 2500 $") == "March 15, 2027; $2,500"
  expect french("le 15 mars 2027 à 14 h") == "March 15, 2027; 2 p.m."
}

test "a weekday is checked against the calendar" {
  expect english("Monday, March 15, 2027") == "March 15, 2027"
  expect french("du lundi 15 au vendredi 19 mars 2027") == "March 15, 2027; March 19, 2027"
  expect french("le mardi 15 mars 2027") == "unclear date"
  expect english("Tuesday, March 15") == "Tuesday; March 15"
}

test "a date that doesn't exist, or whose order can't be told, is unclear" {
  for text in ["February 29, 2027", "April 31", "March 0", "2027-13-01", "03/04/2027", "3/4/27"] {
    expect english(text) == "unclear date"
  }

  expect english("February 29") == "February 29"
}

test "a weekday or a month may stand alone" {
  expect english("Mondays in May, until June 2027") == "Monday; May; June 2027"
  expect french("les lundis de mai, jusqu'en juin 2027") == "Monday; May; June 2027"
  expect english("Residents May Apply, and up to 5 may march") == "5"
  expect french("sept jours") == "7 days"
}

type DayOfYear = Int where 0 <= it <= 340
type Step = Int where 1 <= it <= 12

fn in_2027(days: Int) -> Date {
  day = time.Date { year: 2027, month: 1, day: 1 }.plus_days(days) else panic("it's in range")
  Date { year: 2027, month: Month.all[day.month - 1], day: day.day }
}

// January 1, 2027 is a Friday.
fn weekday_of(days: Int) -> Weekday { Weekday.all[(days + 4) % 7] }

test "two linked dates share a year and have their weekdays checked, with a comma or without" (
  start: DayOfYear,
  step: Step,
  weekday: Weekday,
) {
  (first, last, last_weekday) = (in_2027(start), in_2027(start + step), weekday_of(start + step))
  for named in [weekday_of(start), weekday] {
    opening = if named == weekday_of(start) { first.written(:english) } else { "unclear date" }
    expected = "{opening}; {last.written(:english)}"
    for comma in ["", ","] {
      for link in ["to", "through", "until", "and", "or"] {
        expect english(
          "{named.english}, {first.month.english} {first.day}{comma} {link} "
            + "{last_weekday.english}, {last.written(:english)}"
        ) == expected
      }

      month = if first.month == last.month and step > 6 { "" } else { " {first.month.french}" }
      for link in ["au", "jusqu’au", "et le", "ou le"] {
        expect french(
          "{named.french} {first.day}{month}{comma} {link} "
            + "{last_weekday.french} {last.written(:french)}"
        ) == expected
      }
    }
  }
}

test "every day of the year is one whole date in the legal style of each language" {
  for days in 0..365 {
    date = in_2027(days)
    ending = match date.day {
      1 | 21 | 31 => "st"
      2 | 22 => "nd"
      3 | 23 => "rd"
      else => "th"
    }

    words = "{date.day}{ending} day of {date.month.english}, 2027"
    expect stated("Dated this {words}.", :english) == [(words, :date(date))]

    of = if date.month is :april | :august | :october { "d’" } else { "de " }
    for suffix in if date.day == 1 { ["er", "ᵉʳ", "ER"] } else { ["e", "ᵉ", "ème"] } {
      mots = "{date.day}{suffix} jour {of}{date.month.french} 2027"
      expect stated("Fait le {mots}.", :french) == [(mots, :date(date))]
    }
  }
}

test "the legal style has lists and weekdays too, and a count of days is no date" {
  expect english("the 15th and 16th days of March, 2027") == "March 15, 2027; March 16, 2027"
  expect french("les 15e et 16e jours du mois de mars 2027") == "March 15, 2027; March 16, 2027"
  expect english("March 3 to 15th day of April, 2027") == "March 3, 2027; April 15, 2027"
  expect english("Tuesday, the 15th day of March, 2027") == "unclear date"
  expect english("the first day of March 2027") == "March 1, 2027"
  expect french("le premier jour de mars 2027") == "March 1, 2027"
  expect english("the twenty-first day of March") == "20; March"
  expect english("the first days of March, 15 days of March") == "March; 15 days; March"
  expect french("les premiers jours de mars, 15 jours de mars") == "March; 15 days; March"
}

// "a, b and c"
fn listed(items: [Text], last_link: Str) -> Text {
  "{items[..items.size - 1].join(", ")} {last_link} {items[items.size - 1]}"
}

// Leaves the month off each day that can take it from a neighbour.
fn list_of_days(dates: [Date], language: Language) -> Text {
  var items = List<Text>()
  for at, date in dates {
    items.push(match language {
      :english if dates.get(at - 1)?.month != date.month => "{date.month.english} {date.day}"
      :french if dates.get(at + 1)?.month != date.month => "{date.day} {date.month.french}"
      else => "{date.day}"
    })
  }

  if language == :english { "{listed(items, "and")}, 2027" } else { "{listed(items, "et")} 2027" }
}

type Start = Int where 0 <= it <= 300
type Steps = List<Step> where 1 <= it.size <= 4

test "each weekday of a list is checked against its own day" (
  start: Start,
  steps: Steps,
  changed: u8,
  weekday: Weekday,
) {
  var days: List<Int> = [start]
  for step in steps { days.push(days[days.size - 1] + step) }
  dates = days.map(in_2027)
  var weekdays = days.map(weekday_of), expected = dates.map(date => date.written(:english))
  for _ in 0..2 {
    names = listed(weekdays.map(day => Text(day.english)), "and")
    noms = listed(weekdays.map(day => Text(day.french)), "et")
    expect english("{names}, {list_of_days(dates, :english)}") == expected.join("; ")
    expect french("les {noms} {list_of_days(dates, :french)}") == expected.join("; ")

    at = Int(changed) % days.size
    if weekdays[at] != weekday { expected[at] = "unclear date" }
    weekdays[at] = weekday
  }
}

test "a list of weekdays is read in its other forms, but only before as many days" {
  weekend = "June 5, 2027; June 6, 2027"
  expect english("Saturday and Sunday, the 5th and 6th of June, 2027") == weekend
  expect english("Saturday to Sunday, June 5–6, 2027") == weekend
  expect french("le samedi et le dimanche, les 5 et 6 juin 2027") == weekend
  expect french("les samedi et dimanche 5 et 6 et le lundi 7 juin 2027")
    == "{weekend}; June 7, 2027"
  expect french("le 1er juin et les samedi et dimanche 5 et 6 juin 2027")
    == "June 1, 2027; {weekend}"
  expect english("Friday and Saturday, December 31, 2027, and January 1, 2028")
    == "December 31, 2027; January 1, 2028"
  expect english("Saturday and Sunday, June 5 and 6") == "Saturday; Sunday; June 5; June 6"

  expect english("Friday and Saturday, June 5, 2027") == "Friday; June 5, 2027"
  expect english("Friday, Saturday and Sunday, June 5 and 6, 2027")
    == "Friday; Saturday; unclear date; June 6, 2027"
  expect english("Saturday and Sunday, June 5, 6 and 7, 2027")
    == "Saturday; unclear date; June 6, 2027; June 7, 2027"
}

// A day that's counted from January 1, 2027, in whichever year that falls.
fn date_of(days: Int) -> Date {
  day = time.Date { year: 2027, month: 1, day: 1 }.plus_days(days) else panic("it's in range")
  Date { year: day.year, month: Month.all[day.month - 1], day: day.day }
}

// Some ways to write a range, each with the dates that it states.
fn ranges(first: Date, last: Date, language: Language) -> List<(Text, Text)> {
  yearless = Date { ..first, year: none }
  dates = "{first.written(:english)}; {last.written(:english)}"
  var found = List<(Text, Text)>()
  links = if language == :english {
    " to |, through | until | – |–"
  } else {
    " au |, jusqu’au | - |–"
  }

  for link in links.split('|') {
    found.push(("{first.written(language)}{link}{last.written(language)}", dates))
    short = "{yearless.written(language)}{link}{last.written(language)}"
    if first.year == last.year {
      found.push((short, dates))
    } else if Int(last.month) < Int(first.month) and first.days_until(last) < 366 {
      found.push((short, "{yearless.written(:english)}; {last.written(:english)}"))
    }

    if (first.year, first.month) == (last.year, last.month) {
      found.push(
        (
          match language {
            :english => "{yearless.written(language)}{link}{last.day}, {last.year else 0}"
            :french => "{first.day}{link}{last.written(language)}"
          },
          dates,
        )
      )
    }
  }

  found
}

// `#1` to `#3` stand for weekdays.
const repeating: [(Language, Str)] = [
  (:english, "#1s,|every #1,|Each #1|#1 through #2,|#1–#2|#1s and #2s,|#1, #2 or #3,|#1/#2,"),
  (:english, "#1 & #2,|#1 thru #2,|on #1 and on #2,|every #1 and every #2,"),
  (:french, "les #1s|chaque #1,|du #1 au #2,|de #1 à #2,|le #1 et le #2,|les #1s, #2s et #3s"),
]

type AnyDay = Int where 0 <= it <= 730
type LongSpan = Int where 7 <= it <= 400

test "days that repeat are each a fact, whatever the calendar says" (
  start: AnyDay,
  span: LongSpan,
  days: (Weekday, Weekday, Weekday),
  choice: u8,
) {
  for (language, patterns) in repeating {
    all = patterns.split('|').list()
    var opening: Text = all[Int(choice) % all.size], named = ""
    for at, day in [days.0, days.1, days.2] {
      if opening.contains("#{at + 1}") { named.add("{day.english}; ") }
      opening = opening.replace("#{at + 1}", day.written(language))
    }

    for (range, dates) in ranges(date_of(start), date_of(start + span), language) {
      text = "{opening} {range}"
      expect (if language == :english { english(text) } else { french(text) }) == named + dates
    }
  }
}

test "a range repeats from seven days on, across any month's end and a leap day" {
  for start in 300..430 {
    for span in [6, 7] {
      (first, last) = (date_of(start), date_of(start + span))
      wrong = weekday_of(start + 1)
      opening = if span == 7 {
        "{wrong.english}; {first.written(:english)}"
      } else {
        "unclear date"
      }

      range = "{first.written(:english)} to {last.written(:english)}"
      expect english("{wrong.english}s, {range}") == "{opening}; {last.written(:english)}"
      expect english("{wrong.english}, {range}") == "unclear date; {last.written(:english)}"
    }
  }
}

test "a range whose start has no year is the shortest that it could be" {
  range = "du samedi au dimanche, 31 décembre"
  expect french("{range} au 1er janvier 2030") == "Saturday; December 31; unclear date"
  expect french("{range} 2028 au 1er janvier 2030")
    == "Saturday; Sunday; December 31, 2028; January 1, 2030"
}

test "only the weekdays just before a range repeat" {
  expect english("Saturdays, June 1 and October 30, 2027") == "unclear date; October 30, 2027"
  expect english("Saturdays, June 1 and October 31, 2027") == "unclear date; unclear date"
  expect english("Saturdays, June 1 to Friday, October 31, 2027")
    == "Saturday; June 1, 2027; unclear date"
  expect english("Closed Sunday. Monday, June 1 to 30, 2027")
    == "Sunday; unclear date; June 30, 2027"
  expect english("Friday, May 1 and Saturdays, June 1 to 30, 2027")
    == "unclear date; Saturday; June 1, 2027; June 30, 2027"
  expect english("Saturday and Sunday, December 28 to January 3, 2028")
    == "Saturday; December 28; unclear date"
}

test "days repeat before a range whose end has no year, is in digits or doesn't exist" {
  expect english("Saturdays, June 1, 2027 to October 31") == "Saturday; June 1, 2027; October 31"
  expect english("Saturdays, June 1, 2027 to 2027-10-31")
    == "Saturday; June 1, 2027; October 31, 2027"
  expect english("Saturdays, the 1st of June 2027 to the 8th of June 2027")
    == "Saturday; June 1, 2027; June 8, 2027"
  expect english("Saturdays, June 1 to September 31, 2027")
    == "Saturday; June 1, 2027; unclear date"
}

test "a dash with spaces round it joins two days if their year follows" {
  expect english("Saturdays, June 5 – 26, 2027") == "Saturday; June 5, 2027; June 26, 2027"
  expect english("March 3 – 15 Main Street") == "March 3; 15"
}

test "a date keeps a year of its own, even in a list" {
  expect english("Saturday and Sunday, June 5, 2027 and June 11, 2028")
    == "June 5, 2027; June 11, 2028"
  expect english("Saturday and Sunday, June 5, 2027 and June 6") == "Sunday; June 5, 2027; June 6"
}

test "days repeat before a range that runs off either end of the calendar" {
  expect english("Saturdays, December 1 to 0000-01-30") == "Saturday; December 1; January 30, 0"
  expect french("les samedis 1er décembre au 0000-01-30") == "Saturday; December 1; January 30, 0"
  expect english("Saturdays, December 1 to 9999-12-31") == "Saturday; December 1; December 31, 9999"

  new_year = Date { year: none, month: :january, day: 1 }
  eve = Date { year: none, month: :december, day: 31 }
  for year in [0, 1, 399, 400, 1999, 2000, 9999] {
    expect eve.days_until(Date { ..new_year, year }) == 1
    expect Date { ..eve, year }.days_until(new_year) == 1
  }
}

test "a list of days is the same dates wherever it stands, unless a word names its first number" (
  start: Start,
  steps: Steps,
) {
  var days: List<Int> = [start]
  for step in steps { days.push(days[days.size - 1] + step) }
  dates = days.map(in_2027)
  expected = dates.map(date => date.written(:english)).join("; ")
  for opening in [
    "", "Séances\n", "Séances : ", "Séances (", "Séances; ", "Séances, ", "Séances – ", "• ", "- ",
    "* ", "Séances\t",
  ] {
    expect (opening, french("{opening}{list_of_days(dates, :french)}")) == (opening, expected)
  }
}

test "a number that names something, or counts a list's items, is no day" {
  for opening in ["route ", "no. ", "#", "n° ", "A-", "Séance "] {
    expect french("{opening}10, 15 mars").ends_with("10; March 15")
    expect not french("{opening}10, 15 mars").contains("March 10")
  }

  expect french("1 - 3 mars; lots 9, 10, 15 mars") == "1; March 3; 9; 10; March 15"
  expect french("route\t10, 15 mars; route 10 au 15 mars") == "10; March 15; 10; March 15"
  expect french("reporte le formulaire 3 au 15 mars") == "3; March 15"
  expect english("3 to 5 March 2027") == "March 3, 2027; March 5, 2027"
}

type Slip = Int where 0 <= it <= 1
type Slips = List<Slip> where 1 <= it.size <= 4

test "a plural weekday makes each listed date unclear that falls on another day" (
  start: Start,
  slips: Slips,
) {
  var days: List<Int> = [start]
  for week, slip in slips { days.push(start + 7 * (week + 1) + slip) }
  (dates, named) = (days.map(in_2027), weekday_of(start))
  expected = days
    .map(day => if weekday_of(day) == named {
      in_2027(day).written(:english)
    } else {
      "unclear date"
    })
    .join("; ")
  expect english("{named.english}s, {list_of_days(dates, :english)}") == expected
  expect french("les {named.french}s {list_of_days(dates, :french)}") == expected

  // Each date may have its own year too.
  expect english("{named.english}s, {listed(dates.map(it => it.written(:english)), "or")}")
    == expected
  expect french("les {named.french}s {listed(dates.map(it => it.written(:french)), "et le")}")
    == expected
}

test "a plural weekday's list ends at a range or another weekday, and needs a year" {
  expect english("Wednesdays, June 2 and 9 and Friday, June 11 and 12, 2027")
    == "June 2, 2027; June 9, 2027; June 11, 2027; June 12, 2027"
  expect english("Wednesdays, June 2 and 9 and Fridays, June 11 and 16, 2027")
    == "June 2, 2027; June 9, 2027; June 11, 2027; unclear date"
  expect english("Wednesdays, June 2 to 4, 2027") == "June 2, 2027; June 4, 2027"
  expect english("Wednesdays, June 2 to 29 and July 1, 2027")
    == "Wednesday; June 2, 2027; June 29, 2027; July 1, 2027"
  expect english("Wednesdays, June 2, 9 and 17") == "Wednesday; June 2; June 9; June 17"
  expect english("Wednesdays, December 29, 2027, and January 6, 2028")
    == "December 29, 2027; unclear date"
}

test "a weekday that's singular, or one of several, isn't checked against the later dates" {
  dates = "June 2, 2027; June 7, 2027; June 9, 2027"
  expect english("Wednesday, June 2, 7 and 9, 2027") == dates
  expect english("Mondays and Wednesdays, June 2, 7 and 9, 2027") == "Monday; {dates}"
  expect english("Wednesdays and Mondays, June 2 and 7, 2027") == "June 2, 2027; June 7, 2027"
}
