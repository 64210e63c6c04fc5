// Dates as a notice gives them, which may leave out the year.
import time
import ./language { Language }

// The last two columns are the abbreviations, in their plain form.
pub table Month | english: Str | french: Str | short_english: Str | short_french: Str {
  january       | "January"    | "janvier"   | "jan"              | "janv|jan"
  february      | "February"   | "février"   | "feb"              | "fevr|fev"
  march         | "March"      | "mars"      | "mar"              | ""
  april         | "April"      | "avril"     | "apr"              | "avr"
  may           | "May"        | "mai"       | ""                 | ""
  june          | "June"       | "juin"      | "jun"              | ""
  july          | "July"       | "juillet"   | "jul"              | "juill|juil"
  august        | "August"     | "août"      | "aug"              | ""
  september     | "September"  | "septembre" | "sept|sep"         | "sept"
  october       | "October"    | "octobre"   | "oct"              | "oct"
  november      | "November"   | "novembre"  | "nov"              | "nov"
  december      | "December"   | "décembre"  | "dec"              | "dec"
}

pub table Weekday | english: Str | french: Str | short_english: Str | short_french: Str {
  monday          | "Monday"     | "lundi"     | "mon"              | "lun"
  tuesday         | "Tuesday"    | "mardi"     | "tue|tues"         | "mar"
  wednesday       | "Wednesday"  | "mercredi"  | "wed|weds"         | "mer"
  thursday        | "Thursday"   | "jeudi"     | "thu|thur|thurs"   | "jeu"
  friday          | "Friday"     | "vendredi"  | "fri"              | "ven"
  saturday        | "Saturday"   | "samedi"    | "sat"              | "sam"
  sunday          | "Sunday"     | "dimanche"  | "sun"              | "dim"
}

pub type Year = Int where 0 <= it <= 9999

// A day has one or two digits, and may not exist.
pub type Day = Int where 0 <= it <= 99

pub data Date { year: Year?, month: Month, day: Day }

pub fn Month.written(self, language: Language) -> Str {
  if language == :english { @english } else { @french }
}

pub fn Weekday.written(self, language: Language) -> Str {
  if language == :english { @english } else { @french }
}

pub fn Date.written(self, language: Language) -> Text {
  (day_and_month, before_year) = match language {
    :english => ("{@month.english} {@day}", ", ")
    :french => ("{@day}{if @day == 1 { "er" } else { "" }}\u{a0}{@month.french}", " ")
  }

  if @year is some(year) { "{day_and_month}{before_year}{year}" } else { day_and_month }
}

// February 29 exists if the year isn't given.
pub fn Date.exists(self) -> Bool {
  time.Date.of(@year else 2000, Int(@month) + 1, @day) is not none
}

pub fn Date.weekday(self) -> Weekday? {
  date = try time.Date.of(try @year, Int(@month) + 1, @day)
  Weekday.all[date.weekday() - 1]
}

pub fn Date.is_earlier_in_year(self, other: Date) -> Bool {
  (Int(@month), @day) < (Int(other.month), other.day)
}

// The days from the start of a range to its end. A year that's left out is the one that makes the
// range shortest.
pub fn Date.days_until(self, last: Date) -> Int {
  claim never panics

  new_years = if last.is_earlier_in_year(self) { 1 } else { 0 }
  year = @year else ((last.year else 2000) - new_years)
  last.day_number(last.year else (year + new_years)) - @day_number(year)
}

const days_in_400_years = 146_097

// This counts on from the first of the month, so that even September 31 ends a range. The calendar
// repeats every 400 years, which gives a number to the years just outside it too.
fn Date.day_number(self, year: Int) -> Int {
  first = time.Date.of(year.floor_mod(400), Int(@month) + 1, 1) else never
  year.floor_div(400) * days_in_400_years + first.day_number() + @day - 1
}
