// Runs of whole days, counted as `time.Date.day_number` counts them.
import time

pub type Day = time.DayNumber

// The days from `start` up to, but not including, `end`. It may be empty.
pub data Span { start: Day, end: Day } where start <= end

// From the first date that a Day can be, January 1 of the year 0, to the last, December 31, 9999.
// Every date in the records is well inside it.
pub const all_time = Span { start: -719_528, end: 2_932_896 }

pub fn Span.size(self) -> Int { @end - @start }

pub spec fn Span.has(self, day: Int) -> Bool { @start <= day < @end }

// Says whether these are the days from the first of a month in `year` to the same day a year later.
pub spec fn Span.is_tax_year(self, year: Int, first_month: time.Month) -> Bool {
  opaque
  0 <= year <= 9998
    and @start == time.Date { year, month: first_month, day: 1 }.day_number()
    and @end == time.Date { year: year + 1, month: first_month, day: 1 }.day_number()
}

// Returns the twelve months from the first of `first_month` in `year`.
pub fn tax_year(year: Int, first_month: time.Month) -> Span {
  require 0 <= year <= 9998
  claim result.is_tax_year(year, first_month) and 365 <= result.end - result.start <= 366

  start = time.Date { year, month: first_month, day: 1 }
  end = time.Date { year: year + 1, month: first_month, day: 1 }
  Span { start: start.day_number(), end: end.day_number() }
}

// Returns the tax year that `day` is in.
pub fn tax_year_of(day: Day, first_month: time.Month) -> Int {
  claim every year: Span {
    if year.is_tax_year(result, first_month) { year.has(day) }
  }

  date = time.Date.from_day_number(day)
  if date.month >= first_month { date.year } else { date.year - 1 }
}

test "a tax year counts its leap day" {
  expect tax_year(2024, 1).size() == 366 and tax_year(2025, 1).size() == 365
  expect tax_year(2023, 7).size() == 366 and tax_year(2024, 7).size() == 365
  expect tax_year(2100, 1).size() == 365
}

test "all time runs from the first date to the last" {
  expect all_time.start == time.Date { year: 0, month: 1, day: 1 }.day_number()
  expect all_time.end == time.Date { year: 9999, month: 12, day: 31 }.day_number()
}
