// Days are held as numbers, since the rules mostly compare and subtract them.
import time

pub type Day = time.DayNumber

// The last day of anything that has no end date. It's 9999-12-31, which no report can go past.
pub const forever: Day = 2_932_896

// The days from `first` to `last`, including both.
pub data Span { first: Day, last: Day } where first <= last

pub fn Span.has(self, day: Day) -> Bool { @first <= day <= @last }

pub fn Span.covers_a_month_end(self) -> Bool {
  claim result == has_month_end(self)

  time.Date.from_day_number(@first).year_month().last_day().day_number() <= @last
}

pub spec fn has_month_end(span: Span) -> Bool {
  any month: time.YearMonth { span.first <= month.last_day().day_number() <= span.last }
}
