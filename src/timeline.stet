// Chooses the months of a report.
import time { Date, YearMonth }
import ./accounts { Account, is_covered }
import ./calendar { Day, Span }
import ./periods { Grouping, Period, are_in_a_row }
import ./renewals { Grace }

// The months that are worked out. They go back to the first contract even if fewer are shown, since
// it takes a customer's whole past to tell new from returning.
pub type Timeline {
  pub readonly months: List<YearMonth>,
  pub readonly month_ends: List<Day>,
  first_shown: YearMonth,
  // These are the rows of movements. The first may begin before `first_shown`.
  pub readonly periods: List<Period>,
  grouping: Grouping,
  pub readonly grace: Grace,
  today: Date,
}
  claim are_in_a_row(@periods, @month_ends.size)
  claim @month_ends.is_sorted()

pub fn Timeline.new(
  customers: [Account],
  from: YearMonth?,
  to: YearMonth,
  grace: Grace,
  today: Date,
  grouping: Grouping,
) -> Timeline {
  var first = min(from else to, to)
  for account in customers {
    for holding in account.holdings {
      first = min(first, Date.from_day_number(holding.contract.term.first).year_month())
    }
  }

  months = grouping.first_month(first).through(to)
  month_ends = months.map(month => month.last_day().day_number())
  first_shown = from else first
  periods = grouping.split(months, first_shown)
  Timeline { months, month_ends, first_shown, periods, grouping, grace, today }
}

pub fn Timeline.shows(self, month: YearMonth) -> Bool { month >= @first_shown }

pub fn Timeline.is_monthly(self) -> Bool { @grouping.length == :month }

pub fn Timeline.label(self, period: Period) -> Text {
  last = @months[period.last]
  if @is_monthly() { "{last}" } else { "{@months[period.first]}..{last}" }
}

// A month can still change while a renewal that starts today would bridge its last day.
pub fn Timeline.is_provisional(self, month: YearMonth) -> Bool {
  claim result == (@today.day_number() <= month.last_day().day_number() + @grace)

  time.days_between(month.last_day(), @today) <= @grace
}

// Once a month isn't provisional, no contract that starts today or later changes who had left by
// its end.
pub proof fn leavers_are_final(
  timeline: Timeline,
  month: YearMonth,
  earlier: Account,
  later: Account,
) {
  require not timeline.is_provisional(month)
  require earlier.grace == timeline.grace and later.grace == timeline.grace
  require every holding in earlier.holdings { has_term(later, holding.contract.term) }
  require every holding in later.holdings {
    has_term(earlier, holding.contract.term)
      or holding.contract.term.first >= timeline.today.day_number()
  }

  spec month_end = month.last_day().day_number()
  claim is_covered(earlier, month_end) == is_covered(later, month_end)
}

spec fn has_term(account: Account, term: Span) -> Bool {
  any holding in account.holdings { holding.contract.term == term }
}
