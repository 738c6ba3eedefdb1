// Chooses the months of a report.
import time { Date, YearMonth }
import ./accounts { Account }
import ./calendar { Day }
import ./renewals { Grace }

// The months that are worked out. They go back to the first contract even if fewer are shown, since
// it takes a customer's whole past to tell new from returning.
pub data Timeline {
  months: List<YearMonth>,
  month_ends: List<Day>,
  first_shown: YearMonth,
  grace: Grace,
  today: Date,
}

pub fn Timeline.new(
  customers: [Account],
  from: YearMonth?,
  to: YearMonth,
  grace: Grace,
  today: Date,
) -> Timeline {
  var first = min(from else to, to)
  for account in customers {
    for holding in account.holdings {
      first = min(first, Date.from_day_number(holding.contract.term.first).year_month())
    }
  }

  months = first.through(to)
  month_ends = months.map(month => month.last_day().day_number())
  Timeline { months, month_ends, first_shown: from else first, grace, today }
}

pub fn Timeline.shows(self, month: YearMonth) -> Bool { month >= @first_shown }

// A month can still change while a renewal that starts today would bridge its last day.
pub fn Timeline.is_provisional(self, month: YearMonth) -> Bool {
  time.days_between(month.last_day(), @today) <= @grace
}
