// Groups the months into the rows of the movements: single months, quarters or years.
import time { YearMonth }

pub table Length | month_count: Int {
  month          | 1
  quarter        | 3
  year           | 12
}

// `year_end` is the month that ends the financial year.
pub data Grouping { length: Length = :month, year_end: time.Month = 12 }

// The positions of a row's first and last months among those of the report.
pub data Period { first: Size, last: Size } where first <= last

// Returns the first month of the period that `month` is in, or the calendar's if it has no such
// month.
pub fn Grouping.first_month(self, month: YearMonth) -> YearMonth {
  elapsed = (month.month - @year_end - 1).floor_mod(@length.month_count)
  month.plus_months(-elapsed) else YearMonth { year: 0, month: 1 }
}

fn Grouping.ends_in(self, month: YearMonth) -> Bool {
  (month.month - @year_end) % @length.month_count == 0
}

// Returns the periods from the one that holds `first_shown`. The last stops where the months do.
pub fn Grouping.split(self, months: [YearMonth], first_shown: YearMonth) -> List<Period> {
  var periods = List<Period>(), first = 0
  for last, month in months {
    if @ends_in(month) or last == months.size - 1 {
      if month >= first_shown { periods.push(Period { first, last }) }
      first = last + 1
    }
  }

  periods
}
