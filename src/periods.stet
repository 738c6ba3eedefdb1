// Groups the months into the rows of the movements: single months, quarters or years.
import time { YearMonth }

pub table Length | month_count: Int {
  month          | 1
  quarter        | 3
  year           | 12
}

// `year_end` is the month that ends the financial year.
pub data Grouping { length: Length = :month, year_end: time.Month = 12 }

// The positions of a row's first and last months among those of the report.
pub data Period { first: Size, last: Size } where first <= last

// Returns the first month of the period that `month` is in, or the calendar's if it has no such
// month.
pub fn Grouping.first_month(self, month: YearMonth) -> YearMonth {
  claim 0 <= result.months_until(month) < @length.month_count
  claim @is_boundary(result.month - 1) or result == YearMonth { year: 0, month: 1 }

  elapsed = (month.month - @year_end - 1).floor_mod(@length.month_count)
  month.plus_months(-elapsed) else YearMonth { year: 0, month: 1 }
}

// Holds if a period ends in this month of the year, where 0 is the December before.
spec fn Grouping.is_boundary(self, month: Int) -> Bool {
  match @length {
    :month => true
    :quarter => month % 3 == @year_end % 3
    :year => month % 12 == @year_end % 12
  }
}

fn Grouping.ends_in(self, month: YearMonth) -> Bool {
  claim result == @is_boundary(month.month)

  (month.month - @year_end) % @length.month_count == 0
}

// Returns the periods from the one that holds `first_shown`. The last stops where the months do.
pub fn Grouping.split(self, months: [YearMonth], first_shown: YearMonth) -> List<Period> {
  proved require every i in 1..months.size { months[i - 1] < months[i] }

  claim are_in_a_row(result, months.size)

  // Every month from `first_shown` is in a period, and no period ends before it.
  claim every i, month in months {
    if month >= first_shown {
      result.size > 0 and result[0].first <= i <= result[result.size - 1].last
    }
  }

  claim every period in result { months[period.last] >= first_shown }

  // A period runs from one boundary to the next, unless the months run out.
  claim every period in result {
    (period.first == 0 or @is_boundary(months[period.first - 1].month))
      and (period.last == months.size - 1 or @is_boundary(months[period.last].month))
      and every i in period.first..period.last { not @is_boundary(months[i].month) }
  }

  var periods = List<Period>(), first = 0
  for last, month in months {
    invariant if periods.is_empty() {
      every i in 0..first { months[i] < first_shown }
    } else {
      every i in 0..periods[0].first { months[i] < first_shown }
    }

    // No month is left over at the end.
    invariant last < months.size or first == months.size

    if @ends_in(month) or last == months.size - 1 {
      if month >= first_shown { periods.push(Period { first, last }) }
      first = last + 1
    }
  }

  periods
}

// Holds if the periods lie within the months, and each begins just after the one before.
pub spec fn are_in_a_row(periods: [Period], month_count: Int) -> Bool {
  (every period in periods { period.last < month_count })
    and every i in 1..periods.size { periods[i].first == periods[i - 1].last + 1 }
}
