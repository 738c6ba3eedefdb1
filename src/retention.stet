// Follows each starting group of customers: those who first paid in the same month.
import ./accounts { Account }
import ./calendar { Day }
import ./contracts { Money }
import ./movements { History }

pub data Remaining { revenue: Money = 0, paying_customers: Size = 0 }

// `months` has every month of the report, and `first` is the position of the group's own.
pub data Cohort { first: Size, months: List<Remaining> }

fn Cohort.add(edit self, history: History) {
  require history.first + history.steps.size == @months.size

  claim @first == old @first and @months.size == (old @months).size
  claim every i, month in @months {
    month.revenue
      == (old @months)[i].revenue + (history.steps.get(i - history.first)?.closing else 0)
  }

  for age, step in history.steps {
    @months[history.first + age].revenue += step.closing
    if step.closing > 0 { @months[history.first + age].paying_customers += 1 }
  }
}

// Returns the groups, oldest first. A customer who returns is still in their first group.
pub fn cohorts(accounts: [Account], month_ends: [Day]) -> List<Cohort> {
  proved require month_ends.is_sorted()

  claim every cohort in result { cohort.months.size == month_ends.size }

  // The groups add up to the closing revenue, every month.
  claim every i, day in month_ends {
    result.sum(cohort => cohort.revenue_in(i)) == accounts.sum(account => account.revenue_on(day))
  }

  // A month has at most one group, whose revenue is that of the customers who first paid in it.
  claim every a, one in result {
    every b, other in result { a == b or one.first != other.first }
  }

  claim every first: Int {
    every i, day in month_ends {
      group_revenue(result, first, i) == starters_revenue(accounts, month_ends, first, day)
    }
  }

  var groups = List<Cohort>()
  for done, account in accounts {
    invariant every i, day in month_ends {
      groups.sum(cohort => cohort.revenue_in(i))
        == accounts[..done].sum(each => each.revenue_on(day))
    }

    invariant every start: Int {
      every i, day in month_ends {
        group_revenue(groups, start, i)
          == starters_revenue(accounts[..done], month_ends, start, day)
      }
    }

    history = movements.history(account, month_ends)
    paid = history.steps.find_where(step => step.closing > 0).map(age => history.first + age)
    prove paid == first_paid(account, month_ends)
    first = paid else continue
    if groups.find_where(cohort => cohort.first == first) is some(at) {
      groups[at].add(history)
    } else {
      var cohort = Cohort { first, months: List.filled(month_ends.size, Remaining {}) }
      cohort.add(history)
      groups.push(cohort)
    }
  }

  groups.sort_by(cohort => cohort.first)
  groups
}

spec fn first_paid(account: Account, month_ends: [Day]) -> Int? {
  month_ends.find_where(day => account.revenue_on(day) > 0)
}

spec fn starters_revenue(accounts: [Account], month_ends: [Day], first: Int, day: Day) -> Money {
  accounts.sum(account => if first_paid(account, month_ends) == first {
    account.revenue_on(day)
  } else {
    0
  })
}

spec fn group_revenue(groups: [Cohort], first: Int, month: Int) -> Money {
  groups.sum(cohort => if cohort.first == first { cohort.revenue_in(month) } else { 0 })
}

spec fn Cohort.revenue_in(self, month: Int) -> Money { @months.get(month)?.revenue else 0 }

// Returns `part` as a percentage of `whole`, to the nearest whole number, with a half going up.
pub fn percent(part: Int, whole: Int) -> i128 {
  require part >= 0, whole > 0

  (i128(part) * 200 + whole) / (i128(whole) * 2)
}
