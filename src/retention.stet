// Follows each starting group of customers: those who first paid in the same month.
import ./accounts { Account }
import ./calendar { Day }
import ./contracts { Money }
import ./movements { History }
import ./series { Series }

pub data Remaining { revenue: Money = 0, paying_customers: Size = 0 }

// A group's months, from the one in which its customers first paid.
pub type Cohort = Series<Remaining>

fn add_customer(edit cohort: Cohort, history: History) {
  require history.first <= cohort.first and history.end() == cohort.end()

  claim cohort.first == old cohort.first and cohort.end() == (old cohort).end()
  claim every month in cohort.first..cohort.end() {
    cohort.at(month).revenue == (old cohort).at(month).revenue + history.at(month).closing
  }

  for month in cohort.first..cohort.end() {
    closing = history.at(month).closing
    edit remaining = cohort.at(month)
    remaining.revenue += closing
    if closing > 0 { remaining.paying_customers += 1 }
  }
}

// Returns the groups, oldest first. A customer who returns is still in their first group.
pub fn cohorts(accounts: [Account], month_ends: [Day]) -> List<Cohort> {
  proved require month_ends.is_sorted()

  claim every cohort in result { cohort.end() == month_ends.size }

  // The groups add up to the closing revenue, every month.
  claim every i, day in month_ends {
    result.sum(cohort => revenue_in(cohort, i)) == accounts.sum(account => account.revenue_on(day))
  }

  // A month has at most one group, whose revenue is that of the customers who first paid in it.
  claim every a, one in result {
    every b, other in result { a == b or one.first != other.first }
  }

  claim every first: Int {
    every i, day in month_ends {
      group_revenue(result, first, i) == starters_revenue(accounts, month_ends, first, day)
    }
  }

  var groups = List<Cohort>()
  for done, account in accounts {
    invariant every i, day in month_ends {
      groups.sum(cohort => revenue_in(cohort, i))
        == accounts[..done].sum(each => each.revenue_on(day))
    }

    invariant every start: Int {
      every i, day in month_ends {
        group_revenue(groups, start, i)
          == starters_revenue(accounts[..done], month_ends, start, day)
      }
    }

    history = movements.history(account, month_ends)
    paid = history.first_month_where(step => step.closing > 0)
    prove paid == first_paid(account, month_ends)
    first = paid else continue
    if groups.find_where(cohort => cohort.first == first) is some(at) {
      add_customer(edit groups[at], history)
    } else {
      var cohort = Cohort { first, values: List.filled(month_ends.size - first, Remaining {}) }
      add_customer(edit cohort, history)
      groups.push(cohort)
    }
  }

  groups.sort_by(cohort => cohort.first)
  groups
}

spec fn first_paid(account: Account, month_ends: [Day]) -> Int? {
  month_ends.find_where(day => account.revenue_on(day) > 0)
}

spec fn starters_revenue(accounts: [Account], month_ends: [Day], first: Int, day: Day) -> Money {
  accounts.sum(account => if first_paid(account, month_ends) == first {
    account.revenue_on(day)
  } else {
    0
  })
}

spec fn group_revenue(groups: [Cohort], first: Int, month: Int) -> Money {
  groups.sum(cohort => if cohort.first == first { revenue_in(cohort, month) } else { 0 })
}

spec fn revenue_in(cohort: Cohort, month: Int) -> Money { cohort.get(month)?.revenue else 0 }
