// Follows each starting group of customers: those who first paid in the same month.
import ./accounts { Account }
import ./calendar { Day }
import ./contracts { Money }
import ./movements { Step }

pub data Remaining { revenue: Money = 0, paying_customers: Size = 0 }

// `months` has every month of the report, and `first` is the position of the group's own.
pub data Cohort { first: Size, months: List<Remaining> }

fn Cohort.add(edit self, steps: [Step]) {
  require steps.size == @months.size

  claim @first == old @first and @months.size == steps.size
  claim every i, step in steps {
    @months[i].revenue == (old @months)[i].revenue + step.closing
  }

  for i, step in steps {
    @months[i].revenue += step.closing
    if step.closing > 0 { @months[i].paying_customers += 1 }
  }
}

// Returns the groups, oldest first. A customer who returns is still in their first group.
pub fn cohorts(accounts: [Account], month_ends: [Day]) -> List<Cohort> {
  claim every cohort in result { cohort.months.size == month_ends.size }

  // The groups add up to the closing revenue, every month.
  claim every i, day in month_ends {
    result.sum(cohort => cohort.revenue_in(i)) == accounts.sum(account => account.revenue_on(day))
  }

  var groups = List<Cohort>()
  for account in accounts {
    steps = movements.history(account, month_ends)
    first = steps.find_where(step => step.closing > 0) else continue
    if groups.find_where(cohort => cohort.first == first) is some(at) {
      groups[at].add(steps)
    } else {
      var cohort = Cohort { first, months: List.filled(steps.size, Remaining {}) }
      cohort.add(steps)
      groups.push(cohort)
    }
  }

  groups.sort_by(cohort => cohort.first)
  groups
}

spec fn Cohort.revenue_in(self, month: Int) -> Money { @months.get(month)?.revenue else 0 }

// Returns `part` as a percentage of `whole`, to the nearest whole number, with a half going up.
pub fn percent(part: Int, whole: Int) -> i128 {
  require part >= 0, whole > 0

  (i128(part) * 200 + whole) / (i128(whole) * 2)
}
