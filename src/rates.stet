// Compares each customer's revenue with theirs some months earlier, for retention and churn.
import ./accounts { Account }
import ./calendar { Day }
import ./contracts { Money, Price }
import ./movements { History, Step, is_away }
import ./numbers { Cents, parts_per }

// How many months back a comparison looks.
pub type Window = Int where 1 <= it <= 120

// One month against an earlier one, whose paying customers are the base. Reductions and losses are
// negative, and `others` is what everybody outside the base pays.
pub type Comparison {
  pub readonly base: Money = 0,
  pub readonly expanded: Money = 0,
  pub readonly reduced: Money = 0,
  pub readonly lost: Money = 0,
  pub readonly others: Money = 0,
  pub readonly closing: Money = 0,
  pub readonly base_customers: Size = 0,
  pub readonly lost_customers: Size = 0,
}
  claim @base + @expanded + @reduced + @lost + @others == @closing
  claim @expanded >= 0 and @others >= 0 and @reduced <= 0 and @lost <= 0
  claim @base + @reduced + @lost >= 0 and @lost_customers <= @base_customers
  claim (@base > 0) == (@base_customers > 0)

// Returns the amounts in the order of the table's columns.
pub fn Comparison.amounts(self) -> [Cents; 6] {
  [@base.units, @expanded.units, @reduced.units, @lost.units, @others.units, @closing.units]
}

type Column = base | expanded | reduced | lost | others | closing | base_customers | lost_customers

spec fn Comparison.total(self, column: Column) -> Int {
  match column {
    :base => @base.units
    :expanded => @expanded.units
    :reduced => @reduced.units
    :lost => @lost.units
    :others => @others.units
    :closing => @closing.units
    :base_customers => @base_customers
    :lost_customers => @lost_customers
  }
}

// Returns what one customer adds to a column.
spec fn share(column: Column, earlier: Money, now: Money, is_lost: Bool) -> Int {
  match column {
    :closing => now.units
    :others => if earlier > 0 { 0 } else { now.units }
    _ if earlier <= 0 => 0
    :base => earlier.units
    :base_customers => 1
    :expanded => if is_lost { 0 } else { max(now.units - earlier.units, 0) }
    :reduced => if is_lost { 0 } else { min(now.units - earlier.units, 0) }
    :lost => if is_lost { -earlier.units } else { 0 }
    :lost_customers => if is_lost { 1 } else { 0 }
  }
}

spec fn share_in(column: Column, history: History, month: Int, window: Window) -> Int {
  now = history.get(month) else return 0
  is_lost = is_away(history.values, history.age_in(month) + 1)
  share(column, history.get(month - window)?.closing else 0, now.closing, is_lost)
}

// The closing revenue is added up by itself, and isn't worked out from the other amounts.
fn Comparison.add(edit self, earlier: Price, step: Step) {
  claim every column: Column {
    @total(column) == (old self).total(column) + share(column, earlier, step.closing, step.is_gone)
  }

  @closing += step.closing
  if earlier == 0 {
    @others += step.closing
    return
  }

  @base += earlier
  @base_customers += 1
  if step.is_gone {
    @lost -= earlier
    @lost_customers += 1
  } else if step.closing > earlier {
    @expanded += step.closing - earlier
  } else {
    @reduced += step.closing - earlier
  }
}

// Returns a comparison for each month. Nobody is taken to have paid anything before the first.
pub fn compare(accounts: [Account], month_ends: [Day], window: Window) -> List<Comparison> {
  proved require month_ends.is_sorted()

  claim result.size == month_ends.size
  claim every i, month in result {
    month.closing == accounts.sum(account => account.revenue_on(month_ends[i]))
  }

  // Each column is the sum of the customers' shares.
  claim every i, month in result {
    every column: Column {
      month.total(column) == accounts.sum(
        account => share_in(column, movements.history(account, month_ends), i, window)
      )
    }
  }

  var months = List.filled(month_ends.size, Comparison {})
  for account in accounts {
    history = movements.history(account, month_ends)
    for at in history.first..history.end() {
      earlier = if history.age_in(at) < window { 0 } else { history.at(at - window).closing }
      months[at].add(earlier, history.at(at))
    }
  }

  months
}

// Each is in tenths of a percent.
pub data Rates { net: i128, gross: i128, churn: i128, customer_churn: i128 }

// Returns none if there's no base.
pub fn Comparison.rates(self) -> Rates? {
  claim (result is none) == (@base == 0)
  claim if result is some(rates) {
    is_rounded(rates.net, @base.units + @expanded.units + @reduced.units + @lost.units, @base.units)
      and is_rounded(rates.gross, @base.units + @reduced.units + @lost.units, @base.units)
      and is_rounded(rates.churn, -@lost.units, @base.units)
      and is_rounded(rates.customer_churn, @lost_customers, @base_customers)
  }

  // Gross retention is never above 100% or above net, and no more can churn than there was.
  claim if result is some(rates) {
    0 <= rates.gross <= min(rates.net, 1000)
      and 0 <= rates.churn <= 1000
      and 0 <= rates.customer_churn <= 1000
  }

  if @base_customers == 0 { return none }
  kept = @base + @reduced + @lost
  Rates {
    net: parts_per(1000, (kept + @expanded).units, @base.units),
    gross: parts_per(1000, kept.units, @base.units),
    churn: parts_per(1000, -@lost.units, @base.units),
    customer_churn: parts_per(1000, @lost_customers, @base_customers),
  }
}

// Holds if `tenths` is the nearest tenth of a percent to `part` over `whole`, where a half goes up.
spec fn is_rounded(tenths: Int, part: Int, whole: Int) -> Bool {
  (2 * tenths - 1) * whole <= 2000 * part < (2 * tenths + 1) * whole
}

// A customer who paid nothing in the earlier month changes no rate, wherever they come in the list.
// This is only here to be proved.
pub fn outsider_changes_no_rate(
  with_outsider: [Account],
  outsider: Size,
  without: [Account],
  month_ends: [Day],
  window: Window,
  month: Size,
) -> Bool {
  proved require outsider < with_outsider.size
    and identical(without, with_outsider.without(outsider))
  proved require month < month_ends.size and month_ends.is_sorted()
  claim result

  if month >= window and with_outsider[outsider].revenue_on(month_ends[month - window]) > 0 {
    return true
  }

  one = compare(with_outsider, month_ends, window)[month]
  other = compare(without, month_ends, window)[month]
  own = movements.history(with_outsider[outsider], month_ends)
  prove every column: Column {
    column is :others | :closing or share_in(column, own, month, window) == 0
  }

  prove every column: Column {
    column is :others | :closing or one.total(column) == other.total(column)
  } by {
    // The two sums differ by just the outsider's share, which is nothing.
    sum_without(
      with_outsider,
      outsider,
      account => share_in(column, movements.history(account, month_ends), month, window),
    )
  }

  prove one.total(:base) == other.total(:base) and one.total(:expanded) == other.total(:expanded)
  prove one.total(:reduced) == other.total(:reduced) and one.total(:lost) == other.total(:lost)
  prove one.total(:base_customers) == other.total(:base_customers)
  prove one.total(:lost_customers) == other.total(:lost_customers)
  one.rates() == other.rates()
}
