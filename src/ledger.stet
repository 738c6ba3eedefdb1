// Adds the customers' movements up into one account for each month, quarter or year.
import ./accounts { Account }
import ./calendar { Day }
import ./contracts { Money }
import ./movements { History, Movement, Step }
import ./numbers { Cents }
import ./timeline { Timeline }

// Reductions and losses are negative.
pub type Month {
  pub readonly opening: Money = 0,
  pub readonly new: Money = 0,
  pub readonly expanded: Money = 0,
  pub readonly reduced: Money = 0,
  pub readonly lost: Money = 0,
  pub readonly returning: Money = 0,
  pub readonly closing: Money = 0,
  pub readonly paying_customers: Size = 0,
}
  claim @opening + @new + @expanded + @reduced + @lost + @returning == @closing
  claim @opening >= 0 and @closing >= 0
  claim @new >= 0 and @expanded >= 0 and @returning >= 0 and @reduced <= 0 and @lost <= 0

spec fn Month.total(self, movement: Movement) -> Money {
  match movement {
    :new => @new
    :expanded => @expanded
    :reduced => @reduced
    :lost => @lost
    :returning => @returning
  }
}

// The closing revenue is added up by itself, and isn't worked out from the movements.
fn Month.add(edit self, step: Step) {
  claim @opening == old @opening + step.opening and @closing == old @closing + step.closing
  claim @paying_customers == old @paying_customers + if step.closing > 0 { 1 } else { 0 }
  claim every movement: Movement {
    @total(movement)
      == (old self).total(movement) + if step.movement == movement { step.change() } else { 0 }
  }

  @opening += step.opening
  @closing += step.closing
  if step.closing > 0 { @paying_customers += 1 }
  movement = step.movement else return
  match movement {
    :new => @new += step.change()
    :expanded => @expanded += step.change()
    :reduced => @reduced += step.change()
    :lost => @lost += step.change()
    :returning => @returning += step.change()
  }
}

pub fn tally(accounts: [Account], month_ends: [Day]) -> List<Month> {
  proved require month_ends.is_sorted()

  claim result.size == month_ends.size
  claim every i, month in result {
    month.closing == accounts.sum(account => account.revenue_on(month_ends[i]))
  }

  claim every i, month in result {
    month.opening == if i == 0 { 0 } else { result[i - 1].closing }
  }

  claim every i, month in result {
    month.paying_customers == accounts.count(account => account.revenue_on(month_ends[i]) > 0)
  }

  // Each column is the sum of the customers' changes of that kind.
  claim every i, month in result {
    month.new == moved(accounts, month_ends, i, :new)
      and month.expanded == moved(accounts, month_ends, i, :expanded)
      and month.reduced == moved(accounts, month_ends, i, :reduced)
      and month.lost == moved(accounts, month_ends, i, :lost)
      and month.returning == moved(accounts, month_ends, i, :returning)
  }

  var months = List.filled(month_ends.size, Month {})
  for account in accounts {
    history = movements.history(account, month_ends)
    for month in history.first..history.end() { months[month].add(history.at(month)) }
  }

  months
}

pub spec fn moved(accounts: [Account], month_ends: [Day], month: Int, movement: Movement) -> Money {
  accounts.sum(account => change_of_kind(movements.history(account, month_ends), month, movement))
}

spec fn change_of_kind(history: History, month: Int, movement: Movement) -> Money {
  step = history.get(month)
  if step is some(found) and found.movement == movement { found.closing - found.opening } else { 0 }
}

// The account for one row of the movements, which is a run of months.
pub type Summary {
  pub readonly opening: Cents,
  pub readonly new: Cents,
  pub readonly expanded: Cents,
  pub readonly reduced: Cents,
  pub readonly lost: Cents,
  pub readonly returning: Cents,
  pub readonly closing: Cents,
  pub readonly paying_customers: Size,
}
  claim @opening + @new + @expanded + @reduced + @lost + @returning == @closing
  claim @opening >= 0 and @closing >= 0

// Returns the amounts in the order of the table's columns.
pub fn Summary.amounts(self) -> [Cents; 7] {
  [@opening, @new, @expanded, @reduced, @lost, @returning, @closing]
}

fn Summary.of(months: [Month]) -> Summary {
  require not months.is_empty()
  proved require every i in 1..months.size { months[i].opening == months[i - 1].closing }

  claim result.is_sum_of(months)

  proof add_up(months)
  last = months[months.size - 1]
  Summary {
    opening: months[0].opening.units,
    new: months.sum(month => i128(month.new.units)),
    expanded: months.sum(month => i128(month.expanded.units)),
    reduced: months.sum(month => i128(month.reduced.units)),
    lost: months.sum(month => i128(month.lost.units)),
    returning: months.sum(month => i128(month.returning.units)),
    closing: last.closing.units,
    paying_customers: last.paying_customers,
  }
}

spec fn Summary.is_sum_of(self, months: [Month]) -> Bool {
  first = months.first() else return false
  last = months.last() else return false
  @opening == first.opening.units
    and @new == months.sum(month => month.new.units)
    and @expanded == months.sum(month => month.expanded.units)
    and @reduced == months.sum(month => month.reduced.units)
    and @lost == months.sum(month => month.lost.units)
    and @returning == months.sum(month => month.returning.units)
    and @closing == last.closing.units
    and @paying_customers == last.paying_customers
}

// Months that each open with what the one before closed with add up as a whole.
proof fn add_up(months: [Month]) {
  require months.size > 0
  require every i in 1..months.size { months[i].opening == months[i - 1].closing }

  claim months[0].opening.units
      + months.sum(month => month.new.units)
      + months.sum(month => month.expanded.units)
      + months.sum(month => month.reduced.units)
      + months.sum(month => month.lost.units)
      + months.sum(month => month.returning.units)
    == months[months.size - 1].closing.units

  if months.size > 1 { add_up(months[..months.size - 1]) }
}

// Returns a summary for each of the timeline's periods.
pub fn summarize(accounts: [Account], timeline: Timeline) -> List<Summary> {
  claim result.size == timeline.periods.size
  claim if tally(accounts, timeline.month_ends) returns all {
    every i, period in timeline.periods { result[i].is_sum_of(all[period.first..period.last + 1]) }
  }

  claim every i in 1..result.size { result[i].opening == result[i - 1].closing }

  months = tally(accounts, timeline.month_ends)
  timeline.periods.map(period => Summary.of(months[period.first..period.last + 1]))
}
