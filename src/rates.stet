// Compares each customer's revenue with theirs some months earlier, for retention and churn.
import ./accounts { Account }
import ./calendar { Day }
import ./contracts { Money, Price }
import ./movements { Step }

// How many months back a comparison looks.
pub type Window = Int where 1 <= it <= 120

// One month against an earlier one, whose paying customers are the base. Reductions and losses are
// negative, and `others` is what everybody outside the base pays.
pub type Comparison {
  pub readonly base: Money = 0,
  pub readonly expanded: Money = 0,
  pub readonly reduced: Money = 0,
  pub readonly lost: Money = 0,
  pub readonly others: Money = 0,
  pub readonly closing: Money = 0,
  pub readonly base_customers: Size = 0,
  pub readonly lost_customers: Size = 0,
}

// The closing revenue is added up by itself, and isn't worked out from the other amounts.
fn Comparison.add(edit self, earlier: Price, step: Step) {
  @closing += step.closing
  if earlier == 0 {
    @others += step.closing
    return
  }

  @base += earlier
  @base_customers += 1
  if step.is_gone {
    @lost -= earlier
    @lost_customers += 1
  } else if step.closing > earlier {
    @expanded += step.closing - earlier
  } else {
    @reduced += step.closing - earlier
  }
}

// Returns a comparison for each month. Nobody is taken to have paid anything before the first.
pub fn compare(accounts: [Account], month_ends: [Day], window: Window) -> List<Comparison> {
  var months = List.filled(month_ends.size, Comparison {})
  for account in accounts {
    steps = movements.history(account, month_ends)
    for i, step in steps {
      months[i].add(if i < window { 0 } else { steps[i - window].closing }, step)
    }
  }

  months
}

// Each is in tenths of a percent.
pub data Rates { net: i128, gross: i128, churn: i128, customer_churn: i128 }

// Returns none if there's no base.
pub fn Comparison.rates(self) -> Rates? {
  if @base_customers == 0 { return none }
  kept = @base + @reduced + @lost
  Rates {
    net: per_thousand((kept + @expanded).units, @base.units),
    gross: per_thousand(kept.units, @base.units),
    churn: per_thousand(-@lost.units, @base.units),
    customer_churn: per_thousand(@lost_customers, @base_customers),
  }
}

// Rounds to the nearest whole number, with a half going up.
fn per_thousand(part: Int, whole: Int) -> i128 {
  require part >= 0, whole > 0

  (i128(part) * 2000 + whole) / (i128(whole) * 2)
}
