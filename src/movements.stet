// Compares a customer with the month before, and classifies the change.
import ./accounts { Account, is_covered }
import ./calendar { Day }
import ./contracts { Money, Price }
import ./series { Series }

pub type Movement = new | expanded | reduced | lost | returning

// One customer's month.
pub type Step {
  pub readonly opening: Price,
  pub readonly closing: Price,
  pub readonly movement: Movement?,
  pub readonly is_gone: Bool,  // lost in this month or before, and not yet returned
}
  // Every change is classified, and goes the way that its name says.
  claim match @movement {
    none => @opening == @closing
    some(:new) | some(:returning) => @opening == 0 and @closing > 0
    some(:expanded) => @closing > @opening
    some(:reduced) => @closing < @opening
    some(:lost) => @closing == 0
  }
  claim if @is_gone { @closing == 0 }

pub fn Step.change(self) -> Money { @closing - @opening }

// A prospect has never paid. A current customer may be paying nothing, as during a pause.
type Standing = prospect | current | former

// A customer's months, from that of their first contract.
pub type History = Series<Step>

// Nothing happens before a customer's own first contract. If those months were worked out, one very
// early start in the file would cost time for every customer.
pub fn history(account: Account, month_ends: [Day]) -> History {
  proved require month_ends.is_sorted()

  claim result.end() == month_ends.size
  claim every i, day in month_ends { (i >= result.first) == account.has_started_by(day) }
  claim every i in 0..result.first { account.revenue_on(month_ends[i]) == 0 }
  claim every i in result.first..result.end() {
    result.at(i).closing == account.revenue_on(month_ends[i])
  }

  claim result.values == follow(account, month_ends[result.first..])

  first = month_ends.partition_point(day => not account.has_started_by(day))
  History { first, values: follow(account, month_ends[first..]) }
}

// Returns a step for each month. The customer is taken to have paid nothing before the first.
fn follow(account: Account, month_ends: [Day]) -> List<Step> {
  claim result.size == month_ends.size
  claim every i, step in result { step.closing == account.revenue_on(month_ends[i]) }
  claim every i, step in result {
    step.opening == if i == 0 { 0 } else { result[i - 1].closing }
  }

  // A customer is new in the first month that they pay, and in no other.
  claim every i, step in result {
    (step.movement == :new) == (step.closing > 0 and every j in 0..i { result[j].closing == 0 })
  }

  // Nobody is lost while they have a contract, or are between two within the grace period.
  claim every i, step in result {
    if step.movement == :lost { not is_covered(account, month_ends[i]) }
  }

  // A customer who has paid is lost at the first month end after they leave, and just once.
  claim every i, step in result {
    (step.movement == :lost)
      == (not is_covered(account, month_ends[i]) and has_stayed(account, month_ends, result, i))
  }

  // A customer is returning when they first pay after being lost, and at no other time.
  claim every i, step in result {
    (step.movement == :returning) == (step.closing > 0 and is_away(result, i))
  }

  claim every i, step in result { step.is_gone == is_away(result, i + 1) }

  var steps = List<Step>(), standing = Standing.prospect, opening: Price = 0
  for at, day in month_ends {
    invariant (standing == :prospect) == every step in steps { step.closing == 0 }
    invariant (standing == :current) == has_stayed(account, month_ends, steps, at)
    invariant (standing == :former) == is_away(steps, at)

    closing = account.revenue_on(day)
    movement = classify(standing, opening, closing, account.is_retained_on(day))
    if closing > 0 { standing = :current } else if movement == :lost { standing = :former }
    steps.push(Step { opening, closing, movement, is_gone: standing == :former })
    opening = closing
  }

  steps
}

// Holds if the customer paid in a month before this one, and had left by no month end between.
pub spec fn has_stayed(account: Account, month_ends: [Day], steps: [Step], month: Int) -> Bool {
  any paid, step in steps {
    paid < month and step.closing > 0 and every i, day in month_ends {
      if paid < i < month { is_covered(account, day) }
    }
  }
}

// Holds if the customer was lost in a month before this one, and paid in none between.
pub spec fn is_away(steps: [Step], month: Int) -> Bool {
  any lost, step in steps {
    lost < month and step.movement == :lost and every i, later in steps {
      if lost < i < month { later.closing == 0 }
    }
  }
}

fn classify(standing: Standing, opening: Price, closing: Price, is_retained: Bool) -> Movement? {
  match standing {
    :prospect if closing > 0 => :new
    :former if closing > 0 => :returning
    :prospect | :former => none
    :current if closing == 0 and not is_retained => :lost
    :current if closing > opening => :expanded
    :current if closing < opening => :reduced
    :current => none
  }
}
