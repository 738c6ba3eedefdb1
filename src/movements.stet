// Compares a customer with the month before, and classifies the change.
import ./accounts { Account, is_covered }
import ./calendar { Day }
import ./contracts { Money, Price }

pub type Movement = new | expanded | reduced | lost | returning

// One customer's month.
pub type Step {
  pub readonly opening: Price,
  pub readonly closing: Price,
  pub readonly movement: Movement?,
}
  // Every change is classified, and goes the way that its name says.
  claim match @movement {
    none => @opening == @closing
    some(:new) | some(:returning) => @opening == 0 and @closing > 0
    some(:expanded) => @closing > @opening
    some(:reduced) => @closing < @opening
    some(:lost) => @closing == 0
  }

pub fn Step.change(self) -> Money { @closing - @opening }

// A prospect has never paid. A current customer may be paying nothing, as during a pause.
type Standing = prospect | current | former

// Returns a step for each month. The customer is taken to have paid nothing before the first.
pub fn history(account: Account, month_ends: [Day]) -> List<Step> {
  claim result.size == month_ends.size
  claim every i, step in result { step.closing == account.revenue_on(month_ends[i]) }
  claim every i, step in result {
    step.opening == if i == 0 { 0 } else { result[i - 1].closing }
  }

  // A customer is new in the first month that they pay, and in no other.
  claim every i, step in result {
    (step.movement == :new) == (step.closing > 0 and every j in 0..i { result[j].closing == 0 })
  }

  // Nobody is lost while they have a contract, or are between two within the grace period.
  claim every i, step in result {
    if step.movement == :lost { not is_covered(account, month_ends[i]) }
  }

  var steps = List<Step>(), standing = Standing.prospect, opening: Price = 0
  for day in month_ends {
    invariant (standing == :prospect) == every step in steps { step.closing == 0 }

    closing = account.revenue_on(day)
    movement = classify(standing, opening, closing, account.is_retained_on(day))
    steps.push(Step { opening, closing, movement })
    if closing > 0 { standing = :current } else if movement == :lost { standing = :former }
    opening = closing
  }

  steps
}

fn classify(standing: Standing, opening: Price, closing: Price, is_retained: Bool) -> Movement? {
  match standing {
    :prospect if closing > 0 => :new
    :former if closing > 0 => :returning
    :prospect | :former => none
    :current if closing == 0 and not is_retained => :lost
    :current if closing > opening => :expanded
    :current if closing < opening => :reduced
    :current => none
  }
}
