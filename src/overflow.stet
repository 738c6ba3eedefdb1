// Refuses a file whose amounts are too large to add up.
import ./contracts { Money }
import ./problems { Problem }
import ./rows { Subscription }

// No amount in a report is more than all the contracts together, so after this none can overflow.
pub fn check_amounts_fit(subscriptions: [Subscription]) {
  var total: Money = 0
  for subscription in subscriptions {
    if subscription.contract.upper_bound() is some(bound)
        and total.checked_add(bound) is some(sum) {
      total = sum
    } else {
      fail Problem { line: subscription.line, message: "the amounts are too large to add up" }
    }
  }
}
