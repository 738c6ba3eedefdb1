// Puts the file's rows together as customers' accounts, and checks that they agree.
import unicode
import ./accounts { Account }
import ./contracts { Money }
import ./rows { Problem, Subscription }

// Returns the accounts in the order of their names.
pub fn read_accounts(text: Str) -> List<Account> {
  all = rows.read_all(text)
  subscriptions = index_by_id(all.subscriptions).values()
  check_amounts_fit(subscriptions)
  group_by_customer(subscriptions)
}

fn index_by_id(subscriptions: [Subscription]) -> Map<Text, Subscription> {
  var by_id = Map<Text, Subscription>()
  for subscription in subscriptions {
    if by_id.get(subscription.id) is some(earlier) {
      message = "contract \"{subscription.id}\" is already on line {earlier.line}"
      fail Problem { line: subscription.line, message }
    }

    by_id[subscription.id] = subscription
  }

  by_id
}

// No amount in a report is more than all the contracts together, so after this none can overflow.
fn check_amounts_fit(subscriptions: [Subscription]) {
  var total: Money = 0
  for subscription in subscriptions {
    if subscription.contract.upper_bound() is some(bound)
        and total.checked_add(bound) is some(sum) {
      total = sum
    } else {
      fail Problem { line: subscription.line, message: "the amounts are too large to add up" }
    }
  }
}

// If "Acme" and "ACME" were kept apart, a renewal would look like one customer lost and one new.
fn group_by_customer(subscriptions: [Subscription]) -> List<Account> {
  var by_key = Map<Text, Account>()
  for subscription in subscriptions {
    key = unicode.name_key(subscription.customer)
    edit account = by_key.get_or_insert(key, Account { name: subscription.customer, contracts: [] })
    account.contracts.push(subscription.contract)
  }

  by_key.keys().sorted().map(key => by_key[key])
}
