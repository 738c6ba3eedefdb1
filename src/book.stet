// Puts the file's rows together as customers' accounts, and checks that they agree.
import unicode
import ./accounts { Account }
import ./calendar { Day, Span }
import ./contracts { Contract, Money }
import ./renewals { Grace }
import ./rows { Amendment, Problem, Subscription }

// A subscription whose other rows are still being applied. Its term stays as it was signed until
// they all have been, so that their order doesn't matter.
type Draft { subscription: Subscription, last_day: Int }

// Returns the accounts in the order of their names.
pub fn read_accounts(text: Str, grace: Grace) -> List<Account> {
  all = rows.read_all(text)
  var drafts = index_by_id(all.subscriptions)
  for amendment in all.amendments {
    edit draft = drafts.get(amendment.id) else fail amendment.problem("has no subscription row")
    draft.amend(amendment)
  }

  subscriptions = drafts.filter_map((_, draft) => draft.finish())
  check_amounts_fit(subscriptions)
  group_by_customer(subscriptions, grace)
}

fn index_by_id(subscriptions: [Subscription]) -> Map<Text, Draft> {
  var drafts = Map<Text, Draft>()
  for subscription in subscriptions {
    if drafts.get(subscription.id) is some(earlier) {
      message = "contract \"{subscription.id}\" is already on line {earlier.subscription.line}"
      fail Problem { line: subscription.line, message }
    }

    drafts[subscription.id] = Draft { subscription, last_day: subscription.contract.term.last }
  }

  drafts
}

fn Draft.amend(edit self, amendment: Amendment) {
  if amendment.customer is some(named) and not is_same_customer(named, @subscription.customer) {
    fail amendment.problem("belongs to \"{@subscription.customer}\"")
  }

  edit contract = @subscription.contract
  match amendment.event {
    :change(day, price, seats) => {
      check_in_term(contract, Span { first: day, last: day }, amendment)
      if price is some(value) {
        add_change(edit contract.price_changes, day, value, amendment)
      }

      if seats is some(value) {
        add_change(edit contract.seat_changes, day, value, amendment)
      }
    }
    :discount(discount) => {
      check_in_term(contract, discount.span, amendment)
      contract.discounts.push(discount)
    }
    :pause(span) => {
      check_in_term(contract, span, amendment)
      contract.pauses.push(span)
    }
    :cancel(last_day) => @end_by(last_day)
    :notice(day) if day < contract.term.first => @end_by(day)
    :notice(day) => @end_by(contract.billing_period_end(day))
  }
}

fn Draft.end_by(edit self, last_day: Int) { @last_day = min(@last_day, last_day) }

// Returns none if the contract was canceled before it began.
fn Draft.finish(self) -> Subscription? {
  if @last_day < @subscription.contract.term.first { return none }
  var subscription = @subscription
  subscription.contract.term.last = @last_day
  subscription
}

// A row that misses its contract altogether most likely has the wrong date or the wrong contract.
fn check_in_term(contract: Contract, span: Span, amendment: Amendment) {
  if span.last < contract.term.first { fail amendment.problem("hasn't started by then") }
  if span.first > contract.term.last { fail amendment.problem("has ended by then") }
}

fn add_change<T: Plain>(edit changes: Map<Day, T>, day: Day, value: T, amendment: Amendment) {
  if changes.has(day) {
    fail amendment.problem("already has such a change on that day")
  }

  changes[day] = value
}

fn is_same_customer(a: Str, b: Str) -> Bool { unicode.name_key(a) == unicode.name_key(b) }

// No amount in a report is more than all the contracts together, so after this none can overflow.
fn check_amounts_fit(subscriptions: [Subscription]) {
  var total: Money = 0
  for subscription in subscriptions {
    if subscription.contract.upper_bound() is some(bound)
        and total.checked_add(bound) is some(sum) {
      total = sum
    } else {
      fail Problem { line: subscription.line, message: "the amounts are too large to add up" }
    }
  }
}

// If "Acme" and "ACME" were kept apart, a renewal would look like one customer lost and one new.
fn group_by_customer(subscriptions: [Subscription], grace: Grace) -> List<Account> {
  groups = subscriptions.group_by(subscription => unicode.name_key(subscription.customer))
  groups.keys().sorted().map(key => {
    // The order of the contracts settles ties between renewals, so it mustn't be the file's.
    group = groups[key].sorted_by(subscription => subscription.id[..])
    Account(group[0].customer, group.map(subscription => subscription.contract), grace)
  })
}
