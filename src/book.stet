// Puts the file's rows together as customers' accounts, and checks that they agree.
import unicode
import ./accounts { Account }
import ./calendar { Day, Span }
import ./contracts { Contract, Money }
import ./renewals { Grace, Link }
import ./rows { Amendment, Problem, Subscription }

// A subscription whose other rows are still being applied. Its term stays as it was signed until
// they all have been, so that their order doesn't matter.
type Draft { subscription: Subscription, last_day: Int }

// Returns the accounts in the order of their names.
pub fn read_accounts(text: Str, grace: Grace) -> List<Account> {
  // No mistake that's found is passed over.
  claim if succeeds {
    rows.read_all never failed
      and index_by_id never failed
      and Draft.amend never failed
      and end_replaced never failed
      and check_amounts_fit never failed
  }

  all = rows.read_all(text)
  var drafts = index_by_id(all.subscriptions)
  for amendment in all.amendments {
    edit draft = drafts.get(amendment.id) else fail refuse(amendment, "has no subscription row")
    draft.amend(amendment)
  }

  for subscription in all.subscriptions { end_replaced(edit drafts, subscription) }
  subscriptions = drafts.filter_map((_, draft) => draft.finish())
  check_amounts_fit(subscriptions)
  group_by_customer(subscriptions, grace)
}

fn index_by_id(subscriptions: [Subscription]) -> Map<Text, Draft> {
  var drafts = Map<Text, Draft>()
  for subscription in subscriptions {
    if drafts.get(subscription.id) is some(earlier) {
      complaint = "is already on line {earlier.subscription.line}"
      fail contract_problem(subscription.line, subscription.id, complaint)
    }

    drafts[subscription.id] = Draft { subscription, last_day: subscription.contract.term.last }
  }

  drafts
}

fn Draft.amend(edit self, amendment: Amendment) {
  if amendment.customer is some(named) and not is_same_customer(named, @subscription.customer) {
    fail refuse(amendment, "belongs to \"{@subscription.customer}\"")
  }

  edit contract = @subscription.contract
  match amendment.event {
    :change(day, price, seats) => {
      check_in_term(contract, Span { first: day, last: day }, amendment)
      if price is some(value) {
        add_change(edit contract.price_changes, day, value, amendment)
      }

      if seats is some(value) {
        add_change(edit contract.seat_changes, day, value, amendment)
      }
    }
    :discount(discount) => {
      check_in_term(contract, discount.span, amendment)
      contract.discounts.push(discount)
    }
    :pause(span) => {
      check_in_term(contract, span, amendment)
      contract.pauses.push(span)
    }
    :cancel(last_day) => @end_by(last_day)
    :notice(day) if day < contract.term.first => @end_by(day)
    :notice(day) => @end_by(contract.billing_period_end(day))
  }
}

fn Draft.end_by(edit self, last_day: Int) { @last_day = min(@last_day, last_day) }

fn Draft.is_canceled_before_start(self) -> Bool { @last_day < @subscription.contract.term.first }

fn Draft.finish(self) -> Subscription? {
  if @is_canceled_before_start() { return none }
  var subscription = @subscription
  subscription.contract.term.last = @last_day
  subscription
}

// The contract that `renewal` says it replaces ends when `renewal` starts, however early that is.
fn end_replaced(edit drafts: Map<Text, Draft>, renewal: Subscription) {
  id = renewal.replaces else return
  takes_effect = not drafts[renewal.id].is_canceled_before_start()
  first_day = renewal.contract.term.first
  edit replaced =
    drafts.get(id) else fail contract_problem(renewal.line, id, "has no subscription row")
  if not is_same_customer(renewal.customer, replaced.subscription.customer) {
    fail contract_problem(renewal.line, id, "belongs to \"{replaced.subscription.customer}\"")
  }

  if replaced.subscription.contract.term.first >= first_day {
    fail contract_problem(renewal.line, id, "has to start before the one that replaces it")
  }

  if takes_effect { replaced.end_by(first_day - 1) }
}

fn contract_problem(line: Int, id: Str, complaint: Str) -> Problem {
  Problem { line, message: "contract \"{id}\" {complaint}" }
}

fn refuse(amendment: Amendment, complaint: Str) -> Problem {
  contract_problem(amendment.line, amendment.id, complaint)
}

// A row that misses its contract altogether most likely has the wrong date or the wrong contract.
fn check_in_term(contract: Contract, span: Span, amendment: Amendment) {
  if span.last < contract.term.first { fail refuse(amendment, "hasn't started by then") }
  if span.first > contract.term.last { fail refuse(amendment, "has ended by then") }
}

fn add_change<T: Plain>(edit changes: Map<Day, T>, day: Day, value: T, amendment: Amendment) {
  if changes.has(day) {
    fail refuse(amendment, "already has such a change on that day")
  }

  changes[day] = value
}

fn is_same_customer(a: Str, b: Str) -> Bool { unicode.name_key(a) == unicode.name_key(b) }

// No amount in a report is more than all the contracts together, so after this none can overflow.
fn check_amounts_fit(subscriptions: [Subscription]) {
  var total: Money = 0
  for subscription in subscriptions {
    if subscription.contract.upper_bound() is some(bound)
        and total.checked_add(bound) is some(sum) {
      total = sum
    } else {
      fail Problem { line: subscription.line, message: "the amounts are too large to add up" }
    }
  }
}

// If "Acme" and "ACME" were kept apart, a renewal would look like one customer lost and one new.
fn group_by_customer(subscriptions: [Subscription], grace: Grace) -> List<Account> {
  groups = subscriptions.group_by(subscription => unicode.name_key(subscription.customer))
  groups.keys().sorted().map(key => open_account(groups[key], grace))
}

fn open_account(group: [Subscription], grace: Grace) -> Account {
  // The order of the contracts settles ties between renewals, so it mustn't be the file's.
  in_order =
    group.sorted_by(subscription => (subscription.contract.term.first, subscription.id[..]))
  var positions = Map<Text, Int>(), links = List<Link>()
  for i, subscription in in_order {
    // The replaced contract starts earlier, so it's only missing here if it never began.
    if subscription.replaces is some(id) and positions.get(id) is some(replaced) {
      links.push(Link { replaced, renewal: i })
    }

    positions[subscription.id] = i
  }

  Account(in_order[0].customer, in_order.map(subscription => subscription.contract), grace, links)
}
