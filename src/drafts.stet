// Applies each change, discount, pause and cancellation to the subscription that it names.
import ./calendar { Day, Span, has_month_end }
import ./contracts { Contract, Discount }
import ./names { is_same_customer }
import ./problems { contract_problem }
import ./rows { Amendment, Cancellation, Subscription }

// A subscription whose other rows are still being applied. Its term stays as it was signed until
// they all have been, so that their order doesn't matter.
pub data Draft { subscription: Subscription, last_day: Int }

pub fn Draft.first_day(self) -> Day { @subscription.contract.term.first }

pub fn Draft.signed_end(self) -> Day { @subscription.contract.term.last }

pub fn Draft.replaces(self) -> Text? { @subscription.replaces }

pub fn Draft.end_by(edit self, last_day: Int) { @last_day = min(@last_day, last_day) }

// A contract that's canceled before its first day never begins.
pub fn Draft.begins(self) -> Bool { @first_day() <= @last_day }

pub fn Draft.finish(self) -> Subscription? {
  if not @begins() { return none }
  var subscription = @subscription
  subscription.contract.term.last = @last_day
  subscription
}

pub fn index_by_id(subscriptions: [Subscription]) -> Map<Text, Draft> {
  var drafts = Map<Text, Draft>()
  for subscription in subscriptions {
    if drafts.get(subscription.id) is some(earlier) {
      complaint = "is already on line {earlier.subscription.line}"
      fail contract_problem(subscription.line, subscription.id, complaint)
    }

    drafts[subscription.id] = Draft { subscription, last_day: subscription.contract.term.last }
  }

  drafts
}

pub fn apply_amendments(edit drafts: Map<Text, Draft>, amendments: [Amendment]) {
  claim if succeeds { Draft.amend never failed }

  for amendment in amendments {
    edit draft = drafts.get(amendment.id) else fail amendment.problem("has no subscription row")
    draft.amend(amendment)
  }
}

fn Draft.amend(edit self, amendment: Amendment) {
  // A discount or a pause that covers no month's last day changes nothing. If it were kept, it
  // could still move a month, since renewals are paired by their values on their first and last
  // days.
  claim if amendment.event is :discount(Discount { span, .. }) | :pause(span) {
    has_month_end(span) or identical(self, old self)
  }

  if amendment.customer is some(named) and not is_same_customer(named, @subscription.customer) {
    fail amendment.problem("belongs to \"{@subscription.customer}\"")
  }

  edit contract = @subscription.contract
  match amendment.event {
    :change(day, price, seats) => {
      check_in_term(contract, Span { first: day, last: day }, amendment)
      if price is some(value) {
        add_change(edit contract.price_changes, day, value, amendment)
      }

      if seats is some(value) {
        add_change(edit contract.seat_changes, day, value, amendment)
      }
    }
    :discount(discount) => {
      check_in_term(contract, discount.span, amendment)
      if discount.span.covers_a_month_end() { contract.discounts.push(discount) }
    }
    :pause(span) => {
      check_in_term(contract, span, amendment)
      if span.covers_a_month_end() { contract.pauses.push(span) }
    }
    :cancel(cancellation) => @end_by(last_day_after(cancellation, contract))
  }
}

// With only a day of notice, service stops when that billing period ends, if one has begun.
fn last_day_after(cancellation: Cancellation, contract: Contract) -> Day {
  if cancellation.last_day is some(last_day) { return last_day }
  notice = cancellation.date()
  if notice < contract.term.first { notice } else { contract.billing_period_end(notice) }
}

// A row that misses its contract altogether most likely has the wrong date or the wrong contract.
fn check_in_term(contract: Contract, span: Span, amendment: Amendment) {
  if span.last < contract.term.first { fail amendment.problem("hasn't started by then") }
  if span.first > contract.term.last { fail amendment.problem("has ended by then") }
}

fn add_change<T: Plain>(edit changes: Map<Day, T>, day: Day, value: T, amendment: Amendment) {
  if changes.has(day) {
    fail amendment.problem("already has such a change on that day")
  }

  changes[day] = value
}
