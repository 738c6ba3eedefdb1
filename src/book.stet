// Puts the file's rows together as customers' accounts, and checks that they agree.
import ./accounts { Account }
import ./calendar { Day, Span, has_month_end }
import ./contracts { Contract, Discount }
import ./names { customer_key, is_same_customer }
import ./overflow
import ./problems { contract_problem }
import ./renewals { Grace, Link }
import ./rows { Amendment, Subscription }

// A subscription whose other rows are still being applied. Its term stays as it was signed until
// they all have been, so that their order doesn't matter.
type Draft { subscription: Subscription, last_day: Int }

// Returns the accounts in the order of their names.
pub fn read_accounts(text: Str, grace: Grace) -> List<Account> {
  // No mistake that's found is passed over.
  claim if succeeds {
    rows.read_all never failed
      and index_by_id never failed
      and Draft.amend never failed
      and apply_replaces never failed
      and check_cancellations returned _
      and check_cancellations never failed
      and overflow.check_amounts_fit never failed
  }

  all = rows.read_all(text)
  var drafts = index_by_id(all.subscriptions)
  for amendment in all.amendments {
    edit draft = drafts.get(amendment.id) else fail amendment.problem("has no subscription row")
    draft.amend(amendment)
  }

  apply_replaces(edit drafts)
  check_cancellations(all.amendments, drafts)
  subscriptions = drafts.filter_map((_, draft) => draft.finish())
  overflow.check_amounts_fit(subscriptions)
  group_by_customer(subscriptions, grace)
}

fn index_by_id(subscriptions: [Subscription]) -> Map<Text, Draft> {
  var drafts = Map<Text, Draft>()
  for subscription in subscriptions {
    if drafts.get(subscription.id) is some(earlier) {
      complaint = "is already on line {earlier.subscription.line}"
      fail contract_problem(subscription.line, subscription.id, complaint)
    }

    drafts[subscription.id] = Draft { subscription, last_day: subscription.contract.term.last }
  }

  drafts
}

fn Draft.amend(edit self, amendment: Amendment) {
  // A discount or a pause that covers no month's last day changes nothing. If it were kept, it
  // could still move a month, since renewals are paired by their values on their first and last
  // days.
  claim if amendment.event is :discount(Discount { span, .. }) | :pause(span) {
    has_month_end(span) or identical(self, old self)
  }

  if amendment.customer is some(named) and not is_same_customer(named, @subscription.customer) {
    fail amendment.problem("belongs to \"{@subscription.customer}\"")
  }

  edit contract = @subscription.contract
  match amendment.event {
    :change(day, price, seats) => {
      check_in_term(contract, Span { first: day, last: day }, amendment)
      if price is some(value) {
        add_change(edit contract.price_changes, day, value, amendment)
      }

      if seats is some(value) {
        add_change(edit contract.seat_changes, day, value, amendment)
      }
    }
    :discount(discount) => {
      check_in_term(contract, discount.span, amendment)
      if discount.span.covers_a_month_end() { contract.discounts.push(discount) }
    }
    :pause(span) => {
      check_in_term(contract, span, amendment)
      if span.covers_a_month_end() { contract.pauses.push(span) }
    }
    :cancel(_, last_day) => @end_by(last_day)
    :notice(day) if day < contract.term.first => @end_by(day)
    :notice(day) => @end_by(contract.billing_period_end(day))
  }
}

fn Draft.first_day(self) -> Day { @subscription.contract.term.first }

fn Draft.signed_end(self) -> Day { @subscription.contract.term.last }

fn Draft.replaces(self) -> Text? { @subscription.replaces }

fn Draft.end_by(edit self, last_day: Int) { @last_day = min(@last_day, last_day) }

// A contract that's canceled before its first day never begins.
fn Draft.begins(self) -> Bool { @first_day() <= @last_day }

fn Draft.finish(self) -> Subscription? {
  if not @begins() { return none }
  var subscription = @subscription
  subscription.contract.term.last = @last_day
  subscription
}

// Every `replaces` is checked as it was written, before any is followed.
fn apply_replaces(edit drafts: Map<Text, Draft>) {
  claim if succeeds {
    every id, _ in old drafts { replaces_what_it_means(id, old drafts, drafts) }
  }

  claim if succeeds { end_when_replaced(old drafts, drafts) }
  claim if succeeds { check_replaces never failed }

  for _, draft in drafts { check_replaces(drafts, draft.subscription) }
  skip_unbegun(edit drafts)
  end_replaced(edit drafts)
}

// Holds if the contract replaces the one that it names, or if that one never began, whatever that
// one was to replace. Either way, it's one that began, or none.
spec fn replaces_what_it_means(
  id: Text,
  before: Map<Text, Draft>,
  after: Map<Text, Draft>,
) -> Bool {
  written = before.get(id) else return false
  draft = after.get(id) else return false
  name = written.replaces() else return draft.replaces() is none
  named = after.get(name) else return false
  if named.begins() { return draft.replaces() == name }
  earlier = named.replaces() else return draft.replaces() is none
  draft.replaces() == earlier and after.get(earlier) is some(replaced) and replaced.begins()
}

// Holds if no contract shares a day with the one that it replaces, and none is cut short by more
// than that takes.
spec fn end_when_replaced(before: Map<Text, Draft>, after: Map<Text, Draft>) -> Bool {
  every _, renewal in after {
    if renewal.begins() and renewal.replaces() is some(id) {
      after.get(id) is some(replaced) and replaced.last_day < renewal.first_day()
    }
  }
    and every id, written in before {
      after.get(id) is some(draft)
        and draft.last_day <= written.last_day
        and draft.first_day() == written.first_day()
        and (draft.last_day == written.last_day or any _, renewal in after {
          renewal.begins()
            and renewal.replaces() == id
            and renewal.first_day() == draft.last_day + 1
        })
    }
}

fn check_replaces(drafts: Map<Text, Draft>, renewal: Subscription) {
  id = renewal.replaces else return
  named = drafts.get(id) else fail contract_problem(renewal.line, id, "has no subscription row")
  if not is_same_customer(renewal.customer, named.subscription.customer) {
    fail contract_problem(renewal.line, id, "belongs to \"{named.subscription.customer}\"")
  }

  if named.first_day() >= renewal.contract.term.first {
    fail contract_problem(renewal.line, id, "has to start before the one that replaces it")
  }
}

spec fn all_name_earlier(drafts: Map<Text, Draft>) -> Bool {
  every _, draft in drafts {
    if draft.replaces() is some(id) {
      drafts.get(id) is some(named) and named.first_day() < draft.first_day()
    }
  }
}

spec fn have_same_days(before: Map<Text, Draft>, after: Map<Text, Draft>) -> Bool {
  after.keys() == before.keys() and every id, written in before {
    after.get(id) is some(draft)
      and draft.first_day() == written.first_day()
      and draft.last_day == written.last_day
  }
}

// A contract that names one that never began gets that one's `replaces`. The earliest go first, so
// one step reaches back through any number of them.
fn skip_unbegun(edit drafts: Map<Text, Draft>) {
  proved require all_name_earlier(drafts)
  claim all_name_earlier(drafts) and have_same_days(old drafts, drafts)
  claim every id, _ in old drafts { replaces_what_it_means(id, old drafts, drafts) }

  ids = drafts.keys()
    .filter(id => drafts[id].replaces() is some(name) and not drafts[name].begins())
    .sorted_by(id => drafts[id].first_day())
  for done, id in ids {
    invariant all_name_earlier(drafts) and have_same_days(old drafts, drafts)
    invariant every other, written in old drafts {
      if ids[done..].has(other) {
        drafts[other].replaces() == written.replaces()
      } else {
        replaces_what_it_means(other, old drafts, drafts)
      }
    }

    name = drafts[id].replaces() else panic("each of these names a contract")
    drafts[id].subscription.replaces = drafts[name].replaces()
  }
}

// A contract ends when one that replaces it starts, however early that is.
fn end_replaced(edit drafts: Map<Text, Draft>) {
  proved require all_name_earlier(drafts)
  claim have_same_links(old drafts, drafts) and end_when_replaced(old drafts, drafts)

  for at in 0..drafts.size {
    invariant have_same_links(old drafts, drafts)
    invariant every done in 0..at {
      if (old drafts).value_at(done).begins()
          and (old drafts).value_at(done).replaces() is some(id) {
        drafts[id].last_day < (old drafts).value_at(done).first_day()
      }
    }

    invariant every id, written in old drafts {
      drafts[id].last_day <= written.last_day
        and (drafts[id].last_day == written.last_day or any _, other in old drafts {
          other.begins() and other.replaces() == id and other.first_day() == drafts[id].last_day + 1
        })
    }

    renewal = drafts.value_at(at)
    last_day = renewal.first_day() - 1
    if renewal.begins() and renewal.replaces() is some(id) { drafts[id].end_by(last_day) }
  }
}

spec fn have_same_links(before: Map<Text, Draft>, after: Map<Text, Draft>) -> Bool {
  after.keys() == before.keys() and every id, written in before {
    after.get(id) is some(draft)
      and draft.first_day() == written.first_day()
      and draft.begins() == written.begins()
      and draft.replaces() == written.replaces()
  }
}

// A cancellation that comes too late would do nothing, and was most likely meant for the renewal.
fn check_cancellations(amendments: [Amendment], drafts: Map<Text, Draft>) {
  claim succeeds == every amendment in amendments { is_in_time(amendment, drafts) }

  replacements = first_replacements(drafts)
  for amendment in amendments {
    date = amendment.event.cancellation_date() else continue
    if replacements.get(amendment.id) is some(at) and drafts.value_at(at).first_day() <= date {
      renewal = drafts.value_at(at).subscription.id
      fail amendment.problem("has been replaced by \"{renewal}\" by then")
    }

    if amendment.event.notice_day() is some(day) and day > drafts[amendment.id].signed_end() {
      fail amendment.problem("has ended by then")
    }
  }
}

// Holds unless the row cancels a contract after its signed end, or once a replacement has started.
spec fn is_in_time(amendment: Amendment, drafts: Map<Text, Draft>) -> Bool {
  match amendment.event {
    :notice(start) | :cancel(some(start), _) => drafts.get(amendment.id) is some(draft)
      and start <= draft.signed_end()
      and not is_replaced_by(start, amendment.id, drafts)
    :cancel(none, end) => not is_replaced_by(end, amendment.id, drafts)
    else => true
  }
}

spec fn is_replaced_by(day: Day, id: Text, drafts: Map<Text, Draft>) -> Bool {
  any _, renewal in drafts {
    renewal.begins() and renewal.replaces() == id and renewal.first_day() <= day
  }
}

// For each contract that's replaced, returns the position of the first replacement to start.
fn first_replacements(drafts: Map<Text, Draft>) -> Map<Text, Int> {
  claim are_first_replacements(result, drafts, drafts.size)

  var firsts = Map<Text, Int>()
  for at in 0..drafts.size {
    invariant are_first_replacements(firsts, drafts, at)

    renewal = drafts.value_at(at)
    if renewal.begins() and renewal.replaces() is some(id) {
      edit first = firsts.get_or_insert(id, at)
      if renewal.first_day() < drafts.value_at(first).first_day() { first = at }
    }
  }

  firsts
}

// Holds if `firsts` is right for the first `count` contracts.
spec fn are_first_replacements(
  firsts: Map<Text, Int>,
  drafts: Map<Text, Draft>,
  count: Int,
) -> Bool {
  every id, at in firsts {
    0 <= at < drafts.size and drafts.value_at(at).begins() and drafts.value_at(at).replaces() == id
  }
    and every at in 0..count {
      if drafts.value_at(at).begins() and drafts.value_at(at).replaces() is some(id) {
        firsts.get(id) is some(first)
          and drafts.value_at(first).first_day() <= drafts.value_at(at).first_day()
      }
    }
}

// A row that misses its contract altogether most likely has the wrong date or the wrong contract.
fn check_in_term(contract: Contract, span: Span, amendment: Amendment) {
  if span.last < contract.term.first { fail amendment.problem("hasn't started by then") }
  if span.first > contract.term.last { fail amendment.problem("has ended by then") }
}

fn add_change<T: Plain>(edit changes: Map<Day, T>, day: Day, value: T, amendment: Amendment) {
  if changes.has(day) {
    fail amendment.problem("already has such a change on that day")
  }

  changes[day] = value
}

// If "Acme" and "ACME" were kept apart, a renewal would look like one customer lost and one new.
fn group_by_customer(subscriptions: [Subscription], grace: Grace) -> List<Account> {
  groups = subscriptions.group_by(subscription => customer_key(subscription.customer))
  groups.keys().sorted().map(key => open_account(groups[key], grace))
}

fn open_account(group: [Subscription], grace: Grace) -> Account {
  // The order of the contracts settles ties between renewals, so it mustn't be the file's.
  in_order =
    group.sorted_by(subscription => (subscription.contract.term.first, subscription.id[..]))
  var positions = Map<Text, Int>(), links = List<Link>()
  for i, subscription in in_order {
    // The replaced contract starts earlier, so it's only missing here if it never began.
    if subscription.replaces is some(id) and positions.get(id) is some(replaced) {
      links.push(Link { replaced, renewal: i })
    }

    positions[subscription.id] = i
  }

  Account(in_order[0].customer, in_order.map(subscription => subscription.contract), grace, links)
}
