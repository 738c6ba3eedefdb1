// Puts the file's rows together as customers' accounts, and checks that they agree.
import ./accounts { Account }
import ./calendar { Day }
import ./drafts { Draft, apply_amendments, index_by_id }
import ./names { customer_key, is_same_customer }
import ./overflow
import ./problems { contract_problem }
import ./renewals { Grace, Link }
import ./rows { Amendment, Subscription }

// Returns the accounts in the order of their names.
pub fn read_accounts(text: Str, grace: Grace) -> List<Account> {
  // No mistake that's found is passed over.
  claim if succeeds {
    rows.read_all never failed
      and index_by_id never failed
      and apply_amendments never failed
      and apply_replaces never failed
      and check_cancellations returned _
      and check_cancellations never failed
      and overflow.check_amounts_fit never failed
  }

  all = rows.read_all(text)
  var drafts = index_by_id(all.subscriptions)
  apply_amendments(edit drafts, all.amendments)
  apply_replaces(edit drafts)
  check_cancellations(all.amendments, drafts)
  subscriptions = drafts.filter_map((_, draft) => draft.finish())
  overflow.check_amounts_fit(subscriptions)
  group_by_customer(subscriptions, grace)
}

// Every `replaces` is checked as it was written, before any is followed.
fn apply_replaces(edit drafts: Map<Text, Draft>) {
  claim if succeeds {
    every id, _ in old drafts { replaces_what_it_means(id, old drafts, drafts) }
  }

  claim if succeeds { end_when_replaced(old drafts, drafts) }
  claim if succeeds { check_replaces never failed }

  for _, draft in drafts { check_replaces(drafts, draft.subscription) }
  skip_unbegun(edit drafts)
  end_replaced(edit drafts)
}

// Holds if the contract replaces the one that it names, or if that one never began, whatever that
// one was to replace. Either way, it's one that began, or none.
spec fn replaces_what_it_means(
  id: Text,
  before: Map<Text, Draft>,
  after: Map<Text, Draft>,
) -> Bool {
  written = before.get(id) else return false
  draft = after.get(id) else return false
  name = written.replaces() else return draft.replaces() is none
  named = after.get(name) else return false
  if named.begins() { return draft.replaces() == name }
  earlier = named.replaces() else return draft.replaces() is none
  draft.replaces() == earlier and after.get(earlier) is some(replaced) and replaced.begins()
}

// Holds if no contract shares a day with the one that it replaces, and none is cut short by more
// than that takes.
spec fn end_when_replaced(before: Map<Text, Draft>, after: Map<Text, Draft>) -> Bool {
  every _, renewal in after {
    if renewal.begins() and renewal.replaces() is some(id) {
      after.get(id) is some(replaced) and replaced.last_day < renewal.first_day()
    }
  }
    and every id, written in before {
      after.get(id) is some(draft)
        and draft.last_day <= written.last_day
        and draft.first_day() == written.first_day()
        and (draft.last_day == written.last_day or any _, renewal in after {
          renewal.begins()
            and renewal.replaces() == id
            and renewal.first_day() == draft.last_day + 1
        })
    }
}

fn check_replaces(drafts: Map<Text, Draft>, renewal: Subscription) {
  id = renewal.replaces else return
  named = drafts.get(id) else fail contract_problem(renewal.line, id, "has no subscription row")
  if not is_same_customer(renewal.customer, named.subscription.customer) {
    fail contract_problem(renewal.line, id, "belongs to \"{named.subscription.customer}\"")
  }

  if named.first_day() >= renewal.contract.term.first {
    fail contract_problem(renewal.line, id, "has to start before the one that replaces it")
  }
}

spec fn all_name_earlier(drafts: Map<Text, Draft>) -> Bool {
  every _, draft in drafts {
    if draft.replaces() is some(id) {
      drafts.get(id) is some(named) and named.first_day() < draft.first_day()
    }
  }
}

spec fn have_same_days(before: Map<Text, Draft>, after: Map<Text, Draft>) -> Bool {
  after.keys() == before.keys() and every id, written in before {
    after.get(id) is some(draft)
      and draft.first_day() == written.first_day()
      and draft.last_day == written.last_day
  }
}

// A contract that names one that never began gets that one's `replaces`. The earliest go first, so
// one step reaches back through any number of them.
fn skip_unbegun(edit drafts: Map<Text, Draft>) {
  proved require all_name_earlier(drafts)
  claim all_name_earlier(drafts) and have_same_days(old drafts, drafts)
  claim every id, _ in old drafts { replaces_what_it_means(id, old drafts, drafts) }

  ids = drafts.keys()
    .filter(id => drafts[id].replaces() is some(name) and not drafts[name].begins())
    .sorted_by(id => drafts[id].first_day())
  for done, id in ids {
    invariant all_name_earlier(drafts) and have_same_days(old drafts, drafts)
    invariant every other, written in old drafts {
      if ids[done..].has(other) {
        drafts[other].replaces() == written.replaces()
      } else {
        replaces_what_it_means(other, old drafts, drafts)
      }
    }

    name = drafts[id].replaces() else panic("each of these names a contract")
    drafts[id].subscription.replaces = drafts[name].replaces()
  }
}

// A contract ends when one that replaces it starts, however early that is.
fn end_replaced(edit drafts: Map<Text, Draft>) {
  proved require all_name_earlier(drafts)
  claim have_same_links(old drafts, drafts) and end_when_replaced(old drafts, drafts)

  for at in 0..drafts.size {
    invariant have_same_links(old drafts, drafts)
    invariant every done in 0..at {
      if (old drafts).value_at(done).begins()
          and (old drafts).value_at(done).replaces() is some(id) {
        drafts[id].last_day < (old drafts).value_at(done).first_day()
      }
    }

    invariant every id, written in old drafts {
      drafts[id].last_day <= written.last_day
        and (drafts[id].last_day == written.last_day or any _, other in old drafts {
          other.begins() and other.replaces() == id and other.first_day() == drafts[id].last_day + 1
        })
    }

    renewal = drafts.value_at(at)
    last_day = renewal.first_day() - 1
    if renewal.begins() and renewal.replaces() is some(id) { drafts[id].end_by(last_day) }
  }
}

spec fn have_same_links(before: Map<Text, Draft>, after: Map<Text, Draft>) -> Bool {
  after.keys() == before.keys() and every id, written in before {
    after.get(id) is some(draft)
      and draft.first_day() == written.first_day()
      and draft.begins() == written.begins()
      and draft.replaces() == written.replaces()
  }
}

// A cancellation that comes too late would do nothing, and was most likely meant for the renewal.
fn check_cancellations(amendments: [Amendment], drafts: Map<Text, Draft>) {
  claim succeeds == every amendment in amendments { is_in_time(amendment, drafts) }

  replacements = first_replacements(drafts)
  for amendment in amendments {
    date = amendment.event.cancellation_date() else continue
    if replacements.get(amendment.id) is some(at) and drafts.value_at(at).first_day() <= date {
      renewal = drafts.value_at(at).subscription.id
      fail amendment.problem("has been replaced by \"{renewal}\" by then")
    }

    if amendment.event.notice_day() is some(day) and day > drafts[amendment.id].signed_end() {
      fail amendment.problem("has ended by then")
    }
  }
}

// Holds unless the row cancels a contract after its signed end, or once a replacement has started.
spec fn is_in_time(amendment: Amendment, drafts: Map<Text, Draft>) -> Bool {
  match amendment.event {
    :notice(start) | :cancel(some(start), _) => drafts.get(amendment.id) is some(draft)
      and start <= draft.signed_end()
      and not is_replaced_by(start, amendment.id, drafts)
    :cancel(none, end) => not is_replaced_by(end, amendment.id, drafts)
    else => true
  }
}

spec fn is_replaced_by(day: Day, id: Text, drafts: Map<Text, Draft>) -> Bool {
  any _, renewal in drafts {
    renewal.begins() and renewal.replaces() == id and renewal.first_day() <= day
  }
}

// For each contract that's replaced, returns the position of the first replacement to start.
fn first_replacements(drafts: Map<Text, Draft>) -> Map<Text, Int> {
  claim are_first_replacements(result, drafts, drafts.size)

  var firsts = Map<Text, Int>()
  for at in 0..drafts.size {
    invariant are_first_replacements(firsts, drafts, at)

    renewal = drafts.value_at(at)
    if renewal.begins() and renewal.replaces() is some(id) {
      edit first = firsts.get_or_insert(id, at)
      if renewal.first_day() < drafts.value_at(first).first_day() { first = at }
    }
  }

  firsts
}

// Holds if `firsts` is right for the first `count` contracts.
spec fn are_first_replacements(
  firsts: Map<Text, Int>,
  drafts: Map<Text, Draft>,
  count: Int,
) -> Bool {
  every id, at in firsts {
    0 <= at < drafts.size and drafts.value_at(at).begins() and drafts.value_at(at).replaces() == id
  }
    and every at in 0..count {
      if drafts.value_at(at).begins() and drafts.value_at(at).replaces() is some(id) {
        firsts.get(id) is some(first)
          and drafts.value_at(first).first_day() <= drafts.value_at(at).first_day()
      }
    }
}

// If "Acme" and "ACME" were kept apart, a renewal would look like one customer lost and one new.
fn group_by_customer(subscriptions: [Subscription], grace: Grace) -> List<Account> {
  groups = subscriptions.group_by(subscription => customer_key(subscription.customer))
  groups.keys().sorted().map(key => open_account(groups[key], grace))
}

fn open_account(group: [Subscription], grace: Grace) -> Account {
  // The order of the contracts settles ties between renewals, so it mustn't be the file's.
  in_order =
    group.sorted_by(subscription => (subscription.contract.term.first, subscription.id[..]))
  var positions = Map<Text, Int>(), links = List<Link>()
  for i, subscription in in_order {
    // The replaced contract starts earlier, so it's only missing here if it never began.
    if subscription.replaces is some(id) and positions.get(id) is some(replaced) {
      links.push(Link { replaced, renewal: i })
    }

    positions[subscription.id] = i
  }

  Account(in_order[0].customer, in_order.map(subscription => subscription.contract), grace, links)
}
