// Takes a file through each step, from its text to its customers' accounts.
import ./accounts { Account }
import ./cancellations { check_cancellations }
import ./drafts { apply_amendments, index_by_id }
import ./names { customer_key }
import ./overflow { check_amounts_fit }
import ./renewals { Grace, Link }
import ./replacements { apply_replaces }
import ./rows { Subscription }

// Returns the accounts in the order of their names.
pub fn read_accounts(text: Str, grace: Grace) -> List<Account> {
  // No mistake that's found is passed over.
  claim if succeeds {
    rows.read_all never failed
      and index_by_id never failed
      and apply_amendments never failed
      and apply_replaces never failed
      and check_cancellations returned _
      and check_cancellations never failed
      and check_amounts_fit never failed
  }

  all = rows.read_all(text)
  var drafts = index_by_id(all.subscriptions)
  apply_amendments(edit drafts, all.amendments)
  apply_replaces(edit drafts)
  check_cancellations(all.amendments, drafts)
  subscriptions = drafts.filter_map((_, draft) => draft.finish())
  check_amounts_fit(subscriptions)
  group_by_customer(subscriptions, grace)
}

// If "Acme" and "ACME" were kept apart, a renewal would look like one customer lost and one new.
fn group_by_customer(subscriptions: [Subscription], grace: Grace) -> List<Account> {
  groups = subscriptions.group_by(subscription => customer_key(subscription.customer))
  groups.keys().sorted().map(key => open_account(groups[key], grace))
}

fn open_account(group: [Subscription], grace: Grace) -> Account {
  // The order of the contracts settles ties between renewals, so it mustn't be the file's.
  in_order =
    group.sorted_by(subscription => (subscription.contract.term.first, subscription.id[..]))
  var positions = Map<Text, Int>(), links = List<Link>()
  for i, subscription in in_order {
    if subscription.replaces is some(id) {
      replaced = positions.get(id) else panic("a replaced contract began, and starts earlier")
      links.push(Link { replaced, renewal: i })
    }

    positions[subscription.id] = i
  }

  Account(in_order[0].customer, in_order.map(subscription => subscription.contract), grace, links)
}
