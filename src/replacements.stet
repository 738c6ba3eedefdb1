// Checks and follows `replaces`, and ends each contract when one that replaces it starts.
import ./drafts { Draft }
import ./names { is_same_customer }
import ./problems { contract_problem }
import ./rows { Subscription }

// Every `replaces` is checked as it was written, before any is followed.
pub fn apply_replaces(edit drafts: Map<Text, Draft>) {
  claim if succeeds {
    every id, _ in old drafts { replaces_what_it_means(id, old drafts, drafts) }
  }

  claim if succeeds { end_when_replaced(old drafts, drafts) }
  claim if succeeds { check_replaces never failed }

  for _, draft in drafts { check_replaces(drafts, draft.subscription) }
  skip_unbegun(edit drafts)
  end_replaced(edit drafts)
}

// Holds if the contract replaces the one that it names, or if that one never began, whatever that
// one was to replace. Either way, it's one that began, or none.
spec fn replaces_what_it_means(
  id: Text,
  before: Map<Text, Draft>,
  after: Map<Text, Draft>,
) -> Bool {
  written = before.get(id) else return false
  draft = after.get(id) else return false
  name = written.replaces() else return draft.replaces() is none
  named = after.get(name) else return false
  if named.begins() { return draft.replaces() == name }
  earlier = named.replaces() else return draft.replaces() is none
  draft.replaces() == earlier and after.get(earlier) is some(replaced) and replaced.begins()
}

// Holds if no contract shares a day with the one that it replaces, and none is cut short by more
// than that takes.
spec fn end_when_replaced(before: Map<Text, Draft>, after: Map<Text, Draft>) -> Bool {
  every _, renewal in after {
    if renewal.begins() and renewal.replaces() is some(id) {
      after.get(id) is some(replaced) and replaced.last_day < renewal.first_day()
    }
  }
    and every id, written in before {
      after.get(id) is some(draft)
        and draft.last_day <= written.last_day
        and draft.first_day() == written.first_day()
        and (draft.last_day == written.last_day or any _, renewal in after {
          renewal.begins()
            and renewal.replaces() == id
            and renewal.first_day() == draft.last_day + 1
        })
    }
}

fn check_replaces(drafts: Map<Text, Draft>, renewal: Subscription) {
  id = renewal.replaces else return
  named = drafts.get(id) else fail contract_problem(renewal.line, id, "has no subscription row")
  if not is_same_customer(renewal.customer, named.subscription.customer) {
    fail contract_problem(renewal.line, id, "belongs to \"{named.subscription.customer}\"")
  }

  if named.first_day() >= renewal.contract.term.first {
    fail contract_problem(renewal.line, id, "has to start before the one that replaces it")
  }
}

spec fn all_name_earlier(drafts: Map<Text, Draft>) -> Bool {
  every _, draft in drafts {
    if draft.replaces() is some(id) {
      drafts.get(id) is some(named) and named.first_day() < draft.first_day()
    }
  }
}

spec fn have_same_days(before: Map<Text, Draft>, after: Map<Text, Draft>) -> Bool {
  after.keys() == before.keys() and every id, written in before {
    after.get(id) is some(draft)
      and draft.first_day() == written.first_day()
      and draft.last_day == written.last_day
  }
}

// A contract that names one that never began gets that one's `replaces`. The earliest go first, so
// one step reaches back through any number of them.
fn skip_unbegun(edit drafts: Map<Text, Draft>) {
  proved require all_name_earlier(drafts)
  claim all_name_earlier(drafts) and have_same_days(old drafts, drafts)
  claim every id, _ in old drafts { replaces_what_it_means(id, old drafts, drafts) }

  ids = drafts.keys()
    .filter(id => drafts[id].replaces() is some(name) and not drafts[name].begins())
    .sorted_by(id => drafts[id].first_day())
  for done, id in ids {
    invariant all_name_earlier(drafts) and have_same_days(old drafts, drafts)
    invariant every other, written in old drafts {
      if ids[done..].has(other) {
        drafts[other].replaces() == written.replaces()
      } else {
        replaces_what_it_means(other, old drafts, drafts)
      }
    }

    name = drafts[id].replaces() else panic("each of these names a contract")
    drafts[id].subscription.replaces = drafts[name].replaces()
  }
}

// A contract ends when one that replaces it starts, however early that is.
fn end_replaced(edit drafts: Map<Text, Draft>) {
  proved require all_name_earlier(drafts)
  claim have_same_links(old drafts, drafts) and end_when_replaced(old drafts, drafts)

  for at in 0..drafts.size {
    invariant have_same_links(old drafts, drafts)
    invariant every done in 0..at {
      if (old drafts).value_at(done).begins()
          and (old drafts).value_at(done).replaces() is some(id) {
        drafts[id].last_day < (old drafts).value_at(done).first_day()
      }
    }

    invariant every id, written in old drafts {
      drafts[id].last_day <= written.last_day
        and (drafts[id].last_day == written.last_day or any _, other in old drafts {
          other.begins() and other.replaces() == id and other.first_day() == drafts[id].last_day + 1
        })
    }

    renewal = drafts.value_at(at)
    last_day = renewal.first_day() - 1
    if renewal.begins() and renewal.replaces() is some(id) { drafts[id].end_by(last_day) }
  }
}

spec fn have_same_links(before: Map<Text, Draft>, after: Map<Text, Draft>) -> Bool {
  after.keys() == before.keys() and every id, written in before {
    after.get(id) is some(draft)
      and draft.first_day() == written.first_day()
      and draft.begins() == written.begins()
      and draft.replaces() == written.replaces()
  }
}
