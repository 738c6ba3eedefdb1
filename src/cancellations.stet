// Refuses a cancellation that comes too late. drafts.stet applies the others.
import ./calendar { Day }
import ./drafts { Draft }
import ./rows { Amendment }

// A cancellation that comes too late would do nothing, and was most likely meant for the renewal.
pub fn check_cancellations(amendments: [Amendment], drafts: Map<Text, Draft>) {
  claim succeeds == every amendment in amendments { is_in_time(amendment, drafts) }

  replacements = first_replacements(drafts)
  for amendment in amendments {
    :cancel(cancellation) = amendment.event else continue
    date = cancellation.date()
    if replacements.get(amendment.id) is some(at) and drafts.value_at(at).first_day() <= date {
      renewal = drafts.value_at(at).subscription.id
      fail amendment.problem("has been replaced by \"{renewal}\" by then")
    }

    if cancellation.notice is some(day) and day > drafts[amendment.id].signed_end() {
      fail amendment.problem("has ended by then")
    }
  }
}

// Holds unless the row cancels a contract after its signed end, or once a replacement has started.
spec fn is_in_time(amendment: Amendment, drafts: Map<Text, Draft>) -> Bool {
  :cancel(cancellation) = amendment.event else return true
  if cancellation.notice is some(start) {
    drafts.get(amendment.id) is some(draft)
      and start <= draft.signed_end()
      and not is_replaced_by(start, amendment.id, drafts)
  } else {
    cancellation.last_day is some(end) and not is_replaced_by(end, amendment.id, drafts)
  }
}

spec fn is_replaced_by(day: Day, id: Text, drafts: Map<Text, Draft>) -> Bool {
  any _, renewal in drafts {
    renewal.begins() and renewal.replaces() == id and renewal.first_day() <= day
  }
}

// For each contract that's replaced, returns the position of the first replacement to start.
fn first_replacements(drafts: Map<Text, Draft>) -> Map<Text, Int> {
  claim are_first_replacements(result, drafts, drafts.size)

  var firsts = Map<Text, Int>()
  for at in 0..drafts.size {
    invariant are_first_replacements(firsts, drafts, at)

    renewal = drafts.value_at(at)
    if renewal.begins() and renewal.replaces() is some(id) {
      edit first = firsts.get_or_insert(id, at)
      if renewal.first_day() < drafts.value_at(first).first_day() { first = at }
    }
  }

  firsts
}

// Holds if `firsts` is right for the first `count` contracts.
spec fn are_first_replacements(
  firsts: Map<Text, Int>,
  drafts: Map<Text, Draft>,
  count: Int,
) -> Bool {
  every id, at in firsts {
    0 <= at < drafts.size and drafts.value_at(at).begins() and drafts.value_at(at).replaces() == id
  }
    and every at in 0..count {
      if drafts.value_at(at).begins() and drafts.value_at(at).replaces() is some(id) {
        firsts.get(id) is some(first)
          and drafts.value_at(first).first_day() <= drafts.value_at(at).first_day()
      }
    }
}
