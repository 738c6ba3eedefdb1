// A customer's contracts, taken together.
import ./calendar { Day, Span }
import ./contracts { Contract, Money }
import ./renewals { Grace, Holding, Link, Pair, Paired, are_pairs_of, is_only_match, may_renew }

pub type Account {
  pub readonly name: Text,
  pub readonly holdings: List<Holding>,
  pub readonly grace: Grace,
  pairs: List<Pair>,
}
  claim every holding in @holdings { holding.is_renewed_within(terms_of(@holdings), @grace) }
  claim are_pairs_of(@pairs, @holdings, terms_of(@holdings), @grace)
  claim every i, earlier in @holdings {
    every j, later in @holdings {
      if is_only_match(terms_of(@holdings), @grace, i, j) {
        earlier.is_renewed_only_by(later.contract.value)
      }
    }
  }

spec fn terms_of(holdings: [Holding]) -> [Span] { holdings.map(holding => holding.contract.term) }

pub fn Account.new(
  take name: Text,
  take contracts: List<Contract>,
  grace: Grace,
  links: [Link] = [],
) -> Account {
  // What's proved of an account is true of the contracts that it was made from.
  claim result.grace == grace and result.holdings.size == (old contracts).size
  claim every i, contract in old contracts {
    identical(result.holdings[i].contract.value, contract)
  }

  Paired { holdings, pairs } = renewals.pair_up(contracts, grace, links)
  Account { name, holdings, grace, pairs }
}

pub fn Account.has_started_by(self, day: Day) -> Bool {
  @holdings.any(holding => holding.contract.term.first <= day)
}

pub fn Account.revenue_on(self, day: Day) -> Money {
  claim result >= 0
  claim if @doubled_on(day) returns doubled {
    result == @holdings.sum(holding => holding.value_on(day)) - doubled.sum()
  }

  // A customer who has left brings in nothing.
  claim if not is_covered(self, day) { result == 0 }

  total = @holdings.sum(holding => holding.value_on(day))

  // Most days have no overlap, and need no lists.
  if not @pairs.any(pair => @overlaps_on(pair, day)) { return total }
  total - @doubled_on(day).sum()
}

fn Account.overlaps_on(self, pair: Pair, day: Day) -> Bool {
  @holdings[pair.renewal].contract.term.first <= day <= @holdings[pair.replaced].contract.term.last
}

// Returns how much of each contract its early renewals stand in for. Values can change during an
// overlap, so those renewals are shared out again by what each contract is worth on the day.
fn Account.doubled_on(self, day: Day) -> List<Money> {
  spec terms = terms_of(@holdings)
  claim result.size == @holdings.size
  claim every i, holding in @holdings { 0 <= result[i] <= holding.contract.value_on(day) }

  // A contract counts in full unless a renewal overlaps it.
  claim every i, amount in result {
    amount == 0 or any pair in @pairs { pair.replaced == i and @overlaps_on(pair, day) }
  }

  // Of two contracts that have no rival, only the larger counts.
  claim every i, amount in result {
    every j in 0..terms.size {
      if is_only_match(terms, @grace, i, j) { amount == @smaller_on(i, j, day) }
    }
  }

  // What waits for a later renewal, or renews a contract that has ended, is no part of an overlap.
  zeros = List.filled(@holdings.size, Money.units(0))
  var waiting = copy zeros, taken = copy zeros, doubled = zeros
  for pair in @pairs {
    invariant every i, amount in waiting {
      amount >= 0
        and (amount == 0
          or any other in @pairs { other.replaced == i and not @overlaps_on(other, day) })
    }

    invariant every j, amount in taken {
      amount == 0 or any other in @pairs { other.renewal == j and not @overlaps_on(other, day) }
    }

    if @overlaps_on(pair, day) { continue }
    waiting[pair.replaced] += pair.amount
    taken[pair.renewal] += pair.amount
  }

  for done, pair in @pairs {
    invariant every at, only in @pairs {
      if @overlaps_on(only, day) and is_only_match(terms, @grace, only.replaced, only.renewal) {
        waiting[only.replaced] == 0
          and taken[only.renewal] == doubled[only.replaced]
          and doubled[only.replaced] <= @smaller_on(only.replaced, only.renewal, day)
          and (at >= done
            or doubled[only.replaced] == @smaller_on(only.replaced, only.renewal, day))
      }
    }

    if not @overlaps_on(pair, day) { continue }
    (i, j) = (pair.replaced, pair.renewal)
    left = @holdings[i].contract.value_on(day) - waiting[i] - doubled[i]
    room = @holdings[j].contract.value_on(day) - taken[j]
    amount = max(min(left, room), 0)

    doubled[i] += amount
    taken[j] += amount
  }

  doubled
}

spec fn Account.smaller_on(self, i: Int, j: Int, day: Day) -> Money {
  min(@holdings[i].contract.value_on(day), @holdings[j].contract.value_on(day))
}

// Holds if one contract has started by the day, another or the same one hasn't ended before it, and
// no more than the grace period lies between the two.
pub spec fn is_covered(account: Account, day: Day) -> Bool {
  any earlier in account.holdings {
    any later in account.holdings {
      earlier.contract.term.first <= day <= later.contract.term.last
        and later.contract.term.first <= earlier.contract.term.last + 1 + account.grace
    }
  }
}

// This goes by dates alone, so no choice of which contract renews which can lose a customer.
pub fn Account.is_retained_on(self, day: Day) -> Bool {
  claim result == is_covered(self, day)

  if @holdings.any(holding => holding.contract.term.has(day)) { return true }
  terms = @holdings.map(holding => holding.contract.term)
  ended = terms.filter(term => term.last < day).max_by(term => term.last) else return false
  next = terms.filter(term => term.first > day).min_by(term => term.first) else return false
  renewals.gap(ended.last, next.first) <= @grace
}

// For a customer with just a contract and its renewal, the smaller counts in a gap, and otherwise
// the larger. So if both are worth the same, they count for that on every day that they span.
// This is only here to be proved.
pub fn renewal_counts_once(earlier: Contract, later: Contract, grace: Grace, day: Day) -> Bool {
  proved require may_renew(earlier.term, later.term, grace)
  claim result

  account = Account("", [earlier, later], grace)
  prove is_only_match(terms_of(account.holdings), grace, 0, 1)
  prove account.holdings[0].is_renewed_only_by(later)
  shares = (account.holdings[0].value_on(day), account.holdings[1].value_on(day))
  prove shares.1 == later.value_on(day)
  doubled = account.doubled_on(day)
  prove doubled[1] == 0
  smaller = min(earlier.final_value(), later.value_on(later.term.first))
  larger = max(earlier.value_on(day), later.value_on(day))
  account.revenue_on(day)
    == if earlier.term.last < day < later.term.first { smaller } else { larger }
}
