// A customer's contracts, taken together.
import ./calendar { Day }
import ./contracts { Contract, Price }
import ./renewals { Grace, Holding, Link, may_renew }

pub type Account {
  pub readonly name: Text,
  pub readonly holdings: List<Holding>,
  pub readonly grace: Grace,
}
  claim every holding in @holdings {
    holding.is_renewed_within(@holdings.map(each => each.contract.term), @grace)
  }

pub fn Account.new(
  take name: Text,
  take contracts: List<Contract>,
  grace: Grace,
  links: [Link] = [],
) -> Account {
  // What's proved of an account is true of the contracts that it was made from.
  claim result.grace == grace and result.holdings.size == (old contracts).size
  claim every i, contract in old contracts {
    identical(result.holdings[i].contract.value, contract)
  }

  Account { name, holdings: renewals.pair_up(contracts, grace, links), grace }
}

pub fn Account.revenue_on(self, day: Day) -> Price {
  claim result == @holdings.sum(holding => holding.value_on(day))

  // A customer who has left brings in nothing.
  claim if not is_covered(self, day) { result == 0 }

  @holdings.sum(holding => holding.value_on(day))
}

// Holds if one contract has started by the day, another or the same one hasn't ended before it, and
// no more than the grace period lies between the two.
pub spec fn is_covered(account: Account, day: Day) -> Bool {
  any earlier in account.holdings {
    any later in account.holdings {
      earlier.contract.term.first <= day <= later.contract.term.last
        and later.contract.term.first <= earlier.contract.term.last + 1 + account.grace
    }
  }
}

// This goes by dates alone, so no choice of which contract renews which can lose a customer.
pub fn Account.is_retained_on(self, day: Day) -> Bool {
  claim result == is_covered(self, day)

  if @holdings.any(holding => holding.contract.term.has(day)) { return true }
  terms = @holdings.map(holding => holding.contract.term)
  ended = terms.filter(term => term.last < day).max_by(term => term.last) else return false
  next = terms.filter(term => term.first > day).min_by(term => term.first) else return false
  renewals.gap(ended.last, next.first) <= @grace
}

// For a customer with just a contract and its renewal, the smaller counts in a gap, and otherwise
// the larger. So if both are worth the same, they count for that on every day that they span.
// This is only here to be proved.
pub fn renewal_counts_once(earlier: Contract, later: Contract, grace: Grace, day: Day) -> Bool {
  proved require may_renew(earlier.term, later.term, grace)
  claim result

  account = Account("", [earlier, later], grace)
  prove account.holdings[0].is_renewed_only_by(later)
  shares = (account.holdings[0].value_on(day), account.holdings[1].value_on(day))
  prove shares.1 == later.value_on(day)
  smaller = min(earlier.final_value(), later.value_on(later.term.first))
  larger = max(earlier.value_on(day), later.value_on(day))
  account.revenue_on(day)
    == if earlier.term.last < day < later.term.first { smaller } else { larger }
}
