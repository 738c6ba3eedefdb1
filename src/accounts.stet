// A customer's contracts, taken together.
import ./calendar { Day }
import ./contracts { Contract, Price }

pub data Account { name: Text, contracts: List<Contract> }

pub fn Account.revenue_on(self, day: Day) -> Price {
  @contracts.sum(contract => contract.value_on(day))
}

pub fn Account.is_retained_on(self, day: Day) -> Bool {
  @contracts.any(contract => contract.term.has(day))
}
