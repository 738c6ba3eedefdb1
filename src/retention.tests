import ./contracts { Contract }
import ./samples { day, monthly }

fn account(take contracts: List<Contract>) -> Account { Account("Acme", contracts, 0) }

test "customers are grouped by the month that they first paid in, and stay there" {
  customers = [
    account([monthly("2026-01-01", "2026-01-31", 0), monthly("2026-02-01", "2026-12-31", 5)]),
    account([monthly("2026-01-01", "2026-01-31", 100), monthly("2026-03-01", "2026-12-31", 130)]),
    account([monthly("2026-01-01", "2026-12-31", 20)]),
    account([monthly("2026-01-01", "2026-12-31", 0)]),
  ]
  groups = cohorts(customers, [day("2026-01-31"), day("2026-02-28"), day("2026-03-31")])
  expect groups.map(cohort => cohort.first) == [0, 1]
  expect groups[0].values.map(month => month.revenue) == [120, 20, 150]
  expect groups[0].values.map(month => month.paying_customers) == [2, 1, 2]
  expect groups[1].values.map(month => month.revenue) == [5, 5]
}
