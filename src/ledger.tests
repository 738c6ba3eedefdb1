import ./contracts { Contract }
import ./samples { day, monthly }

fn account(take contracts: List<Contract>) -> Account { Account("Acme", contracts, 30) }

test "each movement goes in its own column" {
  customers = [
    account([monthly("2026-03-01", "2026-12-31", 1)]),
    account([monthly("2026-01-01", "2026-12-31", 100), monthly("2026-03-01", "2026-12-31", 2)]),
    account([monthly("2026-01-01", "2026-12-31", 200), monthly("2026-01-01", "2026-02-28", 4)]),
    account([monthly("2026-01-01", "2026-02-28", 8)]),
    account([monthly("2026-01-01", "2026-01-31", 400), monthly("2026-03-31", "2026-12-31", 16)]),
  ]
  expect tally(customers, [day("2026-01-31"), day("2026-02-28"), day("2026-03-31")]) == [
    Month { new: 712, closing: 712, paying_customers: 4 },
    Month { opening: 712, lost: -400, closing: 312, paying_customers: 3 },
    Month {
      opening: 312,
      new: 1,
      expanded: 2,
      reduced: -4,
      lost: -8,
      returning: 16,
      closing: 319,
      paying_customers: 4,
    },
  ]
}

test "with no customers, every month is zero" {
  expect tally([], [day("2026-01-31")]) == [Month {}]
}
