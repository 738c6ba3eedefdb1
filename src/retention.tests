import server/scenarios { run_command }
import ./command { with_tool }
import ./contracts { Contract }
import ./samples { day, monthly, small }

fn account(take contracts: List<Contract>) -> Account { Account("Acme", contracts, 0) }

test "customers are grouped by the month that they first paid in, and stay there" {
  customers = [
    account([monthly("2026-01-01", "2026-01-31", 0), monthly("2026-02-01", "2026-12-31", 5)]),
    account([monthly("2026-01-01", "2026-01-31", 100), monthly("2026-03-01", "2026-12-31", 130)]),
    account([monthly("2026-01-01", "2026-12-31", 20)]),
    account([monthly("2026-01-01", "2026-12-31", 0)]),
  ]
  groups = cohorts(customers, [day("2026-01-31"), day("2026-02-28"), day("2026-03-31")])
  expect groups.map(cohort => cohort.first) == [0, 1]
  expect groups[0].values.map(month => month.revenue) == [120, 20, 150]
  expect groups[0].values.map(month => month.paying_customers) == [2, 1, 2]
  expect groups[1].values.map(month => month.revenue) == [5, 5]
}

test "retention covers every group, even those that start before --from" with scenarios {
  input = "{small}\nsubscription,Cedar,C1,2026-03-01,,monthly,10,\nchange,,C1,2026-04-01,,,,3"
  with_tool(() => {
    expect run_command("- --from 2026-04 --to 2026-04 --today 2027-01-01", input: input).stdout
      .ends_with("""
        Revenue retained, by first month and months since

        Group     Revenue    +1   +2   +3  2026-04
        2026-01  1,249.99   96%  96%  99%      99%
        2026-03     10.00  300%               300%

        Paying customers retained, by first month and months since

        Group    Customers    +1   +2    +3  2026-04
        2026-01          2   50%  50%  100%     100%
        2026-03          1  100%                100%

        """)
  })
}

test "after the first year, retention is shown for each anniversary" with scenarios {
  with_tool(() => {
    expect run_command("small.csv --to 2029-03").stdout.contains(" +11  +12  +24  +36  2029-03\n")
  })
}
