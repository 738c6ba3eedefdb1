import server/scenarios { run_command }
import ./command { run_on, with_tool }
import ./contracts { Contract }
import ./samples { day, monthly, small }

fn account(take contracts: List<Contract>) -> Account { Account("Acme", contracts, 0) }

test "customers are grouped by the month that they first paid in, and stay there" {
  customers = [
    account([monthly("2026-01-01", "2026-01-31", 0), monthly("2026-02-01", "2026-12-31", 5)]),
    account([monthly("2026-01-01", "2026-01-31", 100), monthly("2026-03-01", "2026-12-31", 130)]),
    account([monthly("2026-01-01", "2026-12-31", 20)]),
    account([monthly("2026-01-01", "2026-12-31", 0)]),
  ]
  groups = cohorts(customers, [day("2026-01-31"), day("2026-02-28"), day("2026-03-31")])
  expect groups.map(cohort => cohort.first) == [0, 1]
  expect groups[0].values.map(month => month.revenue) == [120, 20, 150]
  expect groups[0].values.map(month => month.paying_customers) == [2, 1, 2]
  expect groups[1].values.map(month => month.revenue) == [5, 5]
}

test "retention covers every group, even those that start before --from" with scenarios {
  input = "{small}\nsubscription,Cedar,C1,2026-03-01,,monthly,10,\nchange,,C1,2026-04-01,,,,3"
  with_tool(() => {
    expect run_command("- --from 2026-04 --to 2026-04 --today 2027-01-01", input: input).stdout
      .ends_with("""
        Revenue retained, by first month and months since

        Group     Revenue    +1   +2   +3  2026-04
        2026-01  1,249.99   96%  96%  99%      99%
        2026-03     10.00  300%               300%

        Paying customers retained, by first month and months since

        Group    Customers    +1   +2    +3  2026-04
        2026-01          2   50%  50%  100%     100%
        2026-03          1  100%                100%

        """)
  })
}

test "after the first year, retention is shown for each anniversary" with scenarios {
  with_tool(() => {
    expect run_command("small.csv --to 2029-03").stdout.contains(" +11  +12  +24  +36  2029-03\n")
  })
}

test "a group begins when its customers first pay, and keeps those who return" with scenarios {
  rows = """
    subscription,Acme,A1,2024-01-01,,monthly,100,,,
    change,,A1,2026-01-01,,,150,,,
    subscription,Birch,B1,2024-01-10,2024-06-30,monthly,100,,,
    subscription,Birch,B2,2026-03-01,,monthly,50,,,
    subscription,Cedar,C0,2025-01-01,2025-02-28,monthly,0,,,
    subscription,Cedar,C1,2025-03-01,2026-02-15,monthly,80,,,
    """
  options = "--from 2026-01 --to 2026-03"
  with_tool(() => {
    result = run_on(rows, options)
    expect result.exit_code == 0 and result.stdout == """
      Monthly recurring revenue

      Month    Opening   New  Expanded  Reduced    Lost  Returning  Closing  Customers
      2026-01   180.00  0.00     50.00     0.00    0.00       0.00   230.00          2
      2026-02   230.00  0.00      0.00     0.00  -80.00       0.00   150.00          1
      2026-03   150.00  0.00      0.00     0.00    0.00      50.00   200.00          2

      12-month retention and churn

      Month      Base     Net   Gross  Churn  Customers  Customer churn
      2026-01  100.00  150.0%  100.0%   0.0%          1            0.0%
      2026-02  100.00  150.0%  100.0%   0.0%          1            0.0%
      2026-03  180.00   83.3%   55.6%  44.4%          2           50.0%

      Revenue retained, by first month and months since

      Group    Revenue    +1    +2    +3    +4    +5    +6    +7    +8    +9   +10  +11  +12  +24  2026-03
      2024-01   200.00  100%  100%  100%  100%  100%   50%   50%   50%   50%   50%  50%  50%  75%     100%
      2025-03    80.00  100%  100%  100%  100%  100%  100%  100%  100%  100%  100%   0%   0%            0%

      Paying customers retained, by first month and months since

      Group    Customers    +1    +2    +3    +4    +5    +6    +7    +8    +9   +10  +11  +12  +24  2026-03
      2024-01          2  100%  100%  100%  100%  100%   50%   50%   50%   50%   50%  50%  50%  50%     100%
      2025-03          1  100%  100%  100%  100%  100%  100%  100%  100%  100%  100%   0%   0%            0%

      """
  })
}
