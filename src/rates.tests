// Net and gross retention, and churn.
import server/scenarios
import ./command { printed, rows_of, run_on, table_of, with_tool }
import ./deals { Company, file_lines }
import ./model { months_before }
import ./samples { nine_customers, three_customers }

test "the rates look back twelve months, past --from, at each customer's two amounts"
    with scenarios {
  with_tool(() => {
    expect run_on(nine_customers, "--from 2026-06 --to 2026-06 --csv rates", today: "2026-07-06")
      == table_of(:rates, [
        "2026-06,580.00,60.00,-80.00,-80.00,530.00,1010.00,6,1,82.8,72.4,13.8,16.7,yes",
      ])
  })
}

test "each quarter has a row of rates, which are blank with no base" with scenarios {
  options = "--to 2026-07 --by quarter --year-end 1 --window 3 --csv rates"
  with_tool(() => {
    expect run_on(three_customers, options) == table_of(:rates, [
      "2026-04,0.00,0.00,0.00,0.00,1200.00,1200.00,0,0,,,,,no",
      "2026-07,1200.00,200.00,0.00,-200.00,300.00,1500.00,2,1,100.0,83.3,16.7,50.0,no",
    ])
  })
}

test "a lost customer on a free plan is still lost, and each rate's half rounds up" with scenarios {
  rows = """
    subscription,Acme,A1,2026-01-01,,monthly,1975,,,
    subscription,Birch,B1,2026-01-01,2026-02-10,monthly,25,,,
    subscription,Birch,B2,2026-04-01,,monthly,5,,,
    subscription,Birch,B0,2026-03-20,2026-03-31,monthly,0,,,
    """
  with_tool(() => {
    expect run_on(rows, "--from 2026-02 --to 2026-04 --window 2 --csv rates") == table_of(:rates, [
      "2026-02,0.00,0.00,0.00,0.00,1975.00,1975.00,0,0,,,,,no",
      "2026-03,2000.00,0.00,0.00,-25.00,0.00,1975.00,2,1,98.8,98.8,1.3,50.0,no",
      "2026-04,1975.00,0.00,0.00,0.00,5.00,1980.00,1,0,100.0,100.0,0.0,0.0,no",
    ])
  })
}

test "the longest window, from the smallest base to the largest amount" with scenarios {
  most = "92233720368547758.07"
  rows = "subscription,A,A1,2016-01-01,,monthly,0.01,,,\nchange,,A1,2016-02-01,,,{most},,,"
  with_tool(() => {
    expect run_on(rows, "--from 2025-12 --to 2026-01 --window 120 --csv rates")
      == table_of(:rates, [
        "2025-12,0.00,0.00,0.00,0.00,{most},{most},0,0,,,,,no",
        "2026-01,0.01,92233720368547758.06,0.00,0.00,0.00,{most},1,0,922337203685477580700.0,100.0,0.0,0.0,no",
      ])
  })
}

test "the printed report by quarter has its rates before the starting groups" with scenarios {
  with_tool(() => {
    result = run_on(three_customers, "--to 2026-07 --by quarter --window 3", today: "2026-08-05")
    expect result.exit_code == 0 and result.stdout == """
      Monthly recurring revenue

      Period             Opening       New  Expanded  Reduced     Lost  Returning   Closing  Customers
      2026-01..2026-03      0.00  1,600.00      0.00     0.00     0.00       0.00  1,600.00          3
      2026-04..2026-06  1,600.00      0.00    200.00     0.00  -400.00     300.00  1,700.00          3
      2026-07..2026-07  1,700.00      0.00      0.00     0.00  -200.00       0.00  1,500.00          2

      Provisional from 2026-07: the 30-day grace period for renewals hasn't run out.

      3-month retention and churn

      Month        Base     Net  Gross  Churn  Customers  Customer churn
      2026-06  1,600.00  106.3%  93.8%   0.0%          3            0.0%
      2026-07  1,200.00  100.0%  83.3%  16.7%          2           50.0%

      Revenue retained, by first month and months since

      Group     Revenue    +1    +2    +3    +4    +5  2026-07
      2026-02  1,400.00  100%   71%   86%  107%  107%     107%
      2026-03    200.00  100%  100%  100%    0%             0%

      Paying customers retained, by first month and months since

      Group    Customers    +1    +2    +3    +4    +5  2026-07
      2026-02          2  100%   50%   50%  100%  100%     100%
      2026-03          1  100%  100%  100%    0%             0%

      """
  })
}

test "the printed rates and their title are left out until a row has a base" with scenarios {
  with_tool(() => {
    expect not run_on(three_customers, "--to 2027-01").stdout.contains("churn")
    expect run_on(three_customers, "--to 2027-02").stdout.contains("""
      12-month retention and churn

      Month        Base     Net  Gross  Churn  Customers  Customer churn
      2027-02  1,400.00  107.1%  92.9%   0.0%          2            0.0%

      Revenue retained
      """)
  })
}

test "a customer outside the base changes no rate" (company: Company) with scenarios {
  window = 3
  options = "--window {window} --csv rates"
  others = company.deals().filter(deal => deal.customer != :bob)
  paid =
    model.expected_changes(company).filter(change => change.customer == :bob and change.now > 0)
  with_tool(() => {
    with_bob = rows_of(printed(company, options))
    without = rows_of(printed(company, options, file_lines(others)))
    for i, month in company.from().through(company.to()) {
      if not paid.any(change => change.month == months_before(month, window)) {
        expect with_bob[i][9..13] == without[i][9..13]
      }
    }
  })
}
