import server/scenarios { run_command }
import ./command { printed, rows_of, with_tool }
import ./deals { Company }
import ./model { cents, months_before }
import ./samples { small }

test "each table as CSV" with scenarios {
  with_tool(() => {
    options = "small.csv --from 2026-02 --today 2026-05-01"
    expect run_command("{options} --csv movements").stdout == """
      month,opening,new,expanded,reduced,lost,returning,closing,customers,provisional
      2026-02,1249.99,0.00,0.00,0.00,-49.99,0.00,1200.00,1,no
      2026-03,1200.00,0.00,0.00,0.00,0.00,0.00,1200.00,1,no
      2026-04,1200.00,0.00,0.00,0.00,0.00,33.33,1233.33,2,yes

      """
    expect run_command("{options} --csv customers").stdout == """
      customer,month,movement,opening,change,closing
      "Birch","2026-02","lost","49.99","-49.99","0.00"
      Birch,2026-04,returning,0.00,33.33,33.33

      """
    expect run_command("{options} --csv retention").stdout == """
      group,month,months_since,revenue,customers
      2026-01,2026-01,0,1249.99,2
      2026-01,2026-02,1,1200.00,1
      2026-01,2026-03,2,1200.00,1
      2026-01,2026-04,3,1233.33,2

      """
  })
}

test "a customer's name can't run as a formula" with scenarios {
  with_tool(() => {
    result = run_command("- --to 2026-01 --csv customers", input: small.replace("Acme", "=1+1"))
    expect result.stdout.contains("'=1+1")
  })
}

test "the printed tables balance, and agree with each other" (company: Company) with scenarios {
  with_tool(() => {
    changes = rows_of(printed(company, "--csv customers"))
    groups = rows_of(printed(company, "--csv retention"))

    // The retention table has the months before --from too.
    month_before = "{months_before(company.from(), 1)}"
    var closing = groups.filter(group => group[1] == month_before).sum(group => cents(group[3]))
    for row in rows_of(printed(company, "--csv movements")) {
      expect cents(row[1]) == closing
      for i, movement in ["new", "expanded", "reduced", "lost", "returning"] {
        listed = changes.filter(change => change[1] == row[0] and change[2] == movement)
        expect cents(row[2 + i]) == listed.sum(change => cents(change[4]))
        closing += cents(row[2 + i])
      }

      expect cents(row[7]) == closing
      this_month = groups.filter(group => group[1] == row[0])
      expect this_month.sum(group => cents(group[3])) == closing
      expect "{this_month.sum(group => cents(group[4]))}" == row[8]
      expect this_month.filter(group => group[2] == "0").sum(group => cents(group[3]))
        == cents(row[2])
    }
  })
}
