import server/scenarios { run_command }
import ./command { with_tool }
import ./samples { small }

test "each table as CSV" with scenarios {
  with_tool(() => {
    options = "small.csv --from 2026-02 --today 2026-05-01"
    expect run_command("{options} --csv movements").stdout == """
      month,opening,new,expanded,reduced,lost,returning,closing,customers,provisional
      2026-02,1249.99,0.00,0.00,0.00,-49.99,0.00,1200.00,1,no
      2026-03,1200.00,0.00,0.00,0.00,0.00,0.00,1200.00,1,no
      2026-04,1200.00,0.00,0.00,0.00,0.00,33.33,1233.33,2,yes

      """
    expect run_command("{options} --csv customers").stdout == """
      customer,month,movement,opening,change,closing
      "Birch","2026-02","lost","49.99","-49.99","0.00"
      Birch,2026-04,returning,0.00,33.33,33.33

      """
    expect run_command("{options} --csv retention").stdout == """
      group,month,months_since,revenue,customers
      2026-01,2026-01,0,1249.99,2
      2026-01,2026-02,1,1200.00,1
      2026-01,2026-03,2,1200.00,1
      2026-01,2026-04,3,1233.33,2

      """
  })
}

test "a customer's name can't run as a formula" with scenarios {
  with_tool(() => {
    result = run_command("- --to 2026-01 --csv customers", input: small.replace("Acme", "=1+1"))
    expect result.stdout.contains("'=1+1")
  })
}
