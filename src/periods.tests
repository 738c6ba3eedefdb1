// Quarters and years.
import server/scenarios
import ./command { run_on, table_of, with_tool }
import ./samples { nine_customers, three_customers }

test "the first quarter is whole, and the last stops at --to" with scenarios {
  options = "--from 2026-05 --to 2026-08 --by quarter --csv movements"
  with_tool(() => {
    expect run_on(three_customers, options, today: "2026-09-05") == table_of(:periods, [
      "2026-04..2026-06,1600.00,0.00,200.00,0.00,-400.00,300.00,1700.00,3,no",
      "2026-07..2026-08,1700.00,0.00,0.00,0.00,-200.00,0.00,1500.00,2,yes",
    ])
  })
}

test "a financial year may end in any month, and begin before the first contract" with scenarios {
  with_tool(() => {
    expect run_on(nine_customers, "--to 2026-06 --by year --year-end 1 --csv movements")
      == table_of(:periods, [
        "2024-02..2025-01,0.00,510.00,0.00,0.00,0.00,0.00,510.00,6,no",
        "2025-02..2026-01,510.00,1500.00,170.00,-150.00,-960.00,0.00,1070.00,6,no",
        "2026-02..2026-06,1070.00,0.00,50.00,-180.00,0.00,70.00,1010.00,6,no",
      ])
  })
}

test "periods stop at both ends of the calendar" with scenarios {
  options = "--by year --year-end 3 --csv movements"
  zeros = "0.00,0.00,0.00,0.00,0.00,0.00,0.00,0"
  with_tool(() => {
    expect run_on("", "--from 0000-02 --to 0000-04 {options}")
      == table_of(:periods, ["0000-01..0000-03,{zeros},no", "0000-04..0000-04,{zeros},no"])
    expect run_on("", "--to 9999-12 {options}")
      == table_of(:periods, ["9999-04..9999-12,{zeros},yes"])
  })
}

test "a year's movements may come to more than the largest amount in a file" with scenarios {
  (most, twice) = ("92233720368547758.07", "184467440737095516.14")
  rows = """
    subscription,A,A1,2025-01-01,,monthly,{most},,,
    pause,,A1,2025-02-01,2025-02-28,,,,,
    pause,,A1,2025-04-01,2025-04-30,,,,,
    """
  with_tool(() => {
    expect run_on(rows, "--to 2025-12 --by year --csv movements")
      == table_of(:periods, ["2025-01..2025-12,0.00,{most},{twice},-{twice},0.00,0.00,{most},1,no"])
    (whole, doubled) = ("92233720368547758", "184467440737095516")
    expect run_on(rows, "--to 2025-12 --by year --round units --csv movements")
      == table_of(:periods, ["2025-01..2025-12,0,{whole},{doubled},-{doubled},0,0,{whole},1,no"])
  })
}

test "the table of customers still begins at --from when the rows are years" with scenarios {
  with_tool(() => {
    expect run_on(
      three_customers,
      "--from 2026-05 --to 2026-06 --by year --window 3 --csv customers",
    )
      == table_of(:customers, [
        "Acme,2026-05,expanded,1000.00,200.00,1200.00",
        "Birch,2026-06,returning,0.00,300.00,300.00",
      ])
  })
}
