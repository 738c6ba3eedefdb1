import ./book { read_accounts }
import ./reading { refusal, revenue_on_days }
import ./samples { acme, day }

test "contracts' ids match exactly" {
  id = each("I1", "ı1", "İ1")
  expect refusal(["subscription,Acme,i1,2026-01-01,,monthly,10,", "change,,{id},2026-02-01,,,5,"])
    == "3: contract \"{id}\" has no subscription row"
}

test "a contract can't be listed twice" {
  row = "subscription,Acme,A1,2026-01-01,,monthly,10,"
  expect refusal([row, row]) == `3: contract "A1" is already on line 2`
}

test "a row has to fit its contract" {
  (row, message) = each(
    ("change,,A2,2026-02-01,,,,5", `"A2" has no subscription row`),
    ("change,Zeta,A1,2026-02-01,,,,5", `"A1" belongs to "Acme"`),
    ("change,,A1,2025-12-31,,,,5", `"A1" hasn't started by then`),
    ("change,,A1,2027-01-01,,,,5", `"A1" has ended by then`),
    ("change,,A1,2026-06-01,,,,5", `"A1" already has such a change on that day`),
  )
  expect refusal([acme, "change,,A1,2026-06-01,,,,3", row]) == "4: contract {message}"
}

test "the latest change of seats or of price applies, in whatever order they're listed" {
  lines = [
    "change,,A1,2026-04-01,,,,1",
    acme,
    "change,ACME,A1,2026-02-01,,,,5",
    "change,,A1,2026-03-01,,,12,",
  ]
  expect revenue_on_days(lines, ["01-31", "02-01", "03-01", "04-01"]) == "20.00 50.00 60.00 12.00"
}

test "a discount applies from its first day through its last" {
  text = """
    kind,customer,contract,start,end,period,price,discount
    subscription,Acme,A1,2026-01-01,,monthly,100,
    discount,,A1,2026-02-01,2026-02-28,,,15%
    """
  account = read_accounts(text, 30)[0]
  days = ["2026-01-31", "2026-02-01", "2026-02-28", "2026-03-01"]
  expect days.map(date => "{account.revenue_on(day(date))}").join(" ")
    == "100.00 85.00 85.00 100.00"
}

test "a paused contract is worth nothing until it resumes" {
  lines = [acme, "pause,,A1,2026-02-01,2026-02-28,,,", "pause,,A1,2026-06-30,,,,"]
  expect revenue_on_days(lines, ["01-31", "02-01", "02-28", "03-01", "06-30", "12-31"])
    == "20.00 0.00 0.00 20.00 0.00 0.00"
}
