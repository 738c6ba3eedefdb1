const header = "kind,customer,contract,start,end,period,price,seats\n"

fn refusal(lines: [Str]) -> Text {
  _ = read_accounts("{header}{lines.join("\n")}") catch problem {
    return "{problem.line}: {problem.message}"
  }

  "accepted"
}

test "contracts are grouped by customer, whatever the name's case" {
  lines = [
    "subscription,Zeta,Z1,2026-01-01,,monthly,10,",
    "subscription,Émile,E1,2026-01-01,,monthly,10,",
    "subscription,Acme,A1,2026-01-01,,monthly,10,",
    "subscription,ÉMILE ,E2,2026-01-01,,monthly,10,",
  ]
  customers = read_accounts("{header}{lines.join("\n")}")
  expect "{customers.map(account => "{account.name} {account.contracts.size}").join(", ")}"
    == "Acme 1, Zeta 1, Émile 2"
}

test "a contract can't be listed twice" {
  row = "subscription,Acme,A1,2026-01-01,,monthly,10,"
  expect refusal([row, row]) == `3: contract "A1" is already on line 2`
}

test "amounts that could overflow are refused" {
  most = "subscription,Acme,A1,2026-01-01,,monthly,92233720368547758.07"
  expect refusal(["{most},1"]) == "accepted"
  expect refusal(["{most},2"]) == "2: the amounts are too large to add up"
  expect refusal(["{most},1", "subscription,Zeta,Z1,2026-01-01,,monthly,0.01,"])
    == "3: the amounts are too large to add up"
}
