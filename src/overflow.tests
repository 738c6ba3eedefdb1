import ./reading { refusal }

test "amounts that could overflow are refused" {
  most = "subscription,Acme,A1,2026-01-01,,monthly,92233720368547758.07"
  expect refusal(["{most},1"]) == "accepted"
  expect refusal(["{most},1", "change,,A1,2026-02-01,,,,2"])
    == "2: the amounts are too large to add up"
  expect refusal(["{most},2"]) == "2: the amounts are too large to add up"
  expect refusal(["{most},1", "subscription,Zeta,Z1,2026-01-01,,monthly,0.01,"])
    == "3: the amounts are too large to add up"
}
