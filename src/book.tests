import random
import ./reading { refusal, revenue_on_days }
import ./samples { day, with_replaces, with_seats }

const acme = "subscription,Acme,A1,2026-01-01,2026-12-31,monthly,10,2"

test "contracts are grouped by customer, whatever the name's case" {
  lines = [
    "subscription,Zeta,Z1,2026-01-01,,monthly,10,",
    "subscription,Émile,E1,2026-01-01,,monthly,10,",
    "subscription,Acme,A1,2026-01-01,,monthly,10,",
    "subscription,ÉMILE ,E2,2026-01-01,,monthly,10,",
  ]
  customers = read_accounts("{with_seats}{lines.join("\n")}", 30)
  expect "{customers.map(account => "{account.name} {account.holdings.size}").join(", ")}"
    == "Acme 1, Zeta 1, Émile 2"
}

// Each letter is followed by all the ways to write it, with its accent in one character or in two.
table Letter  | spellings: Str {
  i           | "i I ı İ I\u{307} i\u{307}"
  i_acute     | "í Í I\u{301} ı\u{301} İ\u{301}"
  i_dot_below | "ị Ị ı\u{323} İ\u{323} i\u{307}\u{323}"
  s           | "s S"
  s_cedilla   | "ş Ş s\u{327}"
  z           | "z Z"
  z_dot       | "ż Ż Z\u{307}"
}

fn spelled(letters: [Letter], edit rng: random.Rng) -> Text {
  letters
    .map(letter => {
      spellings = letter.spellings.words().list()
      spellings[rng.below(spellings.size)]
    })
    .join("")
}

test "names are one customer's just when they have the same letters, wherever they're compared" (
  letters: [Letter; 3],
  seed: u64,
) {
  var rng = random.new(seed), others = letters
  others[rng.below(others.size)] = each(Letter.all)
  (name, other) = (spelled(letters, edit rng), spelled(others, edit rng))
  first = "subscription,{name},A1,2026-01-01,,monthly,10,"
  second = "subscription,{other},A2,2026-02-01,,monthly,10,"
  is_same = letters == others
  expect read_accounts("{with_replaces}{first}\n{second}", 30).size == if is_same { 1 } else { 2 }
  for row in ["{second}A1", "change,{other},A1,2026-02-01,,,5,"] {
    expect refusal([first, row], with_replaces)
      == if is_same { "accepted" } else { "3: contract \"A1\" belongs to \"{name}\"" }
  }
}

test "contracts' ids match exactly" {
  id = each("I1", "ı1", "İ1")
  expect refusal(["subscription,Acme,i1,2026-01-01,,monthly,10,", "change,,{id},2026-02-01,,,5,"])
    == "3: contract \"{id}\" has no subscription row"
}

test "a contract can't be listed twice" {
  row = "subscription,Acme,A1,2026-01-01,,monthly,10,"
  expect refusal([row, row]) == `3: contract "A1" is already on line 2`
}

test "amounts that could overflow are refused" {
  most = "subscription,Acme,A1,2026-01-01,,monthly,92233720368547758.07"
  expect refusal(["{most},1"]) == "accepted"
  expect refusal(["{most},1", "change,,A1,2026-02-01,,,,2"])
    == "2: the amounts are too large to add up"
  expect refusal(["{most},2"]) == "2: the amounts are too large to add up"
  expect refusal(["{most},1", "subscription,Zeta,Z1,2026-01-01,,monthly,0.01,"])
    == "3: the amounts are too large to add up"
}

test "the latest change of seats or of price applies, in whatever order they're listed" {
  lines = [
    "change,,A1,2026-04-01,,,,1",
    acme,
    "change,ACME,A1,2026-02-01,,,,5",
    "change,,A1,2026-03-01,,,12,",
  ]
  expect revenue_on_days(lines, ["01-31", "02-01", "03-01", "04-01"]) == "20.00 50.00 60.00 12.00"
}

test "a row has to fit its contract" {
  (row, message) = each(
    ("change,,A2,2026-02-01,,,,5", `"A2" has no subscription row`),
    ("change,Zeta,A1,2026-02-01,,,,5", `"A1" belongs to "Acme"`),
    ("change,,A1,2025-12-31,,,,5", `"A1" hasn't started by then`),
    ("change,,A1,2027-01-01,,,,5", `"A1" has ended by then`),
    ("change,,A1,2026-06-01,,,,5", `"A1" already has such a change on that day`),
  )
  expect refusal([acme, "change,,A1,2026-06-01,,,,3", row]) == "4: contract {message}"
}

test "a discount applies from its first day through its last" {
  text = """
    kind,customer,contract,start,end,period,price,discount
    subscription,Acme,A1,2026-01-01,,monthly,100,
    discount,,A1,2026-02-01,2026-02-28,,,15%
    """
  account = read_accounts(text, 30)[0]
  days = ["2026-01-31", "2026-02-01", "2026-02-28", "2026-03-01"]
  expect days.map(date => "{account.revenue_on(day(date))}").join(" ")
    == "100.00 85.00 85.00 100.00"
}

test "a paused contract is worth nothing until it resumes" {
  lines = [acme, "pause,,A1,2026-02-01,2026-02-28,,,", "pause,,A1,2026-06-30,,,,"]
  expect revenue_on_days(lines, ["01-31", "02-01", "02-28", "03-01", "06-30", "12-31"])
    == "20.00 0.00 0.00 20.00 0.00 0.00"
}

test "a cancellation ends the contract on its end date, or else with the billing period" {
  days = ["03-10", "03-11", "03-31", "04-01"]
  expect revenue_on_days([acme, "cancel,,A1,,2026-03-10,,,"], days) == "20.00 0.00 0.00 0.00"
  expect revenue_on_days([acme, "cancel,,A1,2026-01-05,2026-03-10,,,"], days)
    == "20.00 0.00 0.00 0.00"
  expect revenue_on_days([acme, "cancel,,A1,2026-03-10,,,,"], days) == "20.00 20.00 20.00 0.00"
}

test "a cancellation never makes a contract longer" {
  lines = [
    acme,
    "cancel,,A1,,2026-03-31,,,",
    "cancel,,A1,,2027-06-30,,,",
    "change,,A1,2026-05-01,,,,9",
  ]
  expect revenue_on_days(lines, ["03-31", "04-01", "05-01"]) == "20.00 0.00 0.00"
}

test "a contract that's canceled before it begins is left out" {
  cancellation = each("cancel,,A1,2025-12-31,,,,", "cancel,,A1,,2025-12-31,,,")
  expect read_accounts("{with_seats}{acme}\n{cancellation}", 30).is_empty()
}

test "the larger contract counts in an overlap, even if a value changes during it" {
  both = [
    "subscription,Acme,A1,2026-01-01,2026-03-05,monthly,100,",
    "subscription,Acme,A2,2026-02-20,,monthly,100,",
  ]
  days = ["02-19", "02-28", "03-06"]
  expect revenue_on_days(both + ["pause,,A1,2026-03-01,,,,"], days) == "100.00 100.00 100.00"
  expect revenue_on_days(both + ["pause,,A2,2026-02-20,2026-02-25,,,"], days)
    == "100.00 100.00 100.00"
  expect revenue_on_days(
    both + ["change,,A2,2026-02-20,,,0,", "change,,A2,2026-02-26,,,100,"],
    days,
  ) == "100.00 100.00 100.00"
  expect revenue_on_days(both + ["pause,,A2,2026-02-25,2026-03-05,,,"], days)
    == "100.00 100.00 100.00"
  expect revenue_on_days(
    both + ["change,,A1,2026-02-25,,,120,", "change,,A2,2026-02-25,,,120,"],
    days,
  ) == "100.00 120.00 120.00"
}

test "a renewal of two contracts stands in for no more than it's worth" {
  lines = [
    "subscription,Acme,A1,2026-01-01,2026-03-03,monthly,100,",
    "subscription,Acme,B1,2026-01-01,2026-03-05,monthly,100,",
    "subscription,Acme,B2,2026-02-20,,monthly,100,",
    "pause,,A1,2026-03-01,,,,",
  ]
  expect revenue_on_days(lines, ["01-31", "02-28", "03-31"]) == "200.00 200.00 100.00"
}

test "a change in March to one of two merged contracts doesn't move February" {
  lines = [
    "subscription,Acme,A1,2026-01-01,2026-03-05,monthly,60,",
    "subscription,Acme,B1,2026-01-01,2026-03-05,monthly,40,",
    "subscription,Acme,both,2026-02-20,,monthly,100,",
    "change,,A1,2026-03-01,,,80,",
  ]
  expect revenue_on_days(lines, ["01-31", "02-28", "03-31"]) == "100.00 100.00 100.00"
}

// NOTES.md lists this among the limits of the guess.
test "a renewal takes over no contract that it had no room for on its first day" {
  lines = [
    "subscription,Acme,A1,2026-01-01,2026-03-05,monthly,60,",
    "subscription,Acme,B1,2026-01-01,2026-03-05,monthly,40,",
    "subscription,Acme,A2,2026-02-20,,monthly,60,",
    "change,,A2,2026-02-25,,,100,",
  ]
  expect revenue_on_days(lines, ["01-31", "02-28", "03-31"]) == "100.00 140.00 100.00"
}

test "a contract ends when the one that replaces it starts, unless that never does" {
  first = "subscription,Acme,A1,2026-01-01,,monthly,100,"
  upgrade = "subscription,Acme,A2,2026-03-15,,monthly,150,A1"
  expect revenue_on_days([upgrade, first], ["03-14", "03-15"], with_replaces) == "100.00 150.00"
  expect revenue_on_days([upgrade, first, "cancel,,A2,2026-03-01,,,,"], ["03-15"], with_replaces)
    == "100.00"
}

test "a named renewal is paired before a closer one" {
  lines = [
    "subscription,Acme,A1,2026-01-01,2026-01-31,monthly,100,",
    "subscription,Acme,B1,2026-01-01,2026-02-25,monthly,100,",
    "subscription,Acme,A2,2026-03-01,,monthly,100,A1",
    "subscription,Acme,B2,2026-03-25,,monthly,100,B1",
  ]
  expect revenue_on_days(lines, ["02-28", "03-10", "03-31"], with_replaces)
    == "200.00 200.00 200.00"
}

test "a named downgrade is a reduction, whatever else starts near it" {
  downgrade = [
    "subscription,Acme,A1,2026-01-01,,monthly,100,",
    "subscription,Acme,A2,2026-03-15,,monthly,60,A1",
  ]
  days = ["02-28", "03-31", "04-30"]
  expect revenue_on_days(
    downgrade + ["subscription,Acme,extra,2026-04-10,,monthly,40,"],
    days,
    with_replaces,
  ) == "100.00 60.00 100.00"
  expect revenue_on_days(
    downgrade + ["subscription,Acme,extra,2026-02-20,,monthly,40,"],
    days,
    with_replaces,
  ) == "140.00 100.00 100.00"

  upgrade = [
    "subscription,Acme,B1,2026-01-01,,monthly,100,",
    "subscription,Acme,B2,2026-04-10,,monthly,140,B1",
  ]
  expect revenue_on_days(downgrade[..] + upgrade, days, with_replaces) == "200.00 160.00 200.00"
}

test "a contract is split among all that name it" {
  lines = [
    "subscription,Acme,A1,2026-01-01,,monthly,100,",
    "subscription,Acme,A2,2026-03-15,,monthly,60,A1",
    "subscription,Acme,A3,2026-04-10,,monthly,40,A1",
  ]
  expect revenue_on_days(lines, ["02-28", "03-31", "04-30"], with_replaces)
    == "100.00 100.00 100.00"
}

// README.md gives this limit.
test "a part of a split that's raised by a change took over only its first day's value" {
  lines = [
    "subscription,Acme,A1,2026-01-01,,monthly,100,",
    "subscription,Acme,A2,2026-03-15,,monthly,0,A1",
    "change,,A2,2026-03-22,,,60,",
    "subscription,Acme,A3,2026-04-10,,monthly,100,A1",
  ]
  expect revenue_on_days(lines, ["02-28", "03-31", "04-30"], with_replaces)
    == "100.00 160.00 160.00"
}

test "a pause that covers a month's last day only after its contract's end lowers a gap" {
  lines = [
    "subscription,Acme,A1,2026-01-01,2026-03-20,monthly,100,",
    "subscription,Acme,A2,2026-04-10,,monthly,100,A1",
  ]
  expect revenue_on_days(lines + ["pause,,A1,2026-03-18,2026-03-30,,,"], ["03-31"], with_replaces)
    == "100.00"
  expect revenue_on_days(lines + ["pause,,A1,2026-03-18,2026-03-31,,,"], ["03-31"], with_replaces)
    == "0.00"
}

test "naming a renewal doesn't lengthen the grace period" {
  lines = [
    "subscription,Acme,A1,2026-01-01,2026-01-31,monthly,100,",
    "subscription,Acme,A2,2026-03-04,,monthly,100,A1",
  ]
  expect revenue_on_days(lines, ["02-28"], with_replaces) == "0.00"
}

test "only an earlier contract of the same customer can be replaced" {
  (row, message) = each(
    ("subscription,Acme,A2,2026-02-01,,monthly,1,A0", `"A0" has no subscription row`),
    ("subscription,Zeta,A2,2026-02-01,,monthly,1,A1", `"A1" belongs to "Acme"`),
    (
      "subscription,Acme,A2,2026-02-01,,monthly,1,A2",
      `"A2" has to start before the one that replaces it`,
    ),
  )
  expect refusal(["subscription,Acme,A1,2026-01-01,,monthly,1,", row], with_replaces)
    == "3: contract {message}"
}

// These dates fit two subscriptions that each renew a day late, and also one that renews early.
test "short contracts that interleave are separate subscriptions, unless they name each other" {
  lines = [
    "subscription,Acme,C0,2026-01-01,2026-01-11,monthly,10,",
    "subscription,Acme,C1,2026-01-07,2026-01-17,monthly,10,",
    "subscription,Acme,C2,2026-01-13,2026-01-23,monthly,10,",
    "subscription,Acme,C3,2026-01-19,2026-01-29,monthly,10,",
  ]
  expect revenue_on_days(lines, ["01-12", "01-18"], with_replaces) == "20.00 20.00"
  named = ["{lines[0]}", "{lines[1]}C0", "{lines[2]}C1", "{lines[3]}C2"]
  expect revenue_on_days(named, ["01-12", "01-18"], with_replaces) == "10.00 10.00"
}

// NOTES.md lists these limits of the guess. A2 is given without its link to A1, and then with it.
test "`replaces` settles a renewal that dates alone leave in doubt" {
  (others, renewal, guessed, named) = each(
    (
      ["A1,2026-01-01,2026-03-20,1,100,", "extra,2026-03-25,2026-04-03,1,10,"],
      "A2,2026-04-10,,1,100,",
      "100.00 10.00 100.00",
      "100.00 110.00 100.00",
    ),
    (
      ["A1,2026-01-01,2026-03-25,1,100,", "A3,2026-04-05,,1,100,"],
      "A2,2026-03-26,2026-04-25,1,80,",
      "100.00 100.00 100.00",
      "100.00 80.00 100.00",
    ),
    (
      ["A1,2026-01-01,2026-03-20,1,100,", "A3,2026-03-10,,1,100,A2"],
      "A2,2026-02-25,,1,100,",
      "200.00 100.00 100.00",
      "100.00 100.00 100.00",
    ),
  )
  lines = others.map(row => "subscription,Acme,{row}")
  days = ["02-28", "03-31", "04-30"]
  expect revenue_on_days(lines + ["subscription,Acme,{renewal}"], days, with_replaces) == guessed
  expect revenue_on_days(lines + ["subscription,Acme,{renewal}A1"], days, with_replaces) == named
}
