import ./reading { revenue_on_days }
import ./samples { with_replaces }

test "the larger contract counts in an overlap, even if a value changes during it" {
  both = [
    "subscription,Acme,A1,2026-01-01,2026-03-05,monthly,100,",
    "subscription,Acme,A2,2026-02-20,,monthly,100,",
  ]
  days = ["02-19", "02-28", "03-06"]
  expect revenue_on_days(both + ["pause,,A1,2026-03-01,,,,"], days) == "100.00 100.00 100.00"
  expect revenue_on_days(both + ["pause,,A2,2026-02-20,2026-02-25,,,"], days)
    == "100.00 100.00 100.00"
  expect revenue_on_days(
    both + ["change,,A2,2026-02-20,,,0,", "change,,A2,2026-02-26,,,100,"],
    days,
  ) == "100.00 100.00 100.00"
  expect revenue_on_days(both + ["pause,,A2,2026-02-25,2026-03-05,,,"], days)
    == "100.00 100.00 100.00"
  expect revenue_on_days(
    both + ["change,,A1,2026-02-25,,,120,", "change,,A2,2026-02-25,,,120,"],
    days,
  ) == "100.00 120.00 120.00"
}

test "a renewal of two contracts stands in for no more than it's worth" {
  lines = [
    "subscription,Acme,A1,2026-01-01,2026-03-03,monthly,100,",
    "subscription,Acme,B1,2026-01-01,2026-03-05,monthly,100,",
    "subscription,Acme,B2,2026-02-20,,monthly,100,",
    "pause,,A1,2026-03-01,,,,",
  ]
  expect revenue_on_days(lines, ["01-31", "02-28", "03-31"]) == "200.00 200.00 100.00"
}

test "a change in March to one of two merged contracts doesn't move February" {
  lines = [
    "subscription,Acme,A1,2026-01-01,2026-03-05,monthly,60,",
    "subscription,Acme,B1,2026-01-01,2026-03-05,monthly,40,",
    "subscription,Acme,both,2026-02-20,,monthly,100,",
    "change,,A1,2026-03-01,,,80,",
  ]
  expect revenue_on_days(lines, ["01-31", "02-28", "03-31"]) == "100.00 100.00 100.00"
}

// NOTES.md lists this among the limits of the guess.
test "a renewal takes over no contract that it had no room for on its first day" {
  lines = [
    "subscription,Acme,A1,2026-01-01,2026-03-05,monthly,60,",
    "subscription,Acme,B1,2026-01-01,2026-03-05,monthly,40,",
    "subscription,Acme,A2,2026-02-20,,monthly,60,",
    "change,,A2,2026-02-25,,,100,",
  ]
  expect revenue_on_days(lines, ["01-31", "02-28", "03-31"]) == "100.00 140.00 100.00"
}

test "a named renewal is paired before a closer one" {
  lines = [
    "subscription,Acme,A1,2026-01-01,2026-01-31,monthly,100,",
    "subscription,Acme,B1,2026-01-01,2026-02-25,monthly,100,",
    "subscription,Acme,A2,2026-03-01,,monthly,100,A1",
    "subscription,Acme,B2,2026-03-25,,monthly,100,B1",
  ]
  expect revenue_on_days(lines, ["02-28", "03-10", "03-31"], with_replaces)
    == "200.00 200.00 200.00"
}

test "a named downgrade is a reduction, whatever else starts near it" {
  downgrade = [
    "subscription,Acme,A1,2026-01-01,,monthly,100,",
    "subscription,Acme,A2,2026-03-15,,monthly,60,A1",
  ]
  days = ["02-28", "03-31", "04-30"]
  expect revenue_on_days(
    downgrade + ["subscription,Acme,extra,2026-04-10,,monthly,40,"],
    days,
    with_replaces,
  ) == "100.00 60.00 100.00"
  expect revenue_on_days(
    downgrade + ["subscription,Acme,extra,2026-02-20,,monthly,40,"],
    days,
    with_replaces,
  ) == "140.00 100.00 100.00"

  upgrade = [
    "subscription,Acme,B1,2026-01-01,,monthly,100,",
    "subscription,Acme,B2,2026-04-10,,monthly,140,B1",
  ]
  expect revenue_on_days(downgrade[..] + upgrade, days, with_replaces) == "200.00 160.00 200.00"
}

test "a contract is split among all that name it" {
  lines = [
    "subscription,Acme,A1,2026-01-01,,monthly,100,",
    "subscription,Acme,A2,2026-03-15,,monthly,60,A1",
    "subscription,Acme,A3,2026-04-10,,monthly,40,A1",
  ]
  expect revenue_on_days(lines, ["02-28", "03-31", "04-30"], with_replaces)
    == "100.00 100.00 100.00"
}

// README.md gives this limit.
test "a part of a split that's raised by a change took over only its first day's value" {
  lines = [
    "subscription,Acme,A1,2026-01-01,,monthly,100,",
    "subscription,Acme,A2,2026-03-15,,monthly,0,A1",
    "change,,A2,2026-03-22,,,60,",
    "subscription,Acme,A3,2026-04-10,,monthly,100,A1",
  ]
  expect revenue_on_days(lines, ["02-28", "03-31", "04-30"], with_replaces)
    == "100.00 160.00 160.00"
}

test "a pause that covers a month's last day only after its contract's end lowers a gap" {
  lines = [
    "subscription,Acme,A1,2026-01-01,2026-03-20,monthly,100,",
    "subscription,Acme,A2,2026-04-10,,monthly,100,A1",
  ]
  expect revenue_on_days(lines + ["pause,,A1,2026-03-18,2026-03-30,,,"], ["03-31"], with_replaces)
    == "100.00"
  expect revenue_on_days(lines + ["pause,,A1,2026-03-18,2026-03-31,,,"], ["03-31"], with_replaces)
    == "0.00"
}

test "naming a renewal doesn't lengthen the grace period" {
  lines = [
    "subscription,Acme,A1,2026-01-01,2026-01-31,monthly,100,",
    "subscription,Acme,A2,2026-03-04,,monthly,100,A1",
  ]
  expect revenue_on_days(lines, ["02-28"], with_replaces) == "0.00"
}

// These dates fit two subscriptions that each renew a day late, and also one that renews early.
test "short contracts that interleave are separate subscriptions, unless they name each other" {
  lines = [
    "subscription,Acme,C0,2026-01-01,2026-01-11,monthly,10,",
    "subscription,Acme,C1,2026-01-07,2026-01-17,monthly,10,",
    "subscription,Acme,C2,2026-01-13,2026-01-23,monthly,10,",
    "subscription,Acme,C3,2026-01-19,2026-01-29,monthly,10,",
  ]
  expect revenue_on_days(lines, ["01-12", "01-18"], with_replaces) == "20.00 20.00"
  named = ["{lines[0]}", "{lines[1]}C0", "{lines[2]}C1", "{lines[3]}C2"]
  expect revenue_on_days(named, ["01-12", "01-18"], with_replaces) == "10.00 10.00"
}

// NOTES.md lists these limits of the guess. A2 is given without its link to A1, and then with it.
test "`replaces` settles a renewal that dates alone leave in doubt" {
  (others, renewal, guessed, named) = each(
    (
      ["A1,2026-01-01,2026-03-20,1,100,", "extra,2026-03-25,2026-04-03,1,10,"],
      "A2,2026-04-10,,1,100,",
      "100.00 10.00 100.00",
      "100.00 110.00 100.00",
    ),
    (
      ["A1,2026-01-01,2026-03-25,1,100,", "A3,2026-04-05,,1,100,"],
      "A2,2026-03-26,2026-04-25,1,80,",
      "100.00 100.00 100.00",
      "100.00 80.00 100.00",
    ),
    (
      ["A1,2026-01-01,2026-03-20,1,100,", "A3,2026-03-10,,1,100,A2"],
      "A2,2026-02-25,,1,100,",
      "200.00 100.00 100.00",
      "100.00 100.00 100.00",
    ),
  )
  lines = others.map(row => "subscription,Acme,{row}")
  days = ["02-28", "03-31", "04-30"]
  expect revenue_on_days(lines + ["subscription,Acme,{renewal}"], days, with_replaces) == guessed
  expect revenue_on_days(lines + ["subscription,Acme,{renewal}A1"], days, with_replaces) == named
}
