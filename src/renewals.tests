// Which contract renews which, whether it's guessed or named, and what the two count for in a gap
// or an overlap.
import server/scenarios { run_command }
import ./accounts { Account }
import ./command { printed, rows_of, run_on, table_of, with_tool }
import ./deals {
  Cents, Company, Deal, Event, GraceDays, Lateness, Line, Offset, Sketch, amount, date, start_day,
}
import ./model { last_paid_day, served }
import ./reading { account_of, revenue_on_days }
import ./samples { day, monthly, with_replaces }

// ---- Renewals that are guessed from their dates

// Takes contracts as their first and last days in 2026 and their price, and returns what they
// count for together at the end of January, February and March.
fn closings(terms: [(Str, Str, Price)], grace: Grace = 30) -> Text {
  all = terms.map(((first, last, price)) => monthly("2026-{first}", "2026-{last}", price))
  account = Account("Acme", all, grace)
  ["2026-01-31", "2026-02-28", "2026-03-31"]
    .map(date => account.revenue_on(day(date)).text().without_trailing_zeros())
    .join(" ")
}

test "a gap is bridged up to the grace period, and not a day more" {
  expect closings([("01-01", "02-18", 100), ("03-01", "12-31", 100)], grace: 10) == "100 100 100"
  expect closings([("01-01", "02-17", 100), ("03-01", "12-31", 100)], grace: 10) == "100 0 100"
}

test "an overlap counts once up to the grace period, and not a day more" {
  expect closings([("01-01", "03-09", 100), ("02-28", "12-31", 100)], grace: 10) == "100 100 100"
  expect closings([("01-01", "03-10", 100), ("02-28", "12-31", 100)], grace: 10) == "100 200 100"
}

test "a renewal that starts on the old contract's last day counts once" {
  expect closings([("01-01", "02-28", 100), ("02-28", "12-31", 100)]) == "100 100 100"
}

test "only the value that's renewed is bridged" {
  expect closings([("01-01", "02-20", 100), ("03-05", "12-31", 120)]) == "100 100 120"
  expect closings([("01-01", "02-20", 100), ("03-05", "12-31", 80)]) == "100 80 80"
}

test "the larger contract counts during an overlap" {
  expect closings([("01-01", "03-05", 100), ("02-20", "12-31", 120)]) == "100 120 120"
  expect closings([("01-01", "03-05", 100), ("02-20", "12-31", 80)]) == "100 100 80"
}

test "contracts can be merged or split" {
  expect closings([("01-01", "02-10", 60), ("01-01", "02-20", 40), ("03-05", "12-31", 100)])
    == "100 100 100"
  expect closings([("01-01", "02-20", 100), ("03-01", "12-31", 60), ("03-05", "12-31", 40)])
    == "100 100 100"
}

test "an early renewal only stands in for its own share" {
  expect closings([("01-01", "03-05", 100), ("03-06", "12-31", 60), ("02-20", "12-31", 70)])
    == "100 130 130"
  expect closings([("01-01", "03-05", 60), ("01-01", "03-10", 70), ("02-20", "12-31", 100)])
    == "130 130 100"
}

test "one renewal doesn't keep a second contract alive" {
  expect closings([("01-01", "02-20", 100), ("01-01", "02-10", 50), ("03-05", "12-31", 100)])
    == "150 100 100"
}

test "an add-on beside a punctual renewal counts at once" {
  expect closings([("01-01", "03-05", 100), ("03-06", "12-31", 100), ("02-20", "12-31", 10)])
    == "100 110 110"
}

test "a gap is paired before an overlap of the same length, but not before a shorter one" {
  expect closings([("01-01", "03-05", 100), ("03-16", "12-31", 100), ("02-24", "12-31", 100)])
    == "100 200 200"
  expect closings([("01-01", "03-05", 100), ("03-17", "12-31", 100), ("02-24", "12-31", 100)])
    == "100 100 200"
}

test "a contract that ends with the old one doesn't renew it" {
  expect closings([("01-01", "03-05", 100), ("02-20", "03-05", 10)]) == "100 110 0"
}

test "a cheaper month in a run of monthly contracts is seen" {
  expect closings([("01-01", "01-31", 100), ("02-01", "02-28", 80), ("03-01", "03-31", 100)])
    == "100 80 100"
  expect closings([("01-01", "01-31", 100), ("02-01", "02-28", 0), ("03-01", "03-31", 100)])
    == "100 0 100"
}

test "two renewals whose dates cross move nothing" {
  expect closings([
    ("01-01", "02-20", 100),
    ("01-01", "03-01", 10),
    ("03-05", "12-31", 100),
    ("02-22", "12-31", 10),
  ]) == "110 110 110"
}

test "--grace limits both a gap and an overlap" with scenarios {
  rows = """
    subscription,Acme,A1,2026-01-01,2026-02-18,monthly,100,,,
    subscription,Acme,A2,2026-03-01,,monthly,100,,,
    subscription,Birch,B1,2026-01-01,2026-02-17,monthly,20,,,
    subscription,Birch,B2,2026-03-01,,monthly,20,,,
    subscription,Cedar,C1,2026-01-01,2026-03-09,monthly,3000,,,
    subscription,Cedar,C2,2026-02-28,,monthly,3000,,,
    subscription,Dune,D1,2026-01-01,2026-03-10,monthly,4,,,
    subscription,Dune,D2,2026-02-28,,monthly,4,,,
    """
  options = "--from 2026-02 --to 2026-03 --grace 10 --csv movements"
  with_tool(() => {
    expect run_on(rows, options, today: "2026-04-10") == table_of(:months, [
      "2026-02,3124.00,0.00,4.00,0.00,-20.00,0.00,3108.00,3,no",
      "2026-03,3108.00,0.00,0.00,-4.00,0.00,20.00,3124.00,4,yes",
    ])
  })
}

test "a longer grace period keeps a customer who renews late" with scenarios {
  with_tool(() => {
    expect run_command("small.csv --from 2026-02 --to 2026-04 --grace 59").stdout.starts_with("""
      Monthly recurring revenue

      Month     Opening   New  Expanded  Reduced  Lost  Returning   Closing  Customers
      2026-02  1,249.99  0.00      0.00   -16.66  0.00       0.00  1,233.33          2
      2026-03  1,233.33  0.00      0.00     0.00  0.00       0.00  1,233.33          2
      2026-04  1,233.33  0.00      0.00     0.00  0.00       0.00  1,233.33          2
      """)
    expect run_command("small.csv --grace -1").exit_code == 2
  })
}

test "a merge that names nothing is guessed from its dates" with scenarios {
  rows = """
    subscription,A,A1,2024-12-21,2025-12-20,monthly,60,,,
    subscription,A,B1,2024-12-21,2025-12-20,monthly,60,,,
    subscription,A,M,2026-01-05,,monthly,100,,,
    """
  with_tool(() => {
    expect run_on(rows, "--from 2026-01 --to 2026-01 --csv movements")
      == table_of(:months, ["2026-01,100.00,0.00,0.00,0.00,0.00,0.00,100.00,1,no"])
  })
}

// These dates fit two subscriptions that each renew a day late, and also one that renews early.
test "short contracts that interleave are separate subscriptions, unless they name each other" {
  lines = [
    "subscription,Acme,C0,2026-01-01,2026-01-11,monthly,10,",
    "subscription,Acme,C1,2026-01-07,2026-01-17,monthly,10,",
    "subscription,Acme,C2,2026-01-13,2026-01-23,monthly,10,",
    "subscription,Acme,C3,2026-01-19,2026-01-29,monthly,10,",
  ]
  expect revenue_on_days(lines, ["01-12", "01-18"], with_replaces) == "20.00 20.00"
  named = ["{lines[0]}", "{lines[1]}C0", "{lines[2]}C1", "{lines[3]}C2"]
  expect revenue_on_days(named, ["01-12", "01-18"], with_replaces) == "10.00 10.00"
}

// ---- Values that change during an overlap

test "the larger contract counts in an overlap, even if a value changes during it" {
  both = [
    "subscription,Acme,A1,2026-01-01,2026-03-05,monthly,100,",
    "subscription,Acme,A2,2026-02-20,,monthly,100,",
  ]
  days = ["02-19", "02-28", "03-06"]
  expect revenue_on_days(both + ["pause,,A1,2026-03-01,,,,"], days) == "100.00 100.00 100.00"
  expect revenue_on_days(both + ["pause,,A2,2026-02-20,2026-02-25,,,"], days)
    == "100.00 100.00 100.00"
  expect revenue_on_days(
    both + ["change,,A2,2026-02-20,,,0,", "change,,A2,2026-02-26,,,100,"],
    days,
  ) == "100.00 100.00 100.00"
  expect revenue_on_days(both + ["pause,,A2,2026-02-25,2026-03-05,,,"], days)
    == "100.00 100.00 100.00"
  expect revenue_on_days(
    both + ["change,,A1,2026-02-25,,,120,", "change,,A2,2026-02-25,,,120,"],
    days,
  ) == "100.00 120.00 120.00"
}

test "a renewal of two contracts stands in for no more than it's worth" {
  lines = [
    "subscription,Acme,A1,2026-01-01,2026-03-03,monthly,100,",
    "subscription,Acme,B1,2026-01-01,2026-03-05,monthly,100,",
    "subscription,Acme,B2,2026-02-20,,monthly,100,",
    "pause,,A1,2026-03-01,,,,",
  ]
  expect revenue_on_days(lines, ["01-31", "02-28", "03-31"]) == "200.00 200.00 100.00"
}

test "a change in March to one of two merged contracts doesn't move February" {
  lines = [
    "subscription,Acme,A1,2026-01-01,2026-03-05,monthly,60,",
    "subscription,Acme,B1,2026-01-01,2026-03-05,monthly,40,",
    "subscription,Acme,both,2026-02-20,,monthly,100,",
    "change,,A1,2026-03-01,,,80,",
  ]
  expect revenue_on_days(lines, ["01-31", "02-28", "03-31"]) == "100.00 100.00 100.00"
}

// README.md lists this among the limits of the guess.
test "a renewal takes over no contract that it had no room for on its first day" {
  lines = [
    "subscription,Acme,A1,2026-01-01,2026-03-05,monthly,60,",
    "subscription,Acme,B1,2026-01-01,2026-03-05,monthly,40,",
    "subscription,Acme,A2,2026-02-20,,monthly,60,",
    "change,,A2,2026-02-25,,,100,",
  ]
  expect revenue_on_days(lines, ["01-31", "02-28", "03-31"]) == "100.00 140.00 100.00"
}

// ---- Renewals that `replaces` names

test "a named renewal is paired before a closer one" {
  lines = [
    "subscription,Acme,A1,2026-01-01,2026-01-31,monthly,100,",
    "subscription,Acme,B1,2026-01-01,2026-02-25,monthly,100,",
    "subscription,Acme,A2,2026-03-01,,monthly,100,A1",
    "subscription,Acme,B2,2026-03-25,,monthly,100,B1",
  ]
  expect revenue_on_days(lines, ["02-28", "03-10", "03-31"], with_replaces)
    == "200.00 200.00 200.00"
}

test "a named downgrade is a reduction, whatever else starts near it" {
  downgrade = [
    "subscription,Acme,A1,2026-01-01,,monthly,100,",
    "subscription,Acme,A2,2026-03-15,,monthly,60,A1",
  ]
  days = ["02-28", "03-31", "04-30"]
  expect revenue_on_days(
    downgrade + ["subscription,Acme,extra,2026-04-10,,monthly,40,"],
    days,
    with_replaces,
  ) == "100.00 60.00 100.00"
  expect revenue_on_days(
    downgrade + ["subscription,Acme,extra,2026-02-20,,monthly,40,"],
    days,
    with_replaces,
  ) == "140.00 100.00 100.00"

  upgrade = [
    "subscription,Acme,B1,2026-01-01,,monthly,100,",
    "subscription,Acme,B2,2026-04-10,,monthly,140,B1",
  ]
  expect revenue_on_days(downgrade[..] + upgrade, days, with_replaces) == "200.00 160.00 200.00"
}

test "a contract is split among all that name it" {
  lines = [
    "subscription,Acme,A1,2026-01-01,,monthly,100,",
    "subscription,Acme,A2,2026-03-15,,monthly,60,A1",
    "subscription,Acme,A3,2026-04-10,,monthly,40,A1",
  ]
  expect revenue_on_days(lines, ["02-28", "03-31", "04-30"], with_replaces)
    == "100.00 100.00 100.00"
}

// README.md gives this limit.
test "a part of a split that's raised by a change took over only its first day's value" {
  lines = [
    "subscription,Acme,A1,2026-01-01,,monthly,100,",
    "subscription,Acme,A2,2026-03-15,,monthly,0,A1",
    "change,,A2,2026-03-22,,,60,",
    "subscription,Acme,A3,2026-04-10,,monthly,100,A1",
  ]
  expect revenue_on_days(lines, ["02-28", "03-31", "04-30"], with_replaces)
    == "100.00 160.00 160.00"
}

test "a part of a split that's raised by a change shows as an early expansion" with scenarios {
  rows = """
    subscription,Acme,A1,2026-01-01,,monthly,100,,,
    subscription,Acme,A2,2026-03-15,,monthly,0,,,A1
    change,,A2,2026-03-22,,,60,,,
    subscription,Acme,A3,2026-04-10,,monthly,100,,,A1
    """
  with_tool(() => {
    expect run_on(rows) == table_of(:customers, [
      "Acme,2026-01,new,0.00,100.00,100.00",
      "Acme,2026-03,expanded,100.00,60.00,160.00",
    ])
  })
}

test "naming a renewal doesn't lengthen the grace period" {
  lines = [
    "subscription,Acme,A1,2026-01-01,2026-01-31,monthly,100,",
    "subscription,Acme,A2,2026-03-04,,monthly,100,A1",
  ]
  expect revenue_on_days(lines, ["02-28"], with_replaces) == "0.00"
}

// README.md lists these limits of the guess. A2 is given without its link to A1, and then with it.
test "`replaces` settles a renewal that dates alone leave in doubt" {
  (others, renewal, guessed, named) = each(
    (
      ["A1,2026-01-01,2026-03-20,1,100,", "extra,2026-03-25,2026-04-03,1,10,"],
      "A2,2026-04-10,,1,100,",
      "100.00 10.00 100.00",
      "100.00 110.00 100.00",
    ),
    (
      ["A1,2026-01-01,2026-03-25,1,100,", "A3,2026-04-05,,1,100,"],
      "A2,2026-03-26,2026-04-25,1,80,",
      "100.00 100.00 100.00",
      "100.00 80.00 100.00",
    ),
    (
      ["A1,2026-01-01,2026-03-20,1,100,", "A3,2026-03-10,,1,100,A2"],
      "A2,2026-02-25,,1,100,",
      "200.00 100.00 100.00",
      "100.00 100.00 100.00",
    ),
  )
  lines = others.map(row => "subscription,Acme,{row}")
  days = ["02-28", "03-31", "04-30"]
  expect revenue_on_days(lines + ["subscription,Acme,{renewal}"], days, with_replaces) == guessed
  expect revenue_on_days(lines + ["subscription,Acme,{renewal}A1"], days, with_replaces) == named
}

test "a merge that's written as README.md says moves nothing" with scenarios {
  rows = """
    subscription,A,A1,2025-01-01,,monthly,100,,,
    subscription,A,B1,2025-03-01,,monthly,50,,,
    subscription,A,C1,2025-05-01,,monthly,25,,,
    subscription,A,M,2026-01-01,,monthly,175,,,A1
    cancel,,B1,,2025-12-31,,,,,
    cancel,,C1,2025-12-31,2025-12-31,,,,,
    """
  with_tool(() => {
    expect run_on(rows, "--from 2025-12 --to 2026-01 --csv movements") == table_of(:months, [
      "2025-12,175.00,0.00,0.00,0.00,0.00,0.00,175.00,1,no",
      "2026-01,175.00,0.00,0.00,0.00,0.00,0.00,175.00,1,no",
    ])
  })
}

// ---- Drawn contracts

// This is what README.md promises of a renewal, and has none of the steps that pair contracts.
test "the smaller of two contracts counts in a gap, and the larger in an overlap" (
  sketches: [Sketch; 2],
  lateness: Lateness,
  is_named: Bool,
  grace: GraceDays,
) {
  first = sketches[0].deal(0, :ann, start_day)
  latest_end = start_day + 1300  // Every drawn contract that ends has done so by then.
  start = max(min(last_paid_day(first), latest_end) + 1 + lateness, first.start + 1)
  second = Deal { ..sketches[1].deal(1, :ann, start), replaces: if is_named { 0 } else { none } }
  [earlier, later] = served([first, second]) else return
  account = account_of([first, second], grace)
  is_renewal = earlier.last < later.last and (start - earlier.last - 1).abs() <= grace
  for day in start - 75..start + 75 {
    expected = if is_renewal and earlier.last < day < start {
      min(earlier.worth(earlier.last), later.worth(start))
    } else if is_renewal {
      max(earlier.worth(day), later.worth(day))
    } else {
      earlier.worth(day) + later.worth(day)
    }

    expect account.revenue_on(day).units == expected
  }
}

type Prices = [Cents; 4]

// Returns a contract of 40 days, with a new price for every ten.
fn changing(id: Int, start: Int, prices: Prices) -> Deal {
  Deal {
    id,
    customer: :ann,
    start,
    end: start + 39,
    billing: :every_few_months(1),
    price: 0,
    seats: 1,
    discount: none,
    events: List.filled_by(prices.size, i => (start + 10 * i, Event.price(prices[i]))),
  }
}

test "the larger side counts in the overlap of a merge or a split" (
  whole_prices: Prices,
  part_prices: [Prices; 3],
  is_merge: Bool,
) {
  halfway = start_day + 20
  (whole_start, parts_start) = if is_merge { (halfway, start_day) } else { (start_day, halfway) }
  whole = Deal { ..changing(3, whole_start, whole_prices), seats: 3 }
  parts = List.filled_by(3, id => changing(id, parts_start, part_prices[id]))

  // If two parts could use the whole up, the third might be no part of it, as tested above.
  shares = part_prices.map(prices => prices[if is_merge { 3 } else { 0 }]).sorted()
  if 3 * whole_prices[if is_merge { 0 } else { 3 }] <= shares[1] + shares[2] { return }

  account = account_of(parts + [whole], 30)
  for day in start_day..start_day + 60 {
    one = served([whole])[0].worth(day)
    several = served(parts).sum(part => part.worth(day))
    expect account.revenue_on(day).units == max(one, several)
  }
}

// These limits hold whichever contract renews which.
test "renewals neither make up revenue nor hide it" (company: Company) {
  own = company.deals().map(deal => Deal { ..deal, customer: :ann })
  all = served(own)
  if all.is_empty() { return }
  account = account_of(own, company.grace)
  for day in company.first_day()..company.first_day() + 400 {
    billed = all.sum(deal => deal.worth(day))
    ended = all.filter(deal => 0 < day - deal.last <= company.grace)
    awaited = all.filter(deal => 0 < deal.start - day <= company.grace)
    ending = all.filter(deal => 0 <= deal.last - day < company.grace)
    started = all.filter(deal => 0 <= day - deal.start < company.grace)
    bridged =
      min(ended.sum(deal => deal.worth(deal.last)), awaited.sum(deal => deal.worth(deal.start)))
    doubled = min(ending.sum(deal => deal.worth(day)), started.sum(deal => deal.worth(day)))
    expect billed - doubled <= account.revenue_on(day).units <= billed + bridged
  }
}

// However their dates cross, subscriptions that name their renewals leave nothing to guess.
test "subscriptions with named renewals count for the same together as apart" (
  subscriptions: [(Sketch, Offset, Sketch, Lateness); 3],
  grace: GraceDays,
) {
  var all = List<Deal>(), apart = List<Account>()
  for i, (first, days, second, lateness) in subscriptions {
    // All the old contracts start on one day, and no renewal ends, so neither renews its own kind.
    end = start_day + 100 + days / 3
    earlier = Deal { ..first.deal(2 * i, :ann, start_day), end, events: [] }
    start = end + 1 + lateness % (grace + 1)
    later = Deal {
      ..second.deal(2 * i + 1, :ann, start),
      end: none,
      events: [],
      replaces: earlier.id,
    }

    apart.push(account_of([earlier, later], grace))
    all += [earlier, later]
  }

  together = account_of(all, grace)
  for day in start_day..start_day + 230 {
    expect together.revenue_on(day) == apart.sum(account => account.revenue_on(day))
  }
}

type Percentage = Int where 0 <= it <= 100

// Each term is a contract's extra days, and how late its renewal is within the grace period, where
// half way is on time.
test "renewals at the same price move nothing" (
  company: Company,
  terms: [(Offset, Percentage); 6],
  price: Cents,
  is_named: Bool,
) with scenarios {
  // Below three grace periods, a contract can end closer to the renewal of its renewal than to its
  // own. Only `replaces` can then tell one run of contracts from two, as tested above.
  grace = company.grace
  shortest = if is_named { grace } else { 3 * grace }
  var lines = List<Line>(), start = company.first_day()
  for id, (days, lateness) in terms {
    last = start + shortest + days
    lines.push(Line {
      kind: "subscription",
      customer: "ann",
      contract: "{id}",
      start: "{date(start)}",
      end: if id == terms.size - 1 { "" } else { "{date(last)}" },
      period: "monthly",
      price: amount(price + 1),
      replaces: if is_named and id > 0 { "{id - 1}" } else { "" },
    })

    start = last + 1 - grace + grace * lateness / 50
  }

  every_month = Company { ..company, months_hidden: 0, months_shown: 30 }
  with_tool(() => {
    expect rows_of(printed(every_month, "--csv customers", lines)).map(row => row[2]) == ["new"]
  })
}
