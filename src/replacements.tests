// Which contract `replaces` ends, and when it's refused. What the two then count for in a gap is in
// renewals.tests.
import random
import server/scenarios
import ./command { failure, report_for, run_on, table_of, with_tool }
import ./deals { Company, Deal, GraceDays, Position, Sketch, file_lines, start_day }
import ./model { served }
import ./reading { account_of, refusal, revenue_on_days }
import ./samples { signed_again, with_replaces }

test "a contract ends when the one that replaces it starts, unless that never does" {
  first = "subscription,Acme,A1,2026-01-01,,monthly,100,"
  upgrade = "subscription,Acme,A2,2026-03-15,,monthly,150,A1"
  expect revenue_on_days([upgrade, first], ["03-14", "03-15"], with_replaces) == "100.00 150.00"
  expect revenue_on_days([upgrade, first, "cancel,,A2,2026-03-01,,,,"], ["03-15"], with_replaces)
    == "100.00"
}

test "only an earlier contract of the same customer can be replaced" {
  (row, message) = each(
    ("subscription,Acme,A2,2026-02-01,,monthly,1,A0", `"A0" has no subscription row`),
    ("subscription,Zeta,A2,2026-02-01,,monthly,1,A1", `"A1" belongs to "Acme"`),
    (
      "subscription,Acme,A2,2026-02-01,,monthly,1,A2",
      `"A2" has to start before the one that replaces it`,
    ),
  )
  expect refusal(["subscription,Acme,A1,2026-01-01,,monthly,1,", row], with_replaces)
    == "3: contract {message}"
}

test "a renewal that was signed again counts once" with scenarios {
  with_tool(() => {
    expect run_on(signed_again) == table_of(:customers, [
      "A,2025-01,new,0.00,100.00,100.00", "A,2026-02,expanded,100.00,10.00,110.00",
    ])
  })
}

test "a renewal that was signed three times is still paired before an add-on" with scenarios {
  rows = """
    subscription,A,A4,2026-01-10,,annual,1200,,,A3
    cancel,,A3,,2025-12-27,,,,,
    subscription,A,A3,2025-12-28,,annual,1320,,,A2
    cancel,,A2,2025-12-01,2025-12-01,,,,,
    subscription,A,A2,2025-12-21,,annual,1440,,,A1
    subscription,A,X,2025-12-22,,monthly,40,,,
    subscription,A,A1,2024-12-21,2025-12-20,annual,1200,,,
    """
  with_tool(() => {
    expect run_on(rows) == table_of(:customers, [
      "A,2024-12,new,0.00,100.00,100.00", "A,2025-12,expanded,100.00,40.00,140.00",
    ])
  })
}

test "a contract that never began ends nothing, and passes on only what it named" with scenarios {
  rows = """
    subscription,A,A1,2025-01-01,,monthly,100,,,
    subscription,A,A2,2026-01-01,,monthly,30,,,
    cancel,,A2,2025-12-10,,,,,,
    subscription,A,A3,2026-02-01,,monthly,25,,,A2
    subscription,B,B1,2025-03-01,,monthly,70,,,
    subscription,B,B2,2026-03-01,,monthly,90,,,B1
    cancel,,B2,2026-02-10,,,,,,
    """
  with_tool(() => {
    expect run_on(rows) == table_of(:customers, [
      "A,2025-01,new,0.00,100.00,100.00",
      "A,2026-02,expanded,100.00,25.00,125.00",
      "B,2025-03,new,0.00,70.00,70.00",
    ])
  })
}

test "a bad `replaces` is refused even in or of a contract that never began" with scenarios {
  too_late = "has to start before the one that replaces it"
  (good, bad, message) = each(
    ("120,,,A1", "120,,,A2", "line 3: contract \"A2\" {too_late}"),
    ("120,,,A1", "120,,,A3", "line 3: contract \"A3\" {too_late}"),
    ("120,,,A1", "120,,,A0", `line 3: contract "A0" has no subscription row`),
    ("A,A2,", "B,A2,", `line 3: contract "A1" belongs to "A"`),
    ("A3,2026-02-01", "A3,2026-01-01", "line 5: contract \"A2\" {too_late}"),
  )
  with_tool(() => {
    expect run_on(signed_again.replace(good, bad)) == failure(1, message)
  })
}

test "naming a contract that never began is the same as naming what it was to replace" (
  company: Company,
  choices: [(Position, Bool); 7],
  seed: u64,
) with scenarios {
  // Most of the contracts name one of the last few, and about half never begin.
  var all = List<Deal>()
  for deal in company.deals().sorted_by(deal => deal.start) {
    (back, is_called_off) = choices[deal.id]
    earlier = all.filter(other => other.start < deal.start).reversed()
    linked = Deal { ..deal, customer: :ann, replaces: earlier.get(back / 3)?.id }
    all.push(if is_called_off { linked.called_off() } else { linked })
  }

  var rng = random.new(seed)
  rng.shuffle(edit all)
  with_tool(() => {
    expected = report_for(company, file_lines(all))
    for skipped in all.filter(deal => not deal.began()) {
      direct = all.map(deal => {
        if deal.replaces == skipped.id { Deal { ..deal, replaces: skipped.replaces } } else { deal }
      })

      expect report_for(company, file_lines(direct)) == expected
    }
  })
}

// Each contract names the one before, whether or not that one began.
test "of contracts that replace one another, only one counts on any day" (
  run: [(Sketch, GraceDays, Bool); 6],
  grace: GraceDays,
  seed: u64,
) {
  var all = List<Deal>(), start = start_day
  for id, (sketch, wait, is_called_off) in run {
    start += 1 + wait
    deal = Deal { ..sketch.deal(id, :ann, start), replaces: all.last()?.id }
    all.push(if is_called_off { deal.called_off() } else { deal })
  }

  // Each is taken by itself, so that the model's reading of `replaces` plays no part.
  alone = all.flat_map(deal => served([deal]))
  if alone.is_empty() { return }
  var rng = random.new(seed)
  rng.shuffle(edit all)
  account = account_of(all, grace)
  for day in start_day..start + 75 {
    latest = alone.last_where(deal => deal.start <= day) else continue
    counted = account.revenue_on(day).units
    if day <= latest.last {
      expect counted == latest.worth(day)
    } else {
      expect counted <= latest.worth(latest.last)
    }
  }
}
