// When a `cancel` row ends its contract, and when it's refused.
import random
import server/scenarios
import ./book { read_accounts }
import ./command { failure, run_on, table_of, with_tool }
import ./deals { Company, Line, Offset, Position, date, file, file_lines }
import ./reading { problem_in, revenue_on_days }
import ./samples { acme, signed_again, with_seats }

test "a cancellation ends the contract on its end date, or else with the billing period" {
  days = ["03-10", "03-11", "03-31", "04-01"]
  expect revenue_on_days([acme, "cancel,,A1,,2026-03-10,,,"], days) == "20.00 0.00 0.00 0.00"
  expect revenue_on_days([acme, "cancel,,A1,2026-01-05,2026-03-10,,,"], days)
    == "20.00 0.00 0.00 0.00"
  expect revenue_on_days([acme, "cancel,,A1,2026-03-10,,,,"], days) == "20.00 20.00 20.00 0.00"
}

test "a cancellation never makes a contract longer" {
  lines = [
    acme,
    "cancel,,A1,,2026-03-31,,,",
    "cancel,,A1,,2027-06-30,,,",
    "change,,A1,2026-05-01,,,,9",
  ]
  expect revenue_on_days(lines, ["03-31", "04-01", "05-01"]) == "20.00 0.00 0.00"
}

test "a contract that's canceled before it begins is left out" {
  cancellation = each("cancel,,A1,2025-12-31,,,,", "cancel,,A1,,2025-12-31,,,")
  expect read_accounts("{with_seats}{acme}\n{cancellation}", 30).is_empty()
}

test "a customer is lost when service stops, even during a pause" with scenarios {
  rows = """
    subscription,Acme,A1,2026-01-31,,monthly,100,,,
    cancel,,A1,2026-02-27,,,,,,
    subscription,Birch,B1,2026-01-31,,monthly,200,,,
    cancel,,B1,2026-02-28,,,,,,
    subscription,Cedar,C1,2026-01-15,,quarterly,900,,,
    cancel,,C1,2026-01-20,2026-05-31,,,,,
    subscription,Dune,D1,2026-01-01,,monthly,50,,,
    pause,,D1,2026-03-01,,,,,,
    cancel,,D1,,2026-04-30,,,,,
    """
  options = "--from 2026-02 --to 2026-06 --csv customers"
  with_tool(() => {
    expect run_on(rows, options) == table_of(:customers, [
      `"Acme","2026-02","lost","100.00","-100.00","0.00"`,
      `"Birch","2026-03","lost","200.00","-200.00","0.00"`,
      `"Cedar","2026-06","lost","300.00","-300.00","0.00"`,
      `"Dune","2026-03","reduced","50.00","-50.00","0.00"`,
      "Dune,2026-05,lost,0.00,0.00,0.00",
    ])
  })
}

test "a cancellation may end on its day of notice, or on any day if it has none" with scenarios {
  contract = "subscription,A,A1,2025-06-01,,monthly,100,,,"
  notice = each("2025-09-30", "")
  with_tool(() => {
    expect run_on("{contract}\ncancel,,A1,{notice},2025-09-30,,,,,").stdout.replace(`"`, "")
      == table_of(:customers, [
        "A,2025-06,new,0.00,100.00,100.00", "A,2025-10,lost,100.00,-100.00,0.00",
      ]).stdout
  })
}

test "a cancellation that ends before its notice is refused, even by a day" with scenarios {
  contract = "subscription,A,A1,2025-06-01,,monthly,100,,,"
  with_tool(() => {
    expect run_on("{contract}\ncancel,,A1,2026-03-10,2025-03-31,,,,,")
      == failure(1, "line 3: end is before start")
    expect run_on("cancel,,A1,2026-04-01,2026-03-31,,,,,\n{contract}")
      == failure(1, "line 2: end is before start")
  })
}

test "canceling last year's contract is refused, and the error names this year's" with scenarios {
  rows = """
    subscription,Acme,A1,2025-01-01,2025-12-31,monthly,100,,,
    subscription,Acme,A2,2026-01-01,,monthly,100,,,A1
    cancel,,A1,2026-03-10,2026-03-31,,,,,
    """
  with_tool(() => {
    expect run_on(rows) == failure(1, `line 4: contract "A1" has been replaced by "A2" by then`)
  })
}

test "notice after a contract's signed end is refused, even by a day" with scenarios {
  rows = """
    subscription,Acme,A1,2025-01-01,2025-12-31,monthly,100,,,
    cancel,,A1,2026-01-01,,,,,,
    subscription,Acme,A2,2026-01-01,,monthly,100,,,
    """
  with_tool(() => {
    expect run_on(rows) == failure(1, `line 3: contract "A1" has ended by then`)
  })
}

test "a cancellation is too late from the first day of a renewal that was signed again"
    with scenarios {
  with_tool(() => {
    expect run_on("{signed_again}\ncancel,,A1,,2026-02-01,,,,,")
      == failure(1, `line 6: contract "A1" has been replaced by "A3" by then`)
  })
}

test "a cancellation in time is accepted, and so is a change of a replaced contract"
    with scenarios {
  rows = """
    subscription,Acme,A1,2026-01-01,2026-03-31,monthly,100,,,
    cancel,,A1,2026-03-31,,,,,,
    subscription,Birch,B1,2026-01-01,2026-12-31,monthly,200,,,
    cancel,,B1,2026-02-28,2026-12-31,,,,,
    subscription,Birch,B2,2026-03-01,,monthly,150,,,B1
    change,,B1,2026-05-01,,,300,,,
    subscription,Cedar,C1,2026-01-01,2026-02-20,monthly,50,,,
    cancel,,C1,,2026-03-31,,,,,
    subscription,Dune,D1,2026-01-01,,monthly,70,,,
    subscription,Dune,D2,2026-03-01,,monthly,90,,,D1
    cancel,,D2,2026-02-10,,,,,,
    cancel,,D1,2026-04-10,,,,,,
    """
  with_tool(() => {
    expect run_on(rows) == table_of(:customers, [
      "Acme,2026-01,new,0.00,100.00,100.00",
      `"Acme","2026-04","lost","100.00","-100.00","0.00"`,
      "Birch,2026-01,new,0.00,200.00,200.00",
      `"Birch","2026-03","reduced","200.00","-50.00","150.00"`,
      "Cedar,2026-01,new,0.00,50.00,50.00",
      `"Cedar","2026-02","lost","50.00","-50.00","0.00"`,
      "Dune,2026-01,new,0.00,70.00,70.00",
      `"Dune","2026-05","lost","70.00","-70.00","0.00"`,
    ])
  })
}

// Each contract is canceled in all three ways, around its end and around every contract's start.
test "a cancellation is refused just when it's too late, and the error names the replacement" (
  company: Company,
  called_off: [Position; 2],
  days: Offset,
  seed: u64,
) {
  var rng = random.new(seed)
  all = company.deals().map(deal => if called_off.has(deal.id) { deal.called_off() } else { deal })
  var lines = file_lines(all)
  rng.shuffle(edit lines)
  at = rng.below(lines.size + 1)
  for deal in all {
    edges = [(deal.end else deal.start) + 1] + all[deal.id..].map(other => other.start)
    for day in edges.flat_map(edge => [edge - 1, edge]) + [edges[0] + days] {
      (written, later) = ("{date(day)}", "{date(day + days)}")
      for (start, end) in [(written[..], ""), ("", written[..]), (written[..], later[..])] {
        row = Line { kind: "cancel", contract: "{deal.id}", start, end }
        found = problem_in(file(lines[..at] + [row] + lines[at..]))
        if not deal.is_too_late_to_cancel(day, start != "", all) {
          expect found is none
          continue
        }

        expect found?.line == at + 2
        named = all
          .filter(other => other.id != deal.id)
          .filter(other => (found?.message else "").contains("\"{other.id}\""))
        first_start = deal.replacements_by(day, all).map(other => other.start).min()
        expect named.all(other => deal.replacements_by(day, all).has(other))
        expect named.first()?.start == first_start
      }
    }
  }
}
