// Which months a report has, and which of them are provisional.
import server/scenarios { run_command }
import ./command { printed, rows_of, with_tool }
import ./deals { Company, Deal, GraceDays, Lateness, Offset, Position, Sketch, date, file_lines }
import ./model { Layout }
import ./samples { small }

test "the report runs from the first contract to last month" with scenarios {
  with_tool(() => {
    expect run_command("small.csv --today 2026-05-31").stdout.starts_with("""
      Monthly recurring revenue

      Month     Opening       New  Expanded  Reduced    Lost  Returning   Closing  Customers
      2026-01      0.00  1,249.99      0.00     0.00    0.00       0.00  1,249.99          2
      2026-02  1,249.99      0.00      0.00     0.00  -49.99       0.00  1,200.00          1
      2026-03  1,200.00      0.00      0.00     0.00    0.00       0.00  1,200.00          1
      2026-04  1,200.00      0.00      0.00     0.00    0.00      33.33  1,233.33          2
      """)
  })
}

test "a report that starts late still knows who is returning" with scenarios {
  with_tool(() => {
    expect run_command("- --from 2026-04 --to 2026-04", input: small).stdout.starts_with("""
      Monthly recurring revenue

      Month     Opening   New  Expanded  Reduced  Lost  Returning   Closing  Customers
      2026-04  1,200.00  0.00      0.00     0.00  0.00      33.33  1,233.33          2
      """)
  })
}

test "a month with no contracts yet is a row of zeros" with scenarios {
  with_tool(() => {
    result = run_command("- --to 2025-12", input: each("kind\n", small))
    expect result.stdout.contains(
      "\n2025-12     0.00  0.00      0.00     0.00  0.00       0.00     0.00          0\n"
    )
  })
}

test "a month is provisional for as long as a renewal could change it" with scenarios {
  note = "\nProvisional from 2026-03: the 30-day grace period for renewals hasn't run out.\n"
  with_tool(() => {
    expect run_command("small.csv --to 2026-04 --today 2026-04-30").stdout.contains(note)
    expect not run_command("small.csv --to 2026-03 --today 2026-05-01").stdout
      .contains("Provisional")
  })
}

const plain = Sketch {
  length: :open,
  billing: :every_few_months(1),
  price: 100,
  seats: 1,
  discount: none,
  events: [],
}

test "a past month is provisional just when a renewal that starts today would save it" (
  company: Company,
  lateness: Lateness,
) with scenarios {
  month_end = company.from().last_day().day_number()
  today = month_end + max(company.grace + lateness / 8, 1)
  ended = Deal { ..plain.deal(0, :ann, month_end - 99), end: month_end - 1 }
  renewal = plain.deal(1, :ann, today)
  options = "--today {date(today)} --csv movements"
  with_tool(() => {
    before = rows_of(printed(company, options, file_lines([ended])))[0]
    after = rows_of(printed(company, options, file_lines([ended, renewal])))[0]
    expect before[9] == if after == before { "no" } else { "yes" }
  })
}

test "the report names the first month that the export marks as provisional" (
  company: Company,
  days: Offset,
) with scenarios {
  today = company.first_day() + 5 * days
  with_tool(() => {
    rows = rows_of(printed(company, "--today {date(today)} --csv movements"))
    marked = company.from()
      .through(company.to())
      .filter(month => today <= month.last_day().day_number() + company.grace)
    expect rows.filter(row => row[9] == "yes").map(row => row[0]) == marked.map(month => "{month}")
    notes = printed(company, "--today {date(today)}")
      .lines()
      .filter(line => line.starts_with("Provisional"))
    expect notes.map(note => copy note.cut(':').0)
      == marked.first_items(1).map(month => "Provisional from {month}")
  })
}

test "a row is provisional by its last month, and the report names the first that rows cover" (
  company: Company,
  layout: Layout,
  days: Offset,
) with scenarios {
  today = company.first_day() + 5 * (days - 30)
  rows = layout.rows(company)
  marked = rows
    .flat_map(months => months)
    .filter(month => today <= month.last_day().day_number() + company.grace)
  options = "{layout.options()} --today {date(today)}"
  with_tool(() => {
    movements = rows_of(printed(company, "{options} --csv movements"))
    rates = rows_of(printed(company, "{options} --csv rates"))
    marks = rows.map(months => if marked.has(months[months.size - 1]) { "yes" } else { "no" })
    expect movements.map(row => row[9][..]) == marks
    expect rates.map(row => row[13][..]) == marks
    notes = printed(company, options).lines().filter(line => line.starts_with("Provisional"))
    expect notes.map(note => copy note.cut(':').0)
      == marked.first_items(1).map(month => "Provisional from {month}")
  })
}

test "a new contract with no rival changes only provisional months" (
  company: Company,
  near: Position,
  lateness: Lateness,
  sketch: Sketch,
  wait: GraceDays,
) with scenarios {
  all = company.deals()
  today = (all[near].end else all[near].start) + lateness

  // These started too long ago to renew anything that the new contract could. See the next test.
  deals = all.filter(deal => deal.start < today - 2 * company.grace)
  added = sketch.deal(7, all[near].customer, today + wait / 10)
  options = "--today {date(today)} --csv movements"
  with_tool(() => {
    before = rows_of(printed(company, options, file_lines(deals)))
    after = rows_of(printed(company, options, file_lines(deals + [added])))
    expect after.filter(row => row[9] == "no") == before.filter(row => row[9] == "no")
  })
}

// The add-on passes for an early renewal until the real one comes.
test "a renewal that displaces a guessed one can change an earlier month" with scenarios {
  known = """
    kind,customer,contract,start,end,period,price
    subscription,Acme,A1,2026-01-01,2026-03-25,monthly,100
    subscription,Acme,extra,2026-02-26,,monthly,10
    """
  renewed = "{known}\nsubscription,Acme,A2,2026-04-10,,monthly,100"
  options = "- --from 2026-02 --to 2026-02 --today 2026-04-10 --csv movements"
  with_tool(() => {
    expect run_command(options, input: known).stdout.ends_with(",100.00,1,no\n")
    expect run_command(options, input: renewed).stdout.ends_with(",110.00,1,no\n")
  })
}
