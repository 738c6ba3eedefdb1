// A discount or a pause that covers no month's last day changes no figure, though other rows can.
import server/scenarios
import ./command { printed, report_for, run_on, table_of, with_tool }
import ./deals { Company, Event, Off, Offset, date, file_lines }
import ./model { served }
import ./reading { revenue_on_days }
import ./samples { with_replaces }

test "a free first week in one part of a split doesn't make the old contract count" with scenarios {
  rows = """
    subscription,Acme,A1,2025-01-01,,monthly,100,,,
    subscription,Acme,A2,2026-03-15,,monthly,60,,,A1
    subscription,Acme,A3,2026-04-10,,monthly,100,,,A1
    discount,,A2,2026-03-15,2026-03-21,,,,100%,
    """
  with_tool(() => {
    expect run_on(rows) == table_of(:customers, [
      "Acme,2025-01,new,0.00,100.00,100.00", "Acme,2026-04,expanded,100.00,60.00,160.00",
    ])
  })
}

test "a few free days on either side of a gap don't empty it" with scenarios {
  rows = """
    subscription,Birch,B1,2024-12-21,2025-12-20,annual,120,10,,
    subscription,Birch,B2,2026-01-05,,annual,120,10,,B1
    discount,,B2,2026-01-05,2026-01-18,,,,100%,
    subscription,Cedar,C1,2025-01-01,2026-03-20,monthly,100,,,
    pause,,C1,2026-03-18,2026-03-20,,,,,
    subscription,Cedar,C2,2026-04-10,,monthly,100,,,C1
    """
  with_tool(() => {
    expect run_on(rows) == table_of(:customers, [
      "Birch,2024-12,new,0.00,100.00,100.00", "Cedar,2025-01,new,0.00,100.00,100.00",
    ])
  })
}

test "any other way to lower a renewal's first day lowers the gap before it" with scenarios {
  first = "subscription,Dune,D1,2025-01-01,2026-03-20,monthly,100,,,"
  (renewal, later) = each(
    (
      "subscription,Dune,D2,2026-04-10,,monthly,100,,,D1\ndiscount,,D2,2026-04-10,2026-04-30,,,,25%,",
      "Dune,2026-05,expanded,75.00,25.00,100.00",
    ),
    (
      "subscription,Dune,D2,2026-04-10,,monthly,75,,,D1\nchange,,D2,2026-04-11,,,100,,,",
      "Dune,2026-04,expanded,75.00,25.00,100.00",
    ),
    (
      "subscription,Dune,D2,2026-04-10,2026-04-12,monthly,100,,25%,D1",
      `"Dune","2026-04","lost","75.00","-75.00","0.00"`,
    ),
  )
  with_tool(() => {
    expect run_on("{first}\n{renewal}") == table_of(:customers, [
      "Dune,2025-01,new,0.00,100.00,100.00",
      `"Dune","2026-03","reduced","100.00","-25.00","75.00"`,
      later,
    ])
  })
}

test "a pause that covers a month's last day only after its contract's end lowers a gap" {
  lines = [
    "subscription,Acme,A1,2026-01-01,2026-03-20,monthly,100,",
    "subscription,Acme,A2,2026-04-10,,monthly,100,A1",
  ]
  expect revenue_on_days(lines + ["pause,,A1,2026-03-18,2026-03-30,,,"], ["03-31"], with_replaces)
    == "100.00"
  expect revenue_on_days(lines + ["pause,,A1,2026-03-18,2026-03-31,,,"], ["03-31"], with_replaces)
    == "0.00"
}

// The rows cover each contract's first and last days, which are the ones that pair it, unless
// that's a month's last day.
test "discounts and pauses that cover no month's last day change no figure" (
  company: Company,
  extras: [(Off?, Offset, Offset); 7],
) with scenarios {
  all = company.deals()
  var with_extras = copy all
  for deal in served(all) {
    (off, before, after) = extras[deal.deal.id]
    for day in [deal.start, deal.last] {
      month = date(day).year_month()
      first = max(day - before, month.first_day().day_number())
      last = min(day + after, month.last_day().day_number() - 1)
      if last < day { continue }
      event: Event = if off is some(size) {
        :discount(size, last - first)
      } else {
        :pause(last - first)
      }

      with_extras[deal.deal.id].events.push((first, event))
    }
  }

  lines = file_lines(with_extras)
  with_tool(() => {
    expect report_for(company, lines) == report_for(company, file_lines(all))
    expect printed(company, "--csv customers", lines) == printed(company, "--csv customers")
  })
}
