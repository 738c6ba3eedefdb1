// Chooses the months of a report, and lays out its tables.
import time { Date, YearMonth }
import unicode { Align }
import ./accounts { Account }
import ./calendar { Day }
import ./contracts { Money }
import ./ledger

// The months that are worked out. They go back to the first contract even if fewer are shown, since
// it takes a customer's whole past to tell new from returning.
pub data Timeline { months: List<YearMonth>, month_ends: List<Day>, first_shown: YearMonth }

pub fn Timeline.new(customers: [Account], from: YearMonth?, to: YearMonth) -> Timeline {
  var first = min(from else to, to)
  for account in customers {
    for holding in account.holdings {
      first = min(first, Date.from_day_number(holding.contract.term.first).year_month())
    }
  }

  months = first.through(to)
  month_ends = months.map(month => month.last_day().day_number())
  Timeline { months, month_ends, first_shown: from else first }
}

pub fn text(customers: [Account], timeline: Timeline) -> Text {
  "Monthly recurring revenue\n\n{movements_table(customers, timeline)}"
}

fn movements_table(customers: [Account], timeline: Timeline) -> Text {
  var rows: List<List<Text>> = [
    ["Month", "Opening", "New", "Expanded", "Reduced", "Lost", "Returning", "Closing", "Customers"],
  ]
  for i, month in ledger.tally(customers, timeline.month_ends) {
    if timeline.months[i] < timeline.first_shown { continue }
    amounts = [
      month.opening,
      month.new,
      month.expanded,
      month.reduced,
      month.lost,
      month.returning,
      month.closing,
    ]
    rows.push(
      ["{timeline.months[i]}"] + amounts.map(money) + [month.paying_customers.with_commas()]
    )
  }

  lay_out(rows)
}

fn money(amount: Money) -> Text { amount.text().with_commas() }

// The first row is the heading, and every column but the first holds numbers.
fn lay_out(rows: [List<Text>]) -> Text {
  alignments = List.filled_by(rows[0].size, i => if i == 0 { Align.left } else { Align.right })
  unicode.format_table(rows, alignments)
}
