// Lays out the report for people to read.
import unicode { Align }
import ./accounts { Account }
import ./contracts { Money }
import ./ledger
import ./numbers
import ./rates { Window }
import ./retention { Cohort, Remaining }
import ./rounding { Rounding }
import ./timeline { Timeline }

pub fn text(customers: [Account], timeline: Timeline, window: Window, round: Rounding?) -> Text {
  title = "Monthly recurring revenue{if round == :thousands { ", in thousands" } else { "" }}\n"
  var sections: List<Text> = [title, movements_table(customers, timeline, round)]
  covered = timeline.months[timeline.periods[0].first..]
  if covered.first_where(month => timeline.is_provisional(month)) is some(month) {
    grace = timeline.grace
    sections.push(
      "Provisional from {month}: the {grace}-day grace period for renewals hasn't run out.\n"
    )
  }

  if rates_table(customers, timeline, window, round) is some(laid_out) {
    sections.push("{window}-month retention and churn\n")
    sections.push(laid_out)
  }

  cohorts = retention.cohorts(customers, timeline.month_ends)
  if not cohorts.is_empty() {
    sections.push("Revenue retained, by first month and months since\n")
    sections.push(retention_table(cohorts, timeline, :revenue, round))
    sections.push("Paying customers retained, by first month and months since\n")
    sections.push(retention_table(cohorts, timeline, :customers, round))
  }

  sections.join("\n")
}

fn movements_table(customers: [Account], timeline: Timeline, round: Rounding?) -> Text {
  span = if timeline.is_monthly() { "Month" } else { "Period" }
  var rows: List<List<Text>> = [
    [span, "Opening", "New", "Expanded", "Reduced", "Lost", "Returning", "Closing", "Customers"],
  ]
  for i, summary in ledger.summarize(customers, timeline) {
    label = timeline.label(timeline.periods[i])
    amounts = rounding.row(summary.amounts(), round).map(amount => amount.with_commas())
    rows.push([label] + amounts + [summary.paying_customers.with_commas()])
  }

  lay_out(rows)
}

// Leaves out the rows that have no base, and returns none if that's all of them.
fn rates_table(
  customers: [Account],
  timeline: Timeline,
  window: Window,
  round: Rounding?,
) -> Text? {
  var rows: List<List<Text>> = [
    ["Month", "Base", "Net", "Gross", "Churn", "Customers", "Customer churn"],
  ]
  comparisons = rates.compare(customers, timeline.month_ends, window)
  for period in timeline.periods {
    month = comparisons[period.last]
    found = month.rates() else continue
    rows.push([
      "{timeline.months[period.last]}",
      money(month.base, round),
      percentage(found.net),
      percentage(found.gross),
      percentage(found.churn),
      month.base_customers.with_commas(),
      percentage(found.customer_churn),
    ])
  }

  if rows.size == 1 { none } else { lay_out(rows) }
}

table Measure | heading: Str {
  revenue     | "Revenue"
  customers   | "Customers"
}

fn Measure.amount(self, remaining: Remaining) -> Int {
  match self {
    :revenue => remaining.revenue.units
    :customers => remaining.paying_customers
  }
}

fn Measure.describe(self, remaining: Remaining, round: Rounding?) -> Text {
  match self {
    :revenue => money(remaining.revenue, round)
    :customers => remaining.paying_customers.with_commas()
  }
}

// To fit on a page, this shows each month of the first year, each anniversary, and the last month.
fn retention_table(
  cohorts: [Cohort],
  timeline: Timeline,
  measure: Measure,
  round: Rounding?,
) -> Text {
  last = timeline.months.size - 1
  var ages = List<Int>()
  for age in 1..cohorts[0].values.size {
    if age <= 12 or age % 12 == 0 { ages.push(age) }
  }

  var heading: List<Text> = ["Group", measure.heading]
  heading += ages.map(age => "+{age}")
  heading.push("{timeline.months[last]}")
  var rows: List<List<Text>> = [heading]
  for cohort in cohorts {
    var row: List<Text> = [
      "{timeline.months[cohort.first]}",
      measure.describe(cohort.values[0], round),
    ]
    row += ages.map(age => retained(cohort, age, measure))
    row.push(retained(cohort, cohort.age_in(last), measure))
    rows.push(row)
  }

  lay_out(rows)
}

// The cell is blank for a month after the report's last.
fn retained(cohort: Cohort, age: Int, measure: Measure) -> Text {
  remaining = cohort.values.get(age) else return ""
  "{numbers.parts_per(100, measure.amount(remaining), measure.amount(cohort.values[0]))}%"
}

fn money(amount: Money, round: Rounding?) -> Text {
  rounding.cell(amount.units, round).with_commas()
}

fn percentage(tenths: i128) -> Text { "{numbers.with_places(tenths, 1)}%" }

// The first row is the heading, and every column but the first holds numbers.
fn lay_out(rows: [List<Text>]) -> Text {
  alignments = List.filled_by(rows[0].size, i => if i == 0 { Align.left } else { Align.right })
  unicode.format_table(rows, alignments)
}
