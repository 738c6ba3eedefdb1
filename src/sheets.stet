// Writes one of the report's tables in full, as CSV for a spreadsheet.
import csv
import ./accounts { Account }
import ./ledger
import ./movements { Movement }
import ./numbers
import ./periods { Period }
import ./rates { Window }
import ./retention
import ./rounding { Rounding }
import ./timeline { Timeline }

pub type Sheet = movements | customers | retention | rates

// The customers and the retention are checked against invoices, so they're never rounded.
pub fn text(
  sheet: Sheet,
  customers: [Account],
  timeline: Timeline,
  window: Window,
  round: Rounding?,
) -> Text {
  // Only customers' names are outside text, which a spreadsheet mustn't run as a formula. The
  // writer that sees to that also quotes every cell of a row that has a negative amount.
  var out = match sheet {
    :customers => csv.Writer.for_people(',', line_ending: :lf)
    :movements | :retention | :rates => csv.Writer.for_programs(',', line_ending: :lf)
  }

  match sheet {
    :movements => write_movements(edit out, customers, timeline, round)
    :customers => write_customers(edit out, customers, timeline)
    :retention => write_retention(edit out, customers, timeline)
    :rates => write_rates(edit out, customers, timeline, window, round)
  }

  out.take_text()
}

fn write_movements(
  edit out: csv.Writer,
  customers: [Account],
  timeline: Timeline,
  round: Rounding?,
) {
  var heading: List<Text> = [if timeline.is_monthly() { "month" } else { "period" }, "opening"]
  for movement in Movement.all { heading.push(movement.name) }
  heading += ["closing", "customers", "provisional"]
  out.write_row(heading)
  for i, summary in ledger.summarize(customers, timeline) {
    period = timeline.periods[i]
    var row: List<Text> = [timeline.label(period)]
    row += rounding.row(summary.amounts(), round)
    row.push("{summary.paying_customers}")
    row.push(provisional_cell(timeline, period))
    out.write_row(row)
  }
}

fn write_rates(
  edit out: csv.Writer,
  customers: [Account],
  timeline: Timeline,
  window: Window,
  round: Rounding?,
) {
  out.write_row([
    "month", "base", "expanded", "reduced", "lost", "others", "closing", "base_customers",
    "lost_customers", "net", "gross", "churn", "customer_churn", "provisional",
  ])
  comparisons = rates.compare(customers, timeline.month_ends, window)
  for period in timeline.periods {
    month = comparisons[period.last]
    var row: List<Text> = ["{timeline.months[period.last]}"]
    row += rounding.row(month.amounts(), round)
    row += ["{month.base_customers}", "{month.lost_customers}"]
    if month.rates() is some(found) {
      row += [found.net, found.gross, found.churn, found.customer_churn].map(
        rate => numbers.with_places(rate, 1)
      )
    } else {
      row += ["", "", "", ""]
    }

    row.push(provisional_cell(timeline, period))
    out.write_row(row)
  }
}

fn provisional_cell(timeline: Timeline, period: Period) -> Str {
  if timeline.is_provisional(timeline.months[period.last]) { "yes" } else { "no" }
}

// Each customer's rows are together, so that they read as that customer's history.
fn write_customers(edit out: csv.Writer, customers: [Account], timeline: Timeline) {
  out.write_row(["customer", "month", "movement", "opening", "change", "closing"])
  for account in customers {
    history = movements.history(account, timeline.month_ends)
    for at in history.first..history.end() {
      month = timeline.months[at]
      step = history.at(at)
      if timeline.shows(month) and step.movement is some(movement) {
        out.write_row([
          account.name,
          "{month}",
          movement.name,
          "{step.opening}",
          "{step.change()}",
          "{step.closing}",
        ])
      }
    }
  }
}

fn write_retention(edit out: csv.Writer, customers: [Account], timeline: Timeline) {
  out.write_row(["group", "month", "months_since", "revenue", "customers"])
  for cohort in retention.cohorts(customers, timeline.month_ends) {
    for month in cohort.first..cohort.end() {
      remaining = cohort.at(month)
      out.write_row([
        "{timeline.months[cohort.first]}",
        "{timeline.months[month]}",
        "{cohort.age_in(month)}",
        "{remaining.revenue}",
        "{remaining.paying_customers}",
      ])
    }
  }
}
