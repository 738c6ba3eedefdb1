import ./contracts { Contract }
import ./samples { day, monthly, span }

// Describes the customer's months from January to May 2026.
fn story(take contracts: List<Contract>) -> Text {
  month_ends = ["01-31", "02-28", "03-31", "04-30", "05-31"].map(end => day("2026-{end}"))
  History { first, values: steps } = history(Account("Acme", contracts, 30), month_ends)
  moves = steps.map(step => if step.movement is some(movement) {
    "{movement.name} {step.change()}"
  } else {
    "-"
  })

  (List.filled_by(first, _ => "-") + moves).join(", ")
}

test "a customer is new, lost and then returning" {
  expect story([monthly("2026-01-10", "2026-02-28", 100), monthly("2026-05-01", "2026-12-31", 70)])
    == "new 100.00, -, lost -100.00, -, returning 70.00"
}

test "a second contract expands a customer, and its end reduces them" {
  expect story([monthly("2026-01-01", "2026-12-31", 100), monthly("2026-02-01", "2026-03-31", 30)])
    == "new 100.00, expanded 30.00, -, reduced -30.00, -"
}

test "a free trial isn't new until it's paid for" {
  expect story([monthly("2026-01-01", "2026-01-31", 0), monthly("2026-04-01", "2026-12-31", 30)])
    == "-, -, -, new 30.00, -"
}

test "a customer on a free plan is only lost when that ends" {
  expect story([monthly("2026-01-01", "2026-01-31", 30), monthly("2026-02-01", "2026-03-31", 0)])
    == "new 30.00, reduced -30.00, -, lost 0.00, -"
}

test "a contract that spans no month end is never seen" {
  expect story([monthly("2026-02-02", "2026-02-27", 30)]) == "-, -, -, -, -"
}

test "a pause is a reduction, and not a loss" {
  pause = span("2026-02-10", "2026-04-09")
  expect story([Contract { ..monthly("2026-01-01", "2026-12-31", 30), pauses: [pause] }])
    == "new 30.00, reduced -30.00, -, expanded 30.00, -"
}

test "a renewal on the grace period's last day is looked through, and a later one is returning" {
  first = monthly("2026-01-01", "2026-01-31", 100)
  expect story([first, monthly("2026-03-03", "2026-12-31", 100)]) == "new 100.00, -, -, -, -"
  expect story([first, monthly("2026-03-04", "2026-12-31", 100)])
    == "new 100.00, lost -100.00, returning 100.00, -, -"
}

test "a late renewal that begins with a free month isn't lost" {
  free = monthly("2026-03-01", "2026-03-31", 0)
  expect story([
    monthly("2026-01-01", "2026-02-20", 100),
    free,
    monthly("2026-04-01", "2026-12-31", 100),
  ]) == "new 100.00, reduced -100.00, -, expanded 100.00, -"
}
