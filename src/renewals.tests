import ./accounts { Account }
import ./samples { day, monthly }

// Takes contracts as their first and last days in 2026 and their price, and returns what they
// count for together at the end of January, February and March.
fn closings(terms: [(Str, Str, Price)], grace: Grace = 30) -> Text {
  all = terms.map(((first, last, price)) => monthly("2026-{first}", "2026-{last}", price))
  account = Account("Acme", all, grace)
  ["2026-01-31", "2026-02-28", "2026-03-31"]
    .map(date => account.revenue_on(day(date)).text().without_trailing_zeros())
    .join(" ")
}

test "a gap is bridged up to the grace period, and not a day more" {
  expect closings([("01-01", "02-18", 100), ("03-01", "12-31", 100)], grace: 10) == "100 100 100"
  expect closings([("01-01", "02-17", 100), ("03-01", "12-31", 100)], grace: 10) == "100 0 100"
}

test "an overlap counts once up to the grace period, and not a day more" {
  expect closings([("01-01", "03-09", 100), ("02-28", "12-31", 100)], grace: 10) == "100 100 100"
  expect closings([("01-01", "03-10", 100), ("02-28", "12-31", 100)], grace: 10) == "100 200 100"
}

test "a renewal that starts on the old contract's last day counts once" {
  expect closings([("01-01", "02-28", 100), ("02-28", "12-31", 100)]) == "100 100 100"
}

test "only the value that's renewed is bridged" {
  expect closings([("01-01", "02-20", 100), ("03-05", "12-31", 120)]) == "100 100 120"
  expect closings([("01-01", "02-20", 100), ("03-05", "12-31", 80)]) == "100 80 80"
}

test "the larger contract counts during an overlap" {
  expect closings([("01-01", "03-05", 100), ("02-20", "12-31", 120)]) == "100 120 120"
  expect closings([("01-01", "03-05", 100), ("02-20", "12-31", 80)]) == "100 100 80"
}

test "contracts can be merged or split" {
  expect closings([("01-01", "02-10", 60), ("01-01", "02-20", 40), ("03-05", "12-31", 100)])
    == "100 100 100"
  expect closings([("01-01", "02-20", 100), ("03-01", "12-31", 60), ("03-05", "12-31", 40)])
    == "100 100 100"
}

test "an early renewal only stands in for its own share" {
  expect closings([("01-01", "03-05", 100), ("03-06", "12-31", 60), ("02-20", "12-31", 70)])
    == "100 130 130"
  expect closings([("01-01", "03-05", 60), ("01-01", "03-10", 70), ("02-20", "12-31", 100)])
    == "130 130 100"
}

test "one renewal doesn't keep a second contract alive" {
  expect closings([("01-01", "02-20", 100), ("01-01", "02-10", 50), ("03-05", "12-31", 100)])
    == "150 100 100"
}

test "an add-on beside a punctual renewal counts at once" {
  expect closings([("01-01", "03-05", 100), ("03-06", "12-31", 100), ("02-20", "12-31", 10)])
    == "100 110 110"
}

test "a gap is paired before an overlap of the same length, but not before a shorter one" {
  expect closings([("01-01", "03-05", 100), ("03-16", "12-31", 100), ("02-24", "12-31", 100)])
    == "100 200 200"
  expect closings([("01-01", "03-05", 100), ("03-17", "12-31", 100), ("02-24", "12-31", 100)])
    == "100 100 200"
}

test "a contract that ends with the old one doesn't renew it" {
  expect closings([("01-01", "03-05", 100), ("02-20", "03-05", 10)]) == "100 110 0"
}

test "a cheaper month in a run of monthly contracts is seen" {
  expect closings([("01-01", "01-31", 100), ("02-01", "02-28", 80), ("03-01", "03-31", 100)])
    == "100 80 100"
  expect closings([("01-01", "01-31", 100), ("02-01", "02-28", 0), ("03-01", "03-31", 100)])
    == "100 0 100"
}

test "two renewals whose dates cross move nothing" {
  expect closings([
    ("01-01", "02-20", 100),
    ("01-01", "03-01", 10),
    ("03-05", "12-31", 100),
    ("02-22", "12-31", 10),
  ]) == "110 110 110"
}
