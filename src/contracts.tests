import server/scenarios
import ./command { run_on, table_of, with_tool }
import ./samples { day, monthly, span }

fn value(price: Price, seats: Seats, period: BillingPeriod) -> Money {
  Contract { ..monthly("2026-01-01", "2026-12-31", price), seats, period }.value_on(
    day("2026-06-30")
  )
}

test "a bill is spread over its period" {
  expect value(25, 4, :months(1)) == 100
  expect value(300, 2, :months(3)) == 200
  expect value(1200, 3, :months(12)) == 300
  expect value(12, 1, :weekly) == 52
}

test "a value is rounded once for the whole contract, with half a cent going up" {
  yearly = BillingPeriod.months(12)
  expect value(100, 1, yearly) == 8.33
  expect value(100, 3, yearly) == 25
  expect value(0.06, 1, yearly) == 0.01
  expect value(0.05, 1, yearly) == 0
}

test "a contract counts from its first day through its last" {
  contract = monthly("2026-01-31", "2026-03-31", 10)
  expect contract.value_on(day("2026-01-30")) == 0
  expect contract.value_on(day("2026-01-31")) == 10
  expect contract.value_on(day("2026-03-31")) == 10
  expect contract.value_on(day("2026-04-01")) == 0
}

fn discounted(price: Price, months: Int, sizes: [DiscountSize]) -> Money {
  year = monthly("2026-01-01", "2026-12-31", price)
  discounts = sizes.map(size => Discount { span: span("2026-01-01", "2026-01-31"), size })
  Contract { ..year, seats: 2, period: :months(months), discounts }.value_on(day("2026-01-31"))
}

test "discounts come off the full bill, before it's spread or rounded" {
  expect discounted(50, 1, [:percent(12.5)]) == 87.50
  expect discounted(600, 12, [:amount(120)]) == 90
  expect discounted(50, 1, [:amount(5), :percent(10), :percent(20)]) == 65
  expect discounted(0.10, 2, [:percent(55)]) == 0.05
  expect discounted(0.05, 2, [:percent(52)]) == 0.02
}

test "discounts never make a contract worth less than nothing" {
  expect discounted(50, 1, [:amount(100.01)]) == 0
  expect discounted(50, 1, [:percent(60), :percent(60)]) == 0
}

test "the command spreads each kind of bill over its period, less its discounts" with scenarios {
  rows = """
    subscription,Acme,A1,2026-01-01,,weekly,25,2,,
    subscription,Birch,B1,2026-01-01,,semiannual,1000,3,12.5%,
    subscription,Cedar,C1,2026-01-01,,18,900,2,90.00,
    subscription,Dune,D1,2026-01-01,,yearly,100.02,,,
    subscription,Elm,E1,2026-01-01,,monthly,200,,10%,
    discount,,E1,2026-01-01,2026-01-31,,,,20%,
    """
  options = "--to 2026-02 --csv customers"
  with_tool(() => {
    expect run_on(rows, options) == table_of(:customers, [
      "Acme,2026-01,new,0.00,216.67,216.67",
      "Birch,2026-01,new,0.00,437.50,437.50",
      "Cedar,2026-01,new,0.00,95.00,95.00",
      "Dune,2026-01,new,0.00,8.34,8.34",
      "Elm,2026-01,new,0.00,140.00,140.00",
      "Elm,2026-02,expanded,140.00,40.00,180.00",
    ])
  })
}

test "the end of a billing period" {
  (start, period, date, end) = each(
    ("2026-01-15", BillingPeriod.months(1), "2026-01-15", "2026-02-14"),
    ("2026-01-15", BillingPeriod.months(1), "2026-03-14", "2026-03-14"),
    ("2026-01-15", BillingPeriod.months(1), "2026-03-15", "2026-04-14"),
    ("2026-01-31", BillingPeriod.months(1), "2026-02-27", "2026-02-27"),
    ("2026-01-31", BillingPeriod.months(1), "2026-02-28", "2026-03-30"),
    ("2024-02-29", BillingPeriod.months(12), "2026-07-01", "2027-02-27"),
    ("2026-01-01", BillingPeriod.weekly, "2026-01-14", "2026-01-14"),
    ("2026-01-01", BillingPeriod.weekly, "2026-01-15", "2026-01-21"),
    ("9999-12-30", BillingPeriod.weekly, "9999-12-31", "9999-12-31"),
    ("2026-01-01", BillingPeriod.months(Int.max_value()), "2026-01-15", "9999-12-31"),
  )
  expect Contract { ..monthly(start, "9999-12-31", 1), period }.billing_period_end(day(date))
    == day(end)
}

expect day("9999-12-31") == calendar.forever
