// A subscription contract, and what it's worth in a month.
import time { Date }
import ./calendar { Day, Span, forever }

pub type Money = Decimal(2)
pub type Price = Money where it >= 0
pub type Seats = Int where it >= 0

pub type BillingPeriod = weekly | months(MonthCount)
pub type MonthCount = Int where it >= 1

// There are `bill_count` bills in every `month_count` months.
fn BillingPeriod.bill_count(self) -> Int {
  if self is :weekly { 52 } else { 1 }
}

fn BillingPeriod.month_count(self) -> Int {
  if self is :months(count) { count } else { 12 }
}

pub type Percent = Decimal(2)
pub type PercentOff = Percent where 0 <= it <= 100

// An amount comes off each bill, and not off each seat.
pub type DiscountSize = percent(PercentOff) | amount(Price)
pub data Discount { span: Span, size: DiscountSize }

pub data Contract {
  term: Span,
  period: BillingPeriod,
  price: Price,  // for one seat, for one billing period
  seats: Seats,
  price_changes: Map<Day, Price> = Map(),
  seat_changes: Map<Day, Seats> = Map(),
  discounts: List<Discount> = [],
  pauses: List<Span> = [],
}

fn Contract.is_paused_on(self, day: Day) -> Bool { @pauses.any(pause => pause.has(day)) }

// Returns the contract's monthly value on the day.
pub fn Contract.value_on(self, day: Day) -> Price {
  claim if @is_billed_on(day) {
    is_monthly_share(result.units, @net_bill_on(day), @period)
  } else {
    result == 0
  }

  if not @term.has(day) or @is_paused_on(day) { return 0 }
  bill = latest(@price, @price_changes, day) * latest(@seats, @seat_changes, day)
  var taken_off: i128 = 0
  for discount in @discounts {
    if discount.span.has(day) { taken_off += discount.size.taken_from(bill) }
  }

  per_month(max(exact(bill) - taken_off, 0), @period)
}

spec fn Contract.is_billed_on(self, day: Day) -> Bool {
  @term.first <= day <= @term.last
    and every pause in @pauses { day < pause.first or pause.last < day }
}

// Returns price times seats, less that day's discounts, in ten-thousandths of a cent.
spec fn Contract.net_bill_on(self, day: Day) -> Int {
  cents =
    latest<Price>(@price, @price_changes, day).units * latest<Seats>(@seats, @seat_changes, day)
  max(cents * 10_000 - @discounts.sum(discount => discount.worth_on(day, cents)), 0)
}

spec fn Discount.worth_on(self, day: Day, bill_cents: Int) -> Int {
  if day < @span.first or @span.last < day { return 0 }
  match @size {
    :percent(percent) => bill_cents * percent.units
    :amount(amount) => amount.units * 10_000
  }
}

// Holds if `cents` is the nearest cent to a month's share of the bill, where half a cent goes up.
spec fn is_monthly_share(cents: Int, bill: Int, period: BillingPeriod) -> Bool {
  low = cents * 10_000 - 5_000
  high = cents * 10_000 + 5_000
  match period {
    :weekly => low * 12 <= bill * 52 < high * 12
    :months(count) => low * count <= bill < high * count
  }
}

pub fn Contract.final_value(self) -> Price { @value_on(@term.last) }

// An exact amount is counted in parts of a cent, so that any percentage of a bill is a whole
// number.
const parts_per_cent = 10_000

fn exact(amount: Price) -> i128 { i128(amount.units) * parts_per_cent }

// Every discount is taken from the full bill, so their order doesn't matter.
fn DiscountSize.taken_from(self, bill: Price) -> i128 {
  match self {
    :percent(percent) => i128(bill.units) * percent.units
    :amount(amount) => exact(amount)
  }
}

// A contract's value is rounded to the cent here, and just once, so all that's worked out from it
// adds up exactly. `--round` only changes how those amounts are shown.
fn per_month(exact_bill: i128, period: BillingPeriod) -> Price {
  require exact_bill >= 0

  claim is_monthly_share(result.units, exact_bill, period)

  divisor = i128(period.month_count()) * parts_per_cent
  Money.units(Int((exact_bill * period.bill_count() + divisor / 2) / divisor))
}

// Returns what the last change by the day set, or the signed value if there has been none.
fn latest<T: Plain>(signed: T, changes: Map<Day, T>, day: Day) -> T {
  claim if every changed, _ in changes { day < changed } { identical(result, signed) }
  claim every changed, value in changes {
    if changed <= day and every other, _ in changes { not (changed < other <= day) } {
      identical(result, value)
    }
  }

  var found = signed, found_day = Int.min_value()
  for changed_day, value in changes {
    invariant every changed, _ in changes { _rest.has(changed) or not (found_day < changed <= day) }
    invariant (found_day == Int.min_value() and identical(found, signed))
      or any changed, set in changes {
        changed == found_day and changed <= day and identical(found, set)
      }

    if found_day < changed_day <= day {
      found = value
      found_day = changed_day
    }
  }

  found
}

// Returns the last day of the billing period that `day` is in. Periods are counted from the
// contract's first day, and one that would begin on a day that a month lacks begins on its last.
pub fn Contract.billing_period_end(self, day: Day) -> Day {
  require day >= @term.first

  :months(length) = @period else return min(day + 6 - (day - @term.first) % 7, forever)
  start = Date.from_day_number(@term.first)
  date = Date.from_day_number(day)
  var elapsed = start.year_month().months_until(date.year_month())
  if date.day < min(start.day, date.year_month().last_day().day) { elapsed -= 1 }
  next = start.plus_months((elapsed / length + 1) * length) else return forever
  next.day_number() - 1
}

// Returns an amount that neither a bill nor a monthly value exceeds, or none if it's too large.
pub fn Contract.upper_bound(self) -> Money? {
  price = max(@price, @price_changes.values().max() else @price)
  seats = max(@seats, @seat_changes.values().max() else @seats)
  bill = try price.units.checked_mul(seats)
  Money.units(try bill.checked_mul(@period.bill_count()))
}
