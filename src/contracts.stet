// A subscription contract, and what it's worth in a month.
import time { Date }
import ./calendar { Day, Span, forever }

pub type Money = Decimal(2)
pub type Price = Money where it >= 0
pub type Seats = Int where it >= 0

pub type Period = weekly | months(MonthCount)
pub type MonthCount = Int where it >= 1

// There are `bill_count` bills in every `month_count` months.
fn Period.bill_count(self) -> Int {
  if self is :weekly { 52 } else { 1 }
}

fn Period.month_count(self) -> Int {
  if self is :months(count) { count } else { 12 }
}

pub type Percent = Decimal(2)
pub type PercentOff = Percent where 0 <= it <= 100

// An amount comes off each bill, and not off each seat.
pub type DiscountSize = percent(PercentOff) | amount(Price)
pub data Discount { span: Span, size: DiscountSize }

pub data Contract {
  term: Span,
  period: Period,
  price: Price,  // for one seat, for one billing period
  seats: Seats,
  price_changes: Map<Day, Price> = Map(),
  seat_changes: Map<Day, Seats> = Map(),
  discounts: List<Discount> = [],
  pauses: List<Span> = [],
}

fn Contract.is_paused_on(self, day: Day) -> Bool { @pauses.any(pause => pause.has(day)) }

// Returns the contract's monthly value on the day.
pub fn Contract.value_on(self, day: Day) -> Price {
  claim if not @term.has(day) or @is_paused_on(day) { result == 0 }

  if not @term.has(day) or @is_paused_on(day) { return 0 }
  bill = (latest(@price_changes, day) else @price) * (latest(@seat_changes, day) else @seats)
  var taken_off: i128 = 0
  for discount in @discounts {
    if discount.span.has(day) { taken_off += discount.size.taken_from(bill) }
  }

  per_month(max(exact(bill) - taken_off, 0), @period)
}

pub fn Contract.final_value(self) -> Price { @value_on(@term.last) }

// An exact amount is counted in parts of a cent, so that any percentage of a bill is a whole
// number.
const parts_per_cent = 10_000

fn exact(amount: Price) -> i128 { i128(amount.units) * parts_per_cent }

// Every discount is taken from the full bill, so their order doesn't matter.
fn DiscountSize.taken_from(self, bill: Price) -> i128 {
  match self {
    :percent(percent) => i128(bill.units) * percent.units
    :amount(amount) => exact(amount)
  }
}

// This is the only place where money is rounded, so all that follows adds up to the cent.
fn per_month(exact_bill: i128, period: Period) -> Price {
  require exact_bill >= 0

  // The result is the nearest cent, and half a cent goes up.
  claim (result.units * 10_000 - 5_000) * period.month_count() <= exact_bill * period.bill_count()
  claim exact_bill * period.bill_count() < (result.units * 10_000 + 5_000) * period.month_count()

  divisor = i128(period.month_count()) * parts_per_cent
  Money.units(Int((exact_bill * period.bill_count() + divisor / 2) / divisor))
}

// Returns the change that's in effect on the day, if there has been one.
fn latest<T: Plain>(changes: Map<Day, T>, day: Day) -> T? {
  var found: T? = none, found_day = Int.min_value()
  for changed_day, value in changes {
    if found_day < changed_day <= day {
      found = value
      found_day = changed_day
    }
  }

  found
}

// Returns the last day of the billing period that `day` is in. Periods are counted from the
// contract's first day, and one that would begin on a day that a month lacks begins on its last.
pub fn Contract.billing_period_end(self, day: Day) -> Day {
  require day >= @term.first

  :months(length) = @period else return min(day + 6 - (day - @term.first) % 7, forever)
  start = Date.from_day_number(@term.first)
  date = Date.from_day_number(day)
  var elapsed = start.year_month().months_until(date.year_month())
  if date.day < min(start.day, date.year_month().last_day().day) { elapsed -= 1 }
  next = start.plus_months((elapsed / length + 1) * length) else return forever
  next.day_number() - 1
}

// Returns an amount that neither a bill nor a monthly value exceeds, or none if it's too large.
pub fn Contract.upper_bound(self) -> Money? {
  price = max(@price, @price_changes.values().max() else @price)
  seats = max(@seats, @seat_changes.values().max() else @seats)
  bill = try price.units.checked_mul(seats)
  Money.units(try bill.checked_mul(@period.bill_count()))
}
