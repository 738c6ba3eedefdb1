// A subscription contract, and what it's worth in a month.
import ./calendar { Day, Span }

pub type Money = Decimal(2)
pub type Price = Money where it >= 0
pub type Seats = Int where it >= 0

// A contract is billed `bills` times in every `months` months.
pub data Period { bills: Int, months: Int } where 1 <= bills <= 52, months >= 1

pub type Percent = Decimal(2)
pub type PercentOff = Percent where 0 <= it <= 100

// An amount comes off each bill, and not off each seat.
pub type DiscountSize = percent(PercentOff) | amount(Price)
pub data Discount { span: Span, size: DiscountSize }

pub data Contract {
  term: Span,
  period: Period,
  price: Price,  // for one seat, for one billing period
  seats: Seats,
  price_changes: Map<Day, Price> = Map(),
  seat_changes: Map<Day, Seats> = Map(),
  discounts: List<Discount> = [],
  pauses: List<Span> = [],
}

fn Contract.is_paused_on(self, day: Day) -> Bool { @pauses.any(pause => pause.has(day)) }

// Returns the contract's monthly value on the day.
pub fn Contract.value_on(self, day: Day) -> Price {
  claim if not @term.has(day) or @is_paused_on(day) { result == 0 }

  if not @term.has(day) or @is_paused_on(day) { return 0 }
  bill = (latest(@price_changes, day) else @price) * (latest(@seat_changes, day) else @seats)
  var taken_off: i128 = 0
  for discount in @discounts {
    if discount.span.has(day) { taken_off += discount.size.taken_from(bill) }
  }

  per_month(max(exact(bill) - taken_off, 0), @period)
}

// An exact amount is counted in parts of a cent, so that any percentage of a bill is a whole
// number.
const parts_per_cent = 10_000

fn exact(amount: Price) -> i128 { i128(amount.units) * parts_per_cent }

// Every discount is taken from the full bill, so their order doesn't matter.
fn DiscountSize.taken_from(self, bill: Price) -> i128 {
  match self {
    :percent(percent) => i128(bill.units) * percent.units
    :amount(amount) => exact(amount)
  }
}

// This is the only place where money is rounded, so all that follows adds up to the cent.
fn per_month(exact_bill: i128, period: Period) -> Price {
  require exact_bill >= 0

  // The result is the nearest cent, and half a cent goes up.
  claim (result.units * 10_000 - 5_000) * period.months <= exact_bill * period.bills
  claim exact_bill * period.bills < (result.units * 10_000 + 5_000) * period.months

  divisor = i128(period.months) * parts_per_cent
  Money.units(Int((exact_bill * period.bills + divisor / 2) / divisor))
}

// Returns the change that's in effect on the day, if there has been one.
fn latest<T: Plain>(changes: Map<Day, T>, day: Day) -> T? {
  var found: T? = none, found_day = Int.min_value()
  for changed_day, value in changes {
    if found_day < changed_day <= day {
      found = value
      found_day = changed_day
    }
  }

  found
}

// Returns an amount that neither a bill nor a monthly value exceeds, or none if it's too large.
pub fn Contract.upper_bound(self) -> Money? {
  price = max(@price, @price_changes.values().max() else @price)
  seats = max(@seats, @seat_changes.values().max() else @seats)
  bill = try price.units.checked_mul(seats)
  Money.units(try bill.checked_mul(@period.bills))
}
