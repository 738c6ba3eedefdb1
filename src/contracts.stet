// A subscription contract, and what it's worth in a month.
import ./calendar { Day, Span }

pub type Money = Decimal(2)
pub type Price = Money where it >= 0
pub type Seats = Int where it >= 0

// A contract is billed `bills` times in every `months` months.
pub data Period { bills: Int, months: Int } where 1 <= bills <= 52, months >= 1

pub data Contract {
  term: Span,
  period: Period,
  price: Price,  // for one seat, for one billing period
  seats: Seats,
  price_changes: Map<Day, Price> = Map(),
  seat_changes: Map<Day, Seats> = Map(),
}

// Returns the contract's monthly value on the day. It's rounded here, once, to the nearest cent, so
// that all later arithmetic is exact.
pub fn Contract.value_on(self, day: Day) -> Price {
  claim if not @term.has(day) { result == 0 }

  if not @term.has(day) { return 0 }
  bill = (latest(@price_changes, day) else @price) * (latest(@seat_changes, day) else @seats)
  bill.mul_div(@period.bills, @period.months, :half_up)
    else panic("a book has no contract without an upper bound")
}

// Returns the change that's in effect on the day, if there has been one.
fn latest<T: Plain>(changes: Map<Day, T>, day: Day) -> T? {
  var found: T? = none, found_day = Int.min_value()
  for changed_day, value in changes {
    if found_day < changed_day <= day {
      found = value
      found_day = changed_day
    }
  }

  found
}

// Returns an amount that neither a bill nor a monthly value exceeds, or none if it's too large.
pub fn Contract.upper_bound(self) -> Money? {
  price = max(@price, @price_changes.values().max() else @price)
  seats = max(@seats, @seat_changes.values().max() else @seats)
  bill = try price.units.checked_mul(seats)
  Money.units(try bill.checked_mul(@period.bills))
}
