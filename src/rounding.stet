// Writes amounts of money, either to the cent or rounded for a slide.
import ./numbers { Cents }

pub table Rounding | cents: Int {
  units            | 100
  thousands        | 100_000
}

// Writes an amount that stands by itself.
pub fn cell(amount: Cents, round: Rounding?) -> Text {
  unit = round else return numbers.with_places(amount, 2)
  "{unit.nearest(amount)}"
}

// Writes a row whose last amount is the sum of the others, so that it still is.
pub fn row(amounts: [Cents], round: Rounding?) -> List<Text> {
  proved require is_account(amounts)

  unit = round else return amounts.map(amount => cell(amount, none))
  unit.balance(amounts).map(count => "{count}")
}

// Holds if the amounts add up from one revenue to another. Were one of those two negative, their
// halves could go opposite ways, and leave a whole unit that no movement could take.
pub spec fn is_account(amounts: [Cents]) -> Bool {
  last = amounts.size - 1
  last >= 1
    and amounts[0] >= 0
    and amounts[last] >= 0
    and amounts[0] + amounts[1..last].sum() == amounts[last]
}

// Returns how many cents the exact amount is above the one that's shown.
spec fn Rounding.error(self, count: Int, exact: Int) -> Int {
  match self {
    :units => exact - 100 * count
    :thousands => exact - 100_000 * count
  }
}

// Holds if `count` is less than one unit, or one thousand, from the exact amount.
spec fn Rounding.is_close(self, count: Int, exact: Int) -> Bool {
  @error(count + 1, exact) < 0 < @error(count - 1, exact)
}

// Holds if no other count is closer, and a half has gone away from zero.
spec fn Rounding.is_nearest(self, count: Int, exact: Int) -> Bool {
  (below, above) = (@error(2 * count - 1, 2 * exact), @error(2 * count + 1, 2 * exact))
  if exact >= 0 { above < 0 <= below } else { above <= 0 < below }
}

// Returns a count of units or thousands.
fn Rounding.nearest(self, amount: Cents) -> i128 {
  claim @is_nearest(result, amount) and @is_close(result, amount)

  amount.div_round(@cents, :half_up) else never
}

// The first and last amounts go to the nearest, and the movements between them make up the
// difference.
fn Rounding.balance(self, amounts: [Cents]) -> List<i128> {
  proved require is_account(amounts)

  claim result.size == amounts.size
  claim result[0] + result[1..result.size - 1].sum() == result[result.size - 1]
  claim @is_nearest(result[0], amounts[0])
  claim @is_nearest(result[result.size - 1], amounts[amounts.size - 1])
  claim every i, count in result { @is_close(count, amounts[i]) }

  // Rounding never makes up a movement, or turns a gain into a loss.
  claim every i, count in result {
    (count <= 0 or amounts[i] > 0) and (count >= 0 or amounts[i] < 0)
  }

  last = amounts.size - 1
  (opening, closing) = (@nearest(amounts[0]), @nearest(amounts[last]))
  [opening] + @round_to_total(amounts[1..last], closing - opening) + [closing]
}

// Rounds each movement to the nearest. Until they come to `total`, it then rounds the one that's
// closest to a half the other way.
fn Rounding.round_to_total(self, movements: [Cents], total: i128) -> List<i128> {
  proved require @is_close(total, movements.sum())

  claim terminates
  claim result.size == movements.size and result.sum() == total
  claim every i, count in result { @is_close(count, movements[i]) }
  claim if movements.map(movement => @nearest(movement)) returns plain {
    if plain.sum() == total { result == plain }
  }

  var counts = movements.map(movement => @nearest(movement))
  gap = Int(total - counts.sum())
  step = gap.sign()
  for done in 0..gap.abs() {
    invariant every i, count in counts { @is_close(count, movements[i]) }
    invariant counts.sum() + gap - step * done == total

    proof errors_add_up(self, counts, movements)
    leftovers = List.filled_by(counts.size, i => step * (movements[i] - counts[i] * @cents))
    closest = leftovers.find_max_by(leftover => leftover) else panic("a row has movements")
    counts[closest] += step
  }

  counts
}

// If the counts together are too low or too high, then so is one of them.
proof fn errors_add_up(unit: Rounding, counts: [i128], movements: [Cents]) {
  require counts.size == movements.size

  claim if unit.error(counts.sum(), movements.sum()) > 0 {
    any i, count in counts { unit.error(count, movements[i]) > 0 }
  }

  claim if unit.error(counts.sum(), movements.sum()) < 0 {
    any i, count in counts { unit.error(count, movements[i]) < 0 }
  }

  if counts.size > 0 {
    errors_add_up(unit, counts[..counts.size - 1], movements[..counts.size - 1])
  }
}
