// Writes amounts of money, either to the cent or rounded for a slide.
import ./ledger { Cents }
import ./numbers

pub table Rounding | cents: Int {
  units            | 100
  thousands        | 100_000
}

// Writes an amount that stands by itself.
pub fn cell(amount: Cents, rounding: Rounding?) -> Text {
  unit = rounding else return numbers.with_places(amount, 2)
  "{unit.nearest(amount)}"
}

// Writes a row whose last amount is the sum of the others, so that it still is.
pub fn row(amounts: [Cents], rounding: Rounding?) -> List<Text> {
  unit = rounding else return amounts.map(amount => cell(amount, none))
  unit.balance(amounts).map(count => "{count}")
}

// Returns a count of units or thousands. A half goes away from zero.
fn Rounding.nearest(self, amount: Cents) -> i128 { amount.div_round(@cents, :half_up) else never }

// The first and last amounts go to the nearest, and the movements between them make up the
// difference.
fn Rounding.balance(self, amounts: [Cents]) -> List<i128> {
  last = amounts.size - 1
  (opening, closing) = (@nearest(amounts[0]), @nearest(amounts[last]))
  [opening] + @round_to_total(amounts[1..last], closing - opening) + [closing]
}

// Rounds each movement to the nearest. Until they come to `total`, it then rounds the one that's
// closest to a half the other way.
fn Rounding.round_to_total(self, movements: [Cents], total: i128) -> List<i128> {
  var counts = movements.map(movement => @nearest(movement))
  while counts.sum() != total {
    step: i128 = if counts.sum() < total { 1 } else { -1 }
    leftovers = List.filled_by(counts.size, i => step * (movements[i] - counts[i] * @cents))
    closest = leftovers.find_max_by(leftover => leftover) else panic("a row has movements")
    counts[closest] += step
  }

  counts
}
