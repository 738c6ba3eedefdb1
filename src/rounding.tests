expect cell(190_816_846, none) == "1908168.46"
expect cell(190_816_846, :units) == "1908168"
expect cell(190_816_846, :thousands) == "1908"

test "a half goes away from zero, and nothing has no sign" {
  expect [49, 50, 250, -49, -50, -250].map(amount => cell(amount, :units)).join(" ")
    == "0 1 3 0 -1 -3"

  // 499.50 isn't rounded to 500 first.
  expect [49_950, 49_999, 50_000, -49_999, -50_000]
      .map(amount => cell(amount, :thousands))
      .join(" ")
    == "0 0 1 0 -1"
}

fn in_units(amounts: [Cents]) -> Text { row(amounts, :units).join(" ") }

test "a row whose nearest amounts add up keeps them" {
  expect in_units([1000, 260, -170, 1090]) == "10 3 -2 11"
  expect in_units([1000, 150, -150, 1000]) == "10 2 -2 10"
}

test "the movement that's closest to a half is rounded the other way" {
  expect in_units([10_040, 10_040, 0, 20_080]) == "100 101 0 201"
  expect in_units([0, 130, 145, 100, 375]) == "0 1 2 1 4"
  expect in_units([1000, -170, -160, 670]) == "10 -2 -1 7"
  expect in_units([1050, 0, -1, 1049]) == "11 0 -1 10"
}

test "of movements that are as close to a half, those further left go first" {
  expect in_units([49, 49, 49, 49, 49, 49, 294]) == "0 1 1 1 0 0 3"
  expect in_units([50, 50, 50, 50, 50, 50, 300]) == "1 0 0 0 1 1 3"
}

type Start = Int where 0 <= it <= 300_000
type Change = Int where -150_000 <= it <= 150_000

// The ways to round the five movements down or up are the numbers below 32, with a bit for each.
test "no other way to make a row add up is closer to its exact amounts" (
  start: Start,
  changes: [Change; 5],
  unit: Rounding,
) {
  opening = max(start, -changes.sum())
  closing = opening + changes.sum()
  exact: List<Int> = [opening] + changes.map(change => Int(change)) + [closing]
  shown =
    row(exact.map(amount => i128(amount)), unit).map(text => text.to_int() else panic("{text}"))
  size = if unit == :units { 100 } else { 100_000 }
  expect shown[0] == (opening + size / 2) / size and shown[6] == (closing + size / 2) / size
  expect shown[..6].sum() == shown[6]

  errors = List.filled_by(5, i => (shown[i + 1] * size - changes[i]).abs())
  expect errors.all(error => error < size)
  for way in 0..32 {
    other = List.filled_by(5, i => changes[i].floor_div(size) + ((way >> i) & 1))
    if shown[0] + other.sum() == shown[6] {
      expect errors.sum() <= List.filled_by(5, i => (other[i] * size - changes[i]).abs()).sum()
    }
  }
}
