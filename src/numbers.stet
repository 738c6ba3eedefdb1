// Works out and writes numbers that may be too large for a Decimal.

// A customer can come and go several times in a year, so its movements may not fit in Money.
pub type Cents = i128

// Returns how many of every `scale` the part is of the whole, to the nearest, with a half going up.
pub fn parts_per(scale: u16, part: Int, whole: Int) -> i128 {
  require part >= 0, whole > 0

  (i128(part) * scale * 2 + whole) / (i128(whole) * 2)
}

expect parts_per(100, 1, 3) == 33
expect parts_per(100, 1, 8) == 13
expect parts_per(100, Int.max_value(), 1) == i128(Int.max_value()) * 100

// Writes a count of hundredths, or of whatever the last place stands for, as in "-12.50".
pub fn with_places(units: i128, places: Size) -> Text {
  digits = "{units.abs()}".pad_start(places + 1, '0')
  point = digits.size - places
  "{if units < 0 { "-" } else { "" }}{digits[..point]}.{digits[point..]}"
}

expect with_places(0, 2) == "0.00"
expect with_places(-5, 2) == "-0.05"
expect with_places(1063, 1) == "106.3"
