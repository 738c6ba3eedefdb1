// Writes numbers that may be too large for a Decimal.

// Writes a count of hundredths, or of whatever the last place stands for, as in "-12.50".
pub fn with_places(units: i128, places: Size) -> Text {
  digits = "{units.abs()}".pad_start(places + 1, '0')
  point = digits.size - places
  "{if units < 0 { "-" } else { "" }}{digits[..point]}.{digits[point..]}"
}

expect with_places(0, 2) == "0.00"
expect with_places(-5, 2) == "-0.05"
expect with_places(1063, 1) == "106.3"
