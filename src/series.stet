// Follows a customer, or a group of them, from their own first month to the report's last.

// A month is always its position among those of the report. `values` begins at month `first`, so
// it's indexed by age, and only this module converts between the two.
pub data Series<T> { first: Size, values: List<T> }

// Returns the month after the last.
pub fn Series.end(self) -> Int { @first + @values.size }

pub fn Series.age_in(self, month: Size) -> Int { month - @first }

pub fn Series.at(self, month: Size) -> edit T { @values[@age_in(month)] }

// Returns none for a month before the first, or after the last.
pub fn Series.get(self, month: Int) -> read T? {
  // Other claims use this too, so it's checked here without the helpers above.
  claim (result is not none) == (@first <= month < @first + @values.size)
  claim if result is some(value) { identical(value, @values[month - @first]) }

  if @first <= month < @end() { @at(month) } else { none }
}

pub fn Series.first_month_where(self, is_wanted: fn(T) -> Bool) -> Int? {
  @values.find_where(is_wanted).map(age => @first + age)
}
