// Helpers for the tests of several modules.
import time
import ./calendar { Day, Span }
import ./contracts { Contract, Price }

pub fn day(text: Str) -> Day {
  date = time.Date.parse(text) else panic("a test's date is valid")
  date.day_number()
}

pub fn span(first: Str, last: Str) -> Span { Span { first: day(first), last: day(last) } }

// Returns a contract for one seat that's billed monthly.
pub fn monthly(first: Str, last: Str, price: Price) -> Contract {
  Contract { term: span(first, last), period: :months(1), price, seats: 1 }
}
