// Hand-written contracts and files, for the tests of several modules.
import time
import ./calendar { Day, Span }
import ./contracts { Contract, Price }

pub fn day(text: Str) -> Day {
  date = time.Date.parse(text) else panic("a test's date is valid")
  date.day_number()
}

pub fn span(first: Str, last: Str) -> Span { Span { first: day(first), last: day(last) } }

// Returns a contract for one seat that's billed monthly.
pub fn monthly(first: Str, last: Str, price: Price) -> Contract {
  Contract { term: span(first, last), period: :months(1), price, seats: 1 }
}

// These are the headers for hand-written rows, which differ in the columns after `price`.
const first_columns = "kind,customer,contract,start,end,period,price"
pub const with_seats: Text = "{first_columns},seats\n"
pub const with_replaces: Text = "{first_columns},replaces\n"
pub const with_note: Text = "{first_columns},note\n"
pub const with_all_terms: Text = "{first_columns},seats,discount,replaces\n"

// This is a row to go under `with_seats`.
pub const acme = "subscription,Acme,A1,2026-01-01,2026-12-31,monthly,10,2"

pub const small = """
  kind,customer,contract,start,end,period,price,seats
  subscription,Acme,A1,2026-01-15,,annual,1200,12
  fee,Acme,,2026-01-15,,,5000,
  subscription,Birch,B1,2026-01-01,2026-01-31,monthly,49.99,
  subscription,Birch,B2,2026-04-01,,quarterly,100,
  """

// These three are rows to go under `with_all_terms`.
pub const signed_again = """
  subscription,A,A1,2025-01-01,,monthly,100,,,
  subscription,A,A2,2026-01-01,,monthly,120,,,A1
  cancel,,A2,2025-12-10,,,,,,
  subscription,A,A3,2026-02-01,,monthly,110,,,A2
  """

pub const three_customers = """
  subscription,Acme,A1,2026-02-01,,monthly,1000,,,
  change,,A1,2026-05-01,,,1200,,,
  subscription,Birch,B1,2026-02-01,2026-04-15,monthly,400,,,
  subscription,Birch,B2,2026-06-01,,monthly,300,,,
  subscription,Cedar,C1,2026-03-01,2026-07-15,monthly,200,,,
  """

pub const nine_customers = """
  subscription,Acme,A1,2025-01-01,,monthly,100,,,
  change,,A1,2026-02-01,,,150,,,
  subscription,Birch,B1,2025-01-01,,monthly,200,,,
  change,,B1,2025-09-01,,,300,,,
  change,,B1,2026-03-01,,,160,,,
  subscription,Cedar,C1,2025-01-01,,monthly,80,,,
  change,,C1,2025-08-01,,,120,,,
  pause,,C1,2025-11-01,,,,,,
  cancel,,C1,,2026-01-31,,,,,
  subscription,Dune,D1,2025-01-01,2025-09-30,monthly,60,,,
  subscription,Dune,D2,2026-04-01,,monthly,70,,,
  subscription,Elm,E1,2025-07-01,,monthly,500,,,
  fee,Elm,,2025-07-01,,,5000,,,
  subscription,Fir,F1,2025-08-01,2025-12-31,monthly,900,,,
  subscription,Gum,G1,2025-06-21,2026-06-20,annual,1200,,,
  subscription,Gum,G2,2026-07-10,,annual,1200,,,G1
  subscription,Holly,H1,2025-01-01,,monthly,40,,,
  pause,,H1,2026-06-01,2026-08-31,,,,,
  subscription,Ivy,I1,2025-01-01,,monthly,30,,,
  pause,,I1,2025-06-01,2025-06-30,,,,,
  """
