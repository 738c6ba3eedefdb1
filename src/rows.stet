// Reads the rows of the CSV file, and checks each one by itself. book.stet puts them together.
import csv
import time
import unicode
import ./calendar { Day, Span, forever }
import ./contracts {
  Contract, Discount, DiscountSize, Percent, PercentOff, BillingPeriod, Price, Seats,
}
import ./kinds { Kind, kind_names }
import ./problems { Problem, contract_problem }
import ./quotes
import ./scanner { Scanner }

pub data Subscription {
  line: Int,
  id: Text,
  customer: Text,
  contract: Contract,
  replaces: Text? = none,  // another contract's id
}

// A row about a contract that has a subscription row of its own, anywhere in the file.
pub data Amendment { line: Int, id: Text, customer: Text?, event: Event }

pub fn Amendment.problem(self, complaint: Str) -> Problem {
  contract_problem(@line, @id, complaint)
}

pub type Event =
  | change(day: Day, price: Price?, seats: Seats?)
  | discount(Discount)
  | pause(Span)
  | cancel(Cancellation)

// These are the row's `start` and `end`.
pub data Cancellation { notice: Day?, last_day: Day? }
  where notice is not none or last_day is not none

pub fn Cancellation.date(self) -> Day { @notice else @last_day else never }

// There's no place here for one-time fees, so nothing that's worked out later can count one.
pub data Rows { subscriptions: List<Subscription> = [], amendments: List<Amendment> = [] }

type Column =
  | kind
  | customer
  | contract
  | start
  | end
  | period
  | price
  | seats
  | discount
  | replaces
  | note

// A cell that its row has no use for is refused, since its author must have meant something by it.
table has_use_for(kind: Kind, column: Column) -> Bool {
  _                 | :kind or :note         => true
  _                 | :customer or :contract => true
  _                 | :start                 => true
  :subscription     | _                      => true
  :change or :fee   | :price or :seats       => true
  :pause or :cancel | :end                   => true
  :discount         | :end or :discount      => true
  _                 | _                      => false
}

table NamedPeriod | period: BillingPeriod {
  weekly          | :weekly
  monthly         | :months(1)
  quarterly       | :months(3)
  semiannual      | :months(6)
  annual          | :months(12)
  yearly          | :months(12)
}

pub fn decode(input: [u8]) -> Str {
  if input.utf8() is some(text) { return text }
  index = input.split('\n').list().find_where(line => line.utf8() is none)
    else panic("valid lines make a valid text")
  fail Problem { line: index + 1, message: "the text isn't UTF-8" }
}

pub fn read_all(text: Str) -> Rows {
  // A row that can't be read is never skipped, and no file with a stray quote is accepted.
  claim if succeeds {
    Scanner.next never failed and Row.kind never failed and Rows.add never failed
  }

  claim if succeeds {
    csv.Reader.next never failed and quotes.first_stray returned none
  }

  var scanner = Scanner(text), rows = Rows {}
  check_header(scanner.reader.names, scanner.reader.line)
  while scanner.next() {
    row = Row { reader: scanner.reader }
    if not row.is_blank() { rows.add(row, row.kind()) }
  }

  rows
}

// A misspelled column, if it were ignored, would give a wrong report that looks right.
fn check_header(names: [Text], line: Int) {
  if names.first_where(name => Column.from_name(name) is none) is some(unknown) {
    known = Column.all.map(column => column.name).join(", ")
    fail Problem { line, message: "unknown column \"{unknown}\": the columns are {known}" }
  }

  if not names.has("kind") {
    fail Problem { line, message: "the header has no kind column" }
  }
}

fn Rows.add(edit self, row: Row, kind: Kind) {
  proved require has_use_for(kind, :end) or not row.has(:end)
  claim if kind is :fee { identical(self, old self) }

  // No row is accepted that ends before it starts, whatever its kind.
  claim if row.day(:start) returns first and row.day(:end) returns last { fails or first <= last }

  match kind {
    :subscription => @subscriptions.push(row.subscription())
    :change => @amendments.push(row.amendment(row.change()))
    :discount => @amendments.push(row.amendment(:discount(row.discount())))
    :pause => @amendments.push(row.amendment(:pause(row.span())))
    :cancel => @amendments.push(row.amendment(:cancel(row.cancellation())))
    :fee => row.check_fee()
  }
}

// The row that a reader is at.
type Row { reader: read csv.Reader }

fn Row.is_blank(self) -> Bool { @reader.row.all(cell => cell.is_blank()) }

fn Row.kind(self) -> Kind {
  kind = Kind.read(@required(:kind)) else fail @misfit(:kind, "one of {kind_names}")
  for column in Column.all {
    if @has(column) and not has_use_for(kind, column) {
      fail @problem("{column.name} has to be blank in a {kind.name} row")
    }
  }

  kind
}

fn Row.subscription(self) -> Subscription {
  Subscription {
    line: @reader.line,
    id: @required(:contract),
    customer: @required(:customer),
    replaces: @optional(:replaces),
    contract: Contract {
      term: @span(),
      period: @period(),
      price: @price(),
      seats: if @has(:seats) { @seats() } else { 1 },
      discounts: if @has(:discount) { [@discount()] } else { [] },
    },
  }
}

fn Row.amendment(self, take event: Event) -> Amendment {
  Amendment { line: @reader.line, id: @required(:contract), customer: @optional(:customer), event }
}

fn Row.change(self) -> Event {
  if not @has(:price) and not @has(:seats) { fail @problem("a change needs a price or seats") }
  price = if @has(:price) { some(@price()) } else { none }
  seats = if @has(:seats) { some(@seats()) } else { none }
  :change(@day(:start), price, seats)
}

fn Row.discount(self) -> Discount {
  size = read_discount(@required(:discount))
    else fail @misfit(:discount, "an amount such as 25.00, or from 0% to 100%")
  Discount { span: @span(), size }
}

fn read_discount(text: Str) -> DiscountSize? {
  number = text.strip_suffix("%") else return :amount(try read_price(text))
  :percent(try PercentOff.of(try Percent.read(number)))
}

fn Row.cancellation(self) -> Cancellation {
  if not @has(:start) and not @has(:end) { fail @problem("a cancellation needs a start or an end") }
  if not @has(:start) { return Cancellation { notice: none, last_day: @day(:end) } }
  span = @span()
  Cancellation { notice: span.first, last_day: if @has(:end) { span.last } else { none } }
}

fn Row.check_fee(self) {
  _ = @day(:start)
  _ = @price()
  if @has(:seats) { _ = @seats() }
}

fn Row.span(self) -> Span {
  first = @day(:start)
  last = if @has(:end) { @day(:end) } else { forever }
  if last < first { fail @problem("end is before start") }
  Span { first, last }
}

fn Row.day(self, column: Column) -> Day {
  date = time.Date.parse(@required(column)) else fail @misfit(column, "a date such as 2026-01-31")
  date.day_number()
}

fn Row.period(self) -> BillingPeriod {
  cell = @required(:period).lower_ascii()
  if NamedPeriod.from_name(cell) is some(named) { return named.period }
  if cell.to_int() is some(months) and months >= 1 { return :months(months) }
  names = NamedPeriod.all.map(named => named.name).join(", ")
  fail @misfit(:period, "{names} or a number of months")
}

fn Row.price(self) -> Price {
  read_price(@required(:price)) else fail @misfit(:price, "an amount such as 1200 or 49.99")
}

fn read_price(text: Str) -> Price? { Price.of(try contracts.Money.read(text)) }

fn Row.seats(self) -> Seats {
  if @required(:seats).to_int() is some(seats) and seats >= 0 { return seats }
  fail @misfit(:seats, "a whole number, 0 or more")
}

// A column that the file leaves out is blank in every row.
fn Row.cell(self, column: Column) -> Str { unicode.trim(@reader.get(column.name) else "") }

fn Row.has(self, column: Column) -> Bool { not @cell(column).is_empty() }

fn Row.optional(self, column: Column) -> Str? {
  if @has(column) { @cell(column) } else { none }
}

fn Row.required(self, column: Column) -> Str {
  if not @has(column) { fail @problem("{column.name} is missing") }
  @cell(column)
}

fn Row.misfit(self, column: Column, expected: Str) -> Problem {
  @problem("{column.name} is \"{@cell(column)}\", but has to be {expected}")
}

fn Row.problem(self, message: Str) -> Problem { Problem { line: @reader.line, message } }
