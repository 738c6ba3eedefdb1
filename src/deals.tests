// Draws companies' contracts, and writes them as files. None of this uses the program's code.
import time { Date, YearMonth }

// The ranges are small, so that contracts often meet.
pub type Offset = Int where 0 <= it <= 150
pub type GraceDays = Int where 0 <= it <= 70
pub type Cents = Int where 0 <= it <= 5000
pub type Lateness = Int where -72 <= it <= 72
type SeatCount = Int where 0 <= it <= 4
type Hundredths = Int where 0 <= it <= 10_000
type Months = Int where 1 <= it <= 12
pub type Position = Int where 0 <= it <= 6
type FourYears = Int where 0 <= it <= 1460
type MonthsShown = Int where 1 <= it <= 30

pub type Customer = ann | bob
pub type Billing = weekly | every_few_months(Months)
pub type Off = percent(Hundredths) | amount(Cents)

// A number of days says how long after the row's start its `end` is. None leaves that blank.
pub type Event =
  | price(Cents)
  | seats(SeatCount)
  | price_and_seats(Cents, SeatCount)
  | discount(Off, days: Offset?)
  | pause(days: Offset?)
  | cancel
  | notice

// Each event comes with the number of days since the contract's start.
type Events = List<(Offset, Event)> where it.size <= 4
pub type Length = open | days(Offset) | fortnights(Months) | weeks(Offset)

pub data Sketch {
  length: Length,
  billing: Billing,
  price: Cents,
  seats: SeatCount,
  discount: Off?,
  events: Events,
}

// A contract's row and the rows about it. Its days are counted from 1 January 1970.
pub data Deal {
  id: Int,
  customer: Customer,
  start: Int,
  end: Int?,
  billing: Billing,
  price: Int,
  seats: Int,
  discount: Off?,
  events: List<(Int, Event)>,
  replaces: Int? = none,
}

pub fn Deal.began(self) -> Bool {
  not @events.any(((day, event)) => event is :cancel | :notice and day < @start)
}

// Cancels the contract before its first day.
pub fn Deal.called_off(self) -> Deal {
  Deal { ..self, events: @events + [(@start - 1, Event.cancel)] }
}

// Goes back through any contracts that never began.
pub fn Deal.replaced(self, all: [Deal]) -> Int? {
  named = try all.first_where(other => other.id == @replaces)
  if named.began() { named.id } else { named.replaced(all) }
}

// Returns the contracts that replace this one, and have started by the day.
pub fn Deal.replacements_by(self, day: Int, all: [Deal]) -> List<Deal> {
  all.filter(other => other.start <= day and other.began() and other.replaced(all) == @id)
}

// The day is a cancellation's `start` if it has notice, and otherwise its `end`.
pub fn Deal.is_too_late_to_cancel(self, day: Int, has_notice: Bool, all: [Deal]) -> Bool {
  (has_notice and @end is some(last) and day > last) or not @replacements_by(day, all).is_empty()
}

// Moves each event to a day on which a file may have it.
pub fn Sketch.deal(self, id: Int, customer: Customer, start: Int) -> Deal {
  days: Int? = match @length {
    :open => none
    :days(count) => count
    :fortnights(count) => 14 * count
    :weeks(count) => 7 * count
  }

  var events = List<(Int, Event)>()
  for (age, event) in @events {
    // A cancellation may come before the start, or after the end.
    day = if event is :cancel | :notice {
      start + age - 10
    } else {
      start + age % (1 + (days else 999))
    }

    if not events.any(((other_day, other)) => other_day == day and event.clashes_with(other)) {
      events.push((day, event))
    }
  }

  end = days.map(count => start + count)
  Deal {
    id,
    customer,
    start,
    end,
    billing: @billing,
    price: @price,
    seats: @seats,
    discount: @discount,
    events,
  }
}

pub fn Event.new_price(self) -> Int? {
  if self is :price(cents) | :price_and_seats(cents, _) { cents } else { none }
}

pub fn Event.new_seats(self) -> Int? {
  if self is :seats(count) | :price_and_seats(_, count) { count } else { none }
}

fn Event.clashes_with(self, other: Event) -> Bool {
  (@new_price() is not none and other.new_price() is not none)
    or (@new_seats() is not none and other.new_seats() is not none)
}

// A contract starts soon after the company opens, or around the end of one that was drawn earlier.
type Start = early(Offset) | follows(Position, Lateness) | replaces(Position, Lateness)

pub data Company {
  opened: FourYears,
  contracts: [(Customer, Start, Sketch); 7],
  grace: GraceDays,
  months_hidden: Position,
  months_shown: MonthsShown,
}

// The years from 2023 on have a leap day in them.
const first_opening: Int = Date { year: 2023, month: 1, day: 1 }.day_number()
expect "{date(first_opening)}" == "2023-01-01"

// Tests that draw no company start here, shortly before a year's end and a leap day.
pub const start_day: Int = Date { year: 2023, month: 12, day: 9 }.day_number()

pub fn Company.first_day(self) -> Int { first_opening + @opened }

// These are the values of --from and --to.
pub fn Company.from(self) -> YearMonth { months_after(date(@first_day()), @months_hidden) }

pub fn Company.to(self) -> YearMonth { months_after(@from().first_day(), @months_shown - 1) }

fn months_after(start: Date, count: Int) -> YearMonth {
  start.year_month().plus_months(count) else panic("a drawn month is in range")
}

pub fn Company.deals(self) -> List<Deal> {
  var deals = List<Deal>()
  for id, (customer, start, sketch) in @contracts {
    deals.push(match start {
      :early(days) => sketch.deal(id, customer, @first_day() + days)
      :follows(position, lateness) | :replaces(position, lateness) if id > 0 => {
        earlier = deals[position % id]
        first_day = max((earlier.end else earlier.start + 60) + 1 + lateness, earlier.start + 1)
        replaces = if start is :replaces(..) { some(earlier.id) } else { none }
        Deal { ..sketch.deal(id, earlier.customer, first_day), replaces }
      }
      else => sketch.deal(id, customer, @first_day())
    })
  }

  deals
}

pub fn date(day: Int) -> Date { Date.from_day_number(day) }

pub fn amount(cents: Int) -> Text {
  "{if cents < 0 { "-" } else { "" }}{cents.abs() / 100}.{(cents.abs() % 100).zero_pad(2)}"
}

// One row of a file.
pub data Line {
  kind: Text,
  customer: Text = "",
  contract: Text = "",
  start: Text = "",
  end: Text = "",
  period: Text = "",
  price: Text = "",
  seats: Text = "",
  discount: Text = "",
  replaces: Text = "",
  note: Text = "",
}

pub const header = "kind,customer,contract,start,end,period,price,seats,discount,replaces,note"

pub fn Line.written(self) -> Text {
  "{@kind},{@customer},{@contract},{@start},{@end},{@period},{@price},{@seats},{@discount},{@replaces},{@note}"
}

pub fn file(lines: [Line]) -> Text { "{header}\n{lines.map(line => line.written()).join("\n")}" }

// Leaves out the cancellations that are too late, which no file may have.
pub fn file_lines(deals: [Deal]) -> List<Line> {
  deals.flat_map(deal => {
    allowed = deal.events.filter(((day, event)) => {
      not (event is :cancel | :notice and deal.is_too_late_to_cancel(day, event is :notice, deals))
    })

    [deal.line()] + allowed.map(((day, event)) => event.line(deal.id, day))
  })
}

pub fn Deal.line(self) -> Line {
  Line {
    kind: "subscription",
    customer: @customer.name,
    contract: "{@id}",
    start: "{date(@start)}",
    end: date_cell(@end),
    period: period_cell(@billing),
    price: amount(@price),
    seats: if @seats == 1 { "" } else { "{@seats}" },
    discount: @discount.map(off => off.cell()) else "",
    replaces: @replaces.map(id => "{id}") else "",
  }
}

fn Event.line(self, id: Int, day: Int) -> Line {
  line = Line { kind: "change", contract: "{id}", start: "{date(day)}" }
  match self {
    :price(cents) => Line { ..line, price: amount(cents) }
    :seats(count) => Line { ..line, seats: "{count}" }
    :price_and_seats(cents, count) => Line { ..line, price: amount(cents), seats: "{count}" }
    :discount(off, days) => Line {
      ..line,
      kind: "discount",
      end: date_cell(days.map(n => day + n)),
      discount: off.cell(),
    }
    :pause(days) => Line { ..line, kind: "pause", end: date_cell(days.map(n => day + n)) }
    :cancel => Line { ..line, kind: "cancel", start: "", end: "{date(day)}" }
    :notice => Line { ..line, kind: "cancel" }
  }
}

fn date_cell(day: Int?) -> Text { day.map(number => "{date(number)}") else "" }

fn period_cell(billing: Billing) -> Text {
  match billing {
    :weekly => "weekly"
    :every_few_months(1) => "monthly"
    :every_few_months(3) => "quarterly"
    :every_few_months(6) => "semiannual"
    :every_few_months(12) => "annual"
    :every_few_months(count) => "{count}"
  }
}

fn Off.cell(self) -> Text {
  match self {
    :percent(hundredths) => "{amount(hundredths)}%"
    :amount(cents) => amount(cents)
  }
}
