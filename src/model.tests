// Generates whole files, and checks the rules in NOTES.md on what the program prints for them.
// The model is written from README.md, and shares no code with the program.
import csv
import random
import time { Date, YearMonth }
import ./book
import ./report
import ./sheets
import ./timeline { Timeline }

// Days are counted from 1 January 2026. The ranges are small, so that contracts often meet.
type Offset = Int where 0 <= it <= 150
type GraceDays = Int where 0 <= it <= 70
type Cents = Int where 0 <= it <= 5000
type SeatCount = Int where 0 <= it <= 4
type Percentage = Int where 0 <= it <= 100
type Months = Int where 1 <= it <= 12
type Customer = ann | bob

data Deal {
  customer: Customer,
  start: Offset,
  length: Offset,
  months: Months,
  price: Cents,
  seats: SeatCount,
  // The days in these are counted from `start`.
  new_seats: (Offset, SeatCount)?,
  discount: (Offset, Offset, Percentage)?,
  pause: (Offset, Offset)?,
  canceled_after: Offset?,
}

const month_ends = [30, 58, 89, 119, 150, 180, 211, 242]

fn date(offset: Int) -> Date { Date.from_day_number(20_454 + offset) }
expect "{date(0)} {date(242)}" == "2026-01-01 2026-08-31"

fn amount(cents: Int) -> Text {
  "{if cents < 0 { "-" } else { "" }}{cents.abs() / 100}.{(cents.abs() % 100).zero_pad(2)}"
}

fn file_rows(deals: [Deal]) -> List<Text> {
  var lines = List<Text>()
  for id, deal in deals {
    term = "{date(deal.start)},{date(deal.start + deal.length)}"
    lines.push(
      "subscription,{deal.customer.name},{id},{term},{deal.months},{amount(deal.price)},{deal.seats},"
    )
    if deal.new_seats is some((from, seats)) and from <= deal.length {
      lines.push("change,,{id},{date(deal.start + from)},,,,{seats},")
    }

    if deal.discount is some((from, days, percent)) and from <= deal.length {
      lines.push(
        "discount,,{id},{date(deal.start + from)},{date(deal.start + from + days)},,,,{percent}%"
      )
    }

    if deal.pause is some((from, days)) and from <= deal.length {
      lines.push("pause,,{id},{date(deal.start + from)},{date(deal.start + from + days)},,,,")
    }

    if deal.canceled_after is some(days) {
      lines.push("cancel,,{id},,{date(deal.start + days)},,,,")
    }
  }

  lines
}

// Returns that table as CSV, or else the report, for January to August 2026.
fn output(
  lines: [Text],
  grace: GraceDays,
  sheet: sheets.Sheet?,
  last_column: Str = "discount",
) -> Text {
  header = "kind,customer,contract,start,end,period,price,seats,{last_column}"
  customers = book.read_accounts("{header}\n{lines.join("\n")}", grace)
  months = Timeline(
    customers,
    YearMonth { year: 2026, month: 1 },
    YearMonth { year: 2026, month: 8 },
    grace,
    date(999),
  )
  if sheet is some(chosen) {
    sheets.text(chosen, customers, months)
  } else {
    report.text(customers, months)
  }
}

fn Deal.last(self) -> Int { @start + min(@length, @canceled_after else @length) }

fn Deal.worth(self, day: Int) -> Int {
  age = day - @start
  if age < 0 or day > @last() { return 0 }
  if @pause is some((from, days)) and from <= age <= from + days { return 0 }
  seats = if @new_seats is some((from, count)) and from <= age { count } else { @seats }
  off = if @discount is some((from, days, percent)) and from <= age <= from + days {
    percent
  } else {
    0
  }

  (2 * @price * seats * (100 - off) + 100 * @months) / (200 * @months)
}

// Returns (old, new, cents) for each renewal, by trying every pair at every distance.
fn renewals(deals: [Deal], grace: Int) -> List<(Int, Int, Int)> {
  var pairs = List<(Int, Int, Int)>()
  for i, a in deals {
    for j, b in deals {
      gap = b.start - a.last() - 1
      if gap.abs() <= grace and a.start < b.start and a.last() < b.last() {
        pairs.push((i, j, gap))
      }
    }
  }

  // Ties go to the earliest end, then to the first old contract, and then to the last new one.
  pairs.sort_by(((i, j, gap)) => (gap.abs(), gap < 0, deals[i].last(), i, -j))
  var found = List<(Int, Int, Int)>()
  for (i, j, _) in pairs {
    given = found.filter(renewal => renewal.0 == i)
    taken = found.filter(renewal => renewal.1 == j)
    left = deals[i].worth(deals[i].last()) - given.sum(renewal => renewal.2)
    room = deals[j].worth(deals[j].start) - taken.sum(renewal => renewal.2)
    is_used_up = (left == 0 and given.size > 0) or (room == 0 and taken.size > 0)
    skips_one = given.any(a => taken.any(b => deals[a.1].start <= deals[b.0].start))
    if not is_used_up and not skips_one { found.push((i, j, min(left, room))) }
  }

  found
}

fn revenue(deals: [Deal], renewed: [(Int, Int, Int)], day: Int) -> Int {
  var total = 0
  for i, deal in deals {
    var worth = deal.worth(day)
    for (from, to, cents) in renewed {
      if from == i and deal.last() < day < deals[to].start { worth += cents }
      if from == i and deals[to].start <= day <= deal.last() { worth -= cents }
    }

    total += max(worth, 0)
  }

  total
}

// Counts the days without a contract on each side of `day`.
fn is_kept(deals: [Deal], grace: Int, day: Int) -> Bool {
  var before = day, after = day
  while before > -999 and not deals.any(deal => deal.start <= before <= deal.last()) { before -= 1 }
  while after < 999 and not deals.any(deal => deal.start <= after <= deal.last()) { after += 1 }
  after - before - 1 <= grace
}

fn expected_changes(name: Str, deals: [Deal], grace: Int) -> Text {
  renewed = renewals(deals, grace)
  var text = "", before = 0, has_paid = false, is_gone = true
  for day in month_ends {
    now = revenue(deals, renewed, day)
    var movement: Str = ""
    if is_gone {
      if now > 0 {
        movement = if has_paid { "returning" } else { "new" }
      }
    } else if not is_kept(deals, grace, day) {
      movement = "lost"
    } else if now != before {
      movement = if now > before { "expanded" } else { "reduced" }
    }

    if movement != "" {
      text += "{name},{date(day).year_month()},{movement},{amount(before)},{amount(now - before)},{amount(now)}\n"
      has_paid = true
      is_gone = movement == "lost"
    }

    before = now
  }

  text
}

test "each customer's changes match a simple model" (deals: [Deal; 7], grace: GraceDays) {
  var expected = "customer,month,movement,opening,change,closing\n"
  for customer in Customer.all {
    own = deals.filter(deal => deal.customer == customer).sorted_by(deal => deal.start)
    expected += expected_changes(customer.name, own, grace)
  }

  expect csv.rows(output(file_rows(deals), grace, :customers), ',') == csv.rows(expected, ',')
}

// Returns a table's rows without its heading.
fn sheet_rows(lines: [Text], grace: GraceDays, sheet: sheets.Sheet) -> List<List<Text>> {
  copy csv.rows(output(lines, grace, sheet), ',')[1..]
}

fn cents(cell: Str) -> Int {
  cell.replace(".", "").to_int() else panic("a cell is a number")
}

test "the printed tables balance, and agree with each other" (deals: [Deal; 7], grace: GraceDays) {
  lines = file_rows(deals)
  changes = sheet_rows(lines, grace, :customers)
  groups = sheet_rows(lines, grace, :retention)
  var closing = 0
  for row in sheet_rows(lines, grace, :movements) {
    expect cents(row[1]) == closing
    for i, movement in ["new", "expanded", "reduced", "lost", "returning"] {
      listed = changes.filter(change => change[1] == row[0] and change[2] == movement)
      expect cents(row[2 + i]) == listed.sum(change => cents(change[4]))
      closing += cents(row[2 + i])
    }

    expect cents(row[7]) == closing
    this_month = groups.filter(group => group[1] == row[0])
    expect this_month.sum(group => cents(group[3])) == closing
    expect "{this_month.sum(group => cents(group[4]))}" == row[8]
    expect this_month.filter(group => group[2] == "0").sum(group => cents(group[3]))
      == cents(row[2])
  }
}

test "fees and the order of the rows change nothing" (
  deals: [Deal; 7],
  fees: List<(Customer, Offset, Cents)>,
  grace: GraceDays,
  seed: u64,
) {
  var lines = file_rows(deals)
  expected = output(lines, grace, none)
  for (customer, day, price) in fees {
    lines.push("fee,{customer.name},0,{date(day)},,,{amount(price)},,")
  }

  var rng = random.new(seed)
  rng.shuffle(edit lines)
  expect output(lines, grace, none) == expected
}

// Each term is a contract's extra days, and how late its renewal is within the grace period, where
// half way is on time.
test "renewals at the same price move nothing" (
  terms: [(Offset, Percentage); 6],
  grace: GraceDays,
  price: Cents,
  is_named: Bool,
) {
  // Below three grace periods, a contract can end closer to the renewal of its renewal than to its
  // own. Only `replaces` can then tell one run of contracts from two: see book.tests.
  shortest = if is_named { grace } else { 3 * grace }
  var lines = List<Text>(), start = 0
  for id, (days, lateness) in terms {
    last = start + shortest + days
    end = if id == terms.size - 1 { "" } else { "{date(last)}" }
    replaces = if is_named and id > 0 { "{id - 1}" } else { "" }
    lines.push("subscription,ann,{id},{date(start)},{end},monthly,{amount(price + 1)},,{replaces}")
    start = last + 1 - grace + grace * lateness / 50
  }

  changes = csv.rows(output(lines, grace, :customers, last_column: "replaces"), ',')
  expect changes.map(row => row[2]) == ["movement", "new"]
}
