// Generates whole files, and checks the rules in NOTES.md on what the program prints for them.
// The model is written from README.md, and shares no code with the program.
import csv
import random
import time { Date, YearMonth }
import ./accounts { Account }
import ./book
import ./deals {
  Billing, Cents, Company, Customer, Deal, Event, GraceDays, Lateness, Line, Off, Offset, Position,
  Sketch, amount, date, file, file_lines,
}
import ./periods { Grouping }
import ./reading { account_of }
import ./report
import ./sheets
import ./timeline { Timeline }

const output_window = 3

// Returns that table as CSV, or else the report.
fn output(lines: [Line], company: Company, sheet: sheets.Sheet?) -> Text {
  customers = book.read_accounts(file(lines), company.grace)
  months =
    Timeline(customers, company.from(), company.to(), company.grace, date(99_999), Grouping {})
  if sheet is some(chosen) {
    sheets.text(chosen, customers, months, output_window, none)
  } else {
    report.text(customers, months, output_window, none)
  }
}

// A contract that began, with its last day once it has been canceled or replaced.
data Served { deal: Deal, start: Int, last: Int }

const no_end = 99_999

// Returns the contracts that began, in the order of their starts.
fn served(all: [Deal]) -> List<Served> {
  begun =
    all.filter(deal => deal.began()).map(deal => Deal { ..deal, replaces: deal.replaced(all) })
  begun.sorted_by(deal => deal.start).map(deal => {
    cuts = begun.filter(other => other.replaces == deal.id).map(other => other.start - 1)
    Served { deal, start: deal.start, last: min(deal.last_paid_day(), cuts.min() else no_end) }
  })
}

fn Deal.last_paid_day(self) -> Int {
  var last = @end else no_end
  for (day, event) in @events {
    if event is :cancel { last = min(last, day) }
    if event is :notice { last = min(last, @next_bill_after(day) - 1) }
  }

  last
}

// Goes through the bills one at a time.
fn Deal.next_bill_after(self, day: Int) -> Int {
  var count = 0
  while @bill_day(count) <= day { count += 1 }
  @bill_day(count)
}

fn Deal.bill_day(self, count: Int) -> Int {
  :every_few_months(length) = @billing else return @start + 7 * count
  first = date(@start)
  months = first.year * 12 + first.month - 1 + count * length
  month = YearMonth { year: months / 12, month: months % 12 + 1 }
  min(month.first_day().day_number() + first.day - 1, month.last_day().day_number())
}

// A discount or a pause only counts if one of its days is followed by the first of a month.
fn is_in_force(from: Int, days: Int?, day: Int) -> Bool {
  last = from + (days else return true)
  day <= last and date(from).year_month() != date(last + 1).year_month()
}

// Plays the contract's events up to the day.
fn Served.worth(self, day: Int) -> Int {
  if day < @start or day > @last { return 0 }
  var price = @deal.price, seats = @deal.seats, discounts = List<Off>()
  if @deal.discount is some(off) { discounts.push(off) }
  for (from, event) in @deal.events.sorted_by(dated => dated.0) {
    if from > day { break }
    price = event.new_price() else price
    seats = event.new_seats() else seats
    if event is :pause(days) and is_in_force(from, days, day) { return 0 }
    if event is :discount(off, days) and is_in_force(from, days, day) { discounts.push(off) }
  }

  // The bill is in ten-thousandths of a cent.
  bill = price * seats * 10_000 - discounts.sum(off => match off {
    :percent(hundredths) => price * seats * hundredths
    :amount(cents) => cents * 10_000
  })

  (bills, months) = if @deal.billing is :every_few_months(count) { (1, count) } else { (52, 12) }
  (2 * max(bill, 0) * bills + 10_000 * months) / (20_000 * months)
}

// Returns (old, new, cents) for each renewal, by trying every pair at every distance. Those that
// the file names go first, whatever else holds.
fn renewals(deals: [Served], grace: Int) -> List<(Int, Int, Int)> {
  var named = List<(Int, Int, Int)>(), pairs = List<(Int, Int, Int)>()
  for i, a in deals {
    for j, b in deals {
      gap = b.start - a.last - 1
      if gap.abs() <= grace and a.start < b.start and a.last < b.last {
        if b.deal.replaces == a.deal.id { named.push((i, j, gap)) } else { pairs.push((i, j, gap)) }
      }
    }
  }

  // Ties go to the earliest end, then to the first old contract, and then to the last new one.
  pairs.sort_by(((i, j, gap)) => (gap.abs(), gap < 0, deals[i].last, i, -j))
  var found = List<(Int, Int, Int)>()
  for at, (i, j, _) in named + pairs {
    given = found.filter(renewal => renewal.0 == i)
    taken = found.filter(renewal => renewal.1 == j)
    left = deals[i].worth(deals[i].last) - given.sum(renewal => renewal.2)
    room = deals[j].worth(deals[j].start) - taken.sum(renewal => renewal.2)
    is_used_up = (left == 0 and given.size > 0) or (room == 0 and taken.size > 0)
    skips_one = given.any(a => taken.any(b => deals[a.1].start <= deals[b.0].start))
    is_named = named.any(renewal => renewal.0 == i)
    if at < named.size or not (is_named or is_used_up or skips_one) {
      found.push((i, j, min(left, room)))
    }
  }

  found
}

// Adds what's in a gap to what's billed, and takes off what an overlap would count twice.
fn counted_on(deals: [Served], renewed: [(Int, Int, Int)], day: Int) -> Int {
  gaps = renewed.filter(((from, to, _)) => deals[from].last < day < deals[to].start)
  overlaps = renewed.filter(((from, to, _)) => deals[to].start <= day <= deals[from].last)
  var total = deals.sum(deal => deal.worth(day)) + gaps.sum(renewal => renewal.2)
  var shares = renewed.filter(renewal => not overlaps.has(renewal))
  for (from, to, _) in overlaps {
    given = shares.filter(share => share.0 == from).sum(share => share.2)
    taken = shares.filter(share => share.1 == to).sum(share => share.2)
    doubled = max(min(deals[from].worth(day) - given, deals[to].worth(day) - taken), 0)
    shares.push((from, to, doubled))
    total -= doubled
  }

  total
}

// Counts the days without a contract on each side of `day`, as far as it takes to tell.
fn is_kept(deals: [Served], grace: Int, day: Int) -> Bool {
  var before = day, after = day
  while before > day - 99 and not deals.any(deal => deal.start <= before <= deal.last) {
    before -= 1
  }

  while after < day + 99 and not deals.any(deal => deal.start <= after <= deal.last) { after += 1 }
  after - before - 1 <= grace
}

// One customer's month. Its movement is blank if there was none.
pub data Change { customer: Customer, month: YearMonth, movement: Text, before: Int, now: Int }

// Returns each customer's months, from the one in which the company opened.
pub fn expected_changes(company: Company) -> List<Change> {
  var changes = List<Change>()
  for customer in Customer.all {
    own = served(company.deals().filter(deal => deal.customer == customer))
    renewed = renewals(own, company.grace)
    var before = 0, has_paid = false, is_gone = true
    for month in date(company.first_day()).year_month().through(company.to()) {
      day = month.last_day().day_number()
      now = counted_on(own, renewed, day)
      var movement: Str = ""
      if is_gone {
        if now > 0 {
          movement = if has_paid { "returning" } else { "new" }
        }
      } else if not is_kept(own, company.grace, day) {
        movement = "lost"
      } else if now != before {
        movement = if now > before { "expanded" } else { "reduced" }
      }

      if movement != "" {
        has_paid = true
        is_gone = movement == "lost"
      }

      changes.push(Change { customer, month, movement, before, now })
      before = now
    }
  }

  changes
}

// Returns a table's rows without its heading.
fn sheet_rows(lines: [Line], company: Company, sheet: sheets.Sheet) -> List<List<Text>> {
  copy csv.rows(output(lines, company, sheet), ',')[1..]
}

// The values of --by and --year-end.
pub type Unit = month | quarter | year
pub data Layout { unit: Unit, year_end: time.Month }

pub fn Layout.options(self) -> Text { "--by {@unit.name} --year-end {@year_end}" }

fn Layout.ends_in(self, month: YearMonth) -> Bool {
  match @unit {
    :month => true
    :quarter => [0, 3, 6, 9].any(later => month.month % 12 == (@year_end + later) % 12)
    :year => month.month == @year_end
  }
}

fn months_before(month: YearMonth, count: Int) -> YearMonth {
  month.plus_months(-count) else panic("a drawn month is in range")
}

// Returns each row's months. It steps back from --from until the month before ends a period.
pub fn Layout.rows(self, company: Company) -> List<List<YearMonth>> {
  var first = company.from()
  while not @ends_in(months_before(first, 1)) { first = months_before(first, 1) }
  var rows = List<List<YearMonth>>()
  for month in first.through(company.to()) {
    if @ends_in(months_before(month, 1)) { rows.push([]) }
    rows[rows.size - 1].push(month)
  }

  rows
}

// Returns the rows that `--csv movements` should have, up to the column of customers.
pub fn expected_movements(company: Company, layout: Layout) -> List<List<Text>> {
  all = expected_changes(company)
  layout.rows(company).map(months => {
    (first, last) = (months[0], months[months.size - 1])
    opening = all.filter(change => change.month == first).sum(change => change.before)
    var row: List<Text> = [
      if layout.unit == :month { "{first}" } else { "{first}..{last}" },
      amount(opening),
    ]
    for movement in ["new", "expanded", "reduced", "lost", "returning"] {
      moved = all.filter(change => months.has(change.month) and change.movement == movement)
      row.push(amount(moved.sum(change => change.now - change.before)))
    }

    closing = all.filter(change => change.month == last).map(change => change.now)
    row + [amount(closing.sum()), "{closing.count(now => now > 0)}"]
  })
}

// Drawn companies last for about three years, so most windows have to be short.
pub type ShortWindow = Int where 1 <= it <= 14

fn percentage(part: Int, whole: Int) -> Text {
  tenths = part.mul_div(1000, whole, :half_up) else return ""
  "{tenths / 10}.{tenths % 10}"
}

// Returns the rows that `--csv rates` should have, without the last column.
pub fn expected_rates(company: Company, layout: Layout, window: Int) -> List<List<Text>> {
  all = expected_changes(company)
  layout.rows(company).map(months => {
    month = months[months.size - 1]
    earlier = months_before(month, window)
    current = all.filter(change => change.month == month)
    var base = List<Int>(), lost = List<Int>(), differences = List<Int>(), others = 0
    for change in current {
      own = all.filter(other => other.customer == change.customer)
      paid = own.filter(other => other.month == earlier).sum(other => other.now)
      turns = own
        .filter(other => earlier < other.month <= month)
        .filter(other => other.movement == "lost" or other.movement == "returning")
      if paid == 0 {
        others += change.now
        continue
      }

      base.push(paid)
      if turns.last() is some(turn) and turn.movement == "lost" {
        lost.push(paid)
      } else {
        differences.push(change.now - paid)
      }
    }

    expanded = differences.filter(difference => difference > 0).sum()
    reduced = differences.filter(difference => difference < 0).sum()
    closing = current.sum(change => change.now)
    ["{month}"] + [base.sum(), expanded, reduced, -lost.sum(), others, closing].map(amount) + [
      "{base.size}",
      "{lost.size}",
      percentage(base.sum() + expanded + reduced - lost.sum(), base.sum()),
      percentage(base.sum() + reduced - lost.sum(), base.sum()),
      percentage(lost.sum(), base.sum()),
      percentage(lost.size, base.size),
    ]
  })
}

// A starting group, with its cents and its paying customers in each month from its first.
pub data Group { first: YearMonth, revenue: List<Int>, customers: List<Int> }

pub fn expected_groups(company: Company) -> List<Group> {
  all = expected_changes(company)
  firsts = all.filter(change => change.movement == "new")
  Set.of(firsts.map(change => change.month)).keys().sorted().map(first => {
    members = firsts.filter(change => change.month == first).map(change => change.customer)
    months = first.through(company.to()).map(month => {
      all.filter(change => change.month == month and members.has(change.customer))
    })

    Group {
      first,
      revenue: months.map(changes => changes.sum(change => change.now)),
      customers: months.map(changes => changes.count(change => change.now > 0)),
    }
  })
}

fn cents(cell: Str) -> Int {
  cell.replace(".", "").to_int() else panic("a cell is a number")
}

// The values of --round.
pub table Scale | size: Int {
  units         | 100
  thousands     | 100_000
}

pub fn Scale.nearest(self, exact: Int) -> Int { exact.sign() * ((exact.abs() + @size / 2) / @size) }

// Returns the row with these columns rounded. It tries every set of movements that could go the
// other way, and of those that add up, picks the smallest, then the closest, then the leftmost.
pub fn Scale.rounded(self, row: [Text], first: Int, last: Int) -> List<Text> {
  exact = row[first..last + 1].map(cell => cents(cell))
  end = exact.size - 1
  var ways = List<(Int, Int, List<Int>, List<Int>)>()
  for bits in 0..1 << (end - 1) {
    var shown = exact.map(each => @nearest(each)), turned = List<Int>()
    for i in 1..end {
      if ((bits >> (i - 1)) & 1) == 1 {
        shown[i] += (exact[i] - shown[i] * @size).sign()
        turned.push(i)
      }
    }

    error = List.filled_by(end, i => (exact[i] - shown[i] * @size).abs()).sum()
    if shown[..end].sum() == shown[end] { ways.push((turned.size, error, turned, shown)) }
  }

  row[..first] + ways.sorted()[0].3.map(count => "{count}") + row[last + 1..]
}

test "the printed tables balance, and agree with each other" (company: Company) {
  lines = file_lines(company.deals())
  changes = sheet_rows(lines, company, :customers)
  groups = sheet_rows(lines, company, :retention)

  // The retention table has the months before --from too.
  month_before = "{date(company.from().first_day().day_number() - 1).year_month()}"
  var closing = groups.filter(group => group[1] == month_before).sum(group => cents(group[3]))
  for row in sheet_rows(lines, company, :movements) {
    expect cents(row[1]) == closing
    for i, movement in ["new", "expanded", "reduced", "lost", "returning"] {
      listed = changes.filter(change => change[1] == row[0] and change[2] == movement)
      expect cents(row[2 + i]) == listed.sum(change => cents(change[4]))
      closing += cents(row[2 + i])
    }

    expect cents(row[7]) == closing
    this_month = groups.filter(group => group[1] == row[0])
    expect this_month.sum(group => cents(group[3])) == closing
    expect "{this_month.sum(group => cents(group[4]))}" == row[8]
    expect this_month.filter(group => group[2] == "0").sum(group => cents(group[3]))
      == cents(row[2])
  }
}

test "a customer outside the base changes no rate" (company: Company) {
  all = company.deals()
  with_bob = sheet_rows(file_lines(all), company, :rates)
  without = sheet_rows(file_lines(all.filter(deal => deal.customer != :bob)), company, :rates)
  paid = expected_changes(company).filter(change => change.customer == :bob and change.now > 0)
  for i, month in company.from().through(company.to()) {
    if not paid.any(change => change.month == months_before(month, output_window)) {
      expect with_bob[i][9..13] == without[i][9..13]
    }
  }
}

test "fees and the order of the rows change nothing" (
  company: Company,
  fees: List<(Customer, Offset, Cents)>,
  seed: u64,
) {
  var lines = file_lines(company.deals())
  expected = output(lines, company, none)
  for (customer, days, price) in fees {
    start = "{date(company.first_day() + days)}"
    lines.push(Line {
      kind: "fee",
      customer: customer.name,
      contract: "0",
      start,
      price: amount(price),
      seats: "2",
    })
  }

  var rng = random.new(seed)
  rng.shuffle(edit lines)
  expect output(lines, company, none) == expected
}

// The rows cover each contract's first and last days, which are the ones that pair it, unless
// that's a month's last day.
test "discounts and pauses that cover no month's last day change no figure" (
  company: Company,
  extras: [(Off?, Offset, Offset); 7],
) {
  all = company.deals()
  var with_extras = copy all
  for deal in served(all) {
    (off, before, after) = extras[deal.deal.id]
    for day in [deal.start, deal.last] {
      month = date(day).year_month()
      first = max(day - before, month.first_day().day_number())
      last = min(day + after, month.last_day().day_number() - 1)
      if last < day { continue }
      event: Event = if off is some(size) {
        :discount(size, last - first)
      } else {
        :pause(last - first)
      }

      with_extras[deal.deal.id].events.push((first, event))
    }
  }

  for sheet in [none, some(sheets.Sheet.customers)] {
    expect output(file_lines(with_extras), company, sheet)
      == output(file_lines(all), company, sheet)
  }
}

// This is what README.md promises of a renewal, and has none of the steps that pair contracts.
test "the smaller of two contracts counts in a gap, and the larger in an overlap" (
  sketches: [Sketch; 2],
  lateness: Lateness,
  is_named: Bool,
  grace: GraceDays,
) {
  first = sketches[0].deal(0, :ann, 19_700)
  start = max(min(first.last_paid_day(), 21_000) + 1 + lateness, first.start + 1)
  second = Deal { ..sketches[1].deal(1, :ann, start), replaces: if is_named { 0 } else { none } }
  [earlier, later] = served([first, second]) else return
  account = account_of([first, second], grace)
  is_renewal = earlier.last < later.last and (start - earlier.last - 1).abs() <= grace
  for day in start - 75..start + 75 {
    expected = if is_renewal and earlier.last < day < start {
      min(earlier.worth(earlier.last), later.worth(start))
    } else if is_renewal {
      max(earlier.worth(day), later.worth(day))
    } else {
      earlier.worth(day) + later.worth(day)
    }

    expect account.revenue_on(day).units == expected
  }
}

type Prices = [Cents; 4]

// Returns a contract of 40 days, with a new price for every ten.
fn changing(id: Int, start: Int, prices: Prices) -> Deal {
  Deal {
    id,
    customer: :ann,
    start,
    end: start + 39,
    billing: :every_few_months(1),
    price: 0,
    seats: 1,
    discount: none,
    events: List.filled_by(prices.size, i => (start + 10 * i, Event.price(prices[i]))),
  }
}

test "the larger side counts in the overlap of a merge or a split" (
  whole_prices: Prices,
  part_prices: [Prices; 3],
  is_merge: Bool,
) {
  (whole_start, parts_start) = if is_merge { (19_720, 19_700) } else { (19_700, 19_720) }
  whole = Deal { ..changing(3, whole_start, whole_prices), seats: 3 }
  parts = List.filled_by(3, id => changing(id, parts_start, part_prices[id]))

  // If two parts could use the whole up, the third might be no part of it: see book.tests.
  shares = part_prices.map(prices => prices[if is_merge { 3 } else { 0 }]).sorted()
  if 3 * whole_prices[if is_merge { 0 } else { 3 }] <= shares[1] + shares[2] { return }

  account = account_of(parts + [whole], 30)
  for day in 19_700..19_760 {
    one = served([whole])[0].worth(day)
    several = served(parts).sum(part => part.worth(day))
    expect account.revenue_on(day).units == max(one, several)
  }
}

// These limits hold whichever contract renews which.
test "renewals neither make up revenue nor hide it" (company: Company) {
  own = company.deals().map(deal => Deal { ..deal, customer: :ann })
  all = served(own)
  if all.is_empty() { return }
  account = account_of(own, company.grace)
  for day in company.first_day()..company.first_day() + 400 {
    billed = all.sum(deal => deal.worth(day))
    ended = all.filter(deal => 0 < day - deal.last <= company.grace)
    awaited = all.filter(deal => 0 < deal.start - day <= company.grace)
    ending = all.filter(deal => 0 <= deal.last - day < company.grace)
    started = all.filter(deal => 0 <= day - deal.start < company.grace)
    bridged =
      min(ended.sum(deal => deal.worth(deal.last)), awaited.sum(deal => deal.worth(deal.start)))
    doubled = min(ending.sum(deal => deal.worth(day)), started.sum(deal => deal.worth(day)))
    expect billed - doubled <= account.revenue_on(day).units <= billed + bridged
  }
}

// However their dates cross, subscriptions that name their renewals leave nothing to guess.
test "subscriptions with named renewals count for the same together as apart" (
  subscriptions: [(Sketch, Offset, Sketch, Lateness); 3],
  grace: GraceDays,
) {
  var all = List<Deal>(), apart = List<Account>()
  for i, (first, days, second, lateness) in subscriptions {
    // All the old contracts start on one day, and no renewal ends, so neither renews its own kind.
    end = 19_800 + days / 3
    earlier = Deal { ..first.deal(2 * i, :ann, 19_700), end, events: [] }
    start = end + 1 + lateness % (grace + 1)
    later = Deal {
      ..second.deal(2 * i + 1, :ann, start),
      end: none,
      events: [],
      replaces: earlier.id,
    }

    apart.push(account_of([earlier, later], grace))
    all += [earlier, later]
  }

  together = account_of(all, grace)
  for day in 19_700..19_930 {
    expect together.revenue_on(day) == apart.sum(account => account.revenue_on(day))
  }
}

test "naming a contract that never began is the same as naming what it was to replace" (
  company: Company,
  choices: [(Position, Bool); 7],
  seed: u64,
) {
  // Most of the contracts name one of the last few, and about half never begin.
  var all = List<Deal>()
  for deal in company.deals().sorted_by(deal => deal.start) {
    (back, is_called_off) = choices[deal.id]
    earlier = all.filter(other => other.start < deal.start).reversed()
    linked = Deal { ..deal, customer: :ann, replaces: earlier.get(back / 3)?.id }
    all.push(if is_called_off { linked.called_off() } else { linked })
  }

  var rng = random.new(seed)
  rng.shuffle(edit all)
  expected = output(file_lines(all), company, none)
  for skipped in all.filter(deal => not deal.began()) {
    direct = all.map(deal => {
      if deal.replaces == skipped.id { Deal { ..deal, replaces: skipped.replaces } } else { deal }
    })

    expect output(file_lines(direct), company, none) == expected
  }
}

// Each contract names the one before, whether or not that one began.
test "of contracts that replace one another, only one counts on any day" (
  run: [(Sketch, GraceDays, Bool); 6],
  grace: GraceDays,
  seed: u64,
) {
  var all = List<Deal>(), start = 19_700
  for id, (sketch, wait, is_called_off) in run {
    start += 1 + wait
    deal = Deal { ..sketch.deal(id, :ann, start), replaces: all.last()?.id }
    all.push(if is_called_off { deal.called_off() } else { deal })
  }

  // Each is taken by itself, so that the model's reading of `replaces` plays no part.
  alone = all.flat_map(deal => served([deal]))
  if alone.is_empty() { return }
  var rng = random.new(seed)
  rng.shuffle(edit all)
  account = account_of(all, grace)
  for day in 19_700..start + 75 {
    latest = alone.last_where(deal => deal.start <= day) else continue
    counted = account.revenue_on(day).units
    if day <= latest.last {
      expect counted == latest.worth(day)
    } else {
      expect counted <= latest.worth(latest.last)
    }
  }
}

type Percentage = Int where 0 <= it <= 100

// Each term is a contract's extra days, and how late its renewal is within the grace period, where
// half way is on time.
test "renewals at the same price move nothing" (
  company: Company,
  terms: [(Offset, Percentage); 6],
  price: Cents,
  is_named: Bool,
) {
  // Below three grace periods, a contract can end closer to the renewal of its renewal than to its
  // own. Only `replaces` can then tell one run of contracts from two: see book.tests.
  grace = company.grace
  shortest = if is_named { grace } else { 3 * grace }
  var lines = List<Line>(), start = company.first_day()
  for id, (days, lateness) in terms {
    last = start + shortest + days
    lines.push(Line {
      kind: "subscription",
      customer: "ann",
      contract: "{id}",
      start: "{date(start)}",
      end: if id == terms.size - 1 { "" } else { "{date(last)}" },
      period: "monthly",
      price: amount(price + 1),
      replaces: if is_named and id > 0 { "{id - 1}" } else { "" },
    })

    start = last + 1 - grace + grace * lateness / 50
  }

  every_month = Company { ..company, months_hidden: 0, months_shown: 30 }
  expect sheet_rows(lines, every_month, :customers).map(row => row[2]) == ["new"]
}
