// A slow, plain model of the program, which agreement.tests compares with what the command prints.
// It's written from README.md, and imports none of the program's code.
import time { Date, YearMonth }
import ./deals { Company, Customer, Deal, Off, amount, date }

// A contract that began, with its last day once it has been canceled or replaced.
pub data Served { deal: Deal, start: Int, last: Int }

// This stands for the end of a contract that has none. No drawn day comes near it.
const no_end: Int = Date { year: 2200, month: 1, day: 15 }.day_number()

// Returns the contracts that began, in the order of their starts.
pub fn served(all: [Deal]) -> List<Served> {
  begun =
    all.filter(deal => deal.began()).map(deal => Deal { ..deal, replaces: deal.replaced(all) })
  begun.sorted_by(deal => deal.start).map(deal => {
    cuts = begun.filter(other => other.replaces == deal.id).map(other => other.start - 1)
    Served { deal, start: deal.start, last: min(last_paid_day(deal), cuts.min() else no_end) }
  })
}

pub fn last_paid_day(deal: Deal) -> Int {
  var last = deal.end else no_end
  for (day, event) in deal.events {
    if event is :cancel { last = min(last, day) }
    if event is :notice { last = min(last, deal.next_bill_after(day) - 1) }
  }

  last
}

// Goes through the bills one at a time.
fn Deal.next_bill_after(self, day: Int) -> Int {
  var count = 0
  while @bill_day(count) <= day { count += 1 }
  @bill_day(count)
}

fn Deal.bill_day(self, count: Int) -> Int {
  :every_few_months(length) = @billing else return @start + 7 * count
  first = date(@start)
  months = first.year * 12 + first.month - 1 + count * length
  month = YearMonth { year: months / 12, month: months % 12 + 1 }
  min(month.first_day().day_number() + first.day - 1, month.last_day().day_number())
}

// A discount or a pause only counts if one of its days is followed by the first of a month.
fn is_in_force(from: Int, days: Int?, day: Int) -> Bool {
  last = from + (days else return true)
  day <= last and date(from).year_month() != date(last + 1).year_month()
}

// Plays the contract's events up to the day.
pub fn Served.worth(self, day: Int) -> Int {
  if day < @start or day > @last { return 0 }
  var price = @deal.price, seats = @deal.seats, discounts = List<Off>()
  if @deal.discount is some(off) { discounts.push(off) }
  for (from, event) in @deal.events.sorted_by(dated => dated.0) {
    if from > day { break }
    price = event.new_price() else price
    seats = event.new_seats() else seats
    if event is :pause(days) and is_in_force(from, days, day) { return 0 }
    if event is :discount(off, days) and is_in_force(from, days, day) { discounts.push(off) }
  }

  // The bill is in ten-thousandths of a cent.
  bill = price * seats * 10_000 - discounts.sum(off => match off {
    :percent(hundredths) => price * seats * hundredths
    :amount(cents) => cents * 10_000
  })

  (bills, months) = if @deal.billing is :every_few_months(count) { (1, count) } else { (52, 12) }
  (2 * max(bill, 0) * bills + 10_000 * months) / (20_000 * months)
}

// Returns (old, new, cents) for each renewal, by trying every pair at every distance. Those that
// the file names go first, whatever else holds.
fn renewals(deals: [Served], grace: Int) -> List<(Int, Int, Int)> {
  var named = List<(Int, Int, Int)>(), pairs = List<(Int, Int, Int)>()
  for i, a in deals {
    for j, b in deals {
      gap = b.start - a.last - 1
      if gap.abs() <= grace and a.start < b.start and a.last < b.last {
        if b.deal.replaces == a.deal.id { named.push((i, j, gap)) } else { pairs.push((i, j, gap)) }
      }
    }
  }

  // Ties go to the earliest end, then to the first old contract, and then to the last new one.
  pairs.sort_by(((i, j, gap)) => (gap.abs(), gap < 0, deals[i].last, i, -j))
  var found = List<(Int, Int, Int)>()
  for at, (i, j, _) in named + pairs {
    given = found.filter(renewal => renewal.0 == i)
    taken = found.filter(renewal => renewal.1 == j)
    left = deals[i].worth(deals[i].last) - given.sum(renewal => renewal.2)
    room = deals[j].worth(deals[j].start) - taken.sum(renewal => renewal.2)
    is_used_up = (left == 0 and given.size > 0) or (room == 0 and taken.size > 0)
    skips_one = given.any(a => taken.any(b => deals[a.1].start <= deals[b.0].start))
    is_named = named.any(renewal => renewal.0 == i)
    if at < named.size or not (is_named or is_used_up or skips_one) {
      found.push((i, j, min(left, room)))
    }
  }

  found
}

// Adds what's in a gap to what's billed, and takes off what an overlap would count twice.
fn counted_on(deals: [Served], renewed: [(Int, Int, Int)], day: Int) -> Int {
  gaps = renewed.filter(((from, to, _)) => deals[from].last < day < deals[to].start)
  overlaps = renewed.filter(((from, to, _)) => deals[to].start <= day <= deals[from].last)
  var total = deals.sum(deal => deal.worth(day)) + gaps.sum(renewal => renewal.2)
  var shares = renewed.filter(renewal => not overlaps.has(renewal))
  for (from, to, _) in overlaps {
    given = shares.filter(share => share.0 == from).sum(share => share.2)
    taken = shares.filter(share => share.1 == to).sum(share => share.2)
    doubled = max(min(deals[from].worth(day) - given, deals[to].worth(day) - taken), 0)
    shares.push((from, to, doubled))
    total -= doubled
  }

  total
}

const longer_than_any_grace = 99

// Counts the days without a contract on each side of `day`, as far as it takes to tell.
fn is_kept(deals: [Served], grace: Int, day: Int) -> Bool {
  (earliest, latest) = (day - longer_than_any_grace, day + longer_than_any_grace)
  var before = day, after = day
  while before > earliest and not deals.any(deal => deal.start <= before <= deal.last) {
    before -= 1
  }

  while after < latest and not deals.any(deal => deal.start <= after <= deal.last) { after += 1 }
  after - before - 1 <= grace
}

// One customer's month. Its movement is blank if there was none.
pub data Change { customer: Customer, month: YearMonth, movement: Text, before: Int, now: Int }

// Returns each customer's months, from the one in which the company opened.
pub fn expected_changes(company: Company) -> List<Change> {
  var changes = List<Change>()
  for customer in Customer.all {
    own = served(company.deals().filter(deal => deal.customer == customer))
    renewed = renewals(own, company.grace)
    var before = 0, has_paid = false, is_gone = true
    for month in date(company.first_day()).year_month().through(company.to()) {
      day = month.last_day().day_number()
      now = counted_on(own, renewed, day)
      var movement: Str = ""
      if is_gone {
        if now > 0 {
          movement = if has_paid { "returning" } else { "new" }
        }
      } else if not is_kept(own, company.grace, day) {
        movement = "lost"
      } else if now != before {
        movement = if now > before { "expanded" } else { "reduced" }
      }

      if movement != "" {
        has_paid = true
        is_gone = movement == "lost"
      }

      changes.push(Change { customer, month, movement, before, now })
      before = now
    }
  }

  changes
}

// The values of --by and --year-end.
pub type Unit = month | quarter | year
pub data Layout { unit: Unit, year_end: time.Month }

pub fn Layout.options(self) -> Text { "--by {@unit.name} --year-end {@year_end}" }

fn Layout.ends_in(self, month: YearMonth) -> Bool {
  match @unit {
    :month => true
    :quarter => [0, 3, 6, 9].any(later => month.month % 12 == (@year_end + later) % 12)
    :year => month.month == @year_end
  }
}

pub fn months_before(month: YearMonth, count: Int) -> YearMonth {
  month.plus_months(-count) else panic("a drawn month is in range")
}

// Returns each row's months. It steps back from --from until the month before ends a period.
pub fn Layout.rows(self, company: Company) -> List<List<YearMonth>> {
  var first = company.from()
  while not @ends_in(months_before(first, 1)) { first = months_before(first, 1) }
  var rows = List<List<YearMonth>>()
  for month in first.through(company.to()) {
    if @ends_in(months_before(month, 1)) { rows.push([]) }
    rows[rows.size - 1].push(month)
  }

  rows
}

// Returns the rows that `--csv movements` should have, up to the column of customers.
pub fn expected_movements(company: Company, layout: Layout) -> List<List<Text>> {
  all = expected_changes(company)
  layout.rows(company).map(months => {
    (first, last) = (months[0], months[months.size - 1])
    opening = all.filter(change => change.month == first).sum(change => change.before)
    var row: List<Text> = [
      if layout.unit == :month { "{first}" } else { "{first}..{last}" },
      amount(opening),
    ]
    for movement in ["new", "expanded", "reduced", "lost", "returning"] {
      moved = all.filter(change => months.has(change.month) and change.movement == movement)
      row.push(amount(moved.sum(change => change.now - change.before)))
    }

    closing = all.filter(change => change.month == last).map(change => change.now)
    row + [amount(closing.sum()), "{closing.count(now => now > 0)}"]
  })
}

// Drawn companies last for about three years, so most windows have to be short.
pub type ShortWindow = Int where 1 <= it <= 14

fn percentage(part: Int, whole: Int) -> Text {
  tenths = part.mul_div(1000, whole, :half_up) else return ""
  "{tenths / 10}.{tenths % 10}"
}

// Returns the rows that `--csv rates` should have, without the last column.
pub fn expected_rates(company: Company, layout: Layout, window: Int) -> List<List<Text>> {
  all = expected_changes(company)
  layout.rows(company).map(months => {
    month = months[months.size - 1]
    earlier = months_before(month, window)
    current = all.filter(change => change.month == month)
    var base = List<Int>(), lost = List<Int>(), differences = List<Int>(), others = 0
    for change in current {
      own = all.filter(other => other.customer == change.customer)
      paid = own.filter(other => other.month == earlier).sum(other => other.now)
      turns = own
        .filter(other => earlier < other.month <= month)
        .filter(other => other.movement == "lost" or other.movement == "returning")
      if paid == 0 {
        others += change.now
        continue
      }

      base.push(paid)
      if turns.last() is some(turn) and turn.movement == "lost" {
        lost.push(paid)
      } else {
        differences.push(change.now - paid)
      }
    }

    expanded = differences.filter(difference => difference > 0).sum()
    reduced = differences.filter(difference => difference < 0).sum()
    closing = current.sum(change => change.now)
    ["{month}"] + [base.sum(), expanded, reduced, -lost.sum(), others, closing].map(amount) + [
      "{base.size}",
      "{lost.size}",
      percentage(base.sum() + expanded + reduced - lost.sum(), base.sum()),
      percentage(base.sum() + reduced - lost.sum(), base.sum()),
      percentage(lost.sum(), base.sum()),
      percentage(lost.size, base.size),
    ]
  })
}

// A starting group, with its cents and its paying customers in each month from its first.
pub data Group { first: YearMonth, revenue: List<Int>, customers: List<Int> }

pub fn expected_groups(company: Company) -> List<Group> {
  all = expected_changes(company)
  firsts = all.filter(change => change.movement == "new")
  Set.of(firsts.map(change => change.month)).keys().sorted().map(first => {
    members = firsts.filter(change => change.month == first).map(change => change.customer)
    months = first.through(company.to()).map(month => {
      all.filter(change => change.month == month and members.has(change.customer))
    })

    Group {
      first,
      revenue: months.map(changes => changes.sum(change => change.now)),
      customers: months.map(changes => changes.count(change => change.now > 0)),
    }
  })
}

pub fn cents(cell: Str) -> Int {
  cell.replace(".", "").to_int() else panic("a cell is a number")
}

// The values of --round.
pub table Scale | size: Int {
  units         | 100
  thousands     | 100_000
}

pub fn Scale.nearest(self, exact: Int) -> Int { exact.sign() * ((exact.abs() + @size / 2) / @size) }

// Returns the row with these columns rounded. It tries every set of movements that could go the
// other way, and of those that add up, picks the smallest, then the closest, then the leftmost.
pub fn Scale.rounded(self, row: [Text], first: Int, last: Int) -> List<Text> {
  exact = row[first..last + 1].map(cell => cents(cell))
  end = exact.size - 1
  var ways = List<(Int, Int, List<Int>, List<Int>)>()
  for bits in 0..1 << (end - 1) {
    var shown = exact.map(each => @nearest(each)), turned = List<Int>()
    for i in 1..end {
      if ((bits >> (i - 1)) & 1) == 1 {
        shown[i] += (exact[i] - shown[i] * @size).sign()
        turned.push(i)
      }
    }

    error = List.filled_by(end, i => (exact[i] - shown[i] * @size).abs()).sum()
    if shown[..end].sum() == shown[end] { ways.push((turned.size, error, turned, shown)) }
  }

  row[..first] + ways.sorted()[0].3.map(count => "{count}") + row[last + 1..]
}
