// Stray quotes and notes of several lines, in written files and then in drawn ones.
import random
import server/scenarios
import ./command { failure, run_on, table_of, with_tool }
import ./deals { Company, Line, file_lines, header }
import ./mistakes { place_in }
import ./reading { problem_in }
import ./samples { with_note }

const swallows_rows = "a quote opens here, and its cell seems to hold other rows"

test "two stray quotes are refused, and don't drop the rows between them" with scenarios {
  rows = """
    subscription,Acme,A1,2026-01-01,,monthly,100,"rush
    subscription,Birch,B1,2026-01-01,,monthly,100,
    subscription,Cedar,C1,2026-01-01,,monthly,100,screen 27"
    """
  with_tool(() => {
    expect run_on(rows, header: with_note) == failure(1, "line 2: {swallows_rows}")
  })
}

test "an unclosed quote isn't blamed on a later row that has a quoted cell" with scenarios {
  rows = """
    subscription,Acme,A1,2026-01-01,,monthly,100,"rush order
    subscription,Birch,B1,2026-01-01,,monthly,100,
    subscription,"Cedar, Inc",C1,2026-01-01,,monthly,100,
    """
  with_tool(() => {
    expect run_on(rows, header: with_note)
      == failure(1, "line 2: a quote isn't closed, or there's text after its closing quote")
  })
}

test "a bad row after a note of several lines comes before a stray quote" with scenarios {
  rows = """
    subscription,Acme,A1,2026-01-01,monthly,100,"two
    lines"
    fee,Acme,,2026-01-01,monthly,500,
    subscription,Birch,B1,2026-01-01,monthly,100,"rush
    subscription,Cedar,C1,2026-01-01,monthly,100,screen 27"
    """
  options = "--to 2026-06"
  columns = "kind,customer,contract,start,period,price,note\n"
  with_tool(() => {
    expect run_on(rows, options, header: columns)
      == failure(1, "line 4: period has to be blank in a fee row")
  })
}

test "a note of several lines may have a kind of row, or many commas" with scenarios {
  rows = """
    subscription,Acme,A1,2026-01-01,,monthly,50,"Asked for:
    discount"
    subscription,Birch,B1,2026-02-01,,monthly,100,"Offices in Izmir, Ankara, Bursa, Adana,
    Konya, Mersin, Samsun, Van, and one more subscription to come"
    """
  with_tool(() => {
    expect run_on(rows, header: with_note) == table_of(:customers, [
      "Acme,2026-01,new,0.00,50.00,50.00", "Birch,2026-02,new,0.00,100.00,100.00",
    ])
  })
}

// The next quote in the file may be in any of these cells.
table Later | note: Str        | customer: Str {
  nothing   | ""               | ""
  inches    | `screen 27"`     | ""
  ditto     | `"`              | ""
  empty     | `""`             | ""
  long_note | "\"two\nlines\"" | ""
  bare_name | ""               | `Pipes 27"`
  quoted    | ""               | `"Cedar; Inc"`
}

// Puts a row's cells in this order. A semicolon stands for a comma inside a cell.
fn reordered(row: Str, order: [Int]) -> Text {
  cells = row.split(',').list()
  order.map(at => cells[at]).join(",").replace(";", ",")
}

test "a stray quote is refused on the line where it opens, whatever follows it" (
  company: Company,
  has_long_name: Bool,
  seed: u64,
) {
  var rng = random.new(seed), lines = file_lines(company.deals())
  for edit line in lines {
    if rng.below(2) == 0 { line.kind = " {line.kind.upper_ascii()}\u{a0}" }
  }

  first = rng.below(lines.size - 1)
  second = first + 1 + rng.below(lines.size - first - 1)
  later = each(Later.all)
  lines[first].note = each(`"@rush`, `"@say ""when"" again`)
  if has_long_name { lines[first].customer = "\"Acme\nInc\"" }
  lines[second] = Line { ..lines[second], note: later.note, customer: later.customer }

  var order = List.filled_by(header.count(",") + 1, at => at)
  rng.shuffle(edit order)
  rows = [reordered(header, order)] + lines.map(line => reordered(line.written(), order))
  text = rows.join(each("\n", "\r\n"))

  // A name in the very next row may close the cell before it has a row's commas. The row is then
  // just short of cells, and is named by its first line.
  is_short_row = later == :bare_name and second == first + 1
  before = if is_short_row { rows[..first + 1].join("\n") + "\n" } else { text.cut('@').0 }
  expect problem_in(text)?.line == before.count("\n") + 1
}

table Word     | text: Str       | is_kind: Bool {
  blank        | ""              | false
  sentence     | "one more fee"  | false
  plural       | "subscriptions" | false
  quoted       | `""pause""`     | false
  subscription | "subscription"  | true
  change       | "change"        | true
  discount     | " Discount "    | true
  pause        | "PAUSE"         | true
  cancel       | "cancel"        | true
  fee          | "\tfee"         | true
}

type Commas = Int where 8 <= it <= 11
type Breaks = Int where 0 <= it <= 2

test "a cell is refused just when it has several lines, a row's commas and a kind of row" (
  company: Company,
  commas: Commas,
  breaks: Breaks,
  seed: u64,
) {
  place = place_in(company, seed)
  var rng = random.new(seed)
  var separators = List.filled_by(commas + breaks, at => if at < commas {
    ","
  } else {
    ["\n", "\r\n", "\r"][rng.below(3)]
  })

  rng.shuffle(edit separators)
  at = rng.below(separators.size + 1)
  for word in Word.all {
    note = "{separators[..at].join("x")}{word.text}{separators[at..].join("x")}"
    row = Line { kind: "fee", start: "2026-03-01", price: "5", note: "\"{note}\"" }
    is_refused = breaks > 0 and commas >= header.count(",") and word.is_kind
    expect problem_in(place.before + row.written() + place.after)?.line
      == if is_refused { some(place.line()) } else { none }
  }
}

test "the first of two mistakes is the one that's named" {
  (bad, stray) = ("fee,,never,5", "fee,\"a,2026-03-01,5\nfee,b\",2026-03-01,5")
  expect problem_in("kind,note,start,price\n{bad}\n{stray}")?.line == 2
  expect problem_in("kind,note,start,price\n{stray}\n{bad}")?.line == 2
}

test "a stray quote in the header is blamed on the header" {
  expect problem_in("{each("", "\u{feff}")}\"kind,note\nfee,\"a\"")?.line == 1
}
