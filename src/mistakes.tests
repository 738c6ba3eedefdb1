// Puts one bad row in a drawn file, to check that it's refused and that its line is named.
import random
import server/scenarios { run_command }
import ./command { with_tool }
import ./deals { Company, Line, Offset, date, file_lines, header }
import ./reading { problem_in }
import ./samples { day }

// This is README.md's table of the kinds of row, with a good row of each. They're about contract X.
table Kind     | row: Str                                      | needs: Str                                    | may_have: Str {
  subscription | "subscription,cy,Y,2026-03-01,2026-12-31,1,5,2,1,X," | "customer contract start period price" | "end seats discount replaces"
  change       | "change,cy,X,2026-03-01,,,5,2,,,"             | "contract start"                              | "price seats"
  discount     | "discount,cy,X,2026-03-01,2026-03-31,,,,5%,," | "contract start discount"                     | "end"
  pause        | "pause,cy,X,2026-03-01,2026-03-31,,,,,,"      | "contract start"                              | "end"
  cancel       | "cancel,cy,X,2026-03-01,2026-03-31,,,,,,"     | "contract"                                    | "start end"
  fee          | "fee,cy,X,2026-03-01,,,5,2,,,"                | "start price"                                 | "contract seats"
}

// The cells are one that can be read, and some that can't.
table Column | good: Str    | bad: Str {
  kind       | "fee"        | "refund fees"
  customer   | "cy"         | ""
  contract   | "X"          | ""
  start      | "2026-03-01" | "2026-02-29 2026-3-1 01/03/2026 2026-03"
  end        | "2026-03-31" | "2026-04-31 never"
  period     | "monthly"    | "once 0 -1 1.5"
  price      | "5"          | "-1 1.005 $5 1e-3 5% 99999999999999999999"
  seats      | "2"          | "-1 1.5 two 99999999999999999999"
  discount   | "5%"         | "100.01% -1% -1 1.005 % half"
  replaces   | "X"          | ""
  note       | "any"        | ""
}

expect Column.all.map(column => column.name).join(",") == header

// Every file begins with these rows, so that a bad row that repeats one comes second.
const first_rows = "subscription,cy,X,2026-01-01,2026-12-31,1,5,,,,\nchange,,X,2026-06-01,,,6,3,,,"

fn Kind.row_with(self, column: Column, cell: Str) -> Text {
  var cells = @row.split(',').map(part => "{part}")
  cells[Int(column)] = cell
  cells.join(",")
}

fn unreadable_rows(kind: Kind) -> List<Text> {
  var rows: List<Text> = ["{kind.row},", kind.row.cut_last(',').0, "{kind.row}\"a\"b"]
  for column in Column.all {
    is_needed = column is :kind or kind.needs.words().has(column.name)
    is_allowed = column is :customer | :note or kind.may_have.words().has(column.name)
    if is_needed { rows.push(kind.row_with(column, " ")) }
    if not is_needed and not is_allowed { rows.push(kind.row_with(column, column.good)) }
    for cell in column.bad.words() { rows.push(kind.row_with(column, cell)) }
  }

  rows
}

fn misfitting_rows() -> List<Text> {
  var rows: List<Text> = [
    "subscription,cy,X,2026-03-01,,1,5,,,,",
    "subscription,cy,Y,2026-03-01,,1,92233720368547758.07,2,,,",
    "change,,X,2026-03-01,,,,,,,",
    "change,,X,2026-06-01,,,7,,,,",
    "change,,X,2026-06-01,,,,4,,,",
    "change,,X,2025-12-31,,,7,,,,",
    "change,,X,2027-01-01,,,7,,,,",
    "discount,,X,2025-12-01,2025-12-31,,,,5%,,",
    "discount,,X,2027-01-01,,,,,5%,,",
    "pause,,X,2025-12-01,2025-12-31,,,,,,",
    "pause,,X,2027-01-01,,,,,,,",
    "cancel,,X,,,,,,,,",
    "cancel,,X,2027-01-01,,,,,,,",
    "cancel,,X,2027-01-01,2027-01-31,,,,,,",
    Kind.subscription.row_with(:customer, "ann"),
    Kind.subscription.row_with(:start, "2026-01-01"),
    Kind.subscription.row_with(:replaces, "x"),
    Kind.subscription.row_with(:replaces, "Y"),
  ]
  for kind in [Kind.subscription, :discount, :pause, :cancel] {
    rows.push(kind.row_with(:end, "2026-02-28"))
  }

  for kind in [Kind.change, :discount, :pause, :cancel] {
    rows += [kind.row_with(:contract, "x"), kind.row_with(:customer, "ann")]
  }

  rows
}

pub const bad_rows: List<Text> = Kind.all.flat_map(unreadable_rows) + misfitting_rows()

// The text of a file before and after one of its rows.
pub data Place { before: Text, after: Text }

// Shuffles a company's rows and chooses a place among them. Blank lines and notes of several lines
// make a row's line differ from its position.
pub fn place_in(company: Company, seed: u64) -> Place {
  var rng = random.new(seed), lines = file_lines(company.deals())
  rng.shuffle(edit lines)
  ending: Str = if rng.below(2) == 0 { "\n" } else { "\r\n" }
  rows = lines.map(line => match rng.below(5) {
    0 => Line { ..line, note: "\"two,{ending}lines\"" }.written() + ending
    1 => line.written() + ending + ending
    2 => line.written() + ending + ",,,,,,,,,," + ending
    else => line.written() + ending
  })

  at = rng.below(rows.size + 1)
  Place {
    before: "{header}\n{first_rows}\n{rows[..at].join("")}",
    after: ending + rows[at..].join(""),
  }
}

pub fn Place.line(self) -> Int { @before.count("\n") + 1 }

fn Place.refused_line(self, row: Str) -> Int? { problem_in(@before + row + @after)?.line }

test "every bad row is refused with its line, and the good ones aren't" (
  company: Company,
  seed: u64,
) {
  place = place_in(company, seed)
  expect Kind.all.all(kind => place.refused_line(kind.row) is none)
  expect bad_rows.filter(row => place.refused_line(row) != place.line()) == []
}

test "a row of any kind that ends before it starts is refused" (
  company: Company,
  seed: u64,
  age: Offset,
  days: Offset,
) {
  place = place_in(company, seed)
  start = day("2026-01-02") + age  // A subscription has to start after X, which it replaces.
  for kind in Kind.all {
    ending = kind.row_with(:end, "END").replace("2026-03-01", "{date(start)}")
    for early in [1, 1 + days, 365 + days] {
      expect place.refused_line(ending.replace("END", "{date(start - early)}")) == place.line()
    }

    if kind.may_have.words().has("end") {
      expect place.refused_line(ending.replace("END", "{date(start)}")) is none
    }
  }
}

test "a bad row anywhere gives its line, and no table" (
  company: Company,
  seed: u64,
  is_garbled: Bool,
) with scenarios {
  place = place_in(company, seed)
  row: List<u8> = if is_garbled {
    concat(["fee,", [u8(0xc3)], ",,2026-03-01,,,5,,,,"])
  } else {
    copy bad_rows[Int(seed % u64(bad_rows.size))].bytes
  }

  with_tool(() => {
    for options in ["", "--csv movements", "--csv customers", "--csv retention", "--csv rates"] {
      result = run_command("- {options}", input: concat([place.before, row, place.after]))
      expect result.exit_code == 1 and result.stdout == ""
      expect result.stderr.starts_with("mrr: line {place.line()}: ")
    }
  })
}
