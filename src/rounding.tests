import server/scenarios { CommandResult }
import ./command { run_on, table_of, with_tool }

expect cell(190_816_846, none) == "1908168.46"
expect cell(190_816_846, :units) == "1908168"
expect cell(190_816_846, :thousands) == "1908"

test "a half goes away from zero, and nothing has no sign" {
  expect [49, 50, 250, -49, -50, -250].map(amount => cell(amount, :units)).join(" ")
    == "0 1 3 0 -1 -3"

  // 499.50 isn't rounded to 500 first.
  expect [49_950, 49_999, 50_000, -49_999, -50_000]
      .map(amount => cell(amount, :thousands))
      .join(" ")
    == "0 0 1 0 -1"
}

fn in_units(amounts: [Cents]) -> Text { row(amounts, :units).join(" ") }

test "a row whose nearest amounts add up keeps them" {
  expect in_units([1000, 260, -170, 1090]) == "10 3 -2 11"
  expect in_units([1000, 150, -150, 1000]) == "10 2 -2 10"
}

test "the movement that's closest to a half is rounded the other way" {
  expect in_units([10_040, 10_040, 0, 20_080]) == "100 101 0 201"
  expect in_units([0, 130, 145, 100, 375]) == "0 1 2 1 4"
  expect in_units([1000, -170, -160, 670]) == "10 -2 -1 7"
  expect in_units([1050, 0, -1, 1049]) == "11 0 -1 10"
}

test "of movements that are as close to a half, those further left go first" {
  expect in_units([49, 49, 49, 49, 49, 49, 294]) == "0 1 1 1 0 0 3"
  expect in_units([50, 50, 50, 50, 50, 50, 300]) == "1 0 0 0 1 1 3"
}

type Start = Int where 0 <= it <= 300_000
type Change = Int where -150_000 <= it <= 150_000

// The ways to round the five movements down or up are the numbers below 32, with a bit for each.
test "no other way to make a row add up is closer to its exact amounts" (
  start: Start,
  changes: [Change; 5],
  unit: Rounding,
) {
  opening = max(start, -changes.sum())
  closing = opening + changes.sum()
  exact: List<Int> = [opening] + changes.map(change => Int(change)) + [closing]
  shown =
    row(exact.map(amount => i128(amount)), unit).map(text => text.to_int() else panic("{text}"))
  size = if unit == :units { 100 } else { 100_000 }
  expect shown[0] == (opening + size / 2) / size and shown[6] == (closing + size / 2) / size
  expect shown[..6].sum() == shown[6]

  errors = List.filled_by(5, i => (shown[i + 1] * size - changes[i]).abs())
  expect errors.all(error => error < size)
  for way in 0..32 {
    other = List.filled_by(5, i => changes[i].floor_div(size) + ((way >> i) & 1))
    if shown[0] + other.sum() == shown[6] {
      expect errors.sum() <= List.filled_by(5, i => (other[i] * size - changes[i]).abs()).sum()
    }
  }
}

// ---- The command with --round

const small_changes = """
  subscription,Acme,A1,2026-01-01,,monthly,1100.50,,,
  change,,A1,2026-02-01,,,1100.80,,,
  change,,A1,2026-03-01,,,1100.60,,,
  change,,A1,2026-04-01,,,1098.10,,,
  """

const small_base = """
  subscription,Acme,A1,2026-01-01,,monthly,300,,,
  change,,A1,2026-02-01,,,360,,,
  subscription,Birch,B1,2026-01-01,2026-02-10,monthly,100,,,
  subscription,Cedar,C1,2026-02-01,,monthly,12000,,,
  """

// The nearest amounts for February are 100 + 100 = 201.
const two_halves_short = """
  subscription,Acme,A1,2026-01-01,,monthly,100.40,,,
  subscription,Birch,B1,2026-02-01,,monthly,100.40,,,
  """

test "the exported movements in whole units, where a small reduction is never -0" with scenarios {
  with_tool(() => {
    expect run_on(small_changes, "--to 2026-04 --round units --csv movements")
      == table_of(:months, [
        "2026-01,0,1101,0,0,0,0,1101,1,no",
        "2026-02,1101,0,0,0,0,0,1101,1,no",
        "2026-03,1101,0,0,0,0,0,1101,1,no",
        "2026-04,1101,0,0,-3,0,0,1098,1,no",
      ])
  })
}

test "the exported movements in thousands" with scenarios {
  rows = """
    subscription,Acme,A1,2026-01-01,,monthly,1499.99,,,
    change,,A1,2026-02-01,,,3000,,,
    subscription,Birch,B1,2026-03-01,2026-03-31,monthly,500,,,
    """
  with_tool(() => {
    expect run_on(rows, "--to 2026-04 --round thousands --csv movements") == table_of(:months, [
      "2026-01,0,1,0,0,0,0,1,1,no",
      "2026-02,1,0,2,0,0,0,3,1,no",
      "2026-03,3,1,0,0,0,0,4,2,no",
      "2026-04,4,0,0,0,-1,0,3,1,no",
    ])
  })
}

test "a base that's exported as 0 still has its rates" with scenarios {
  with_tool(() => {
    expect run_on(small_base, "--to 2026-02 --window 1 --round thousands --csv rates")
      == table_of(:rates, [
        "2026-01,0,0,0,0,0,0,0,0,,,,,no",
        "2026-02,0,0,0,0,12,12,2,1,90.0,75.0,25.0,50.0,no",
      ])
  })
}

test "exported rows add up even if their nearest amounts don't" with scenarios {
  options = "--from 2026-02 --to 2026-02 --window 1 --round units"
  with_tool(() => {
    expect run_on(two_halves_short, "{options} --csv movements")
      == table_of(:months, ["2026-02,100,101,0,0,0,0,201,2,no"])
    expect run_on(two_halves_short, "{options} --csv rates")
      == table_of(:rates, ["2026-02,100,0,0,0,101,201,1,0,100.0,100.0,0.0,0.0,no"])
  })
}

test "each row opens with the rounded amount that the one before closed with" with scenarios {
  rows = """
    subscription,Acme,A1,2026-01-01,,monthly,100.40,,,
    subscription,Birch,B1,2026-02-01,,monthly,100.40,,,
    subscription,Cedar,C1,2026-03-01,,monthly,10.70,,,
    change,,A1,2026-03-01,,,105,,,
    """
  options = "--from 2026-02 --to 2026-03 --round units --csv movements"
  with_tool(() => {
    expect run_on(rows, options) == table_of(:months, [
      "2026-02,100,101,0,0,0,0,201,2,no",
      "2026-03,201,11,4,0,0,0,216,3,no",
    ])
  })
}

test "the tables of customers and retention keep their cents" with scenarios {
  with_tool(() => {
    expect run_on(small_changes, "--to 2026-04 --round thousands --csv customers")
      == table_of(:customers, [
        "Acme,2026-01,new,0.00,1100.50,1100.50",
        "Acme,2026-02,expanded,1100.50,0.30,1100.80",
        `"Acme","2026-03","reduced","1100.80","-0.20","1100.60"`,
        `"Acme","2026-04","reduced","1100.60","-2.50","1098.10"`,
      ])
    expect run_on(small_changes, "--to 2026-02 --round units --csv retention") == CommandResult {
      stdout: """
        group,month,months_since,revenue,customers
        2026-01,2026-01,0,1100.50,1
        2026-01,2026-02,1,1100.80,1

        """,
    }
  })
}

test "the printed report in whole units" with scenarios {
  rows = """
    subscription,Acme,A1,2026-01-01,,annual,14000,,,
    change,,A1,2026-03-01,,,16500,,,
    subscription,Birch,B1,2026-01-10,2026-03-20,monthly,49.99,2,,
    subscription,Cedar,C1,2026-02-01,,quarterly,1000,,10%,
    change,,C1,2026-04-01,,,700,,,
    """
  options = "--to 2026-04 --window 2 --round units"
  with_tool(() => {
    result = run_on(rows, options, today: "2026-05-06")
    expect result.exit_code == 0 and result.stdout == """
      Monthly recurring revenue

      Month    Opening    New  Expanded  Reduced  Lost  Returning  Closing  Customers
      2026-01        0  1,267         0        0     0          0    1,267          2
      2026-02    1,267    300         0        0     0          0    1,567          3
      2026-03    1,567      0       208        0  -100          0    1,675          2
      2026-04    1,675      0         0      -90     0          0    1,585          2

      Provisional from 2026-04: the 30-day grace period for renewals hasn't run out.

      2-month retention and churn

      Month     Base     Net  Gross  Churn  Customers  Customer churn
      2026-03  1,267  108.6%  92.1%   7.9%          2           50.0%
      2026-04  1,567  101.2%  87.9%   6.4%          3           33.3%

      Revenue retained, by first month and months since

      Group    Revenue    +1    +2    +3  2026-04
      2026-01    1,267  100%  109%  109%     109%
      2026-02      300  100%   70%            70%

      Paying customers retained, by first month and months since

      Group    Customers    +1    +2   +3  2026-04
      2026-01          2  100%   50%  50%      50%
      2026-02          1  100%  100%          100%

      """
  })
}

test "the printed report by quarter, in thousands" with scenarios {
  rows = """
    subscription,Acme,A1,2026-01-01,,annual,15000000,,,
    change,,A1,2026-05-01,,,15600000,,,
    subscription,Birch,B1,2026-02-01,2026-04-15,monthly,41180.25,,,
    subscription,Birch,B2,2026-07-01,,monthly,29900,,,
    subscription,Cedar,C1,2026-03-01,,monthly,125.50,160,,
    change,,C1,2026-06-01,,,,120,,
    """
  options = "--to 2026-07 --by quarter --window 3 --round thousands"
  with_tool(() => {
    result = run_on(rows, options, today: "2026-09-06")
    expect result.exit_code == 0 and result.stdout == """
      Monthly recurring revenue, in thousands

      Period            Opening    New  Expanded  Reduced  Lost  Returning  Closing  Customers
      2026-01..2026-03        0  1,311         0        0     0          0    1,311          3
      2026-04..2026-06    1,311      0        50       -5   -41          0    1,315          2
      2026-07..2026-07    1,315      0         0        0     0         30    1,345          3

      3-month retention and churn

      Month     Base     Net  Gross  Churn  Customers  Customer churn
      2026-06  1,311  100.3%  96.5%   3.1%          3           33.3%
      2026-07  1,270  103.5%  99.6%   0.0%          2            0.0%

      Revenue retained, by first month and months since

      Group    Revenue    +1    +2    +3    +4    +5    +6  2026-07
      2026-01    1,250  100%  100%  100%  104%  104%  104%     104%
      2026-02       41  100%    0%    0%    0%   73%            73%
      2026-03       20  100%  100%   75%   75%                  75%

      Paying customers retained, by first month and months since

      Group    Customers    +1    +2    +3    +4    +5    +6  2026-07
      2026-01          1  100%  100%  100%  100%  100%  100%     100%
      2026-02          1  100%    0%    0%    0%  100%           100%
      2026-03          1  100%  100%  100%  100%                 100%

      """
  })
}

test "a base that's printed as 0 still has its row" with scenarios {
  with_tool(() => {
    expect run_on(small_base, "--to 2026-02 --window 1 --round thousands").stdout.contains("""
      Month    Base    Net  Gross  Churn  Customers  Customer churn
      2026-02     0  90.0%  75.0%  25.0%          2           50.0%
      """)
  })
}

test "a printed row adds up, while its starting group goes to the nearest" with scenarios {
  with_tool(() => {
    report = run_on(two_halves_short, "--to 2026-02 --round units").stdout
    expect report.contains("""
      Month    Opening  New  Expanded  Reduced  Lost  Returning  Closing  Customers
      2026-01        0  100         0        0     0          0      100          1
      2026-02      100  101         0        0     0          0      201          2
      """)
    expect report.contains("""
      Group    Revenue    +1  2026-02
      2026-01      100  100%     100%
      2026-02      100           100%
      """)
  })
}
