// README.md's example, and the command's errors. Each other subject has a file of its own, and
// command.tests has the helpers that run the command.
import server/scenarios { CommandResult, run_command }
import ./command { failure, run_on, with_tool }
import ./samples { small, three_customers }

const example: [u8] = embed "../examples/subscriptions.csv"
const example_report: [u8] = embed "../examples/report.txt"

test "the README's example, which has every kind of row" with scenarios {
  with_tool(() => {
    expect run_command("- --to 2026-06 --today 2026-07-06", input: example)
      == CommandResult { stdout: example_report.utf8_lossy() }
  })
}

test "a mistake gives an error and no report" with scenarios {
  with_tool(() => {
    expect run_command("-", input: "{small}\nfee,Acme,,,,,5,")
      == failure(1, "line 6: start is missing")
    expect run_command("-", input: concat(["kind\n", [u8(0xff)]]))
      == failure(1, "line 2: the text isn't UTF-8")
    expect run_command("x.csv") == failure(2, `"x.csv": no such file or folder`)
    expect run_command("small.csv --from 2026-03 --to 2026-02")
      == failure(2, "--from is after 2026-02, the report's last month")
    expect run_command("small.csv --today 0000-01-31") == failure(2, "no month ends before --today")
    expect run_command("small.csv --to 2026-13").exit_code == 2
  })
}

test "a bad value names its option" with scenarios {
  (option, value) = each(
    ("--by", "week"),
    ("--year-end", "0"),
    ("--year-end", "13"),
    ("--year-end", "June"),
    ("--window", "0"),
    ("--window", "121"),
    ("--window", "1.5"),
    ("--round", "millions"),
    ("--round", "cents"),
  )
  with_tool(() => {
    result = run_on(three_customers, "--to 2026-06 {option} {value}")
    expect result.exit_code == 2 and result.stdout == "" and result.stderr.contains(option)
  })
}
