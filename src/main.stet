// The command: it reads the options and the file, and prints the report or an error.
import cli
import io
import system
import time { Date, YearMonth }
import ./book
import ./periods { Grouping, Length }
import ./rates { Window }
import ./renewals { Grace }
import ./report
import ./rounding { Rounding }
import ./rows
import ./sheets { Sheet }
import ./timeline { Timeline }

// Reports how monthly recurring revenue changed, from a CSV file of subscriptions.
data Options {
  file: cli.FileOrDash,       // the subscriptions, or - for standard input
  from: YearMonth?,           // the first month to show (default: that of the first contract)
  to: YearMonth?,             // the last month to show (default: last month)
  length: Length = :month,    // what each row of movements covers
  year_end: time.Month = 12,  // the month that ends the financial year
  window: Window = 12,        // how many months back the rates look
  grace: Grace = 30,          // the most days between a contract and its renewal
  today: Date?,               // the date of the report (default: today, in UTC)
  round: Rounding?,           // round the money, except in --csv customers and --csv retention
  csv: Sheet?,                // print one table as CSV, in place of the report
}

Options is cli.Cli {
  file as "FILE",
  from as "--from YYYY-MM",
  to as "--to YYYY-MM",
  length as "--by",
  year_end as "--year-end N",
  window as "--window N",
  grace as "--grace DAYS",
  today as "--today YYYY-MM-DD",
  round as "--round",
  csv as "--csv"
}

// Each case holds the message for the user.
type Failure = bad_data(Text) | cannot_start(Text) | output_lost(Text)

fn last_month(options: Options, today: Date) -> YearMonth {
  last = options.to
    else today.year_month().plus_months(-1)
    else fail Failure.cannot_start("no month ends before --today")
  if options.from is some(first) and first > last {
    fail Failure.cannot_start("--from is after {last}, the report's last month")
  }

  last
}

fn run(options: Options) {
  today = options.today else time.date(Clock.now())
  to = last_month(options, today)
  input = io.reader_or_stdin(options.file.path()).read_all() catch e {
    fail Failure.cannot_start("{e}")
  }

  customers = book.read_accounts(rows.decode(input), options.grace) catch problem {
    fail Failure.bad_data("line {problem.line}: {problem.message}")
  }

  grouping = Grouping { length: options.length, year_end: options.year_end }
  months = Timeline(customers, options.from, to, options.grace, today, grouping)
  output = match options.csv {
    some(sheet) => sheets.text(sheet, customers, months, options.window, options.round)
    none => report.text(customers, months, options.window, options.round)
  }

  io.with_stdout(add => add(output)) catch e {
    fail Failure.output_lost("the report is incomplete: {e}")
  }
}

fn report_error(exit_code: u8, message: Str) -> u8 {
  io.report(exit_code, "mrr: {system.unquoted_line(message)}")
}

pub fn main() -> u8 {
  // A mistake in the file ends with exit code 1, and a report is only written once it's been read.
  claim if book.read_accounts failed _ or rows.decode failed _ { result == 1 }
  claim before io.with_stdout(_) { book.read_accounts returned _ }

  options = cli.read<Options>("mrr", reject_repeats: true) catch e { return cli.report(e) }
  run(options) catch failure {
    return match failure {
      :bad_data(message) => report_error(1, message)
      :cannot_start(message) => report_error(2, message)
      :output_lost(message) => report_error(3, message)
    }
  }

  0
}
