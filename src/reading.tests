// Helpers that read a file into accounts, without running the command.
import ./accounts { Account }
import ./book { read_accounts }
import ./deals { Deal, GraceDays, file, file_lines }
import ./problems { Problem }
import ./samples { day, with_seats }

// Returns the mistake that a file is refused for, if any.
pub fn problem_in(text: Str) -> Problem? {
  _ = read_accounts(text, 30) catch problem { return problem }
  none
}

// Describes the mistake in these rows, as in "3: kind is missing".
pub fn refusal(lines: [Str], header: Str = with_seats) -> Text {
  problem = problem_in("{header}{lines.join("\n")}") else return "accepted"
  "{problem.line}: {problem.message}"
}

// Returns the first customer's revenue on each of these days of 2026.
pub fn revenue_on_days(lines: [Str], days: [Str], header: Str = with_seats) -> Text {
  account = read_accounts("{header}{lines.join("\n")}", 30)[0]
  days.map(date => "{account.revenue_on(day("2026-{date}"))}").join(" ")
}

pub fn account_of(deals: [Deal], grace: GraceDays) -> Account {
  read_accounts(file(file_lines(deals)), grace)[0]
}
