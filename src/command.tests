// Helpers that run the real main on a simulated machine, and say what it should print.
import csv
import server/scenarios { CommandResult, run_command }
import ./deals { Company, Line, file, file_lines }
import ./main
import ./samples { small, with_all_terms }

pub fn with_tool(scene: fn()) {
  scenarios.run(main.main, autostart: false, files: [("small.csv", small)], scene)
}

pub fn failure(exit_code: u8, message: Str) -> CommandResult {
  CommandResult { exit_code, stderr: "mrr: {message}\n" }
}

pub table Export | heading: Str {
  customers      | "customer,month,movement,opening,change,closing"
  months         | "month,opening,new,expanded,reduced,lost,returning,closing,customers,provisional"
  periods        | "period,opening,new,expanded,reduced,lost,returning,closing,customers,provisional"
  rates          | "month,base,expanded,reduced,lost,others,closing,base_customers,lost_customers,net,gross,churn,customer_churn,provisional"
}

// Returns the result of a run that prints these rows as CSV, and nothing else.
pub fn table_of(export: Export, rows: [Str]) -> CommandResult {
  CommandResult { stdout: "{export.heading}\n{rows.join("\n")}\n" }
}

// Runs the command on these rows, by default so long after June 2026 that no month is provisional.
pub fn run_on(
  rows: Str,
  options: Str = "--to 2026-06 --csv customers",
  today: Str = "2026-09-01",
  header: Str = with_all_terms,
) -> CommandResult {
  run_command("- --today {today} {options}", input: "{header}{rows}")
}

// Runs the command for a drawn company's months, and returns what it printed. The file has the
// company's own rows, unless it's given others.
pub fn printed(company: Company, options: Str, take lines: List<Line>? = none) -> Text {
  months = "--from {company.from()} --to {company.to()} --grace {company.grace}"
  result = run_command("- {months} {options}", input: file(lines else file_lines(company.deals())))
  expect result.exit_code == 0 and result.stderr == ""
  result.stdout
}

// Returns the rows of a CSV table, without its heading.
pub fn rows_of(printed_table: Str) -> List<List<Text>> { copy csv.rows(printed_table, ',')[1..] }

// Returns the printed report for these rows. Its window is short, so that it has some rates.
pub fn report_for(company: Company, take lines: List<Line>) -> Text {
  printed(company, "--window 3", lines)
}
