// Helpers for the tests that run the real main on a simulated machine.
import server/scenarios { CommandResult, run_command, write_file }
import ../main { with_tool }

// Runs it on a season's file that has these contents.
pub fn run_on(contents: Str, arguments: Str) -> CommandResult {
  write_file("season.csv", contents)
  run_command("--season season.csv {arguments}")
}

pub fn expect_report(arguments: Str, expected: Str) {
  with_tool(() => expect run_command(arguments) == CommandResult { stdout: expected })
}

pub fn expect_season(contents: Str, arguments: Str, expected: Str) {
  with_tool(() => expect run_on(contents, arguments) == CommandResult { stdout: expected })
}

// The report's lines, without their padding.
pub fn report_lines(outcome: CommandResult) -> List<Text> {
  expect outcome.exit_code == 0
  outcome.stdout.lines().map(line => line.words().list().join(" "))
}

// The same, less the heading and the warnings.
pub fn tables_and_advice(outcome: CommandResult) -> List<Text> {
  lines = report_lines(outcome)
  blank = lines.find("") else panic("a blank line follows the heading")
  lines[blank + 1..].filter(line => not line.starts_with("Warning"))
}

pub fn expect_line(arguments: Str, line: Str) {
  expect report_lines(run_command(arguments)).has(line)
}

pub fn refused(message: Str) -> CommandResult {
  CommandResult { exit_code: 2, stderr: "permit-odds: {message}\n" }
}

// The refusal of a mistake in the command line.
pub fn misused(message: Str) -> CommandResult { refused("{message} (see --help)") }

pub fn expect_bad_entry(arguments: Str, shown: Str) {
  rule = "must be two whole numbers, such as 4=12, with a size of at least 1"
  expect run_command(arguments) == misused("SIZE=COUNT {rule}, but got \"{shown}\"")
}
