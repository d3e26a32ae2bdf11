// Helpers for the tests that run the real main on a simulated machine.
import server/scenarios { CommandResult, run_command }
import ./helpers { csv_of }
import ./main

pub fn failure(exit_code: u8, message: Str) -> CommandResult {
  CommandResult { exit_code, stderr: "monthly-use: {message}\n" }
}

// The readings and the months are given without their headings.
pub fn expect_months(options: Str, rows: [Str], months: [Str]) {
  stdout = "month,used,billed,bills,days_covered,days_not_measured\n{months.join("\n")}\n"
  expect_result("--format months {options}", rows, CommandResult { stdout })
}

pub fn expect_refusal(options: Str, rows: [Str], message: Str) {
  expect_result(options, rows, failure(1, message))
}

fn expect_result(options: Str, rows: [Str], expected: CommandResult) {
  scenarios.run(main.main, autostart: false, () => {
    expect run_command(options, csv_of(rows)) == expected
  })
}
