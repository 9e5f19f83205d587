// What the tests that run the real main on a simulated machine share.
import server/scenarios { CommandResult, run_command }
import ./main

// Runs a scene in which this text is in grade.csv.
pub fn with_file(text: Str, scene: fn()) {
  scenarios.run(main.main, autostart: false, files: [("grade.csv", text)], scene)
}

// The command prints just this report for this grade.
pub fn expect_report(grade: Str, command: Str, report: Str, exit_code: u8 = 0) {
  with_file(grade, () => { expect run_command(command) == printed(report, exit_code) })
}

pub fn printed(report: Str, exit_code: u8 = 0) -> CommandResult {
  CommandResult { exit_code, stdout: "{report}\n" }
}

pub fn refusal(message: Str) -> CommandResult {
  CommandResult { exit_code: 2, stderr: "{message}\n" }
}
