// What the tests that run the real main on a simulated machine share.
import server/scenarios { CommandResult, run_command }
import ./main

// Runs a scene in which this text is in grade.csv.
pub fn with_file(text: Str, scene: fn()) {
  scenarios.run(main.main, autostart: false, files: [("grade.csv", text)], scene)
}

// The command prints just this report for this grade.
pub fn expect_report(grade: Str, command: Str, report: Str, exit_code: u8 = 0) {
  with_file(grade, () => { expect run_command(command) == printed(report, exit_code) })
}

pub fn printed(report: Str, exit_code: u8 = 0) -> CommandResult {
  CommandResult { exit_code, stdout: "{report}\n" }
}

pub fn refusal(message: Str) -> CommandResult {
  CommandResult { exit_code: 2, stderr: "{message}\n" }
}

// With limits of 3 and 2, the requests leave only one way to place these children.
pub const five = """
  name,reading,support,friends,together,apart
  Ann,high,,Bo; Eve,Bo,Di
  Bo,low,IEP; ELL,Cy; Ann,Cy,
  Cy,high,,Di; Eve,,
  Di,low,ELL,,,
  Eve,,,Di,,
  """

pub const spring = """
  name,reading,friends
  Ava,low,Ben
  Ben,high,Ava
  Bob,low,Ava
  Cal,high,Bob
  Dee,low,Eve
  Eve,high,Dee
  Fay,low,Eve
  """

pub const spring_lists = "name,class\nAva,Ms Ito\nBen,Ms Ito\nBob,Ms Ito\nCal,Ms Ito\n"
  + "Dee,Mr Ray\nEve,Mr Ray\nFay,Mr Ray\n"

pub const save_spring = "grade.csv 'Ms Ito=4' 'Mr Ray=3' --save lists.csv"
