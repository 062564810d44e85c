// Helpers for running the real main on a simulated machine, and reading what it prints. The tests
// themselves are in commands/, with a file for each subject.
import csv
import server/scenarios { CommandResult, run_command }

// Runs a test's commands on a machine where survey.csv has this text, and `atlas` is its index.
pub fn with_atlas(text: Str, scene: fn()) {
  scenarios.run(main, autostart: false, files: [("survey.csv", text.bytes)], () => {
    expect run_command("build survey.csv --out atlas").exit_code == 0
    scene()
  })
}

pub fn index_bytes() -> List<u8> {
  scenarios.read_file_bytes("atlas") else panic("it was built")
}

pub fn printed(lines: [Str]) -> CommandResult { CommandResult { stdout: lines.join("\n") + "\n" } }

pub fn refused(message: Str) -> CommandResult {
  CommandResult { exit_code: 1, stderr: "dialectmap: {message}\n" }
}

// Returns the words of each line that a ranking prints under its heading.
pub fn listed(result: CommandResult) -> List<List<Text>> {
  expect result.exit_code == 0
  result.stdout.lines()[1..].map(line => line.words().map(word => copy word))
}

// The same, for a command that has nothing to warn of.
pub fn ranking(command: Str, input: Str = "") -> List<List<Text>> {
  result = run_command(command, input: input)
  expect result.stderr == ""
  listed(result)
}

pub fn warnings(messages: [Str]) -> Text {
  messages.map(message => "dialectmap: warning: {message}\n").join("")
}

pub fn warned(messages: [Str], lines: [Str]) -> CommandResult {
  CommandResult { ..printed(lines), stderr: warnings(messages) }
}

// Returns the width of each line on a map, from the lightest to the heaviest.
pub fn line_widths(drawn: CommandResult) -> List<Text> {
  expect drawn.exit_code == 0
  drawn.stdout.split_text("stroke-width='").list()[1..].map(rest => copy rest.cut('\'').0)
}

// Returns the cells that `export` prints. Its text may differ from the survey's, since it has
// quotes around a cell that begins with U+FEFF.
pub fn exported_cells() -> List<List<Text>> {
  result = run_command("export atlas")
  expect result.exit_code == 0 and result.stderr == ""
  csv.rows(result.stdout, ',')
}
