// Helpers for the tests in this folder, which run the real main on a simulated machine.
import server/scenarios { CommandResult, run_command, write_file }
import ../main { with_tool }

// Runs the command on a file named d.txt.
pub fn expect_run(description: Str, command: Str, expected: CommandResult) {
  with_tool(() => {
    write_file("d.txt", description)
    expect run_command("{command} d.txt") == expected
  })
}

// A description that several commands are tried on, with all that `list` prints of it.
pub data Herd { description: Text, listing: Text, warnings: Text = "" }

// A line such as "3 Máret (Giron)", with the indented lines that follow it in the listing. Any
// other line stays as it is.
fn Herd.in_full(self, line: Text) -> Text {
  lines = @listing.lines()
  start = lines.find(line) else return "{line}\n"
  var entry = "{line}\n"
  for detail in lines[start + 1..] {
    if not detail.starts_with("  ") { break }
    entry += "{detail}\n"
  }

  entry
}

// Expects just these lines, where a mark's number and name stand for the whole of its entry.
pub fn expect_listed(herd: Herd, command: Str, lines: [Text]) {
  expect_run(herd.description, command, CommandResult {
    exit_code: if herd.warnings.is_empty() { 0 } else { 1 },
    stdout: lines.map(line => herd.in_full(line)).join(""),
    stderr: herd.warnings,
  })
}
