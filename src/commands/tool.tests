// Helpers for the tests in this folder, which run the real main on a simulated machine.
import server/scenarios { CommandResult, read_file, run_command, write_file }
import ../main { with_tool }
import ../samples

// Runs the command on a file named d.txt.
pub fn expect_run(description: Str, command: Str, expected: CommandResult) {
  with_tool(() => {
    write_file("d.txt", description)
    expect run_command("{command} d.txt") == expected
  })
}

// A description that several commands are tried on, with all that `list` prints of it.
pub data Herd { description: Text, listing: Text, warnings: Text = "" }

// A line such as "3 Máret (Giron)", with the indented lines that follow it in the listing. Any
// other line stays as it is.
fn Herd.in_full(self, line: Text) -> Text {
  lines = @listing.lines()
  start = lines.find(line) else return "{line}\n"
  var entry = "{line}\n"
  for detail in lines[start + 1..] {
    if not detail.starts_with("  ") { break }
    entry += "{detail}\n"
  }

  entry
}

// Expects just these lines, where a mark's number and name stand for the whole of its entry.
pub fn expect_listed(herd: Herd, command: Str, lines: [Text]) {
  expect_run(herd.description, command, CommandResult {
    exit_code: if herd.warnings.is_empty() { 0 } else { 1 },
    stdout: lines.map(line => herd.in_full(line)).join(""),
    stderr: herd.warnings,
  })
}

// The pages that a command writes with `-o`. It has to print nothing, and exit with 0.
pub fn drawn_by(description: Str, command: Str) -> Text {
  var drawn = ""
  with_tool(() => {
    write_file("d.txt", description)
    expect run_command("{command} d.txt -o out.html") == CommandResult {}
    drawn = read_file("out.html") else panic("nothing was drawn")
  })

  drawn
}

// Expects `compare` to draw these headings, names and closing lines in bold, and no others.
pub fn expect_drawn(herd: Herd, options: Str, lines: [Text]) {
  drawn = drawn_by(herd.description, "compare {options}")
  bold = samples.texts_in(drawn, styled: "font-weight='700'")
  expect bold.join(" ") == "Whose could it be? {lines.join(" ")}"
}

// The text on the pages of one part of the book, with bars between its lines.
pub fn book_part(description: Str, title: Str, options: Str = "") -> Text {
  drawn_by(description, "book {options}")
    .split_text("<svg class='page'")
    .map(page => samples.texts_in(page))
    .filter(texts => texts.first() == title)
    .flat_map(texts => texts.filter(text => text != "L" and text != "R"))
    .join(" | ")
}

// The counts and names in a comparison's rows.
pub fn rows_in(description: Str, title: Str, options: Str = "") -> Text {
  book_part(description, title, options)
    .split_text(" | ")
    .filter(line => line.bytes.first() is some(byte) and byte.is_digit())
    .join(", ")
}
