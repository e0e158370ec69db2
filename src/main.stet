// The command: reads the descriptions, and writes what's asked for. Only this module uses files.
import cli
import io
import ./descriptions { Source }
import ./marks { Register }
import ./overlaps
import ./problems { Mistakes, Problem }

const warned: u8 = 1
const bad_input: u8 = 2

type Files = List<cli.File> where it.size > 0

// Draws a pocketbook of reindeer earmarks from written descriptions.
type Command =
  | check(files: Files)  // report mistakes and overlapping cuts

Command is cli.Cli

fn read_register(files: Files) -> Register {
  Register.read(files.map(file => Source { file: file.text(), text: io.read_text(file.path()) }))
}

fn print_problems(found: [Problem]) {
  for problem in found { io.print_error("{problem}") }
}

fn run(command: Command) -> u8 {
  :check(files) = command
  register = read_register(files)
  warnings = register.marks.flat_map(mark => {
    overlaps.describe(register, mark)
      .map(overlap => mark.at.problem("{register.full_name(mark)}: {overlap}"))
  })

  print_problems(warnings)
  if warnings.is_empty() { 0 } else { warned }
}

fn main() -> u8 {
  command = cli.read<Command>("earmarks") catch e { return cli.report(e) }
  run(command) catch failure {
    match failure {
      Mistakes(mistakes) => print_problems(mistakes.problems)
      io.Error(error) => io.print_error("earmarks: {error}")
    }

    bad_input
  }
}
