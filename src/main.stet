// The command: reads the descriptions, and writes what's asked for. Only this module uses files.
import cli
import io
import ./catalog { Catalog }
import ./descriptions { Source }
import ./listing
import ./marks { Register }
import ./problems { Mistakes, Problem }

const warned: u8 = 1
const failed: u8 = 2

type Files = List<cli.File> where it.size > 0

// Draws a pocketbook of reindeer earmarks from written descriptions.
type Command =
  | check(files: Files)  // report mistakes and overlapping cuts
  | list(files: Files)   // print the main sequence as text

Command is cli.Cli

fn read_catalog(files: Files) -> Catalog {
  sources = files.map(file => Source { file: file.text(), text: io.read_text(file.path()) })
  Catalog(Register.read(sources))
}

fn print_problems(found: [Problem]) {
  for problem in found { io.print_error("{problem}") }
}

fn run(command: Command) -> u8 {
  :check(files) | :list(files) = command
  catalog = read_catalog(files)
  match command {
    :check(_) => {}
    :list(_) => io.with_stdout(add => add(listing.of(catalog, catalog.positions())))
  }

  warnings = catalog.warnings()
  print_problems(warnings)
  if warnings.is_empty() { 0 } else { warned }
}

fn main() -> u8 {
  command = cli.read<Command>("earmarks") catch e { return cli.report(e) }
  run(command) catch failure {
    match failure {
      Mistakes(mistakes) => print_problems(mistakes.problems)
      io.Error(error) => io.print_error("earmarks: {error}")
    }

    failed
  }
}
