// The command: reads the descriptions, and writes what's asked for. Only this module uses files.
import cli
import io
import markup
import ./book
import ./catalog { BadFamilies, Catalog }
import ./descriptions { Source }
import ./listing
import ./marks { Register }
import ./near { Near }
import ./overlaps
import ./problems { Mistakes, Problem }
import ./sightings { BadSighting, Sighting }

const warned: u8 = 1
const failed: u8 = 2

type Files = List<cli.File> where it.size > 0

// Draws a pocketbook of reindeer earmarks from written descriptions.
type Command =
  | check(files: Files)                    // report mistakes and overlapping cuts
  | list(files: Files, ListOptions)        // print the main sequence as text
  | book(files: Files, BookOptions)        // draw the pocketbook, as HTML to print on A6
  | compare(files: Files, CompareOptions)  // show the marks that fit a torn or half-seen ear

data ListOptions {
  family: List<Text>,  // list only this family's marks, with their usual numbers
}

data BookOptions {
  family: List<Text>,  // draw only this family's marks, with their usual numbers
  out: cli.File?,      // where to write, in place of standard output
}

data CompareOptions {
  saw: List<Text>,    // what you saw, such as "left back: biehkki" or "2 left back: ?"
  clear: List<Text>,  // a part with no other cuts, such as "right" or "left tip"
  near: Bool,         // also show the marks that would fit after one slip
  out: cli.File?,     // draw the marks in this HTML file, in place of listing them
}

Command is cli.Cli
ListOptions is cli.Cli { family as "--family NAME" }
BookOptions is cli.Cli { family as "--family NAME", out as "-o --out" }

CompareOptions is cli.Cli {
  saw as "--saw CUT", clear as "--clear PART", out as "-o --out"
}

type OutputIsInput {}

fn Command.families(self) -> List<Text> {
  match self {
    :list(_, options) => options.family
    :book(_, options) => options.family
    :check(_) | :compare(_, _) => []
  }
}

fn read_catalog(files: Files, families: [Text]) -> Catalog {
  sources = files.map(file => Source { file: file.text(), text: io.read_text(file.path()) })
  var catalog = Catalog(Register.read(sources))
  catalog.choose(families)
  catalog
}

fn write_pages(pages: Html, out: cli.File?, inputs: Files) {
  if out is some(target) and inputs.any(input => io.is_same_file(input.path(), target.path())) {
    fail OutputIsInput {}
  }

  io.save_or_print(out?.path(), add => add(pages.text()))
}

fn compare(catalog: Catalog, options: CompareOptions, inputs: Files) {
  sighting = Sighting.parse(options.saw, options.clear, catalog.register.vocabulary)
  positions = sighting.candidates(catalog)
  count = "{positions.size.with_noun("mark fits", "marks fit")}."
  nearby = if options.near { near.find(sighting, catalog, positions) } else { Near {} }
  if options.out is none {
    listed = listing.of(catalog, positions) + listing.of_near(catalog, nearby)
    io.with_stdout(add => add("{count}\n{listed}"))
    return
  }

  var summary = ""
  for cut in options.saw { summary += "Saw {cut}. " }
  for region in options.clear { summary += "Clear view of {region}. " }
  pages = book.draw_candidates(catalog, summary + count, positions, nearby)
  write_pages(pages, options.out, inputs)
}

fn print_problems(found: [Problem]) {
  claim every problem in found {
    any io.print_error(line) returned _ { line == "{problem}" }
  }

  for problem in found { io.print_error("{problem}") }
}

// Prints the warnings, and returns the exit code.
fn report(catalog: Catalog) -> u8 {
  // Each pair of cuts that would overlap, in any mark, is printed and makes the exit code 1.
  claim every mark in catalog.register.marks {
    every j, second in mark.cuts {
      every first in mark.cuts[..j] {
        if overlaps.would_overlap(catalog.register, first, second) {
          result == 1 and any io.print_error(line) returned _ {
            line == "{catalog.warning(mark, overlaps.message(catalog.register, first, second))}"
          }
        }
      }
    }
  }

  warnings = catalog.warnings()
  print_problems(warnings)
  if warnings.is_empty() { 0 } else { warned }
}

fn run(command: Command) -> u8 {
  // Every command that does its work ends with that report, on the marks that it read.
  claim if succeeds {
    any read_catalog(_, _) returned catalog {
      any report(reported) returned code { identical(reported, catalog) and code == result }
    }
  }

  :check(files) | :list(files, _) | :book(files, _) | :compare(files, _) = command
  catalog = read_catalog(files, command.families())
  match command {
    :check(_) => {}
    :list(_, _) => io.with_stdout(add => add(listing.of(catalog, catalog.covered())))
    :book(_, options) => write_pages(book.draw(catalog), options.out, files)
    :compare(_, options) => compare(catalog, options, files)
  }

  report(catalog)
}

fn main() -> u8 {
  claim run called or cli.report called
  claim every run(_) returned code { result == code }
  claim if run failed _ { result == 2 }

  command = cli.read<Command>("earmarks") catch e { return cli.report(e) }
  run(command) catch failure {
    match failure {
      Mistakes(mistakes) => print_problems(mistakes.problems)
      BadFamilies(bad) => for message in bad.messages { io.print_error("earmarks: {message}") }
      BadSighting(bad) => io.print_error("earmarks: {bad.message}")
      OutputIsInput(_) => io.print_error("earmarks: --out is one of the descriptions")
      io.Error(error) => io.print_error("earmarks: {error}")
    }

    failed
  }
}
