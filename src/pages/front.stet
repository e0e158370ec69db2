// The opening pages: a cover with the contents, and a key that leads from a cut to its marks.
import ../catalog { Catalog, Lead }
import ../drawing
import ../ear
import ../layout { Block, Column, Page, Row }
import ../marks { Cut, NamedCut }
import ../places { Side, Spot }

pub const key_title = "Find a mark"

pub data ContentsLine { title: Text, page: Int }

fn contents_row(line: ContentsLine) -> List<Row> {
  number = layout.line("{line.page}", :body, Column { anchor: :end })
  layout.beside([layout.line(line.title, :body)], [number]) + layout.space(8)
}

fn chosen_families(catalog: Catalog) -> List<Row> {
  if catalog.chosen.is_empty() { return [] }
  names = catalog.chosen.map(family => catalog.register.families[family])
  rows = layout.paragraph(names.join(", "), :name)
  if not catalog.leaves_marks_out() { return rows }

  rows + layout.paragraph(
    "The numbers are from the whole book. Look there for a mark that's named but not drawn here.",
    :quiet,
  )
}

pub fn cover(catalog: Catalog, contents: [ContentsLine]) -> List<Page> {
  register = catalog.register
  heading = layout.paragraph(register.title, :title)
    + layout.paragraph(catalog.covered().size.with_noun("mark", "marks"), :quiet)
    + chosen_families(catalog)
    + layout.space(40)
  how_to_read = "The ears are seen from behind the animal, so its left ear (L) is on the left. Places are counted from the tip. The number before a name is that mark's place in the pocket pages."

  layout.paginate("", [
    heading,
    drawing.map_of_places(Column {}) + layout.paragraph(how_to_read, :quiet) + layout.space(30),
    layout.band("Contents") + contents.flat_map(contents_row),
  ])
}

// Shows one cut in both ears, and beside each ear the marks where it's the most visible cut.
fn key_entry(catalog: Catalog, runs: Map<Lead, List<Int>>, terms: [Int]) -> Block {
  register = catalog.register

  // An outline that's drawn off to one side may not show whole at the usual place.
  drawn = terms.min_by(i => register.vocabulary.terms[i].outline.offset().abs())
    else panic("a look has a term")
  sample = register.vocabulary.terms[drawn]
  names = terms.map(i => {
    term = register.vocabulary.terms[i]
    if term.family is some(family) {
      "{term.name} ({register.families[family]})"
    } else {
      term.name
    }
  })

  var cuts = List<NamedCut>(), ranges = List<Row>()
  for side in Side.all {
    spot = Spot { side, place: sample.outline.kind.usual_place }
    cuts.push(NamedCut {
      cut: Cut { look: sample.look, spot },
      term: drawn,
      word: sample.word,
      lies_at: spot.place,
      piece: register.vocabulary.pieces.of(drawn, spot.place),
      area: ear.area(sample.outline, spot.place),
    })

    run = runs.get((sample.look, side)) else continue
    column = Column { x: if side is :left { 0 } else { 700 }, width: 200, anchor: :middle }
    range = layout.line(layout.numbers(run[0] + 1, run[run.size - 1] + 1), :label, column)
    ranges = layout.beside(ranges, [range.lowered(48)])
  }

  layout.label(names.join(" / "), :body, Column { anchor: :middle })
    + layout.beside(ranges, drawing.ears(register, cuts, Column { x: 210, width: 480 }))
    + layout.rule()
}

pub fn key(catalog: Catalog) -> List<Page> {
  terms = catalog.register.vocabulary.terms
  by_look = List.filled_by(terms.size, i => i).group_by(i => terms[i].look)
  runs = catalog.runs()
  layout.chapter(
    key_title,
    "Go down to the first cut that the animal has, taking the left ear first. The numbers beside that ear are the marks to look through.",
    List.filled_by(by_look.size, look => key_entry(catalog, runs, by_look[look])),
  )
}
