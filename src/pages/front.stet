// The opening pages: a cover with the contents, and a key that leads from a cut to its marks.
import ../catalog { Catalog, Lead }
import ../drawing
import ../layout { Block, Column, Page, Row }
import ../marks { Register }
import ../sameness { Look, Piece, Shape }
import ../vocabulary { Vocabulary }

pub const key_title = "Find a mark"

pub data ContentsLine { title: Text, page: Int }

fn contents_row(line: ContentsLine) -> List<Row> {
  number = layout.line("{line.page}", :body, Column { anchor: :end })
  layout.beside([layout.line(line.title, :body)], [number]) + layout.space(8)
}

fn chosen_families(catalog: Catalog) -> List<Row> {
  if catalog.chosen.is_empty() { return [] }
  names = catalog.chosen.map(family => catalog.register.families[family])
  rows = layout.paragraph(names.join(", "), :name)
  if not catalog.leaves_marks_out() { return rows }

  rows + layout.paragraph(
    "The numbers are from the whole book. Look there for a mark that's named but not drawn here.",
    :quiet,
  )
}

pub fn cover(catalog: Catalog, contents: [ContentsLine]) -> List<Page> {
  register = catalog.register
  heading = layout.paragraph(register.title, :title)
    + layout.paragraph(catalog.covered().size.with_noun("mark", "marks"), :quiet)
    + chosen_families(catalog)
    + layout.space(40)
  how_to_read = "The ears are seen from behind the animal, so its left ear (L) is on the left. Places are counted from the tip. The number before a name is that mark's place in the pocket pages."

  layout.paginate("", [
    heading,
    drawing.map_of_places(Column {}) + layout.paragraph(how_to_read, :quiet) + layout.space(30),
    layout.band("Contents") + contents.flat_map(contents_row),
  ])
}

// One picture in the key: the term that's drawn, and all those that it stands for.
data Picture { drawn: Int, terms: List<Int> }

// Each shape of one look is drawn, unless that would take the same piece as another's picture.
fn pictures(vocabulary: Vocabulary, terms: [Int]) -> List<Picture> {
  // An outline that's drawn off to one side may not show whole at the usual place.
  by_offset = terms.sorted_by(i => vocabulary.terms[i].outline.offset().abs())
  var pictured = Map<Shape, Piece>()
  for i in by_offset {
    term = vocabulary.terms[i]
    _ = pictured.get_or_insert(term.shape, vocabulary.pieces.of(i, term.outline.kind.usual_place))
  }

  terms.group_by(i => pictured[vocabulary.terms[i].shape]).values().map(sharing => Picture {
    drawn: by_offset.first_where(i => sharing.has(i)) else panic("a picture has a term"),
    terms: sharing,
  })
}

// Shows one cut in both ears, between the ranges of its entry.
fn picture_rows(register: Register, picture: Picture, ranges: List<Row>) -> List<Row> {
  names = picture.terms.map(i => {
    term = register.vocabulary.terms[i]
    if term.family is some(family) {
      "{term.name} ({register.families[family]})"
    } else {
      term.name
    }
  })

  outline = register.vocabulary.terms[picture.drawn].outline
  layout.label(names.join(" / "), :body, Column { anchor: :middle })
    + layout.beside(ranges, drawing.sample(outline, Column { x: 210, width: 480 }))
}

// The pictures of one look, and beside each ear the marks where it's the most visible cut.
fn key_entry(catalog: Catalog, runs: Map<Lead, List<Int>>, look: Look, terms: [Int]) -> Block {
  shown = pictures(catalog.register.vocabulary, terms)
  (left, right) = catalog.marks_in_key(runs, look, has_several_pictures: shown.size > 1)
  ranges = layout.beside(range_beside(left, x: 0), range_beside(right, x: 700))
  shown.flat_map(picture => picture_rows(catalog.register, picture, ranges)) + layout.rule()
}

fn range_beside(run: [Int], x: Int) -> List<Row> {
  (some(first), some(last)) = (run.first(), run.last()) else return []
  column = Column { x, width: 200, anchor: :middle }
  [layout.line(layout.numbers(first + 1, last + 1), :label, column).lowered(48)]
}

pub fn key(catalog: Catalog) -> List<Page> {
  terms = catalog.register.vocabulary.terms
  by_look = List.filled_by(terms.size, i => i).group_by(i => terms[i].look)
  runs = catalog.runs()
  layout.chapter(
    key_title,
    "Go down to the first cut that the animal has, taking the left ear first. The numbers beside that ear are the marks to look through.",
    List.filled_by(by_look.size, look => key_entry(catalog, runs, look, by_look[look])),
  )
}
