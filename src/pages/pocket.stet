// The pocket pages: the main sequence, under a heading for each leading cut.
import ../catalog { Catalog }
import ../drawing
import ../layout { Block, Column, Page, Row }
import ../marks { Mark, Register }
import ../overlaps
import ../places { Side }

pub const title = "Pocket pages"

fn cut_list(register: Register, mark: Mark, side: Side) -> List<Row> {
  column = if side is :left { layout.left_half } else { layout.right_half }
  cuts = marks.in_ear(mark.cuts, side)
  if cuts.is_empty() { return layout.paragraph("uncut", :quiet, column) }

  cuts.flat_map(named => {
    layout.paragraph("{named.cut.spot.place}: {register.term(named).name}", :body, column)
  })
}

// Each ear's cuts, to go below that ear.
pub fn cut_lists(register: Register, mark: Mark) -> List<Row> {
  layout.beside(cut_list(register, mark, :left), cut_list(register, mark, :right)) + layout.space(4)
}

pub fn entry(catalog: Catalog, position: Int) -> Block {
  register = catalog.register
  mark = catalog.mark(position)
  rows = layout.label(catalog.label(position), :name)
    + drawing.ears(register, mark.cuts, layout.picture_column)
    + cut_lists(register, mark)
    + overlaps.describe(register, mark).flat_map(overlap => layout.paragraph(overlap, :alert))
    + catalog.pointers(position).flat_map(pointer => layout.paragraph(pointer, :pointer))
    + layout.rule()
  rows.map(row => Row { ..row, number: position + 1 })
}

pub fn pages(catalog: Catalog) -> List<Page> {
  var blocks = List<Block>()
  for _, run in catalog.runs() {
    blocks.push(layout.band(catalog.run_title(run[0]).join(" / ")) + entry(catalog, run[0]))
    for position in run[1..] { blocks.push(entry(catalog, position)) }
  }

  // As in a dictionary, the top of each page says where in the sequence it is.
  layout.paginate(title, blocks).map(page => {
    numbers = page.rows.filter_map(row => row.number)
    (some(first), some(last)) = (numbers.first(), numbers.last()) else return page
    Page {
      heading: layout.shorten_heading(catalog.run_title(first - 1)),
      corner: layout.numbers(first, last),
      rows: page.rows,
    }
  })
}
