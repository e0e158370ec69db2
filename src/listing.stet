// Marks as plain text, for the terminal.
import ./catalog { Catalog }
import ./marks
import ./places { Side }

pub fn of(catalog: Catalog, positions: [Int]) -> Text {
  var text = ""
  for position in positions {
    text += "{catalog.label(position)}\n"
    for side in Side.all {
      for named in marks.in_ear(catalog.mark(position).cuts, side) {
        text += "  {named.cut.spot}: {catalog.register.term(named).name}\n"
      }
    }

    for pointer in catalog.pointers(position) { text += "  {pointer}\n" }
  }

  text
}
