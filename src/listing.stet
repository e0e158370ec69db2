// Marks as plain text, for the terminal.
import ./catalog { Catalog }
import ./marks
import ./near { Near }
import ./places { Side }

pub fn of(catalog: Catalog, positions: [Int]) -> Text {
  var text = ""
  for position in positions {
    text += "{catalog.label(position)}\n"
    for side in Side.all {
      for named in marks.in_ear(catalog.mark(position).cuts, side) {
        text += "  {named.cut.spot}: {catalog.register.term(named).name}\n"
      }
    }

    for pointer in catalog.pointers(position) { text += "  {pointer}\n" }
  }

  text
}

pub fn of_near(catalog: Catalog, nearby: Near) -> Text {
  var text = ""
  for section in nearby.sections {
    text += "{section.heading}\n{of(catalog, section.positions)}"
  }

  for line in nearby.closing { text += "{line}\n" }
  text
}
