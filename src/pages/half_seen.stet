// Comparisons for a torn or half-seen ear: what still shows, beside each mark that it could be.
import ../catalog { Catalog }
import ../drawing
import ../layout { Block, Page, Row }
import ../views { View }

// An index lists every mark. The others list only the marks that can no longer be told apart.
pub table Comparison | title: Str                | view: View               | is_index: Bool {
  left_only          | "Only the left ear seen"  | View { right: :nothing } | true
  right_only         | "Only the right ear seen" | View { left: :nothing }  | true
  left_torn          | "Left ear torn"           | View { left: :inner }    | false
  right_torn         | "Right ear torn"          | View { right: :inner }   | false
}

fn group_block(catalog: Catalog, view: View, group: [Int]) -> Block {
  register = catalog.register
  var rows = List<Row>()
  for i, position in group {
    cuts = catalog.mark(position).cuts
    name = layout.paragraph(catalog.label(position), :label, layout.right_half)
    picture = drawing.ears(register, cuts, layout.right_half)
    if i > 0 {
      rows += name + picture
      continue
    }

    count = group.size.with_noun("mark fits", "marks fit")
    rows += layout.beside(layout.paragraph(count, :quiet, layout.left_half), name)
    rows += layout.beside(drawing.as_seen(register, cuts, view, layout.left_half), picture)
  }

  layout.divided(rows) + layout.rule()
}

pub fn pages(catalog: Catalog, comparison: Comparison) -> List<Page> {
  introduction = if comparison.is_index {
    "Find the ear in the first column. Beside it is every mark that it could be."
  } else {
    "These marks look the same once the outer part of that ear is gone. For any other, look up the ear that is whole."
  }

  groups = comparison.view.groups(catalog).filter(group => comparison.is_index or group.size > 1)
  blocks = groups.map(group => group_block(catalog, comparison.view, group))
  layout.chapter(comparison.title, introduction, blocks)
}
