// Comparisons for a torn or half-seen ear: what still shows, beside each mark that it could be.
import ../catalog { Catalog }
import ../drawing
import ../layout { Block, Page, Row }
import ../views { View }

// An index lists every covered mark. The others list only the marks that can no longer be told
// apart.
pub table Comparison | title: Str                | view: View               | is_index: Bool {
  left_only          | "Only the left ear seen"  | View { right: :nothing } | true
  right_only         | "Only the right ear seen" | View { left: :nothing }  | true
  left_torn          | "Left ear torn"           | View { left: :inner }    | false
  right_torn         | "Right ear torn"          | View { right: :inner }   | false
}

// `more` counts the marks that fit too, but are only in the whole book.
fn group_block(catalog: Catalog, view: View, group: [Int], more: Int) -> Block {
  register = catalog.register
  var rows = List<Row>()
  for i, position in group {
    mark = catalog.mark(position)
    name = layout.label(catalog.label(position), :label, layout.right_half)
    picture = drawing.ears(register, mark.cuts, layout.right_half)
    if i > 0 {
      rows += name + picture
      continue
    }

    var count =
      layout.label(group.size.with_noun("mark fits", "marks fit"), :quiet, layout.left_half)
    if more > 0 {
      count += layout.label("{more} more in the whole book", :pointer, layout.left_half)
    }

    rows += layout.beside(count, name)
    rows += layout.beside(drawing.as_seen(register, mark.traces, view, layout.left_half), picture)
  }

  layout.divided(rows) + layout.rule()
}

// The groups that get a block. Each is headed by a picture of what shows of its first mark.
fn listed_groups(catalog: Catalog, comparison: Comparison) -> List<List<Int>> {
  // The real owner is never ruled out: a picture that matches the animal has its owner beside it,
  // if the book covers that owner.
  claim every group in result {
    every owner in 0..catalog.order.size {
      group.has(owner)
        == (catalog.covers(owner)
          and comparison.view.confuses(catalog.mark(group[0]).traces, catalog.mark(owner).traces))
    }
  }

  // A covered mark is only left out if an ear is torn, and it still can't be taken for any other.
  claim every owner in 0..catalog.order.size {
    not catalog.covers(owner)
      or result.any(group => group.has(owner))
      or (comparison is :left_torn | :right_torn and every other in 0..catalog.order.size {
        other == owner
          or not catalog.covers(other)
          or not comparison.view.confuses(catalog.mark(owner).traces, catalog.mark(other).traces)
      })
  }

  comparison.view.groups(catalog).filter(group => comparison.is_index or group.size > 1)
}

pub fn pages(catalog: Catalog, comparison: Comparison) -> List<Page> {
  var introduction: Text = if comparison.is_index {
    "Find the ear in the first column. Beside it is every mark that it could be."
  } else {
    "These marks look the same once the outer part of that ear is gone. For any other, look up the ear that is whole."
  }

  // A stray's owner may be in a family that's left out, and mustn't seem to be ruled out.
  if catalog.leaves_marks_out() {
    introduction += " That goes for the families on the cover. Marks of other families may fit too."
  }

  groups = listed_groups(catalog, comparison)
  left_out = comparison.view.left_out_like(catalog, groups.map(group => group[0]))
  blocks = List.filled_by(groups.size, i => {
    group_block(catalog, comparison.view, groups[i], left_out[i].size)
  })

  layout.chapter(comparison.title, introduction, blocks)
}
