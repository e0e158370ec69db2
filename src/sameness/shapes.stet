// Finds the outlines that a herder would know as one, wherever they're cut.
part of sameness

// Gives each outline its shape.
pub fn find_shapes(outlines: [Outline]) -> List<Shape> {
  grouping.by_likeness(outlines.map(outline => Figure(outline)), have_the_same_shape)
}

// An outline, and what a herder would know it by. The ear narrows to a point, so a tip cut is known
// by the skin that it takes, if any. Any other is known by its outline, once that's centered.
pub type Figure { kind: Kind, outline: Contour, known_by: Contour? }

pub fn Figure.new(outline: Outline) -> Figure {
  Figure {
    kind: outline.kind,
    outline: Contour(outline.polygon),
    known_by: if outline.kind is :tip {
      ear.skin_taken(outline, :tip).first()?.1
    } else {
      Contour(centered(outline))
    },
  }
}

pub fn have_the_same_shape(first: Figure, second: Figure) -> Bool {
  if first.kind != second.kind { return false }
  are_close(first.outline, second.outline) or match (first.known_by, second.known_by) {
    (some(one), some(other)) => are_close(one, other)
    (none, none) => true
    else => false
  }
}

fn centered(outline: Outline) -> List<Point> {
  offset = outline.offset()
  outline.polygon.map(point => Point(point.x - offset, point.y))
}
