// Finds the outlines that a herder would know as one, wherever they're cut.
part of sameness

// Gives each outline its shape.
pub fn find_shapes(drawn: [Outline]) -> List<Shape> {
  grouping.by_likeness(drawn.map(outline => Figure(outline)), look_alike)
}

// An outline, and what a herder would know it by. The ear narrows to a point, so a tip cut is known
// by its piece, if it takes one. Any other is known by its shape, wherever that is along the ear.
pub type Figure { kind: Kind, outline: Contour, known_by: Contour? }

pub fn Figure.new(outline: Outline) -> Figure {
  Figure {
    kind: outline.kind,
    outline: Contour(outline.polygon),
    known_by: if outline.kind is :tip {
      ear.skin_taken(outline, :tip).first()?.1
    } else {
      Contour(centered(outline))
    },
  }
}

// Whether two outlines have the same shape, so that a herder would look them up as one cut.
pub fn look_alike(first: Figure, second: Figure) -> Bool {
  if first.kind != second.kind { return false }
  are_close(first.outline, second.outline) or match (first.known_by, second.known_by) {
    (some(one), some(other)) => are_close(one, other)
    (none, none) => true
    else => false
  }
}

fn centered(outline: Outline) -> List<Point> {
  offset = outline.offset()
  outline.polygon.map(point => Point(point.x - offset, point.y))
}
