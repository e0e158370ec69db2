// The border of a region that may be in several parts, for comparing it with others.
part of geometry

// Every pair of cuts is compared, and the limits of x and y tell most of them apart at once.
pub type Contour { sides: List<Segment>, limits: [Int; 4] }

pub fn Contour.new(polygon: [Point]) -> Contour {
  Contour { sides: border(polygon), limits: limits(polygon) }
}

// The border of the area that's in both, with its corners rounded to the grid. It's none if they
// share no area. Nothing that's outside either polygon has any effect on it.
pub fn Contour.shared_by(first: [Point], second: [Point]) -> Contour? {
  shared = cells([first, second], [])
  if shared.is_empty() { return none }

  sides = sloping_sides(shared) + upright_sides(shared)
  Contour { sides, limits: limits(ends_of(sides)) }
}

fn ends_of(sides: [Segment]) -> List<Point> { sides.flat_map(side => [side.start, side.end]) }

// The cells' tops and bottoms, joined up where a side goes on from one strip into the next.
fn sloping_sides(shared: [Cell]) -> List<Segment> {
  var stretches = Map<Segment, List<Segment>>()
  for cell in shared {
    for side in [cell.top, cell.bottom] {
      (start, end) = (side.point_at(cell.left), side.point_at(cell.right))
      edit along = stretches.get_or_insert(side, [])
      if along.last()?.end == start {
        along[along.size - 1].end = end
      } else {
        along.push(Segment { start, end })
      }
    }
  }

  stretches.values().flat_map(along => along)
}

// Going down the line between two strips, the border starts or stops at each corner of a cell.
fn upright_sides(shared: [Cell]) -> List<Segment> {
  var lines = Map<Int, List<Point>>()
  for cell in shared {
    for (line, at) in [(cell.strip - 1, cell.left), (cell.strip, cell.right)] {
      lines.get_or_insert(line, []).extend([cell.top.point_at(at), cell.bottom.point_at(at)])
    }
  }

  var sides = List<Segment>()
  for _, corners in lines {
    for pair in corners.sorted_by(point => point.y).chunks(2) {
      if pair[0] != pair[1] { sides.push(Segment { start: pair[0], end: pair[1] }) }
    }
  }

  sides
}

pub fn Contour.corners(self) -> List<Point> { ends_of(@sides) }

// Whether each one's corners, and the middles of its sides, are all near the other.
pub fn Contour.is_close_to(self, other: Contour, tolerance: F64) -> Bool {
  [0, 1, 2, 3].all(i => F64(@limits[i] - other.limits[i]).abs() <= tolerance)
    and @follows(other, tolerance)
    and other.follows(self, tolerance)
}

fn Contour.follows(self, other: Contour, tolerance: F64) -> Bool {
  @sides.all(side => {
    middle = Point((side.start.x + side.end.x) / 2, (side.start.y + side.end.y) / 2)
    [side.start, middle, side.end].all(point => {
      other.sides.any(near => near.distance_to(point) <= tolerance)
    })
  })
}
