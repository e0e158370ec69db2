// Questions about what's left of a polygon when others are taken away. Upright lines through every
// corner and crossing cut the plane into strips, and the borders cut each strip into cells. So a
// cell is wholly inside or wholly outside each polygon.
part of geometry

import graph

// What's between two sides, in the strip from `left` to `right`. The sides run that way too.
data Cell { strip: Int, left: ExactPoint, right: ExactPoint, top: Segment, bottom: Segment }

// A side of one of the polygons, which is given by its position.
data Boundary { side: Segment, polygon: Int }

fn ExactPoint.is_left_of(self, other: ExactPoint) -> Bool {
  i128(@x) * other.scale < i128(other.x) * @scale
}

fn Segment.rightward(self) -> Segment {
  if @start.x <= @end.x { self } else { Segment { start: @end, end: @start } }
}

fn Segment.run(self) -> Int { @end.x - @start.x }

// Its y on the upright line through the point, times its run and that point's scale.
fn Segment.scaled_y(self, at: ExactPoint) -> i128 {
  @start.y * @run() * at.scale + (@end.y - @start.y) * (at.x - @start.x * at.scale)
}

// The grid point that's nearest to where it meets that line.
fn Segment.point_at(self, at: ExactPoint) -> Point {
  Point.nearest(F64(at.x) / F64(at.scale), F64(@scaled_y(at)) / F64(@run() * at.scale))
}

fn Segment.is_above(self, other: Segment, at: ExactPoint) -> Bool {
  @scaled_y(at) * other.run() < other.scaled_y(at) * @run()
}

// Sides don't cross inside a strip, but they may meet at one end of it, or all along it.
fn Segment.is_above_between(self, other: Segment, left: ExactPoint, right: ExactPoint) -> Bool {
  @is_above(other, left) or @is_above(other, right)
}

// A point on each line between two strips, from left to right. The sides have to run that way too.
fn dividers(sides: [Segment]) -> List<ExactPoint> {
  var points = sides.flat_map(side => [side.start.exact(), side.end.exact()])
  for i, side in sides {
    for other in sides[..i] {
      if other.end.x <= side.start.x or side.end.x <= other.start.x { continue }
      if side.crossing(other) is some(point) { points.push(point) }
    }
  }

  points.sort_with((a, b) => a.is_left_of(b))

  var distinct = List<ExactPoint>()
  for point in points {
    if distinct.last() is some(last) and not last.is_left_of(point) { continue }
    distinct.push(point)
  }

  distinct
}

// The cells that are inside all of `within`, and outside all of `without`, strip by strip.
fn cells(within: [List<Point>], without: [List<Point>]) -> List<Cell> {
  var boundaries = List<Boundary>()
  for polygon, corners in within + without {
    boundaries += border(corners).map(side => Boundary { side: side.rightward(), polygon })
  }

  lines = dividers(boundaries.map(each => each.side))
  var found = List<Cell>()
  for strip in 1..lines.size {
    (left, right) = (lines[strip - 1], lines[strip])
    var across = boundaries.filter(each => {
      each.side.start.exact().is_left_of(right) and left.is_left_of(each.side.end.exact())
    })

    across.sort_with((a, b) => a.side.is_above_between(b.side, left, right))

    // Going down the strip, whether we're on the wanted side of each polygon's border.
    var qualifies = List.filled_by(within.size + without.size, i => i >= within.size)
    for i in 1..across.size {
      (top, bottom, entered) = (across[i - 1].side, across[i].side, across[i - 1].polygon)
      qualifies[entered] = not qualifies[entered]
      if not qualifies.has(false) and top.is_above_between(bottom, left, right) {
        found.push(Cell { strip, left, right, top, bottom })
      }
    }
  }

  found
}

// Whether `covers`, between them, hold all of the polygon that's in the window.
pub fn is_covered(polygon: [Point], covers: [List<Point>], window: [Point]) -> Bool {
  cells([polygon, window], covers).is_empty()
}

// Whether the two have more than a point in common, on the line at this cell's left.
fn Cell.opens_into(self, other: Cell) -> Bool {
  [@top, other.top].all(top => [@bottom, other.bottom].all(bottom => top.is_above(bottom, @left)))
}

// Whether taking the polygon away leaves a part of the window that isn't joined to its left side.
pub fn leaves_a_loose_part(polygon: [Point], window: [Point]) -> Bool {
  remains = cells([window], [polygon])
  (left_side, left_x) = (remains.size, limits(window)[0])
  var parts = graph.UnionFind()
  for i, cell in remains {
    if cell.left.x == left_x * cell.left.scale and cell.opens_into(cell) {
      _ = parts.union(i, left_side)
    }

    for j, other in reverse remains[..i] {
      if other.strip < cell.strip - 1 { break }
      if other.strip < cell.strip and cell.opens_into(other) { _ = parts.union(i, j) }
    }
  }

  labels = parts.labels(remains.size + 1)
  labels.any(label => label != labels[left_side])
}
