type Small = Int where 0 <= it <= 8
type Length = Int where 1 <= it <= 8
data Rectangle { x: Small, y: Small, width: Length, height: Length }

fn polygon(corners: [(Int, Int)]) -> List<Point> { corners.map(((x, y)) => Point(x, y)) }

fn Rectangle.corners(self) -> List<Point> {
  polygon([(@x, @y), (@x + @width, @y), (@x + @width, @y + @height), (@x, @y + @height)])
}

const everywhere = polygon([(-4000, -4000), (4000, -4000), (4000, 4000), (-4000, 4000)])

test "rectangles share a point when their ranges do" (a: Rectangle, b: Rectangle, c: Rectangle) {
  all = [a, b, c]
  expected = all.all(p => all.all(q => p.x <= q.x + q.width and p.y <= q.y + q.height))
  expect share_a_point(a.corners(), b.corners(), c.corners()) == expected
}

fn turn(a: Point, b: Point, c: Point) -> Int {
  (b.x - a.x) * (c.y - a.y) - (b.y - a.y) * (c.x - a.x)
}

fn has_separating_side(triangle: [Point], other: [Point]) -> Bool {
  [0, 1, 2].any(i => {
    (a, b, c) = (triangle[i], triangle[(i + 1) % 3], triangle[(i + 2) % 3])
    other.all(point => turn(a, b, point) * turn(a, b, c) < 0)
  })
}

test "triangles meet unless a side separates them" (corners: [(Small, Small); 6]) {
  points = corners.map(((x, y)) => Point(x, y))
  (a, b) = (points[..3], points[3..])
  if turn(a[0], a[1], a[2]) == 0 or turn(b[0], b[1], b[2]) == 0 { return }
  are_apart = has_separating_side(a, b) or has_separating_side(b, a)
  expect share_a_point(a, b, everywhere) != are_apart
}

test "slivers that cross between grid points meet, at the largest size too" {
  rising = polygon([(-4000, -4000), (4000, 3999), (4000, 3998)])
  falling = polygon([(-4000, 4000), (4000, -3999), (4000, -3998)])
  expect share_a_point(rising, falling, everywhere)
}

test "a shape in the hollow of another doesn't meet it" {
  cup = polygon([(0, 0), (2, 0), (2, 8), (8, 8), (8, 0), (10, 0), (10, 10), (0, 10)])
  expect not share_a_point(cup, polygon([(3, 0), (7, 0), (5, 7)]), everywhere)
  expect share_a_point(cup, polygon([(3, 0), (7, 0), (5, 8)]), everywhere)
}

// Bars that stand side by side on one line, so that there can be hollows between them.
data Comb { x: Small, y: Small, heights: [Length; 5], is_sideways: Bool }

fn Comb.bars(self) -> List<List<Point>> {
  List.filled_by(5, i => {
    @placed([(2 * i, 0), (2 * i, @heights[i]), (2 * i + 2, @heights[i]), (2 * i + 2, 0)])
  })
}

fn Comb.corners(self) -> List<Point> {
  var corners = @placed([(0, 0)]) + @bars().flat_map(bar => [bar[1], bar[2]]) + @placed([(10, 0)])
  corners.dedup()
  corners
}

fn Comb.placed(self, corners: [(Int, Int)]) -> List<Point> {
  corners.map(((along, up)) => {
    if @is_sideways { Point(@x + up, @y + along) } else { Point(@x + along, @y + 8 - up) }
  })
}

fn all_boxes_meet(boxes: [List<Point>]) -> Bool {
  boxes.all(a => boxes.all(b => {
    a.any(p => b.any(q => p.x <= q.x)) and a.any(p => b.any(q => p.y <= q.y))
  }))
}

test "shapes with hollows meet just when their bars do" (a: Comb, b: Comb, window: Rectangle) {
  expected = a.bars().any(p => b.bars().any(q => all_boxes_meet([p, q, window.corners()])))
  expect share_a_point(a.corners(), b.corners(), window.corners()) == expected
}

test "clipping leaves the shared area" (a: Rectangle, b: Rectangle) {
  width = min(a.x + a.width, b.x + b.width) - max(a.x, b.x)
  height = min(a.y + a.height, b.y + b.height) - max(a.y, b.y)
  expect area_within(a.corners(), b.corners()) == max(width, 0) * max(height, 0)
}

test "a simple polygon has an inside and doesn't cross itself" {
  expect is_simple(polygon([(0, 0), (4, 0), (8, 0), (4, 4)]))
  expect not is_simple(polygon([(0, 0), (8, 8), (8, 0), (0, 4)]))
  expect not is_simple(polygon([(0, 0), (8, 0), (4, 0), (4, 4)]))
  expect not is_simple(polygon([(0, 0), (4, 4), (8, 8)]))
  expect not is_simple([])
}

fn are_close(first: [Point], second: [Point], tolerance: F64) -> Bool {
  Contour(first).is_close_to(Contour(second), tolerance)
}

test "closeness ignores where a border starts and which way it runs" {
  notch = polygon([(0, 0), (40, 80), (80, 0)])
  expect are_close(notch, polygon([(40, 80), (20, 40), (0, 0), (80, 0)]), 1.0)
  expect are_close(notch, polygon([(0, 0), (40, 90), (80, 0)]), 10.0)
  expect not are_close(notch, polygon([(0, 0), (40, 91), (80, 0)]), 10.0)
}

// Bars and rectangles are made of whole squares, so it's enough to look at those.
fn squares(boxes: [List<Point>]) -> Set<(Int, Int)> {
  var found = Set<(Int, Int)>()
  for [left, right, top, bottom] in boxes.map(box => limits(box)) {
    for x in left..right {
      for y in top..bottom { found.add((x, y)) }
    }
  }

  found
}

type Combs = List<Comb> where it.size <= 3

// This slants every side, so that they cross between grid points, but keeps what's inside what.
fn slanted(corners: [Point], by: Small) -> List<Point> {
  corners.map(point => Point(20 * point.x + by * point.y, 20 * point.y - by * point.x))
}

test "a shape is covered just when its squares are" (
  shape: Rectangle,
  covers: Combs,
  window: Rectangle,
  slant: Small,
) {
  wanted = squares([shape.corners()]).intersection(squares([window.corners()]))
  expect is_covered(
    slanted(shape.corners(), slant),
    covers.map(comb => slanted(comb.corners(), slant)),
    slanted(window.corners(), slant),
  ) == squares(covers.flat_map(comb => comb.bars())).has_all(wanted)
}

// Each side of a square that has no other square beyond it, by its ends.
fn bare_sides(all: Set<(Int, Int)>) -> Set<Segment> {
  var found = Set<Segment>()
  for (x, y) in all {
    for side in border(Rectangle { x: 0, y: 0, width: 1, height: 1 }.corners()) {
      (dx, dy) = (side.end.y - side.start.y, side.start.x - side.end.x)
      if not all.has((x + dx, y + dy)) {
        found.add(Segment {
          start: Point(x + side.start.x, y + side.start.y),
          end: Point(x + side.end.x, y + side.end.y),
        })
      }
    }
  }

  found
}

test "what two shapes share is bordered by just the bare sides of its squares" (
  a: Comb,
  b: Comb,
  slant: Small,
) {
  bare = bare_sides(squares(a.bars()).intersection(squares(b.bars()))).keys()
  shared = Contour.shared_by(slanted(a.corners(), slant), slanted(b.corners(), slant))
  expect (shared is none) == bare.is_empty()

  found = shared else return
  corners = slanted(ends_of(bare), slant)
  sides = List.filled_by(bare.size, i => Segment { start: corners[2 * i], end: corners[2 * i + 1] })
  expect found.is_close_to(Contour { sides, limits: limits(corners) }, 1.5)
}

test "a shape isn't covered if it crosses a hollow, though all its corners are" {
  cup = polygon([(0, 0), (2, 0), (2, 8), (8, 8), (8, 0), (10, 0), (10, 10), (0, 10)])
  expect not is_covered(polygon([(0, 0), (10, 0), (10, 10), (0, 10)]), [cup], everywhere)
  expect is_covered(cup, [cup], everywhere)
}

test "the thinnest sliver isn't covered, at the largest size too" {
  rising = polygon([(-4000, -4000), (4000, 3999), (4000, -4000)])
  steeper = polygon([(-4000, -4000), (3999, 3998), (4000, 3999), (4000, -4000)])
  falling = polygon([(-4000, 4000), (4000, -3999), (3999, -4000)])
  expect is_covered(steeper, [rising, falling], everywhere)
  expect not is_covered(rising, [steeper, falling], everywhere)
}
