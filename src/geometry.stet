// Polygons on a grid. Whether they meet is decided in whole numbers, so that rounding can't hide
// the thinnest sliver. A polygon is a list of its corners, and includes its border.
part cells, contours

// The range keeps every product below within an Int.
pub type Coordinate = Int where -4000 <= it <= 4000
pub data Point { x: Coordinate, y: Coordinate }

data Segment { start: Point, end: Point }

// The point (x / scale, y / scale). Segments seldom cross on the grid.
data ExactPoint { x: Int, y: Int, scale: Int } where scale > 0

pub fn Point.new(x: Coordinate, y: Coordinate) -> Point { Point { x, y } }

pub fn Point.nearest(x: F64, y: F64) -> Point {
  Point(
    x.round().to_int(-4000, 4000) else panic("x is off the grid"),
    y.round().to_int(-4000, 4000) else panic("y is off the grid"),
  )
}

fn Point.exact(self) -> ExactPoint { ExactPoint { x: @x, y: @y, scale: 1 } }

fn ExactPoint.rounded(self) -> Point { Point.nearest(F64(@x) / F64(@scale), F64(@y) / F64(@scale)) }

fn border(polygon: [Point]) -> List<Segment> {
  List.filled_by(polygon.size, i => Segment {
    start: polygon[i],
    end: polygon[(i + 1) % polygon.size],
  })
}

// Returns 1 or -1 for the two sides of the segment's line, and 0 for a point on that line.
fn Segment.side_of(self, point: ExactPoint) -> Int {
  x = point.x - @start.x * point.scale
  y = point.y - @start.y * point.scale
  ((@end.x - @start.x) * y - (@end.y - @start.y) * x).sign()
}

fn Segment.has(self, point: ExactPoint) -> Bool {
  @side_of(point) == 0
    and min(@start.x, @end.x) * point.scale <= point.x <= max(@start.x, @end.x) * point.scale
    and min(@start.y, @end.y) * point.scale <= point.y <= max(@start.y, @end.y) * point.scale
}

// Where the two would cross if they went on forever. It's none if they're parallel.
fn Segment.line_crossing(self, other: Segment) -> ExactPoint? {
  (dx, dy) = (@end.x - @start.x, @end.y - @start.y)
  (other_dx, other_dy) = (other.end.x - other.start.x, other.end.y - other.start.y)
  whole = dx * other_dy - dy * other_dx
  if whole == 0 { return none }

  share =
    ((other.start.x - @start.x) * other_dy - (other.start.y - @start.y) * other_dx) * whole.sign()
  scale = whole.abs()
  ExactPoint { x: @start.x * scale + dx * share, y: @start.y * scale + dy * share, scale }
}

fn Segment.crossing(self, other: Segment) -> ExactPoint? {
  point = try @line_crossing(other)
  if @has(point) and other.has(point) { point } else { none }
}

fn Segment.meets(self, other: Segment) -> Bool {
  @crossing(other) is not none
    or @has(other.start.exact())
    or @has(other.end.exact())
    or other.has(@start.exact())
}

fn Segment.distance_to(self, point: Point) -> F64 {
  (dx, dy) = (F64(@end.x - @start.x), F64(@end.y - @start.y))
  (x, y) = (F64(point.x - @start.x), F64(point.y - @start.y))
  share = if @start == @end {
    0.0
  } else {
    ((x * dx + y * dy) / (dx * dx + dy * dy)).clamp(0.0, 1.0)
  }

  ((x - share * dx).powi(2) + (y - share * dy).powi(2)).sqrt()
}

// A point is inside if a ray from it crosses the border an odd number of times.
fn encloses(sides: [Segment], point: ExactPoint) -> Bool {
  crossed = sides.count(side => {
    starts_before = side.start.y * point.scale <= point.y
    ends_before = side.end.y * point.scale <= point.y
    starts_before != ends_before and (side.side_of(point) > 0) == starts_before
  })

  crossed % 2 == 1 or sides.any(side => side.has(point))
}

// Whether some point is in all three polygons. If they share a region, each of its corners is a
// corner of one polygon or a crossing of two borders, so only those points need to be tried.
pub fn share_a_point(first: [Point], second: [Point], third: [Point]) -> Bool {
  borders = [border(first), border(second), border(third)]
  var candidates = List<ExactPoint>()
  for i, sides in borders {
    for side in sides {
      candidates.push(side.start.exact())
      for earlier in borders[..i] {
        candidates += earlier.filter_map(other => side.crossing(other))
      }
    }
  }

  candidates.any(point => borders.all(sides => encloses(sides, point)))
}

// Whether the polygon has an inside, and a border that never crosses or touches itself.
pub fn is_simple(polygon: [Point]) -> Bool {
  sides = border(polygon)
  for i in 0..sides.size {
    for j in i + 2..sides.size {
      are_neighbors = i == 0 and j == sides.size - 1
      if not are_neighbors and sides[i].meets(sides[j]) { return false }
    }
  }

  area(polygon) > 0
}

pub fn area(polygon: [Point]) -> Int {
  border(polygon).sum(side => side.start.x * side.end.y - side.end.x * side.start.y).abs() / 2
}

// The least and the greatest x, and then the same for y.
pub fn limits(polygon: [Point]) -> [Int; 4] {
  (left, right) = ends(polygon.map(point => Int(point.x)))
  (top, bottom) = ends(polygon.map(point => Int(point.y)))
  [left, right, top, bottom]
}

fn ends(values: [Int]) -> (Int, Int) {
  (some(low), some(high)) = (values.min(), values.max()) else panic("a polygon has corners")
  (low, high)
}

// Polygons that fail this quick test can't meet.
pub fn boxes_meet(first: [Point], second: [Point]) -> Bool {
  (a, b) = (limits(first), limits(second))
  a[0] <= b[1] and b[0] <= a[1] and a[2] <= b[3] and b[2] <= a[3]
}

// The middle of the smallest box that holds the polygon.
pub fn center(polygon: [Point]) -> Point {
  [left, right, top, bottom] = limits(polygon)
  Point((left + right) / 2, (top + bottom) / 2)
}

// How much of `polygon` is inside `window`, which has to be convex, and to run clockwise when y
// points down. What's kept may run on along the window's border, so only its area is of any use.
pub fn area_within(polygon: [Point], window: [Point]) -> Int {
  var kept = copy polygon
  for limit in border(window) {
    sides = border(kept)
    kept.clear()
    for side in sides {
      starts_inside = limit.side_of(side.start.exact()) >= 0
      ends_inside = limit.side_of(side.end.exact()) >= 0
      if starts_inside { kept.push(side.start) }
      if starts_inside != ends_inside {
        crossing = side.line_crossing(limit) else panic("a side that leaves the window crosses it")
        kept.push(crossing.rounded())
      }
    }
  }

  area(kept)
}
