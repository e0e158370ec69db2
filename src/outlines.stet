// The outline of a cut, as a family draws it. Lengths are kept in tenths of a millimeter.
import unicode
import ./geometry { Point }
import ./places { Kind }

// The length of the ear. No point of a cut can be farther than this from its place.
const max_millimeters = 120.0

// A cut at an edge or at the tip is closed this far outside the ear, so that its mouth is open.
const overhang = 30

// For a hole, x runs toward the tip and y toward the front edge. For other cuts y is the depth, and
// x runs toward the tip along an edge, or toward the front edge across the tip.
pub type Outline { pub readonly kind: Kind, pub readonly polygon: List<Point> }

pub table Flaw  | message: Str {
  not_a_point   | "write each point as two numbers with a comma and no space, such as -4,0"
  too_far       | "an outline's numbers are millimeters from -120 to 120"
  too_few       | "an outline needs at least three points"
  not_from_edge | "the outline has to start and end at depth 0, and no depth can be negative"
  not_simple    | "the outline crosses itself, or cuts nothing away"
}

// How far to one side of its 0,0 the outline is drawn.
pub fn Outline.offset(self) -> Int { geometry.center(@polygon).x }

fn parse_length(text: Str) -> F64 {
  millimeters = text.to_float() else fail Flaw.not_a_point
  if millimeters.is_nan() or millimeters.abs() > max_millimeters { fail Flaw.too_far }
  millimeters * 10.0
}

fn parse_point(text: Str) -> Point {
  (x, some(y)) = text.cut(',') else fail Flaw.not_a_point
  Point.nearest(parse_length(x), parse_length(y))
}

// Closes a path that starts and ends at the edge. Where it only runs along the edge it cuts
// nothing, so that part is left out, or kept clear of the ear if it's between two notches.
fn close_outside(path: [Point]) -> List<Point> {
  var polygon = List<Point>()
  for i in 1..path.size {
    (from, to) = (path[i - 1], path[i])
    if from.y == 0 and to.y == 0 { continue }
    if polygon.last() is some(last) and last != from {
      polygon.extend([Point(last.x, -overhang / 2), Point(from.x, -overhang / 2)])
    }

    polygon.extend([from, to])
  }

  polygon.dedup()
  polygon + [Point(polygon[polygon.size - 1].x, -overhang), Point(polygon[0].x, -overhang)]
}

// Reads the path of the knife, such as "-4,0 0,8 4,0".
pub fn Outline.parse(kind: Kind, text: Str) -> Outline {
  var polygon = unicode.words(text).map(parse_point)
  polygon.dedup()
  if kind is :hole and polygon.first() == polygon.last() { _ = polygon.pop() }
  if polygon.size < 3 { fail Flaw.too_few }

  if kind is not :hole {
    (start, end) = (polygon[0], polygon[polygon.size - 1])
    if start.y != 0 or end.y != 0 or polygon.any(point => point.y < 0) { fail Flaw.not_from_edge }
    if polygon.all(point => point.y == 0) { fail Flaw.not_simple }
    polygon = close_outside(polygon)
  }

  if not geometry.is_simple(polygon) { fail Flaw.not_simple }
  Outline { kind, polygon }
}
