// One ear, and where cuts fall on it, in tenths of a millimeter. x runs from the head to the tip,
// and y from the front edge to the back. The left and right ears only differ once they're drawn.
import ./geometry { Contour, Point }
import ./outlines { Outline }
import ./places { Extent, Kind, Place, Station }

pub const length = 1200
pub const width = 560

// Cuts that are within 1.5 mm of each other can't be told apart on a living ear.
const look_tolerance = 15.0

// Half the ear's width, at each step from the head. The ear has to stay convex, for
// `geometry.area_within`.
const step = 50

const half_widths = [
  120, 150, 177, 200, 220, 237, 251, 262, 270, 276, 279, 280, 278, 273, 266, 256, 243, 227, 208,
  185, 158, 127, 91, 50, 0,
]

pub const border = trace_border()

fn trace_border() -> List<Point> {
  var points = List<Point>()
  for i, half in half_widths { points.push(Point(i * step, -half)) }
  for i, half in reverse half_widths { points.push(Point(i * step, half)) }
  points.dedup()
  points
}

const spacing = 150

fn station_x(station: Station) -> Int { 1050 - spacing * station }

// How far from the head this part of the ear reaches.
pub fn reach(extent: Extent) -> Int {
  match extent {
    :whole => length
    :inner => (station_x(places.last_outer_station) + station_x(places.last_outer_station + 1)) / 2
    :nothing => 0
  }
}

fn half_width(x: Int) -> Int { half_widths[x / step] }

// The point on the ear where an outline's 0,0 goes.
pub fn anchor(place: Place) -> Point {
  match place {
    :tip => Point(length, 0)
    :front(station) => Point(station_x(station), -half_width(station_x(station)))
    :back(station) => Point(station_x(station), half_width(station_x(station)))
    :middle(station) => Point(station_x(station), 0)
  }
}

fn front_slope(station: Station) -> F64 {
  x = station_x(station)
  F64(half_width(x - step) - half_width(x + step)).atan2(F64(2 * step))
}

fn turned(point: Point, angle: F64) -> Point {
  Point.nearest(
    F64(point.x) * angle.cos() - F64(point.y) * angle.sin(),
    F64(point.x) * angle.sin() + F64(point.y) * angle.cos(),
  )
}

// Turns a point of an outline so that it follows the slope of the front edge.
fn along_front(point: Point, station: Station) -> Point { turned(point, front_slope(station)) }

// The ear's border, as an outline at this station of either edge would give it.
fn border_from(station: Station) -> List<Point> {
  origin = anchor(:front(station))
  border.map(point => turned(Point(point.x - origin.x, point.y - origin.y), -front_slope(station)))
}

// The polygon that a cut takes away at this place. It may reach outside the ear.
pub fn cut_out(outline: Outline, place: Place) -> List<Point> {
  origin = anchor(place)
  outline.polygon.map(point => {
    offset = match place {
      :tip => Point(-point.y, -point.x)
      :front(station) => along_front(point, station)
      :back(station) => front_to_back(along_front(point, station))
      :middle(_) => front_to_back(point)
    }

    Point(origin.x + offset.x, origin.y + offset.y)
  })
}

fn front_to_back(point: Point) -> Point { Point(point.x, -point.y) }

// The piece of skin that a cut takes away at this place. It's none if the cut misses the ear.
fn piece(outline: Outline, place: Place) -> Contour? {
  if area(outline, place) == 0 { return none }
  Contour.shared_by(cut_out(outline, place), border)
}

// Corners are rounded, so a cut that only bends around the ear may have a sliver of area.
pub fn area(outline: Outline, place: Place) -> Int {
  geometry.area_within(cut_out(outline, place), border)
}

// The place that a piece's center is nearest to, along the ear. That's the place where it was cut,
// unless its outline is drawn well off to one side.
fn nearest_place(removed: Contour, place: Place) -> Place {
  x = geometry.center(removed.corners()).x
  station: Station = ((station_x(1) - x + spacing / 2) / spacing + 1).clamp(1, 5)
  match place {
    :tip => :tip
    :front(_) => :front(station)
    :back(_) => :back(station)
    :middle(_) => :middle(station)
  }
}

// How easy a cut is to see: the area that it takes away, in whole square millimeters, since
// clipping rounds corners. It's measured at one place for each kind, so that a cut ranks the same
// wherever a mark has it.
pub fn visibility(outline: Outline) -> Int { area(outline, outline.kind.usual_place) / 100 }

// Two cuts overlap if they leave no skin between them somewhere. Meeting outside the ear is
// harmless.
pub fn overlap(first: [Point], second: [Point]) -> Bool {
  geometry.share_a_point(first, second, border)
}

// Whether the cut would leave some skin that's no longer joined to the head.
pub fn cuts_across(outline: Outline, place: Place) -> Bool {
  geometry.leaves_a_loose_part(cut_out(outline, place), border)
}

pub data Cutting { outline: read Outline, place: Place }

// Whether the others, between them, take away all the skin that this cut does.
pub fn is_covered(cut: Cutting, others: [Cutting]) -> Bool {
  polygon = cut_out(cut.outline, cut.place)
  covers = others
    .map(other => cut_out(other.outline, other.place))
    .filter(cover => geometry.boxes_meet(cover, polygon))
  if covers.is_empty() { return false }
  if geometry.is_covered(polygon, covers, border) { return true }

  // Corners are rounded when they're turned to follow an edge, which can part a side that two cuts
  // share. So the cuts at one place are also compared as they were drawn.
  :front(station) | :back(station) = cut.place else return false
  outlines = others.filter(other => other.place == cut.place).map(other => other.outline.polygon)
  geometry.is_covered(cut.outline.polygon, outlines, border_from(station))
}

// An outline, and what a herder would know it by. The ear narrows to a point, so a tip cut is known
// by its piece, if it takes one. Any other is known by its shape, wherever that is along the ear.
pub type Figure { kind: Kind, outline: Contour, known_by: Contour? }

pub fn Figure.new(outline: Outline) -> Figure {
  Figure {
    kind: outline.kind,
    outline: Contour(outline.polygon),
    known_by: if outline.kind is :tip { piece(outline, :tip) } else { Contour(centered(outline)) },
  }
}

// Whether two outlines have the same shape, so that a herder would look them up as one cut.
pub fn look_alike(first: Figure, second: Figure) -> Bool {
  if first.kind != second.kind { return false }
  are_close(first.outline, second.outline) or match (first.known_by, second.known_by) {
    (some(one), some(other)) => are_close(one, other)
    (none, none) => true
    else => false
  }
}

fn centered(outline: Outline) -> List<Point> {
  offset = outline.offset()
  outline.polygon.map(point => Point(point.x - offset, point.y))
}

// A cut at one place: its outline, and the piece that it takes there.
pub type Placement { place: Place, outline: Contour, piece: Contour, unturned_piece: Contour? }

// Rounding an edge cut's corners as they're turned can move the end of a stroke that grazes the ear
// a long way. So its piece is also worked out as it was drawn, with the ear turned instead.
fn unturned_piece(outline: Outline, place: Place) -> Contour? {
  :front(station) | :back(station) = place else return none
  Contour.shared_by(outline.polygon, border_from(station))
}

// It's none if the cut can't go at that place, or would miss the ear.
pub fn place_on_ear(outline: Outline, place: Place) -> Placement? {
  if outline.kind != place.kind() { return none }
  Placement {
    place,
    outline: Contour(outline.polygon),
    piece: try piece(outline, place),
    unturned_piece: unturned_piece(outline, place),
  }
}

pub fn Placement.corners(self) -> List<Point> { @piece.corners() }

pub fn Placement.lies_at(self) -> Place { nearest_place(@piece, @place) }

// Whether two cuts would leave an ear looking the same.
pub fn take_the_same(first: Placement?, second: Placement?) -> Bool {
  first is some(one)
    and second is some(other)
    and ((one.place == other.place and one.is_drawn_like(other))
      or are_close(one.piece, other.piece))
}

fn Placement.is_drawn_like(self, other: Placement) -> Bool {
  are_close(@outline, other.outline)
    or (@unturned_piece is some(own) and other.unturned_piece is some(its) and are_close(own, its))
}

fn are_close(first: Contour, second: Contour) -> Bool { first.is_close_to(second, look_tolerance) }
