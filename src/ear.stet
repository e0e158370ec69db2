// One ear, and where cuts fall on it, in tenths of a millimeter. x runs from the head to the tip,
// and y from the front edge to the back. The left and right ears only differ once they're drawn.
import ./geometry { Contour, Point }
import ./outlines { Outline }
import ./places { Extent, Place, Station }

pub const length = 1200
pub const width = 560

// Half the ear's width, at each step from the head. The ear has to stay convex, for
// `geometry.area_within`.
const step = 50

const half_widths = [
  120, 150, 177, 200, 220, 237, 251, 262, 270, 276, 279, 280, 278, 273, 266, 256, 243, 227, 208,
  185, 158, 127, 91, 50, 0,
]

pub const border = trace_border()

fn trace_border() -> List<Point> {
  var points = List<Point>()
  for i, half in half_widths { points.push(Point(i * step, -half)) }
  for i, half in reverse half_widths { points.push(Point(i * step, half)) }
  points.dedup()
  points
}

const spacing = 150

fn station_x(station: Station) -> Int { 1050 - spacing * station }

// How far from the head this part of the ear reaches.
pub fn reach(extent: Extent) -> Int {
  match extent {
    :whole => length
    :inner => (station_x(places.last_outer_station) + station_x(places.last_outer_station + 1)) / 2
    :nothing => 0
  }
}

fn half_width(x: Int) -> Int { half_widths[x / step] }

// The point on the ear where an outline's 0,0 goes.
pub fn anchor(place: Place) -> Point {
  match place {
    :tip => Point(length, 0)
    :front(station) => Point(station_x(station), -half_width(station_x(station)))
    :back(station) => Point(station_x(station), half_width(station_x(station)))
    :middle(station) => Point(station_x(station), 0)
  }
}

fn front_slope(station: Station) -> F64 {
  x = station_x(station)
  F64(half_width(x - step) - half_width(x + step)).atan2(F64(2 * step))
}

fn turned(point: Point, angle: F64) -> Point {
  Point.nearest(
    F64(point.x) * angle.cos() - F64(point.y) * angle.sin(),
    F64(point.x) * angle.sin() + F64(point.y) * angle.cos(),
  )
}

// Turns a point of an outline so that it follows the slope of the front edge.
fn along_front(point: Point, station: Station) -> Point { turned(point, front_slope(station)) }

// The polygon that a cut takes away at this place. It may reach outside the ear.
pub fn cut_out(outline: Outline, place: Place) -> List<Point> {
  origin = anchor(place)
  outline.polygon.map(point => {
    offset = match place {
      :tip => Point(-point.y, -point.x)
      :front(station) => along_front(point, station)
      :back(station) => front_to_back(along_front(point, station))
      :middle(_) => front_to_back(point)
    }

    Point(origin.x + offset.x, origin.y + offset.y)
  })
}

fn front_to_back(point: Point) -> Point { Point(point.x, -point.y) }

// The coordinates that cuts are compared in. An edge cut's corners are rounded when they're turned
// to follow the edge. That can part a side that two cuts share, or move the end of a stroke that
// grazes the ear a long way. So each place on an edge has a frame of its own as well as the ear's,
// where its cuts stay as they were drawn, and the ear is turned instead.
pub type Frame = ear | front(Station) | back(Station)

fn frames(place: Place) -> List<Frame> {
  match place {
    :front(station) => [:ear, :front(station)]
    :back(station) => [:ear, :back(station)]
    :tip | :middle(_) => [:ear]
  }
}

fn Frame.border(self) -> List<Point> {
  :front(station) | :back(station) = self else return border
  origin = anchor(:front(station))
  border.map(point => turned(Point(point.x - origin.x, point.y - origin.y), -front_slope(station)))
}

// The frame has to be one of that place's.
fn Frame.polygon(self, outline: Outline, place: Place) -> List<Point> {
  if self is :ear { cut_out(outline, place) } else { outline.polygon }
}

// The skin that a cut takes away at this place, in each frame where it takes any. The ear's comes
// first.
pub fn skin_taken(outline: Outline, place: Place) -> List<(Frame, Contour)> {
  if area(outline, place) == 0 { return [] }
  frames(place).filter_map(frame => {
    (frame, try Contour.shared_by(frame.polygon(outline, place), frame.border()))
  })
}

// Corners are rounded, so a cut that only bends around the ear may have a sliver of area.
pub fn area(outline: Outline, place: Place) -> Int {
  geometry.area_within(cut_out(outline, place), border)
}

// The place that a piece's center is nearest to, along the ear. That's the place where it was cut,
// unless its outline is drawn well off to one side.
pub fn nearest_place(removed: Contour, place: Place) -> Place {
  x = geometry.center(removed.corners()).x
  station: Station = ((station_x(1) - x + spacing / 2) / spacing + 1).clamp(1, 5)
  match place {
    :tip => :tip
    :front(_) => :front(station)
    :back(_) => :back(station)
    :middle(_) => :middle(station)
  }
}

// How easy a cut is to see: the area that it takes away, in whole square millimeters, since
// clipping rounds corners. It's measured at one place for each kind, so that a cut ranks the same
// wherever a mark has it.
pub fn visibility(outline: Outline) -> Int { area(outline, outline.kind.usual_place) / 100 }

// Two cuts overlap if they leave no skin between them somewhere. Meeting outside the ear is
// harmless.
pub fn overlap(first: [Point], second: [Point]) -> Bool {
  geometry.share_a_point(first, second, border)
}

// Whether the cut would leave some skin that's no longer joined to the head.
pub fn cuts_across(outline: Outline, place: Place) -> Bool {
  geometry.leaves_a_loose_part(cut_out(outline, place), border)
}

pub data Cutting { outline: read Outline, place: Place }

// Whether the others, between them, take away all the skin that this cut does.
pub fn is_covered(cut: Cutting, others: [Cutting]) -> Bool {
  for frame in frames(cut.place) {
    polygon = frame.polygon(cut.outline, cut.place)
    covers = others
      .filter(other => frame is :ear or other.place == cut.place)
      .map(other => frame.polygon(other.outline, other.place))
      .filter(cover => geometry.boxes_meet(cover, polygon))

    // Most cuts have no other near them on the ear, and need nothing more.
    if frame is :ear and covers.is_empty() { return false }
    if geometry.is_covered(polygon, covers, frame.border()) { return true }
  }

  false
}
