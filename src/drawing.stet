// Draws a pair of ears as they're seen from behind the animal: its left ear on the left, the tips
// outward and the front edges up.
import markup
import ./ear
import ./geometry { Point }
import ./layout { Column, Row }
import ./marks { NamedCut, Register }
import ./outlines { Outline }
import ./places { Extent, Side }
import ./views { View }

// In the ear's units: the room between each ear and the middle of the picture, and around each ear.
const inset = 170
const margin = 30

const picture_width = 2 * (inset + ear.length + margin)
const picture_height = ear.width + 6 * margin

// A document holds the ear's border once, and every picture refers to it.
pub fn ear_definition() -> Html {
  "<svg class='shapes' width='0' height='0'><defs><polygon id='ear' points='{points(ear.border)}'/></defs></svg>"
}

fn points(polygon: [Point]) -> Text { polygon.map(point => "{point.x},{point.y}").join(" ") }

// Which way from the middle of the picture an ear points.
table direction(side: Side) -> Int {
  :left  => -1
  :right => 1
}

table initial(side: Side) -> Str {
  :left  => "L"
  :right => "R"
}

// Cuts are painted in the paper's color. The inner svg keeps that paint close to this ear.
fn one_ear(cut_outs: [List<Point>]) -> Html {
  polygons: List<Html> =
    cut_outs.map(polygon => "<polygon points='{points(polygon)}' fill='#fff'/>")

  (x, y) = (-margin, -margin - ear.width / 2)
  (width, height) = (ear.length + 2 * margin, ear.width + 2 * margin)
  """
    <svg x='{x}' y='{y}' width='{width}' height='{height}' viewBox='{x} {y} {width} {height}'>
    <use href='#ear' fill='#2b2521'/>{polygons}
    <use href='#ear' fill='none' stroke='#2b2521' stroke-width='4' stroke-dasharray='6 20'/></svg>
    """
}

fn cut_outs_in(register: Register, cuts: [NamedCut], side: Side) -> List<List<Point>> {
  marks.in_ear(cuts, side).map(named => register.cut_out(named))
}

// A circle that goes round the piece that a cut takes away.
fn ring(register: Register, named: NamedCut) -> Html {
  corners = register.vocabulary.pieces.corners(named.term, named.cut.spot.place)
    else panic("a mark's cut doesn't miss the ear")
  Point { x, y } = geometry.center(corners)
  var radius = 0
  for point in corners {
    radius = max(radius, ((point.x - x).pow(2) + (point.y - y).pow(2)).isqrt())
  }

  "<circle cx='{x}' cy='{y}' r='{radius + 35}' fill='none' stroke='#f0452e' stroke-width='20'/>"
}

// Text that's centered on a point of one ear. Unlike the ear, it's never mirrored.
fn caption(side: Side, at: Point, text: Str, color: Literal = "#555") -> Html {
  "<text x='{direction(side) * (inset + at.x)}' y='{at.y + 40}' font-size='110' fill='{color}' text-anchor='middle'>{text}</text>"
}

// Turns what's drawn in one ear's own units into the left or the right ear.
fn on_side(side: Side, content: Html) -> Html {
  letter = caption(side, Point(-80, 0), initial(side))
  "<g transform='translate({direction(side) * inset} 0) scale({direction(side)} 1)'>{content}</g>{letter}"
}

pub fn ears(
  register: Register,
  cuts: [NamedCut],
  column: Column,
  ringed: [NamedCut] = [],
) -> List<Row> {
  sides = Side.all.map(side => {
    rings = marks.in_ear(ringed, side).map(named => ring(register, named))
    on_side(side, "{one_ear(cut_outs_in(register, cuts, side))}{rings}")
  })

  picture(column, sides)
}

// One outline in both ears, at the usual place for its kind.
pub fn sample(outline: Outline, column: Column) -> List<Row> {
  drawn = one_ear([ear.cut_out(outline, outline.kind.usual_place)])
  picture(column, Side.all.map(side => on_side(side, drawn)))
}

// Shows only what can be read in this view, and fades the rest of each ear.
pub fn as_seen(register: Register, cuts: [NamedCut], view: View, column: Column) -> List<Row> {
  visible = view.visible(cuts)
  sides = Side.all.map(side => {
    on_side(side, "{one_ear(cut_outs_in(register, visible, side))}{veil(view.of(side))}")
  })

  picture(column, sides)
}

fn veil(seen: Extent) -> Html {
  if seen is :whole { return "" }
  start = if seen is :nothing { -margin } else { ear.reach(seen) }
  (width, height) = (ear.length + margin - start, ear.width + 2 * margin)
  "<rect x='{start}' y='{-height / 2}' width='{width}' height='{height}' fill='#fff' fill-opacity='0.88'/>"
}

// Two uncut ears, with the names of their places.
pub fn map_of_places(column: Column) -> List<Row> {
  sides = Side.all.map(side => {
    var svg = on_side(side, "<use href='#ear' fill='#2b2521'/>")
    for station in 1..=5 {
      svg.add(caption(side, ear.anchor(:middle(station)), "{station}", "#fff"))
    }

    svg.add(caption(side, Point(ear.length - 40, 170), "tip"))
    svg.add(caption(side, Point(ear.length / 2, -ear.width / 2 - 75), "front"))
    svg.add(caption(side, Point(ear.length / 2, ear.width / 2 + 75), "back"))
    svg
  })

  layout.space(15) + picture(column, sides) + layout.space(30)
}

fn picture(column: Column, sides: [Html]) -> List<Row> {
  scale = F64(column.width) / F64(picture_width)
  height = (picture_height * column.width).ceil_div(picture_width)
  [
    Row {
      height,
      svg: "<g class='ears' transform='translate({column.x + column.width / 2} {height / 2}) scale({scale.to_fixed(4)})'>{sides}</g>",
    },
  ]
}
