import ./drawing
import ./layout
import ./places { Station }
import ./samples
import ./second_look
import ./sightings
import ./views

fn share_a_shape(first: Outline, second: Outline) -> Bool {
  have_the_same_shape(Figure(first), Figure(second))
}

test "outlines have one shape within 1.5 mm, if they're of one kind" {
  notch = Outline.parse(:edge, "-4,0 0,8 4,0")
  expect share_a_shape(notch, Outline.parse(:edge, "5,0 0,9.5 -5,0"))
  expect not share_a_shape(notch, Outline.parse(:edge, "-4,0 0,9.6 4,0"))
  expect not share_a_shape(notch, Outline.parse(:edge, "-4,0 -4,8 4,8 4,0"))
  expect not share_a_shape(notch, Outline.parse(:tip, "-4,0 0,8 4,0"))
}

test "tip cuts have one shape if they only differ outside the ear" {
  stump = Outline.parse(:tip, "-20,0 -20,10 20,10 20,0")
  expect share_a_shape(stump, Outline.parse(:tip, "-50,0 -40,10 40,10 50,0"))
  expect not share_a_shape(stump, Outline.parse(:tip, "-50,0 -40,14 40,14 50,0"))
}

test "a path that runs along the edge to a notch has that notch's shape" {
  led_in = Outline.parse(:edge, "0,0 10,0 15,11 20,0")
  expect share_a_shape(led_in, Outline.parse(:edge, "10,0 15,11 20,0"))
}

fn hole_lies_at(station: Station, toward_tip: F64) -> Place {
  outline = Outline.parse(:hole, "{toward_tip - 2.0},0 {toward_tip},2 {toward_tip + 2.0},0")
  place_on_ear(outline, :middle(station))?.lies_at() else panic("it misses the ear")
}

test hole_lies_at {
  3, 7.5   => :middle(3)
  3, 7.6   => :middle(2)
  2, -7.4  => :middle(2)
  2, -7.5  => :middle(3)
  1, 20.0  => :middle(1)
  5, -20.0 => :middle(5)
  5, 45.0  => :middle(2)
}

test "a cut that's drawn around its 0,0 lies at its own place" (place: Place) {
  expect place_on_ear(Outline.parse(place.kind(), "-5,0 0,10 5,0"), place)?.lies_at() == place
}

type Depth = Int where 2 <= it <= 12
type Run = Int where 0 <= it <= 9
type Steepness = Int where 0 <= it <= 2

// How the knife goes on through the air, at one end of its stroke. It never gets back to the ear.
data Flourish { run: Run, steepness: Steepness }

// A stroke through three depths, which starts and ends outside the ear. A hole bites into the edge.
fn stroke(kind: Kind, depths: [Int], ends: [Flourish; 2]) -> Text {
  (step, end, rise) = if kind is :tip { (8, (16, 16), 3) } else { (12, (35, 4), 1) }
  [first, last] = ends else panic("a stroke has two ends")
  (start, finish) = (-end.0 - 6 * first.run, end.0 + 6 * last.run)
  points = [
    (start, 0),
    (start, end.1 + rise * first.run * first.steepness),
    (-end.0, end.1),
    (-step, depths[0]),
    (0, depths[1]),
    (step, depths[2]),
    end,
    (finish, end.1 + rise * last.run * last.steepness),
    (finish, 0),
  ]
  points.map(((x, y)) => "{x},{if kind is :hole { 28 - y } else { y }}").join(" ")
}

test "a cut is known by the skin that it takes, however it's drawn outside the ear" (
  depths: [Depth; 3],
  ends: [[Flourish; 2]; 2],
) {
  place = each(Place.tip, :front(1), :back(2), :front(3), :back(5), :middle(3))
  kind = place.kind()
  var text = "family: A\n"
  for i, (deeper, air) in [(0, ends[0]), (0, ends[1]), (4, ends[0])] {
    outline = stroke(kind, depths.map(depth => depth + deeper), air)
    text += "{kind.noun.cut(' ').1 else ""}: c{i}\noutline: {outline}\n"
    text += "mark: M{i}\nleft {place}: c{i}\n"
  }

  register = samples.register(text)
  [one, same, deeper] = register.marks.map(mark => mark.cuts[0]) else panic("there are three marks")
  expect one.piece == same.piece and one.piece != deeper.piece
  expect one.lies_at == same.lies_at

  rings = [one, same].map(named => drawing.ears(register, [], layout.picture_column, [named]))
  expect rings[0] == rings[1]
}

test "a stroke that grazes the edge is one cut, however far it goes on" {
  (place, shorter, longer) = each(
    ("back 5", "-14,0 -14,0.1 34,0.1 34,0", "-48,0 -48,0.1 4,0.1 4,0"),
    ("front 1", "-50,0 -50,9.8 -12,0.3 12,5 58,5 58,0", "-70,0 -70,14.8 -12,0.3 12,5 50,5 50,0"),
    ("back 5", "-43,0 -43,3.8 -9,0.4 31,0.4 31,0", "-57,0 -57,5.2 -9,0.4 35,0.4 35,0"),
  )

  register = samples.register("""
    family: A
    edge cut: shorter
    outline: {shorter}
    edge cut: longer
    outline: {longer}
    mark: One
    left {place}: shorter
    mark: Two
    left {place}: longer
    """)
  expect register.marks[0].cuts[0].piece == register.marks[1].cuts[0].piece
}

// Expects two lines to be one cut, and nothing that's seen of the left ear to tell them apart. It
// may be seen at each of `lying_at`, by either name.
fn expect_treated_alike(definitions: Str, lines: [Text; 2], lying_at: [Text]) {
  catalog = samples.catalog(
    "{definitions}\nfamily: A\nmark: One\nleft {lines[0]}\nmark: Two\nleft {lines[1]}"
  )

  expect catalog.likeness(0, 1) == :same
  for left in places.Extent.all { expect views.View { left }.groups(catalog) == [[0, 1]] }
  expect second_look.parts(catalog, [0, 1]) == []

  vocabulary = catalog.register.vocabulary
  for place in places.all_places {
    fitting = sightings.Sighting.parse([], ["left {place}"], vocabulary).candidates(catalog)
    expect fitting.size != 1
    for name in ["one", "other", "?"] {
      seen = sightings.Sighting.parse(["1 left {place}: {name}"], ["left"], vocabulary)
      expect seen.candidates(catalog).size != 1
      if lying_at.has("{place}") { expect seen.candidates(catalog) == [0, 1] }
    }
  }
}

// In tenths of a millimeter, on either side of halfway to the next place.
type Nudge = Int where -7 <= it <= 7
type Inner = Int where 2 <= it <= 5

test "cuts that are the same are torn off together, and seen at the same places" (
  nudges: [Nudge; 2],
  station: Inner,
) {
  line = each("front", "back", "middle")
  var definitions = ""
  for i, name in ["one", "other"] {
    x = F64(75 + nudges[i]) / 10.0
    definitions += "{if line == "middle" { "hole" } else { "edge cut" }}: {name}\n"
    definitions += "outline: {x - 4.0},0 {x},6 {x + 4.0},0\n"
  }

  // A hole's center is plain from its outline, but an edge slopes.
  lying_at: List<Text> = if line == "middle" {
    nudges.map(nudge => "middle {station - Int(nudge > 0)}")
  } else {
    []
  }

  expect_treated_alike(definitions, ["{line} {station}: one", "{line} {station}: other"], lying_at)
}

test "a cut that's described as two kinds may be seen where either lies" {
  expect_treated_alike(
    "tip cut: one\noutline: 8,0 8,30 30,30 30,0\nedge cut: other\noutline: 0,0 4.9,11.8 33,0",
    ["tip: one", "front 1: other"],
    ["tip", "front 1"],
  )

  expect_treated_alike(
    "hole: one\noutline: -4,28 0,20 4,28\nedge cut: other\noutline: -4,0 0,8 4,0",
    ["middle 3: one", "front 3: other"],
    ["middle 3", "front 3"],
  )
}
