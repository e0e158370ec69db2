import ./places
import ./samples
import ./sightings
import ./views

fn owners_in_order(text: Str) -> List<Text> {
  catalog = Catalog(samples.register(text))
  catalog.positions().map(position => catalog.mark(position).owner)
}

const sorted_marks: List<Text> = [
  "mark: a\nleft tip: fork",
  "mark: b\nright back 5: scoop\nleft tip: fork",
  "mark: c\nleft tip: fork\nleft front 4: notch",
  "mark: d\nleft tip: fork\nleft back 3: notch",
  "mark: e\nleft tip: fork\nright front 2: notch",
  "mark: f\nleft front 3: scoop\nright tip: fork",
  "mark: g\nleft tip: slit\nright back 3: scoop",
  "mark: h\nleft tip: slit",
  "mark: i\nleft middle 2: hole",
]

test "marks go by their most visible cuts, however they were written" (keys: [u8; 9]) {
  shuffled = List.filled_by(9, i => (keys[i], sorted_marks[8 - i])).sorted_by(pair => pair.0)
  text = "family: A\n" + shuffled.map(pair => pair.1).join("\n")
  expect owners_in_order(text).join("") == "abcdefghi"
}

test "there may be no marks" { expect owners_in_order("") == [] }

test "one mark under two families' terms appears for both, with a warning" {
  catalog = Catalog(samples.register("""
    family: A
    mark: First
    left front 3: notch
    family: B
    mark: Second
    left front 3: nick
    edge cut: nick
    outline: -5,0 0,8 4,0
    """))

  expect catalog.order == [0, 1]
  expect catalog.twins == [[1], [0]]
  expect catalog.warnings().map(warning => "{warning}")
    == ["f:5: Second (B): this mark looks the same as First (A)"]
}

test "marks are one cut apart, though they describe the hole that they share at different places" {
  catalog = samples.catalog("""
    {samples.hole_aside}
    family: A
    mark: One
    left middle 4: hole
    right tip: fork
    mark: Two
    left middle 5: aside
    right tip: slit
    """)
  expect catalog.pointers(0) == ["One cut from 2 Two (A)"]
}

// A hole that lies at one place, and may be described from another.
data Hole { side: Side, lies_at: places.Station, described_at: places.Station }
type Holes = List<Hole> where 1 <= it.size <= 3
type Herd = List<Holes> where it.size <= 6

fn describe_holes(herd: Herd) -> Text {
  var text = "family: A\n"
  for shift in -4..=4 {
    x = 15 * shift
    text += "hole: by {shift}\noutline: {x - 2},0 {x},2 {x + 2},0\n"
  }

  for i, holes in herd {
    text += "mark: M{i}\n"
    for hole in holes { text += "{hole.line()}\n" }
  }

  text
}

fn Hole.line(self) -> Text {
  "{@side} middle {@described_at}: by {@described_at - @lies_at}"
}

test "what's confused goes by the animal's ears, however they're described" (herd: Herd) {
  catalog = samples.catalog(describe_holes(herd))
  ears = catalog.order.map(i => Set.of(herd[i].map(hole => (hole.side, hole.lies_at))))
  by_left_ear = views.View { right: :nothing }.groups(catalog)
  for a, own in ears {
    seen = herd[catalog.order[a]][0]
    sighting = sightings.Sighting.parse([seen.line()], [], catalog.register.vocabulary)
    mirror = Set.of(own.map(((side, station)) => (side.other(), station)))
    for b, other in ears {
      (extra, lacking) = (own.difference(other), other.difference(own))
      is_close = (extra.size <= 1 and lacking.size <= 1) or other == mirror
      expect catalog.twins[a].has(b) == (a != b and is_close)
      expect by_left_ear.any(group => group.has(a) and group.has(b))
        == extra.union(lacking).all(((side, _)) => side is :right)
      if other.has((seen.side, seen.lies_at)) { expect sighting.candidates(catalog).has(b) }
    }
  }
}

test "a tip cut and an edge cut are the same if they take the same piece" {
  catalog = samples.catalog("""
    family: A
    tip cut: step
    outline: 8,0 8,30 30,30 30,0
    edge cut: shoulder
    outline: 0,0 4.9,11.8 33,0
    mark: One
    left tip: step
    mark: Two
    left front 1: shoulder
    """)
  expect catalog.likeness(0, 1) == :same
  sighting = sightings.Sighting.parse(["left tip: step"], ["left"], catalog.register.vocabulary)
  expect sighting.candidates(catalog) == [0, 1]
}
