import ./places
import ./samples
import ./sightings
import ./views

fn owners_in_order(text: Str) -> List<Text> {
  catalog = Catalog(samples.register(text))
  catalog.positions().map(position => catalog.mark(position).owner)
}

const sorted_marks: List<Text> = [
  "mark: a\nleft tip: fork",
  "mark: b\nright back 5: scoop\nleft tip: fork",
  "mark: c\nleft tip: fork\nleft front 4: notch",
  "mark: d\nleft tip: fork\nleft back 3: notch",
  "mark: e\nleft tip: fork\nright front 2: notch",
  "mark: f\nleft front 3: scoop\nright tip: fork",
  "mark: g\nleft tip: slit\nright back 3: scoop",
  "mark: h\nleft tip: slit",
  "mark: i\nleft middle 2: hole",
]

test "marks go by their most visible cuts, however they were written" (keys: [u8; 9]) {
  shuffled = List.filled_by(9, i => (keys[i], sorted_marks[8 - i])).sorted_by(pair => pair.0)
  text = "family: A\n" + shuffled.map(pair => pair.1).join("\n")
  expect owners_in_order(text).join("") == "abcdefghi"
}

test "there may be no marks" { expect owners_in_order("") == [] }

test "one mark under two families' terms appears for both, with a warning" {
  catalog = Catalog(samples.register("""
    family: A
    mark: First
    left front 3: notch
    family: B
    mark: Second
    left front 3: nick
    edge cut: nick
    outline: -5,0 0,8 4,0
    """))

  expect catalog.order == [0, 1]
  expect catalog.twins == [[1], [0]]
  expect catalog.warnings().map(warning => "{warning}")
    == ["f:5: Second (B): this mark looks the same as First (A)"]
}

test "marks are one cut apart, though they describe the hole that they share at different places" {
  catalog = samples.catalog("""
    {samples.hole_aside}
    family: A
    mark: One
    left middle 4: hole
    right tip: fork
    mark: Two
    left middle 5: aside
    right tip: slit
    """)
  expect catalog.pointers(0) == ["One cut from 2 Two (A)"]
}

// A hole that lies at one place, and may be described from another.
data Hole { side: Side, lies_at: places.Station, described_at: places.Station }
type Holes = List<Hole> where 1 <= it.size <= 3
type Herd = List<Holes> where it.size <= 6

fn describe_holes(herd: Herd) -> Text {
  var text = "family: A\n"
  for shift in -4..=4 {
    x = 15 * shift
    text += "hole: by {shift}\noutline: {x - 2},0 {x},2 {x + 2},0\n"
  }

  for i, holes in herd {
    text += "mark: M{i}\n"
    for hole in holes { text += "{hole.line()}\n" }
  }

  text
}

fn Hole.line(self) -> Text {
  "{@side} middle {@described_at}: by {@described_at - @lies_at}"
}

test "what's confused goes by the animal's ears, however they're described" (herd: Herd) {
  catalog = samples.catalog(describe_holes(herd))
  ears = catalog.order.map(i => Set.of(herd[i].map(hole => (hole.side, hole.lies_at))))
  by_left_ear = views.View { right: :nothing }.groups(catalog)
  for a, own in ears {
    seen = herd[catalog.order[a]][0]
    sighting = sightings.Sighting.parse([seen.line()], [], catalog.register.vocabulary)
    mirror = Set.of(own.map(((side, station)) => (side.other(), station)))
    for b, other in ears {
      (extra, lacking) = (own.difference(other), other.difference(own))
      is_close = (extra.size <= 1 and lacking.size <= 1) or other == mirror
      expect catalog.twins[a].has(b) == (a != b and is_close)
      expect by_left_ear.any(group => group.has(a) and group.has(b))
        == extra.union(lacking).all(((side, _)) => side is :right)
      if other.has((seen.side, seen.lies_at)) { expect sighting.candidates(catalog).has(b) }
    }
  }
}

test "a tip cut and an edge cut are the same if they take the same piece" {
  catalog = samples.catalog("""
    family: A
    tip cut: step
    outline: 8,0 8,30 30,30 30,0
    edge cut: shoulder
    outline: 0,0 4.9,11.8 33,0
    mark: One
    left tip: step
    mark: Two
    left front 1: shoulder
    """)
  expect catalog.likeness(0, 1) == :same
  sighting = sightings.Sighting.parse(["left tip: step"], ["left"], catalog.register.vocabulary)
  expect sighting.candidates(catalog) == [0, 1]
}

// Each of three families has two words for a hole, spells them its own way, and draws them in sizes
// of its own. So one word means several holes, and one hole has several words.
type Family = Int where 0 <= it <= 2
type Word = Int where 0 <= it <= 1
type Row = Int where 3 <= it <= 4
data Said { side: Side, station: Row, word: Word, family: Family }
type Sayings = List<Said> where 1 <= it.size <= 4
type SpokenHerd = List<Sayings> where it.size <= 6

const spellings: [[Str; 3]; 2] = [["ráigi", "RÁIGI", "ra\u{301}igi"], ["raigi", "Raigi", "raigi"]]

fn Said.radius(self) -> Int { 2 + 3 * ((@word + @family) % 3) }
fn Said.hole(self) -> (Side, Int, Int) { (@side, @station, @radius()) }
fn Said.words(self) -> (Side, Int, Int) { (@side, @station, @word) }

fn describe_sayings(herd: SpokenHerd) -> Text {
  var text = ""
  for family in 0..=2 {
    text += "family: F{family}\n"
    for word in 0..=1 {
      r = Said { side: :left, station: 3, word, family }.radius()
      text += "hole: {spellings[word][family]}\noutline: -{r},0 0,{r} {r},0 0,-{r}\n"
    }
  }

  for i, sayings in herd {
    text += "mark: M{i}\n"
    for said in sayings {
      text += "{said.side} middle {said.station}: {spellings[said.word][0]} (F{said.family})\n"
    }
  }

  text
}

fn expected_pointer(first: [Said], second: [Said]) -> Str? {
  (own, other) = (Set.of(first.map(said => said.hole())), Set.of(second.map(said => said.hole())))
  (extra, lacking) = (own.difference(other), other.difference(own))
  if own == other { return "Looks the same as" }
  if extra.size <= 1 and lacking.size <= 1 { return "One cut from" }
  if other == Set.of(own.map(((side, station, radius)) => (side.other(), station, radius))) {
    return "Mirror image of"
  }

  var worded_alike = (Set<(Side, Int, Int)>(), Set<(Side, Int, Int)>())
  for a in first {
    for b in second.filter(said => said.words() == a.words()) {
      worded_alike.0.add(a.hole())
      worded_alike.1.add(b.hole())
    }
  }

  if extra.difference(worded_alike.0).size > 1 { return none }
  if lacking.difference(worded_alike.1).size > 1 { none } else { "Reads like" }
}

test "marks point to each other by their ears or by their words" (herd: SpokenHerd) {
  catalog = samples.catalog(describe_sayings(herd))
  for a, own in catalog.order {
    for b, other in catalog.order {
      line = catalog.pointers(a).first_where(pointer => pointer.contains(catalog.label(b)))
      expected = if a == b { none } else { expected_pointer(herd[own], herd[other]) }
      expect (line is none) == (expected is none)
      if line is some(found) and expected is some(start) { expect found.starts_with(start) }
    }
  }
}

test "mirror images that also read alike are still called mirror images" {
  catalog = samples.catalog("""
    family: A
    cut: nick
    same as: notch
    family: B
    cut: nick
    same as: scoop
    mark: One
    left back 3: nick (A)
    right back 3: nick (B)
    mark: Two
    mirror of: One
    """)
  expect catalog.likeness(0, 1) == :mirrored
}

test "a family's name matches however its accents are typed, but not without them" {
  text = "family: A\nmark: M\nleft tip: fork\nfamily: Njukča\nmark: N\nleft tip: slit"
  expect samples.thin_catalog(text, [each("NJUKČA", "njukc\u{30c}a", " Njukča ")]).covered() == [1]
  expect samples.thin_catalog(text, ["Njukca"]) fails BadFamilies { .. }
}

table Space | text: Str {
  plain     | " "
  no_break  | "\u{a0}"
  narrow    | "\u{202f}"
  figure    | "\u{2007}"
}

type Spaces = List<Space> where 1 <= it.size <= 3

test "wherever a name is matched, its spaces may be typed in any way" (runs: [Spaces; 12]) {
  spaces = runs.map(run => run.map(space => space.text).join(""))
  (family, term, owner) =
    ("Stuora{spaces[0]}Giron", "unna{spaces[1]}biehkki", "Ánte{spaces[2]}Niillas")
  catalog = samples.thin_catalog(
    """
      family: {family}
      cut: {term}
      same as: notch
      mark: {owner}
      left back 3: unna{spaces[3]}biehkki
      left back 5: unna biehkki

      family: Njukča
      cut: bihttá
      same as: unna{spaces[4]}biehkki{spaces[5]}(Stuora Giron)
      edge cut: unna{spaces[6]}biehkki
      outline: -3,0 0,5 3,0
      mark: Elle
      left back 3: unna biehkki
      left back 5: unna biehkki

      family: Stuora{spaces[7]}Giron
      mark: Máret
      like: Ánte{spaces[8]}Niillas (Stuora{spaces[9]}Giron)
      remove left back 5: bihttá
      """,
    ["Stuora{spaces[10]}Giron"],
  )

  expect catalog.covered().map(position => catalog.label(position))
    == ["1 Máret ({family})", "2 {owner} ({family})"]
  expect catalog.register.describe(catalog.mark(0).cuts[0]) == "{term} at left back 3"
  expect catalog.likeness(1, 2) == :reads_alike

  saw = "left back 3: unna{spaces[11]}biehkki"
  expect sightings.Sighting.parse([saw], [], catalog.register.vocabulary).candidates(catalog)
    == [0, 1, 2]
}

test "a space in a name still counts for something" {
  text = "family: Stuora Giron\nmark: M\nleft tip: fork"
  expect samples.thin_catalog(text, ["StuoraGiron"]) fails BadFamilies { .. }
}
