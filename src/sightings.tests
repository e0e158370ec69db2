import ./samples
import ./views

const herd = """
  family: F
  mark: A
  left tip: fork
  left back 3: notch
  mark: B
  like: A
  add right front 4: notch
  mark: C
  left tip: slit
  left back 4: notch
  family: G
  cut: notch
  same as: scoop
  mark: D
  right tip: fork
  right front 3: notch
  """

fn owners(saw: [Text], clear: [Text]) -> Text { owners_in(herd, saw, clear) }

fn owners_in(text: Str, saw: [Text], clear: [Text]) -> Text {
  catalog = samples.catalog(text)
  sighting = Sighting.parse(saw, clear, catalog.register.vocabulary) catch bad {
    return bad.message
  }

  sighting.candidates(catalog).map(position => catalog.mark(position).owner).sorted().join("")
}

test owners {
  [], []                          => "ABCD"
  ["left tip: fork"], []          => "AB"
  ["right: Fork"], []             => "D"
  ["left back: notch"], []        => "ABC"
  ["left back 4: notch"], []      => "C"
  ["left back: notch"], ["right"] => "AC"
  ["left back: notch"], ["left"]  => ""
  ["left back: notch", "left tip: slit"], ["left"] => "C"
}

test "a term that families use differently may mean any of their cuts" {
  expect owners(["right front: notch"], []) == "BD"
  expect owners(["right front: notch (G)"], []) == "D"
}

test "a cut that lies away from its place may be seen at either, or torn off" {
  text = "{samples.hole_aside}\nfamily: F\nmark: A\nleft middle 3: aside"
  expect owners_in(text, ["left middle {each(2, 3)}: aside"], ["left"]) == "A"
  expect owners_in(text, [], ["left middle {each(2, 3)}"]) == "A"
  expect owners_in(text, ["left middle {each(1, 4)}: aside"], []) == ""
  expect owners_in(text, [], ["left middle 2", "left middle 3"]) == ""
}

test "a cut that wasn't named agrees with any in that part" {
  expect owners(["left tip: ?"], []) == "ABC"
  expect owners(["right front:?"], []) == "BD"
  expect owners(["left back 4: ?"], []) == "C"
  expect owners(["left middle: ?"], []) == ""
  expect owners(["left: ?"], ["left", "right"]) == "AC"
  expect owners(["left back: ?"], ["left"]) == ""
}

test "a cut that wasn't named may be seen where it's described, or where it lies" {
  text = """
    {samples.hole_aside}
    family: F
    mark: A
    left middle 3: aside
    mark: B
    left middle 2: hole
    mark: C
    left middle 3: aside
    left middle 2: hole
    """
  expect owners_in(text, ["left middle 2: ?"], ["left"]) == "ABC"
  expect owners_in(text, ["left middle 3: ?"], ["left"]) == "AC"
  expect owners_in(text, ["left middle {each(1, 4)}: ?"], []) == ""
}

test "a notch that's described as a hole in the edge is still a cut in that edge" {
  text = "hole: bite\noutline: -4,28 0,20 4,28\nfamily: F\nmark: A\nleft middle 3: bite"
  name = each("notch", "?")
  expect owners_in(text, ["left {each("front", "front 3")}: {name}"], ["left"]) == "A"
  expect owners_in(text, ["{each("left back", "left front 2", "right")}: {name}"], []) == ""
}

const notched = """
  family: F
  cut: nick
  same as: notch
  mark: A
  left back 3: notch
  mark: B
  like: A
  add left back 4: nick
  mark: C
  like: B
  add left back 1: notch
  mark: D
  like: A
  add left back 1: scoop
  mark: E
  like: A
  add left back 3: nick
  """

fn counted(saw: [Text], clear: [Text]) -> Text { owners_in(notched, saw, clear) }

test counted {
  ["1 left back: notch"], []                             => "ABCDE"
  ["2 left back: notch"], []                             => "BC"
  ["2 left back: ?"], []                                 => "BCD"
  ["9 left back: ?"], []                                 => ""
  ["left back: notch"], ["left"]                         => "ABCE"
  ["1 left back: notch"], ["left"]                       => "AE"
  [" 2  Left back: notch"], ["left"]                     => "B"
  ["1 left back: notch"], ["left back 3", "left back 4"] => "ADE"
  ["1 left back: notch"], ["left back 4"]                => "ABCDE"
}

test "a cut that agrees with another --saw doesn't make a count too low" {
  expect counted(["1 left back: ?", "left back: scoop"], ["left"]) == "D"
  expect counted(["1 left back: notch", "left back 4: notch"], ["left"]) == "B"
  expect counted(["2 left back: ?", "2 left back: notch"], ["left"]) == "BC"
  expect counted(["1 left back: notch", "1 left back: nick"], ["left"]) == "ABCE"
}

test "the same --saw given twice is one" {
  again = each("1 left back: notch", "1  LEFT back:Notch ")
  expect counted(["1 left back: notch", again], ["left"]) == "AE"
}

test "a count is from 1 to 9" {
  number = each("0", "10", "-1", "1.5", "9".repeat(400))
  expect counted(["{number} left back: notch"], []) == "a count is from 1 to 9"
}

test "a sighting that can't be read says why" {
  expect owners(["left tip"], []) == `expected "PLACE: CUT", but got "left tip"`
  expect owners(["left tip: axe"], []) == `there's no cut named "axe"`
  expect owners(["{each("", "2", "2 2 left", "two left")}: notch"], []).contains("isn't a part")
  expect owners([], [each("", "lef", "left back 6", "2 left")]).contains("isn't a part of an ear")
}

test "however much is hidden, the real owner is found" (
  first: Spot,
  others: List<Spot>,
  shown: List<Spot>,
) {
  spots = others + [first]
  clear = shown + [first]
  catalog = samples.catalog(samples.with_cuts_at([spots]))
  saw = spots
    .filter(spot => clear.has(spot))
    .map(spot => "{spot}: {samples.usual_term(spot.place.kind())}")
  sighting = Sighting.parse(saw, clear.map(spot => "{spot}"), catalog.register.vocabulary)
  expect sighting.candidates(catalog) == [0]
}

// Each part that has cuts in view is counted by itself, or with the whole ear, named or not.
test "whatever is rightly counted, the real owner is found" (
  first: Spot,
  others: List<Spot>,
  shown: List<Spot>,
  is_by_ear: Bool,
  is_named: Bool,
) {
  spots = others.first_items(8) + [first]
  clear = shown + spots.filter(spot => places.Extent.inner.has(spot.place))
  catalog = samples.catalog(samples.with_cuts_at([spots]))
  in_view = Set.of(spots.filter(spot => clear.has(spot))).keys()
  saw = in_view
    .group_by(spot => {
      region = if is_by_ear { "{spot.side.name}" } else { "{spot}".trim_chars(ascii_set(" 12345")) }
      "{region}: {if is_named { samples.usual_term(spot.place.kind()) } else { "?" }}"
    })
    .map((words, cuts) => "{cuts.size} {words}")
  sighting = Sighting.parse(saw, clear.map(spot => "{spot}"), catalog.register.vocabulary)
  expect sighting.candidates(catalog) == [0]
}

// Square-cornered cuts, in steps of 2 mm, that are close enough to cover each other in every way.
type Step = Int where 0 <= it <= 3
data Slot { start: Step, width: Step, depth: Step }
type Slots = List<Slot> where 1 <= it.size <= 3

fn Slot.from(self) -> Int { 2 * @start - 4 }
fn Slot.to(self) -> Int { @from() + 2 * @width + 2 }
fn Slot.reach(self, least: Int) -> Int { least + 2 * @depth }

fn Slot.outline(self, least: Int) -> Text {
  "{@from()},0 {@from()},{@reach(least)} {@to()},{@reach(least)} {@to()},0"
}

// Whether the first mark is found by someone who saw all that the second has, and is in its group.
fn is_taken_for_the_second(text: Str, saw: [Text]) -> (Bool, Bool) {
  catalog = samples.catalog(text)
  sighting = Sighting.parse(saw, ["left"], catalog.register.vocabulary)
  groups = views.View { right: :nothing }.groups(catalog)
  (sighting.candidates(catalog).has(catalog.position_of(0)), groups.size == 1)
}

test "a hole is expected just if it takes skin that the tip cuts leave" (
  slots: Slots,
  across: Step,
  along: Step,
) {
  // The hole is 4 mm wide, and 2 mm long. Place 1 is 30 mm from the tip.
  (x, y) = (-2 * along, 2 * across - 4)
  var text = "hole: h\noutline: {x},{y} {x},{y + 4} {x + 2},{y + 4} {x + 2},{y}\n"
  for i, slot in slots { text += "tip cut: t{i}\noutline: {slot.outline(30)}\n" }
  tips = List.filled_by(slots.size, i => "left tip: t{i}")
  text += "family: F\nmark: A\nleft middle 1: h\n{tips.join("\n")}\nmark: B\n{tips.join("\n")}"

  is_gone = [y + 1, y + 3].all(middle => {
    slots.any(slot => slot.from() < middle < slot.to() and slot.reach(30) >= 30 - x)
  })

  expect is_taken_for_the_second(text, tips) == (is_gone, is_gone)
}

test "a notch leaves no trace in one that holds it, even if they share a side" (
  inner: Slot,
  outer: Slot,
  station: places.Station,
) {
  spot = "left {each("front", "back")} {station}"
  text = """
    family: F
    edge cut: inner
    outline: {inner.outline(4)}
    edge cut: outer
    outline: {outer.outline(6)}
    mark: A
    {spot}: inner
    {spot}: outer
    mark: B
    {spot}: outer
    """
  is_gone =
    outer.from() <= inner.from() and inner.to() <= outer.to() and inner.reach(4) <= outer.reach(6)
  expect is_taken_for_the_second(text, ["{spot}: outer"]).1 == is_gone
}

test "a cut that leaves no trace may still be named" {
  text = "tip cut: stump\noutline: -30,0 -30,36 30,36 30,0\nfamily: F\nmark: A\nleft tip: stump\nleft middle 1: hole\nmark: B\nleft tip: stump"
  expect owners_in(text, ["left tip: stump", "left middle 1: hole"], ["left"]) == "A"
  expect owners_in(text, ["2 left: ?"], ["left"]) == "A"
  expect owners_in(text, ["1 left: ?"], ["left"]) == "AB"
}

// The owners that fit after each slip whose heading has these words, with a bar between slips.
fn owners_if(text: Str, words: Str, saw: [Text], clear: [Text]) -> Text {
  catalog = samples.catalog(text)
  vocabulary = catalog.register.vocabulary
  sighting = Sighting.parse(saw, clear, vocabulary)
  sighting.slips()
    .filter(slip => slip.heading().contains(words))
    .map(slip => {
      found = sighting.candidates_after(slip, catalog)
      found.map(position => catalog.mark(position).owner).sorted().join("")
    })
    .join("|")
}

fn if_misplaced(saw: [Text], clear: [Text]) -> Text { owners_if(herd, "misplaced", saw, clear) }

test if_misplaced {
  ["left front 1: notch"], []                   => "ABC"
  ["left back 3: notch"], []                    => "C"
  ["left tip: notch"], []                       => "ABC"
  ["right middle 2: ?"], ["right"]              => "B"
  ["left front: notch"], []                     => "ABC"
  ["right back: notch"], []                     => "BD"
  ["2 left front: ?"], []                       => ""
  ["left front: fork"], []                      => ""
  ["left middle: ?"], []                        => ""
  ["left: hole"], []                            => ""
  ["left front: notch"], ["left back"]          => "ABC"
  ["left back 1: fork", "left back: notch"], [] => "AB|"
}

const spread = """
  family: F
  mark: A
  left back 1: notch
  left back 3: notch
  left front 1: notch
  mark: B
  left back 1: notch
  left front 1: notch
  left front 3: notch
  mark: C
  like: B
  remove left back 1: notch
  add left front 5: notch
  mark: D
  like: A
  add left front 3: notch
  mark: E
  like: A
  change left front 1: scoop
  mark: F
  like: A
  add left back 5: notch
  """

fn if_counted_misplaced(saw: Text, clear: [Text]) -> Text {
  owners_if(spread, "misplaced", [saw], clear)
}

// All of the cuts move, or just one, and only to where a --saw may go.
test if_counted_misplaced {
  "3 left back: notch", ["left"] => "AC"
  "3 left back: ?", ["left"]     => "ACE"
  "3 left back: notch", []       => "ACDF"
  "2 left back 5: notch", []     => "F"
  "2 left front 1: notch", []    => "ABCDF"
  "2 left middle: ?", []         => ""
  "2 left: notch", []            => ""
}

test "exchanging the ears changes over what was seen, and what was clear" {
  expect owners_if(herd, "exchanged", ["right tip: fork"], []) == "AB"
  expect owners_if(herd, "exchanged", ["right tip: fork"], ["left front"]) == "A"
  expect owners_if(herd, "exchanged", [], ["right"]) == "D"
}

test "another cut keeps its place and its count" {
  expect owners_if(herd, "another", ["left back 3: scoop"], []) == "AB"
  expect owners_if(notched, "another", ["2 left back: scoop"], ["left"]) == "BD"
}

test "just one cut may be missed, even if it's written twice or should have been counted" {
  expect owners_if(notched, "missed", [], ["left"]) == "AE"
  expect owners_if(notched, "missed", ["1 left back: notch"], ["left"]) == "ABDE"
  expect owners_if(notched, "missed", ["left front: notch"], ["left"]) == ""
}

test "one cut too many lowers a count, or leaves the --saw out" {
  expect owners_if(notched, "many", ["3 left back: notch"], ["left"]) == "B"
  expect owners_if(notched, "many", ["2 left back: notch"], ["left"]) == "AE"
  imagined = each("right: ?", "1 right: ?")
  expect owners_if(notched, "many", [imagined, "left: scoop"], []) == "D|"
}

test "both parts of a count that's split stay apart from any --saw that they match" {
  saw: List<Text> = ["2 left back: ?", "1 left back: ?", "1 left front: ?"]
  expect owners_if(spread, `"2 left back: ?" was misplaced`, saw, ["left"]) == "ABDEF"
}

test "a --saw that's given twice is corrected as one" {
  expect owners_if(notched, "many", ["right: hole", "Right: Hole"], []) == "ABCDE"
}

test "two --saw that a correction makes the same stay two, and their counts don't add up" {
  (slip, wrong) = each(
    ("misplaced", "1 left front: ?"),
    ("another", "1 left back: fork"),
    ("one cut too many", "2 left back: ?"),
  )

  expect owners_if(notched, "{wrong}\" was {slip}", [wrong, "1 left back: ?"], ["left"]) == "ABCDE"
}
