import ./samples

const herd = """
  family: F
  mark: A
  left tip: fork
  left back 3: notch
  mark: B
  like: A
  add right front 4: notch
  mark: C
  left tip: slit
  left back 4: notch
  family: G
  cut: notch
  same as: scoop
  mark: D
  right tip: fork
  right front 3: notch
  """

fn owners(saw: [Text], clear: [Text]) -> Text { owners_in(herd, saw, clear) }

fn owners_in(text: Str, saw: [Text], clear: [Text]) -> Text {
  sequence = samples.catalog(text)
  sighting = Sighting.parse(saw, clear, sequence.register.vocabulary) catch bad {
    return bad.message
  }

  sighting.candidates(sequence).map(position => sequence.mark(position).owner).sorted().join("")
}

test owners {
  [], []                          => "ABCD"
  ["left tip: fork"], []          => "AB"
  ["right: Fork"], []             => "D"
  ["left back: notch"], []        => "ABC"
  ["left back 4: notch"], []      => "C"
  ["left back: notch"], ["right"] => "AC"
  ["left back: notch"], ["left"]  => ""
  ["left back: notch", "left tip: slit"], ["left"] => "C"
}

test "a term that families use differently may mean any of their cuts" {
  expect owners(["right front: notch"], []) == "BD"
  expect owners(["right front: notch (G)"], []) == "D"
}

test "a cut that lies away from its place may be seen at either, or torn off" {
  text = "{samples.hole_aside}\nfamily: F\nmark: A\nleft middle 3: aside"
  expect owners_in(text, ["left middle {each(2, 3)}: aside"], ["left"]) == "A"
  expect owners_in(text, [], ["left middle {each(2, 3)}"]) == "A"
  expect owners_in(text, ["left middle {each(1, 4)}: aside"], []) == ""
  expect owners_in(text, [], ["left middle 2", "left middle 3"]) == ""
}

test "a sighting that can't be read says why" {
  expect owners(["left tip"], []) == `expected "PLACE: CUT", but got "left tip"`
  expect owners(["left tip: axe"], []) == `there's no cut named "axe"`
  expect owners([], [each("", "lef", "left back 6")]).contains("isn't a part of an ear")
}

test "however much is hidden, the real owner is found" (
  first: Spot,
  others: List<Spot>,
  shown: List<Spot>,
) {
  spots = others + [first]
  clear = shown + [first]
  sequence = samples.catalog(samples.with_cuts_at([spots]))
  saw = spots
    .filter(spot => clear.has(spot))
    .map(spot => "{spot}: {samples.usual_term(spot.place.kind())}")
  sighting = Sighting.parse(saw, clear.map(spot => "{spot}"), sequence.register.vocabulary)
  expect sighting.candidates(sequence) == [0]
}
