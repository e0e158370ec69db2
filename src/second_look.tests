import ./samples

const definitions = """
  {samples.hole_aside}
  tip cut: stump
  outline: -30,0 -30,36 30,36 30,0
  cut: nick
  same as: notch
  """

// Takes a text for each mark, with commas between its cuts.
fn parts_for(herd: [Text]) -> Text {
  var text = "{definitions}\nfamily: F\n"
  for i, cuts in herd { text += "mark: M{i}\n{cuts.replace(", ", "\n")}\n" }
  catalog = samples.catalog(text)
  parts(catalog, catalog.positions()).join(", ")
}

test parts_for {
  []                                         => ""
  ["left tip: fork"]                         => ""
  ["left tip: fork", "left tip: slit"]       => "left tip"
  ["left back 2: notch", "left back 3: notch"] => "left back"
  ["right tip: fork", "left middle 3: hole"] => "left middle, right tip"
  ["right back 3: notch", "right front 3: notch"] => "right front, right back"
}

test "marks are grouped by what's gone from the ear, however it's written" {
  expect parts_for(["left back 2: notch", "left back 2: nick"]) == ""
  expect parts_for(["left middle 2: hole", "left middle 3: aside"]) == ""
  expect parts_for(["left back 2: notch", "left back 2: notch, left back 2: nick"]) == ""
  expect parts_for(["left tip: stump", "left tip: stump, left middle 1: hole"]) == ""
  expect parts_for([
    "left back 2: notch, left back 4: scoop",
    "left back 4: scoop, left back 2: notch",
  ]) == ""
}

test "the three parts whose largest group is smallest are named, with that one first" {
  expect parts_for([
    "left tip: fork, right back 1: notch, right middle 3: hole",
    "left front 4: notch, right back 2: notch, right middle 3: hole",
    "left back 4: notch, right back 3: notch",
    "right back 4: notch",
  ]) == "right back, right middle, left tip"
}
