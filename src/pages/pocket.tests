import ../samples

test "each mark is under its leading cut, with its cuts, overlaps and twins" {
  drawn = pages(samples.catalog("""
    family: A
    cut: Gieška
    same as: fork
    mark: Last
    right middle 3: hole
    mark: Third
    left front 4: notch
    right back 3: notch
    left back 4: notch
    mark: First
    left tip: fork
    mark: Crowded
    left middle 1: hole
    left tip: gieška
    """))

  expect drawn.map(page => (page.heading, page.corner))
    == [("Left ear: fork / Gieška", "No. 1–3"), ("Right ear: hole", "No. 4")]
  expect samples.lines(drawn) == [
    "Left ear: fork / Gieška",
    "1 First (A)",
    "L | R",
    "tip: fork | uncut",
    "One cut from 2 Crowded (A), 4 Last (A)",
    "2 Crowded (A)",
    "L | R",
    "tip: Gieška | uncut",
    "middle 1: hole",
    "hole at left middle 1 overlaps Gieška at left tip",
    "One cut from 1 First (A)",
    "Left ear: notch",
    "3 Third (A)",
    "L | R",
    "front 4: notch | back 3: notch",
    "back 4: notch",
    "Right ear: hole",
    "4 Last (A)",
    "L | R",
    "uncut | middle 3: hole",
    "One cut from 1 First (A)",
  ]
}

test "a thin book has the chosen marks with their usual numbers, and all of their pointers" {
  drawn = pages(samples.thin_catalog(samples.three_families, ["B"]))
  expect drawn.map(page => (page.heading, page.corner)) == [("Left ear: fork", "No. 2–4")]
  expect samples.lines(drawn).filter(line => line.contains("(")) == [
    "2 Two (B)",
    "One cut from 1 One (A), 3 Three (C), 4 Four (B), 5 Five (A)",
    "4 Four (B)",
    "One cut from 2 Two (B), 3 Three (C)",
  ]
}
