import ../samples

test "the key has every term, most visible first, and leads to the marks" {
  lines = samples.lines(key(samples.catalog("""
    family: A
    cut: bihttá
    same as: notch
    mark: One
    left tip: fork
    mark: Two
    left tip: fork
    right tip: fork
    mark: Three
    right tip: fork
    left back 3: notch
    mark: Four
    right back 3: bihttá
    """)))

  expect lines[lines.find("fork") else panic("no fork")..] == [
    "fork",
    "No. 1–2 | No. 3 | L | R",
    "scoop",
    "L | R",
    "slit",
    "L | R",
    "notch / bihttá (A)",
    "No. 4 | L | R",
    "hole",
    "L | R",
  ]
}

test "a notch has one entry, whether it's drawn from its middle or from its corner" {
  lines = samples.lines(key(samples.catalog("""
    family: A
    edge cut: bihttá
    outline: 0,0 4,8 8,0
    mark: One
    left back 3: notch
    mark: Two
    left back 3: bihttá
    """)))

  expect lines.has("notch / bihttá (A)") and lines.has("No. 1–2 | L | R")
}

test "the key draws a shape by its centered outline, and not by one that would miss the ear" {
  drawn =
    key(samples.catalog("hole: far\noutline: 65,0 70,9 75,0\nhole: near\noutline: -5,0 0,9 5,0"))
  expect drawn[0].rows.any(row => row.svg.text().contains("points='550,0 600,-90 650,0'"))
}

test "a range in a thin book's key runs from its first chosen mark to its last" {
  ranges = ["A", "B", "C"].map(family => {
    lines = samples.lines(key(samples.thin_catalog(samples.three_families, [family])))
    lines.filter(line => line.starts_with("No.")).join("; ")
  })

  expect ranges == ["No. 1–5 | L | R; No. 6 | L | R", "No. 2–4 | L | R", "No. 3 | L | R"]
}

// What's between the cover's title and its picture.
fn cover_lines(families: [Text]) -> Text {
  lines = samples.lines(cover(samples.thin_catalog(samples.three_families, families), []))
  lines[1..lines.find_where(line => line.contains("|")) else panic("no picture")].join(" ")
}

test "the cover counts the chosen marks, and names their families as they were written" {
  expect cover_lines([]) == "6 marks"
  expect cover_lines(["c", "B", "a"]) == "6 marks A, B, C"
  expect cover_lines(["c", "A", "C"]).starts_with("4 marks A, C The numbers are from the whole")
  expect cover_lines(["C"]).starts_with("1 mark C The numbers are from the whole")
}
