import ./samples

fn owners_in_order(text: Str) -> List<Text> {
  catalog = Catalog(samples.register(text))
  catalog.positions().map(position => catalog.mark(position).owner)
}

const sorted_marks: List<Text> = [
  "mark: a\nleft tip: fork",
  "mark: b\nright back 5: scoop\nleft tip: fork",
  "mark: c\nleft tip: fork\nleft front 4: notch",
  "mark: d\nleft tip: fork\nleft back 3: notch",
  "mark: e\nleft tip: fork\nright front 2: notch",
  "mark: f\nleft front 3: scoop\nright tip: fork",
  "mark: g\nleft tip: slit\nright back 3: scoop",
  "mark: h\nleft tip: slit",
  "mark: i\nleft middle 2: hole",
]

test "marks go by their most visible cuts, however they were written" (keys: [u8; 9]) {
  shuffled = List.filled_by(9, i => (keys[i], sorted_marks[8 - i])).sorted_by(pair => pair.0)
  text = "family: A\n" + shuffled.map(pair => pair.1).join("\n")
  expect owners_in_order(text).join("") == "abcdefghi"
}

test "there may be no marks" { expect owners_in_order("") == [] }

test "one mark under two families' terms appears for both, with a warning" {
  catalog = Catalog(samples.register("""
    family: A
    mark: First
    left front 3: notch
    family: B
    mark: Second
    left front 3: nick
    edge cut: nick
    outline: -5,0 0,8 4,0
    """))

  expect catalog.order == [0, 1]
  expect catalog.twins == [[1], [0]]
  expect catalog.warnings().map(warning => "{warning}")
    == ["f:5: Second (B): this mark looks the same as First (A)"]
}

test "marks are one cut apart, though they describe the hole that they share at different places" {
  catalog = samples.catalog("""
    {samples.hole_aside}
    family: A
    mark: One
    left middle 4: hole
    right tip: fork
    mark: Two
    left middle 5: aside
    right tip: slit
    """)
  expect catalog.pointers(0) == ["One cut from 2 Two (A)"]
}
