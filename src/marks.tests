import ./samples

fn cuts_in(text: Str) -> List<Text> {
  register = samples.register(text)
  register.marks.map(mark => mark.cuts.map(named => register.describe(named)).join(", "))
}

const mother = "family: A\nmark: M\nleft tip: fork\nright back 3: notch\n"

fn mistakes_after_mother(text: Str) -> List<Text> {
  _ = cuts_in(mother + text) catch mistakes { return mistakes.problems.map(problem => "{problem}") }
  []
}

fn child(lines: Str) -> Text { cuts_in("{mother}mark: C\n{lines}")[1] }

test child {
  "like: M\nadd left front 4: notch"     => "fork at left tip, notch at right back 3, notch at left front 4"
  "like: M\nremove left tip: fork"       => "notch at right back 3"
  "like: M\nchange left tip: slit"       => "slit at left tip, notch at right back 3"
  "mirror of: M"                         => "fork at right tip, notch at left back 3"
  "mirror of: M\nremove right tip: fork" => "notch at left back 3"
}

test "a relative may come later, in another family, and its cuts keep their terms" {
  expect cuts_in("""
    family: B
    mark: Grandchild
    like: Child
    remove left back 2: notch
    mark: Child
    like: Child (A)
    add right tip: slit
    family: A
    cut: Biehkki
    same as: notch
    mark: Child
    left back 2: biehkki
    left back 4: biehkki
    """)
    == [
      "Biehkki at left back 4, slit at right tip",
      "Biehkki at left back 2, Biehkki at left back 4, slit at right tip",
      "Biehkki at left back 2, Biehkki at left back 4",
    ]
}

test mistakes_after_mother {
  "left tip: axe"             => [`f:5: there's no cut named "axe"`]
  "right tip: notch"          => [`f:5: "notch" is an edge cut, so it can't go at right tip`]
  "remove left back 3: notch" => [`f:5: there's no "notch" at left back 3 to remove`]
  "remove left tip: slit"     => [`f:5: there's no "slit" at left tip to remove`]
  "change right tip: slit"    => ["f:5: there's no cut at right tip to change"]
  "mark: m"                   => [`f:5: there's already a mark named "m", at f:2`]
  "mark: C"                   => ["f:5: this mark has no cuts"]
  "mark: C\nlike: X"          => [`f:6: there's no mark named "X"`]
  "mark: C\nlike: C"          => ["f:5: this mark's relatives lead round in a circle"]
}

test "a change has to say which cut it means" {
  expect mistakes_after_mother("left tip: slit\nchange left tip: fork")
    == ["f:6: there are several cuts at left tip, so use `remove` and `add`"]
}

test "a cut that wouldn't show is a mistake" {
  expect mistakes_after_mother("left middle 1: far\nhole: far\noutline: 40,0 44,0 44,4")
    == [`f:5: "far" misses the ear at left middle 1`]
}

test "an outline that bends around the ear, and takes nothing, misses it" {
  outline = "-100,40 -30,40 -30,30 -90,30 -90,20 -60,20 -60,10 -100,10"
  expect mistakes_after_mother("left middle 3: bent\nhole: bent\noutline: {outline}")
    == [`f:5: "bent" misses the ear at left middle 3`]
}

test "of two terms for the same cut, `remove` takes the one that it names" {
  lines = "like: M\nadd right back 3: bihttá\nremove right back 3: bihttá"
  expect child("{lines}\ncut: bihttá\nsame as: notch") == "fork at left tip, notch at right back 3"
}

test "`remove` doesn't take a cut of the same shape that lies elsewhere" {
  lines = "left middle 3: aside\nremove left middle 3: hole\n{samples.hole_aside}"
  expect mistakes_after_mother(lines) == [`f:6: there's no "hole" at left middle 3 to remove`]
}

// An ear on a grid of 10 mm squares. Columns count from the head, and rows from the middle line.
type Square = (Int, Int)

fn half_width_at(column: Int) -> Int {
  corner = ear.border.first_where(point => point.x == 100 * column and point.y >= 0) else return 0
  corner.y
}

fn is_on_ear(square: Square, lines: [Int]) -> Bool {
  row = square.1
  lines.any(line => 100 * (if row < 0 { -row - 1 } else { row }) < half_width_at(line))
}

const ear_squares = list_ear_squares()

fn list_ear_squares() -> List<Square> {
  var found = List<Square>()
  for column in 0..12 {
    for row in -3..3 {
      if is_on_ear((column, row), [column, column + 1]) { found.push((column, row)) }
    }
  }

  found
}

// Spreads out from the head, over the skin that's left.
fn has_loose_square(gone: [Square]) -> Bool {
  var loose = Set.of(ear_squares.filter(square => not gone.has(square)))
  var waiting = ear_squares.filter(square => square.0 == 0 and is_on_ear(square, [0]))
  while waiting.pop() is some((column, row)) {
    if not loose.has((column, row)) { continue }
    _ = loose.swap_remove((column, row))
    waiting.extend([(column, row - 1), (column, row + 1)])
    if is_on_ear((column, row), [column]) { waiting.push((column - 1, row)) }
    if is_on_ear((column, row), [column + 1]) { waiting.push((column + 1, row)) }
  }

  not loose.is_empty()
}

// Bars that stand side by side on one line, so that there can be hollows between them.
type Bar = Int where 1 <= it <= 7
type Bars = List<Bar> where 1 <= it.size <= 6
type Start = Int where 0 <= it <= 5
type Stance = from_the_tip | toward_the_tip | toward_the_head | across
data Comb { bars: Bars, along: Start, up: Start, stance: Stance }

// Where a point of the comb is on the grid.
fn Comb.at(self, along: Int, up: Int) -> Square {
  match @stance {
    :from_the_tip => (12 - up - @up * Int(up > 0), @along + along - 4)
    :toward_the_tip => (2 * @up + up - 6, @along + along - 4)
    :toward_the_head => (2 * @up - up + 1, @along + along - 4)
    :across => (2 * @along + along - 4, @up + up - 4)
  }
}

fn Comb.squares(self) -> List<Square> {
  ear_squares.filter(((column, row)) => {
    List.filled_by(@bars.size, i => (@at(i, 0), @at(i + 1, @bars[i]))).any(((a, b)) => {
      min(a.0, b.0) <= column < max(a.0, b.0) and min(a.1, b.1) <= row < max(a.1, b.1)
    })
  })
}

fn Comb.outline(self) -> Text {
  var corners: List<Square> = [@at(0, 0)]
  for i, bar in @bars { corners.extend([@at(i, bar), @at(i + 1, bar)]) }
  corners.push(@at(@bars.size, 0))
  corners
    .map(((x, y)) => {
      if @stance is :from_the_tip { "{-10 * y},{120 - 10 * x}" } else { "{10 * x - 60},{-10 * y}" }
    })
    .join(" ")
}

test "a cut is refused just if some skin is no longer joined to the head" (comb: Comb) {
  (kind, spot) = if comb.stance is :from_the_tip {
    ("tip cut", "right tip")
  } else {
    ("hole", "right middle 3")
  }

  gone = comb.squares()
  expected: List<Text> = if gone.is_empty() {
    ["f:5: \"comb\" misses the ear at {spot}"]
  } else if has_loose_square(gone) {
    ["f:5: \"comb\" cuts across the ear at {spot}"]
  } else {
    []
  }

  expect mistakes_after_mother("{spot}: comb\n{kind}: comb\noutline: {comb.outline()}") == expected
}

const deep_slits = """
  edge cut: deep
  outline: -1,0 -1,55 1,55 1,0
  edge cut: deeper
  outline: -1,0 -1,56 1,56 1,0
  """

test "a cut across the ear is a mistake where it's written, and not where it's inherited" {
  lines = "change right back 3: deeper\nmark: C\n{each("like", "mirror of")}: M\n{deep_slits}"
  expect mistakes_after_mother(lines) == [`f:5: "deeper" cuts across the ear at right back 3`]
}

test "cuts that only part the ear together are no mistake, and nor is one that no mark has" {
  expect mistakes_after_mother("left front 3: deep\nleft back 3: deep\n{deep_slits}") == []
  expect mistakes_after_mother("left front 3: deep\nremove left front 3: deeper\n{deep_slits}")
    == []
}
