import ./samples

fn cuts_in(text: Str) -> List<Text> {
  register = samples.register(text)
  register.marks.map(mark => mark.cuts.map(named => register.describe(named)).join(", "))
}

const mother = "family: A\nmark: M\nleft tip: fork\nright back 3: notch\n"

fn mistakes_after_mother(text: Str) -> List<Text> {
  _ = cuts_in(mother + text) catch mistakes { return mistakes.problems.map(problem => "{problem}") }
  []
}

fn child(lines: Str) -> Text { cuts_in("{mother}mark: C\n{lines}")[1] }

test child {
  "like: M\nadd left front 4: notch"     => "fork at left tip, notch at right back 3, notch at left front 4"
  "like: M\nremove left tip: fork"       => "notch at right back 3"
  "like: M\nchange left tip: slit"       => "slit at left tip, notch at right back 3"
  "mirror of: M"                         => "fork at right tip, notch at left back 3"
  "mirror of: M\nremove right tip: fork" => "notch at left back 3"
}

test "a relative may come later, in another family, and its cuts keep their terms" {
  expect cuts_in("""
    family: B
    mark: Grandchild
    like: Child
    remove left back 2: notch
    mark: Child
    like: Child (A)
    add right tip: slit
    family: A
    cut: Biehkki
    same as: notch
    mark: Child
    left back 2: biehkki
    left back 4: biehkki
    """)
    == [
      "Biehkki at left back 4, slit at right tip",
      "Biehkki at left back 2, Biehkki at left back 4, slit at right tip",
      "Biehkki at left back 2, Biehkki at left back 4",
    ]
}

test mistakes_after_mother {
  "left tip: axe"             => [`f:5: there's no cut named "axe"`]
  "right tip: notch"          => [`f:5: "notch" is an edge cut, so it can't go at right tip`]
  "remove left back 3: notch" => [`f:5: there's no "notch" at left back 3 to remove`]
  "remove left tip: slit"     => [`f:5: there's no "slit" at left tip to remove`]
  "change right tip: slit"    => ["f:5: there's no cut at right tip to change"]
  "mark: m"                   => [`f:5: there's already a mark named "m", at f:2`]
  "mark: C"                   => ["f:5: this mark has no cuts"]
  "mark: C\nlike: X"          => [`f:6: there's no mark named "X"`]
  "mark: C\nlike: C"          => ["f:5: this mark's relatives lead round in a circle"]
}

test "a change has to say which cut it means" {
  expect mistakes_after_mother("left tip: slit\nchange left tip: fork")
    == ["f:6: there are several cuts at left tip, so use `remove` and `add`"]
}

test "a cut that wouldn't show is a mistake" {
  expect mistakes_after_mother("left middle 1: far\nhole: far\noutline: 40,0 44,0 44,4")
    == [`f:5: "far" misses the ear at left middle 1`]
}

test "of two cuts that look alike, `remove` takes the one that it names" {
  lines = "like: M\nadd right back 3: bihttá\nremove right back 3: bihttá"
  expect child("{lines}\ncut: bihttá\nsame as: notch") == "fork at left tip, notch at right back 3"
}

test "`remove` doesn't take a cut of the same shape that lies elsewhere" {
  lines = "left middle 3: aside\nremove left middle 3: hole\n{samples.hole_aside}"
  expect mistakes_after_mother(lines) == [`f:6: there's no "hole" at left middle 3 to remove`]
}
