fn written(text: Str) -> Written { Written { text, at: Location { file: "f", line: 1 } } }

fn sample() -> Directory {
  var cuts = Directory("cut", ["A", "B", "C"])
  cuts.add(written("ráigi"), none, 0)
  cuts.add(written("ráigi"), 0, 1)
  cuts.add(written("vanja"), 0, 2)
  cuts.add(written("vanja"), 1, 3)
  cuts.add(written("guobir"), 1, 4)
  cuts
}

fn meaning(name: Str, family: Int) -> Text {
  item = sample().find(written(name), family) catch problem { return problem.message }
  "{item}"
}

test meaning {
  "ráigi", 0        => "1"
  "ráigi", 1        => "0"
  "RA\u{301}IGI", 1 => "0"
  "ráigi (A)", 1    => "1"
  "vanja (B)", 0    => "3"
  "guobir", 2       => "4"
  "vanja", 2        => `say which cut you mean: "vanja (A)" or "vanja (B)"`
  "raigi", 0        => `there's no cut named "raigi"`
}

test "a family can't use one name twice" {
  var cuts = sample()
  expect cuts.add(written("Vanja"), 1, 5) fails problems.Problem {
    message: `there's already a cut named "Vanja", at f:1`,
    ..,
  }
}
