import ./samples

const definitions = """
  tip cut: stump
  outline: -30,0 -30,36 30,36 30,0
  tip cut: front half
  outline: 0,0 0,36 60,36 60,0
  tip cut: back half
  outline: 0,0 0,36 -60,36 -60,0
  tip cut: prongs
  outline: -9,0 -9,36 -1,36 -1,20 1,20 1,36 9,36 9,0
  hole: square
  outline: -6,-2 -6,2 6,2 6,-2
  hole: longer
  outline: -6.1,-2 -6.1,2 6,2 6,-2
  edge cut: nick
  outline: 1,0 3,4 5,0
  edge cut: long step
  outline: 0,0 0,9 60,9 60,0
  edge cut: deep step
  outline: 0,0 0,20 40,20 40,0
  {samples.hole_aside}
  """

// Takes lines such as "tip: fork, middle 1: hole", which are all in the left ear.
fn traces_of(lines: Str) -> Text {
  cuts = lines.split(',').map(line => "left {line}").join("\n")
  register = samples.register("{definitions}\nfamily: A\nmark: M\n{cuts}")
  register.marks[0].traces.map(named => register.term(named).name).join(", ")
}

test traces_of {
  "tip: stump, middle 1: square"                    => "stump"
  "tip: stump, middle 1: longer"                    => "stump, longer"
  "tip: stump, back 1: nick, tip: fork"             => "stump"
  "tip: prongs, middle 1: square"                   => "prongs, square"
  "middle 3: longer, middle 3: square"              => "longer"
  "middle 3: hole, middle 3: hole"                  => "hole, hole"
  "middle 3: hole, middle 4: aside"                 => "hole, aside"
  "middle 1: hole, middle 1: hole, tip: stump"      => "stump"
  "front 1: long step, front 1: deep step"          => "deep step"
  "tip: front half, tip: back half, middle 1: hole" => "front half, back half"
  "tip: stump, tip: front half, tip: back half"     => "stump"
}

test "a cut only hides those in its own ear" {
  mark = samples.register(
    "{definitions}\nfamily: A\nmark: M\nleft tip: stump\nright middle 1: hole"
  ).marks[0]
  expect mark.traces == mark.cuts
}

test "a relative's hidden cut shows once the cut around it is removed" {
  register = samples.register("""
    {definitions}
    family: A
    mark: M
    left tip: stump
    left middle 1: hole
    mark: C
    mirror of: M
    remove right tip: stump
    """)
  expect register.marks[1].traces.map(named => register.describe(named))
    == ["hole at right middle 1"]
}
