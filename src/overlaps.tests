import ./samples

fn overlaps_in(lines: Str) -> List<Text> {
  register = samples.register("family: A\nmark: M\n{lines}")
  describe(register, register.marks[register.marks.size - 1])
}

test overlaps_in {
  "left front 2: notch\nleft front 3: notch"  => []
  "left front 2: scoop\nright front 3: notch" => []
  "left front 2: scoop\nleft back 3: notch"   => []
  "left tip: fork\nright tip: fork"           => []
}

test "an overlap is found at one spot, and between spots" {
  expect overlaps_in("left tip: fork\nleft tip: fork")
    == ["fork at left tip overlaps fork at left tip"]
  expect overlaps_in("right tip: fork\nleft tip: slit\nright middle 1: hole")
    == ["fork at right tip overlaps hole at right middle 1"]
}

test "every pair is reported, with inherited cuts too" {
  expect overlaps_in("left back 3: scoop\nmark: C\nlike: M\nleft back 2: notch\nleft back 4: notch")
    == [
      "scoop at left back 3 overlaps notch at left back 2",
      "scoop at left back 3 overlaps notch at left back 4",
    ]
}

type Reach = Int where 1 <= it <= 20

// Stations are 15 mm apart.
test "two holes overlap just when they reach each other" (
  first: places.Station,
  second: places.Station,
  first_reach: Reach,
  second_reach: Reach,
  side: Side,
) {
  found = overlaps_in("""
    left middle {first}: a
    {side} middle {second}: b
    hole: a
    outline: -{first_reach},0 0,2 {first_reach},0 0,-2
    hole: b
    outline: -{second_reach},0 0,3 {second_reach},0 0,-3
    """)
  reach_each_other = (first - second).abs() * 15 <= first_reach + second_reach
  expect found.size == Int(side is :left and reach_each_other)
}
