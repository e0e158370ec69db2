// `compare --near`, after one slip.
import server/scenarios
import ./compare { six_marks }
import ./cuts
import ./tool { Herd, expect_drawn, expect_listed }

test "--near finds the owner of a notch that was seen on the wrong edge" with scenarios {
  saw = "--saw 'left tip: gieška' --saw '1 left front: bihttá' --saw 'right tip: sárggaldat'"
  expect_listed(six_marks, "compare {saw} --clear left --clear right --near", [
    "0 marks fit.",
    `If "1 left front: bihttá" was misplaced:`,
    "3 Máret (Giron)",
  ])
}

test "--near says so when no other mark is near" with scenarios {
  expect_listed(
    six_marks,
    "compare --saw 'left tip: gieška' --saw 'right tip: hoaŋka' --clear left --clear right --near",
    ["1 mark fits.", "2 Juhán (Njukča)", "No other mark is near."],
  )
}

test "a heading quotes a --saw as it was first typed" with scenarios {
  saw = "--saw '2  Left front:BIEHKKI' --saw '2 left front: biehkki'"
  expect_listed(six_marks, "compare {saw} --near", [
    "0 marks fit.",
    `If "2  Left front:BIEHKKI" was misplaced:`,
    "4 Ánte (Giron)",
  ])
}

const one_look = "--saw 'left tip: gieška' --saw 'left back 4: biehkki' --clear left --near"

test "--near has a heading for each kind of slip, and says where to look again" with scenarios {
  expect_listed(six_marks, "compare {one_look}", [
    "1 mark fits.",
    "5 Elle (Njukča)",
    `If "left back 4: biehkki" was misplaced:`,
    "3 Máret (Giron)",
    "If the ears were exchanged:",
    "6 Iŋgá (Njukča)",
    `If "left back 4: biehkki" was another cut:`,
    "1 Risten (Giron)",
    "If a cut was missed:",
    "4 Ánte (Giron)",
    `If "left back 4: biehkki" was one cut too many:`,
    "2 Juhán (Njukča)",
    "Look again at left back, right tip, left tip.",
  ])
}

test "marks go by number under a heading" with scenarios {
  expect_listed(six_marks, "compare --saw '2 left back: ?' --clear 'left back' --near", [
    "1 mark fits.",
    "4 Ánte (Giron)",
    `If "2 left back: ?" was one cut too many:`,
    "1 Risten (Giron)",
    "3 Máret (Giron)",
    "5 Elle (Njukča)",
    "Look again at left back, right tip, right middle.",
  ])
}

test "-o draws the same marks, under the same headings" with scenarios {
  expect_drawn(six_marks, one_look, [
    "5 Elle (Njukča)",
    `If "left back 4: biehkki" was misplaced:`,
    "3 Máret (Giron)",
    "If the ears were exchanged:",
    "6 Iŋgá (Njukča)",
    `If "left back 4: biehkki" was another cut:`,
    "1 Risten (Giron)",
    "If a cut was missed:",
    "4 Ánte (Giron)",
    `If "left back 4: biehkki" was one cut too many:`,
    "2 Juhán (Njukča)",
    "Look again at left back, right tip, left tip.",
  ])
}

test "-o draws both closing lines, but only with --near" with scenarios {
  names: List<Text> = [
    "1 Risten (Giron)", "2 Juhán (Njukča)", "3 Máret (Giron)", "4 Ánte (Giron)", "5 Elle (Njukča)",
    "6 Iŋgá (Njukča)",
  ]
  expect_drawn(six_marks, "--saw 'left: ?'", names)
  expect_drawn(
    six_marks,
    "--saw 'left: ?' --near",
    names + ["No other mark is near.", "Look again at left back, right tip, left tip."],
  )
}

const five_marks = Herd {
  description: """
    {cuts.usual}
    family: Giron
    mark: Máret
      left tip: gieška
      left back 3: biehkki
      right tip: sárggaldat
    mark: Ánte
      left tip: gieška
      left back 3: biehkki
      left back 4: biehkki
      right tip: sárggaldat
    mark: Biret
      left tip: gieška
      left front 3: biehkki
      left back 3: biehkki
      right tip: sárggaldat
    family: Njukča
    mark: Elle
      right front 3: biehkki
      right front 4: biehkki
      right back 3: biehkki
      right tip: hoaŋka
    mark: Juhán
      left tip: hoaŋka
      left front 3: vanja
      left back 4: biehkki
    """,
  listing: """
    1 Biret (Giron)
      left tip: gieška
      left front 3: biehkki
      left back 3: biehkki
      right tip: sárggaldat
      One cut from 2 Máret (Giron), 3 Ánte (Giron)
    2 Máret (Giron)
      left tip: gieška
      left back 3: biehkki
      right tip: sárggaldat
      One cut from 1 Biret (Giron), 3 Ánte (Giron)
    3 Ánte (Giron)
      left tip: gieška
      left back 3: biehkki
      left back 4: biehkki
      right tip: sárggaldat
      One cut from 1 Biret (Giron), 2 Máret (Giron)
    4 Juhán (Njukča)
      left tip: hoaŋka
      left front 3: vanja
      left back 4: biehkki
    5 Elle (Njukča)
      right tip: hoaŋka
      right front 3: biehkki
      right front 4: biehkki
      right back 3: biehkki
    """,
}

fn compare_near(saw: [Text], clear: Str) -> Text {
  "compare {saw.map(cut => "--saw '{cut}'").join(" ")} --clear {clear} --near"
}

test "--near finds the owner when a misplaced notch joins another" with scenarios {
  saw: List<Text> = ["left tip: gieška", "1 left front: biehkki", "1 left back: biehkki"]
  expect_listed(five_marks, compare_near(saw, "left"), [
    "1 mark fits.",
    "1 Biret (Giron)",
    `If "1 left front: biehkki" was misplaced:`,
    "2 Máret (Giron)",
    "3 Ánte (Giron)",
    "Look again at left front, left back.",
  ])
}

test "--near finds the owner when a misnamed cut is beside an unnamed one" with scenarios {
  saw: List<Text> = ["left tip: gieška", "1 left back: vanja", "1 left back: ?"]
  expect_listed(five_marks, compare_near(saw, "left"), [
    "0 marks fit.",
    `If "1 left back: vanja" was another cut:`,
    "2 Máret (Giron)",
    "3 Ánte (Giron)",
    "Look again at left back.",
  ])
}

test "--near takes two --saw that were given the same as one" with scenarios {
  saw: List<Text> = ["left tip: gieška", "1 left back: biehkki", "1 left back: biehkki"]
  expect_listed(five_marks, compare_near(saw, "left"), [
    "1 mark fits.",
    "2 Máret (Giron)",
    "If a cut was missed:",
    "1 Biret (Giron)",
    "3 Ánte (Giron)",
    "Look again at left front, left back.",
  ])
}

test "--near finds the owner when one of two counted notches is misplaced" with scenarios {
  saw: List<Text> = ["left tip: gieška", "2 left back: biehkki"]
  expect_listed(five_marks, compare_near(saw, "left"), [
    "1 mark fits.",
    "3 Ánte (Giron)",
    `If "2 left back: biehkki" was misplaced:`,
    "1 Biret (Giron)",
    `If "2 left back: biehkki" was one cut too many:`,
    "2 Máret (Giron)",
    "Look again at left front, left back.",
  ])
}

test "--near finds the owner when a notch goes from one count to another" with scenarios {
  saw: List<Text> = ["right tip: hoaŋka", "1 right front: biehkki", "2 right back: biehkki"]
  expect_listed(five_marks, compare_near(saw, "right"), [
    "0 marks fit.",
    `If "2 right back: biehkki" was misplaced:`,
    "5 Elle (Njukča)",
  ])
}

test "--near finds the owner when one of two unnamed cuts is misplaced" with scenarios {
  saw: List<Text> = ["left tip: hoaŋka", "2 left front: ?"]
  expect_listed(five_marks, compare_near(saw, "left"), [
    "0 marks fit.",
    `If "2 left front: ?" was misplaced:`,
    "4 Juhán (Njukča)",
  ])
}

test "-o draws the owner of a counted notch that was misplaced" with scenarios {
  options = "--saw 'left tip: gieška' --saw '2 left back: biehkki' --clear left --near"
  expect_drawn(five_marks, options, [
    "3 Ánte (Giron)",
    `If "2 left back: biehkki" was misplaced:`,
    "1 Biret (Giron)",
    `If "2 left back: biehkki" was one cut too many:`,
    "2 Máret (Giron)",
    "Look again at left front, left back.",
  ])
}
