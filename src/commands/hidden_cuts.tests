// Cuts that can't be seen, because others take all of their skin.
import server/scenarios { CommandResult }
import ./cuts
import ./tool { Herd, expect_listed, expect_run }

const hidden_hole = Herd {
  description: """
    {cuts.gieska}
    {cuts.raigi}
    {cuts.njuolgu}
    {cuts.biehkki}
    family: Njukča
    mark: Elle
      left tip: njuolgu
      left middle 1: ráigi
      right back 3: biehkki
    mark: Juhán
      left tip: njuolgu
      right tip: gieška
      right front 4: biehkki
    """,
  listing: """
    1 Juhán (Njukča)
      left tip: njuolgu
      right tip: gieška
      right front 4: biehkki
    2 Elle (Njukča)
      left tip: njuolgu
      left middle 1: ráigi
      right back 3: biehkki
    """,
  warnings: "d.txt:10: Elle (Njukča): njuolgu at left tip overlaps ráigi at left middle 1\n",
}

test "a hole in the tip that's cut off doesn't rule out its owner" with scenarios {
  expect_listed(hidden_hole, "compare --saw 'left tip: njuolgu' --clear left", [
    "2 marks fit.", "1 Juhán (Njukča)", "2 Elle (Njukča)",
  ])
}

test "a hole that partly overlaps, or is written twice, is still expected" with scenarios {
  description = """
    {cuts.gieska}
    {cuts.raigi}
    {cuts.njuolgu}
    {cuts.biehkki}
    tip cut: oanehis
      outline: -30,0 -30,30 30,30 30,0
    family: Njukča
    mark: Elle
      left tip: njuolgu
      left middle 1: ráigi
      right back 3: biehkki
    mark: Biret
      left tip: oanehis
      left middle 1: ráigi
      right front 2: biehkki
    mark: Áslat
      left middle 1: ráigi
      left middle 1: ráigi
      right front 4: biehkki
      right back 5: biehkki
    """
  expect_run(description, "compare --clear 'left middle'", CommandResult {
    exit_code: 1,
    stdout: """
      1 mark fits.
      1 Elle (Njukča)
        left tip: njuolgu
        left middle 1: ráigi
        right back 3: biehkki

      """,
    stderr: """
      d.txt:12: Elle (Njukča): njuolgu at left tip overlaps ráigi at left middle 1
      d.txt:16: Biret (Njukča): oanehis at left tip overlaps ráigi at left middle 1
      d.txt:20: Áslat (Njukča): ráigi at left middle 1 overlaps ráigi at left middle 1

      """,
  })
}

test "a cut that leaves no trace isn't counted, or worth another look" with scenarios {
  expect_listed(hidden_hole, "compare --saw '1 left: ?' --clear left --near", [
    "2 marks fit.",
    "1 Juhán (Njukča)",
    "2 Elle (Njukča)",
    "No other mark is near.",
    "Look again at right tip, right front, right back.",
  ])
}
