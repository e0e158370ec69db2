// One cut that two families draw differently.
import server/scenarios { CommandResult }
import ./cuts
import ./tool { book_part, expect_run, rows_in }

// Both families round off the tip along one curve, but Njukča draws it further into the air.
const rounded_tips = """
  {cuts.biehkki}
  {cuts.raigi}
  family: Giron
  tip cut: jorba
    outline: -16,0 -16,16 -10,9 0,6 10,9 16,16 16,0
  mark: Máret
    left tip: jorba
    right back 3: biehkki
  family: Njukča
  tip cut: jorbbas
    outline: -22,0 -22,28 -16,16 -10,9 0,6 10,9 16,16 22,28 22,0
  mark: Elle
    left tip: jorbbas
    right back 3: biehkki

  """

test "the knife's path outside the ear doesn't hide a twin" with scenarios {
  description = rounded_tips + "right middle 4: ráigi"
  both = """
    1 Máret (Giron)
      left tip: jorba
      right back 3: biehkki
      One cut from 2 Elle (Njukča)
    2 Elle (Njukča)
      left tip: jorbbas
      right back 3: biehkki
      right middle 4: ráigi
      One cut from 1 Máret (Giron)

    """
  expect_run(description, "list", CommandResult { stdout: both })
  expect_run(description, "compare --saw 'left tip: jorba' --clear left", CommandResult {
    stdout: "2 marks fit.\n{both}",
  })

  expect book_part(description, "Find a mark")
    .contains("biehkki | No. 1–2 | jorba (Giron) / jorbbas (Njukča) | ráigi")
}

test "marks that differ only outside the ear are reported as looking the same" with scenarios {
  expect_run(rounded_tips, "check", CommandResult {
    exit_code: 1,
    stderr: "d.txt:14: Elle (Njukča): this mark looks the same as Máret (Giron)\n",
  })
}

// Two families draw one notch 1 mm apart, about halfway between places 2 and 3.
const halfway = """
  {cuts.gieska}
  {cuts.raigi}
  {cuts.sarggaldat}
  family: Giron
  edge cut: biehkki
    outline: 0,0 7.5,11 15,0
  mark: Máret
    left tip: gieška
    left back 3: biehkki
    right tip: gieška
  mark: Ánte
    like: Máret
    change left tip: sárggaldat
  family: Njukča
  edge cut: bihttá
    outline: 1,0 8.5,11 16,0
  mark: Elle
    left back 3: bihttá
    right tip: gieška
  """

test "a torn ear's page has every owner of a notch that lies at the tear" with scenarios {
  expect rows_in(halfway, "Left ear torn")
    == "3 marks fit, 1 Máret (Giron), 2 Ánte (Giron), 3 Elle (Njukča)"
}

test "a notch may be seen where another family's drawing of it lies" with scenarios {
  expect_run(halfway, "compare --saw 'left back 2: biehkki'", CommandResult {
    stdout: """
      3 marks fit.
      1 Máret (Giron)
        left tip: gieška
        left back 3: biehkki
        right tip: gieška
        One cut from 2 Ánte (Giron), 3 Elle (Njukča)
      2 Ánte (Giron)
        left tip: sárggaldat
        left back 3: biehkki
        right tip: gieška
        One cut from 1 Máret (Giron), 3 Elle (Njukča)
      3 Elle (Njukča)
        left back 3: bihttá
        right tip: gieška
        One cut from 1 Máret (Giron), 2 Ánte (Giron)

      """,
  })
}

test "--clear doesn't expect a notch that may lie at the next place" with scenarios {
  description = """
    {cuts.gieska}
    {cuts.sarggaldat}
    {cuts.vanja}
    family: Giron
    edge cut: biehkki
      outline: 0,0 7.5,11 15,0
    mark: Máret
      left back 3: biehkki
      right tip: gieška
    family: Njukča
    edge cut: bihttá
      outline: 1,0 8.5,11 16,0
    mark: Elle
      left back 3: bihttá
      right tip: sárggaldat
    mark: Juhán
      left tip: gieška
      left back 3: vanja
    """
  expect_run(description, "compare --clear 'left back 3'", CommandResult {
    stdout: """
      2 marks fit.
      2 Máret (Giron)
        left back 3: biehkki
        right tip: gieška
        One cut from 3 Elle (Njukča)
      3 Elle (Njukča)
        left back 3: bihttá
        right tip: sárggaldat
        One cut from 2 Máret (Giron)

      """,
  })
}

test "a tip cut's name finds the edge cut that takes its corner, and no other" with scenarios {
  description = """
    {cuts.biehkki}
    {cuts.raigi}
    family: Giron
    tip cut: vanja
      outline: 8,0 8,30 30,30 30,0
    mark: Máret
      left tip: vanja
    family: Njukča
    edge cut: vanjas
      outline: 0,0 4.9,11.8 33,0
    mark: Elle
      left front 1: vanjas
      right middle 3: ráigi
    mark: Juhán
      left back 4: vanjas
      right front 3: biehkki
    """
  expect_run(description, "compare --saw 'left: vanja' --near", CommandResult {
    stdout: """
      2 marks fit.
      1 Máret (Giron)
        left tip: vanja
        One cut from 2 Elle (Njukča)
      2 Elle (Njukča)
        left front 1: vanjas
        right middle 3: ráigi
        One cut from 1 Máret (Giron)
      If "left: vanja" was another cut:
      3 Juhán (Njukča)
        left back 4: vanjas
        right front 3: biehkki
      Look again at left tip, left front, left back.

      """,
  })
}
