// How marks point to those that they could be taken for.
import server/scenarios { CommandResult }
import ./cuts
import ./tool { expect_run }

test "marks that read alike point to each other, however their cuts are drawn" with scenarios {
  description = """
    {cuts.gieska}
    {cuts.raigi}
    family: Giron
    {cuts.biehkki}
    mark: Máret
      left tip: gieška
      left back 3: biehkki
    family: Njukča
    edge cut: Biehkki
      outline: -5,0 0,9 5,0
    mark: Elle
      left tip: gieška
      left back 3: Biehkki
      right middle 4: ráigi
    """
  expect_run(description, "list", CommandResult {
    stdout: """
      1 Máret (Giron)
        left tip: gieška
        left back 3: biehkki
        Reads like 2 Elle (Njukča)
      2 Elle (Njukča)
        left tip: gieška
        left back 3: Biehkki
        right middle 4: ráigi
        Reads like 1 Máret (Giron)

      """,
  })
}

test "pointer lines go by their lowest number, whichever way the marks are alike" with scenarios {
  description = """
    {cuts.gieska}
    {cuts.raigi}
    family: Giron
    {cuts.biehkki}
    mark: Máret
      left tip: gieška
      left back 2: biehkki
      right back 2: biehkki
    family: Njukča
    {cuts.shallow_biehkki}
    mark: Elle
      left tip: gieška
      left back 2: biehkki
      right back 2: biehkki
    mark: Iŋgá
      like: Elle
      add right middle 4: ráigi
    mark: Juhán
      left tip: gieška
      left back 4: biehkki
      right back 4: biehkki
    """
  expect_run(description, "list", CommandResult {
    stdout: """
      1 Máret (Giron)
        left tip: gieška
        left back 2: biehkki
        right back 2: biehkki
        Reads like 2 Elle (Njukča), 3 Iŋgá (Njukča)
      2 Elle (Njukča)
        left tip: gieška
        left back 2: biehkki
        right back 2: biehkki
        Reads like 1 Máret (Giron)
        One cut from 3 Iŋgá (Njukča)
      3 Iŋgá (Njukča)
        left tip: gieška
        left back 2: biehkki
        right back 2: biehkki
        right middle 4: ráigi
        Reads like 1 Máret (Giron)
        One cut from 2 Elle (Njukča)
      4 Juhán (Njukča)
        left tip: gieška
        left back 4: biehkki
        right back 4: biehkki

      """,
  })
}

test "a pair may match one cut by its piece, and another by its term" with scenarios {
  description = """
    {cuts.gieska}
    {cuts.raigi}
    family: Giron
    {cuts.biehkki}
    mark: Máret
      left tip: gieška
      left back 3: biehkki
      right middle 3: ráigi
    family: Njukča
    cut: sárgu
      same as: gieška
    {cuts.shallow_biehkki}
    mark: Elle
      left tip: sárgu
      left back 3: biehkki
      right middle 4: ráigi
    mark: Iŋgá
      left tip: sárgu
      left back 3: biehkki
      right middle 3: ráigi
    """
  expect_run(description, "compare --saw 'right middle 3: ráigi'", CommandResult {
    stdout: """
      2 marks fit.
      1 Máret (Giron)
        left tip: gieška
        left back 3: biehkki
        right middle 3: ráigi
        One cut from 2 Iŋgá (Njukča)
        Reads like 3 Elle (Njukča)
      2 Iŋgá (Njukča)
        left tip: sárgu
        left back 3: biehkki
        right middle 3: ráigi
        One cut from 1 Máret (Giron), 3 Elle (Njukča)

      """,
  })
}
