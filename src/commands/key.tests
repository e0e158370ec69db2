// The key's entries, when cuts of different shapes take the same piece.
import server/scenarios { CommandResult }
import ./cuts
import ./tool { book_part, expect_run }

const slices = """
  {cuts.biehkki}
  family: Giron
  edge cut: vanja
    outline: -32,0 -32,5 32,5 32,0
  mark: Máret
    left back 3: vanja
  family: Njukča
  edge cut: vanjas
    outline: -40,0 -40,5 40,5 40,0
  mark: Elle
    left back 3: vanjas
    right back 3: biehkki
    right back 4: biehkki
  """

test "a slice has one entry in the key, however long its stroke is" with scenarios {
  expect_run(slices, "list", CommandResult {
    stdout: """
      1 Máret (Giron)
        left back 3: vanja
      2 Elle (Njukča)
        left back 3: vanjas
        right back 3: biehkki
        right back 4: biehkki

      """,
  })

  expect book_part(slices, "Find a mark")
    .ends_with("through. | vanja (Giron) / vanjas (Njukča) | No. 1–2 | biehkki | page 2")
}

// The tip cut and the edge cut take the same corner.
const corners = """
  {cuts.biehkki}
  family: Giron
  tip cut: vanja
    outline: 8,0 8,30 30,30 30,0
  mark: Máret
    left tip: vanja
  family: Njukča
  edge cut: vanjas
    outline: 0,0 4.9,11.8 33,0
  mark: Elle
    left front 1: vanjas
    right back 3: biehkki
    right back 4: biehkki

  """

test "the picture of a corner leads to every mark that takes it" with scenarios {
  expect book_part(corners, "Find a mark")
    .ends_with("through. | vanja (Giron) | No. 1–2 | vanjas (Njukča) | No. 1–2 | biehkki | page 2")
}

test "an edge cut that takes a corner in one mark keeps its picture for another" with scenarios {
  description = corners + "mark: Juhán\nleft back 4: vanjas\nright front 3: biehkki"
  expect book_part(description, "Find a mark")
    .ends_with("through. | vanja (Giron) | No. 1–3 | vanjas (Njukča) | No. 1–3 | biehkki | page 2")
  expect_run(description, "compare --saw 'left back: vanja'", CommandResult {
    stdout: "0 marks fit.\n",
  })
}

test "an edge cut keeps its own entry and rank if no mark takes the corner with it" with scenarios {
  expect book_part(corners.replace("left front 1", "left front 3"), "Find a mark")
    .ends_with("through. | vanjas (Njukča) | No. 1 | vanja (Giron) | No. 2 | biehkki | page 2")
}
