// Exit codes, warnings and files. These tests run the real main on a simulated machine, as do those
// in commands/, which has a file for each other subject.
import server/scenarios {
  CommandResult, check_all_or_nothing, check_concurrent, read_file, run_command, write_file,
}
import ./commands/cuts
import ./commands/tool { book_part, expect_run, rows_in }
import ./samples

const herd = """
  family: Giron
  mark: Ánte
    like: Máret
    add left front 4: notch
  mark: Máret
    left tip: fork
    right back 3: notch
  family: Njukča
  cut: bihttá
    same as: notch
  mark: Elle
    left back 2: bihttá
    right tip: slit
    note: Since 2019
  """

const crowded = "family: Giron\nmark: Issát\nlike: Máret\nleft middle 1: hole\n"

const overlap_warning =
  "crowded:2: Issát (Giron): fork at left tip overlaps hole at left middle 1\n"

pub fn with_tool(scene: fn()) {
  scenarios.run(
    main,
    autostart: false,
    files: [("cuts", samples.shared_cuts), ("herd", herd), ("crowded", crowded)],
    scene,
  )
}

test "check is silent when all is well, and reports overlaps" with scenarios {
  with_tool(() => {
    expect run_command("check cuts herd") == CommandResult {}
    expect run_command("check cuts herd crowded")
      == CommandResult { exit_code: 1, stderr: overlap_warning }
  })
}

test "every command reports an overlap, even in a mark that it doesn't show" with scenarios {
  command = each(
    "list",
    "list --family Njukča",
    "book",
    "book --family Njukča",
    "compare",
    "compare --clear left",
    "compare --clear left -o out",
    "compare --near",
    "compare --near -o out",
  )
  with_tool(() => {
    result = run_command("{command} cuts herd crowded")
    expect (result.exit_code, result.stderr) == (1, overlap_warning)
  })
}

test "input that can't be used exits with 2" with scenarios {
  with_tool(() => {
    write_file("typo", "family: A\nmark: M\nleft tip: frok\nright tip: hole\n")
    expect run_command("check cuts typo") == CommandResult {
      exit_code: 2,
      stderr: """
        typo:3: there's no cut named "frok"
        typo:4: "hole" is a hole, so it can't go at right tip

        """,
    }

    expect run_command("check x")
      == CommandResult { exit_code: 2, stderr: "earmarks: \"x\": no such file or folder\n" }
    write_file("latin1", [0xe1])
    expect run_command("check latin1").exit_code == 2
    expect run_command("check").exit_code == 2
  })
}

test "list prints the main sequence" with scenarios {
  with_tool(() => {
    expect run_command("list cuts herd") == CommandResult {
      stdout: """
        1 Ánte (Giron)
          left tip: fork
          left front 4: notch
          right back 3: notch
          One cut from 2 Máret (Giron)
        2 Máret (Giron)
          left tip: fork
          right back 3: notch
          One cut from 1 Ánte (Giron)
        3 Elle (Njukča)
          left back 2: bihttá
          right tip: slit

        """,
    }
  })
}

test "the book is drawn in spite of an overlap, but not of a mistake" with scenarios {
  with_tool(() => {
    expect run_command("book cuts herd crowded -o book.html")
      == CommandResult { exit_code: 1, stderr: overlap_warning }
    drawn = run_command("book cuts herd crowded").stdout
    expect drawn.contains(">fork at left tip overlaps hole at left middle 1<")
    expect run_command("book herd -o book.html").exit_code == 2
    expect read_file("book.html") == drawn
  })
}

test "a description is never overwritten" with scenarios {
  with_tool(() => {
    expect run_command("book cuts herd -o ./herd")
      == CommandResult { exit_code: 2, stderr: "earmarks: --out is one of the descriptions\n" }
    expect read_file("herd") == herd
  })
}

test "whatever fails, the book is the old one or the new one" with scenarios {
  with_tool(() => {
    write_file("book.html", "last year's")
    check_all_or_nothing("book cuts herd -o book.html")
  })
}

test "two runs at once leave one whole book" with scenarios {
  with_tool(() => check_concurrent("book cuts herd -o book.html", "book cuts -o book.html"))
}

// Both families round off the tip along one curve, but Njukča draws it further into the air.
const rounded_tips = """
  {cuts.biehkki}
  {cuts.raigi}
  family: Giron
  tip cut: jorba
    outline: -16,0 -16,16 -10,9 0,6 10,9 16,16 16,0
  mark: Máret
    left tip: jorba
    right back 3: biehkki
  family: Njukča
  tip cut: jorbbas
    outline: -22,0 -22,28 -16,16 -10,9 0,6 10,9 16,16 22,28 22,0
  mark: Elle
    left tip: jorbbas
    right back 3: biehkki

  """

test "the knife's path outside the ear doesn't hide a twin" with scenarios {
  description = rounded_tips + "right middle 4: ráigi"
  both = """
    1 Máret (Giron)
      left tip: jorba
      right back 3: biehkki
      One cut from 2 Elle (Njukča)
    2 Elle (Njukča)
      left tip: jorbbas
      right back 3: biehkki
      right middle 4: ráigi
      One cut from 1 Máret (Giron)

    """
  expect_run(description, "list", CommandResult { stdout: both })
  expect_run(description, "compare --saw 'left tip: jorba' --clear left", CommandResult {
    stdout: "2 marks fit.\n{both}",
  })

  expect book_part(description, "Find a mark")
    .contains("biehkki | No. 1–2 | jorba (Giron) / jorbbas (Njukča) | ráigi")
}

test "marks that differ only outside the ear are reported as looking the same" with scenarios {
  expect_run(rounded_tips, "check", CommandResult {
    exit_code: 1,
    stderr: "d.txt:14: Elle (Njukča): this mark looks the same as Máret (Giron)\n",
  })
}

const slices = """
  {cuts.biehkki}
  family: Giron
  edge cut: vanja
    outline: -32,0 -32,5 32,5 32,0
  mark: Máret
    left back 3: vanja
  family: Njukča
  edge cut: vanjas
    outline: -40,0 -40,5 40,5 40,0
  mark: Elle
    left back 3: vanjas
    right back 3: biehkki
    right back 4: biehkki
  """

test "a slice has one entry in the key, however long its stroke is" with scenarios {
  expect_run(slices, "list", CommandResult {
    stdout: """
      1 Máret (Giron)
        left back 3: vanja
      2 Elle (Njukča)
        left back 3: vanjas
        right back 3: biehkki
        right back 4: biehkki

      """,
  })

  expect book_part(slices, "Find a mark")
    .ends_with("through. | vanja (Giron) / vanjas (Njukča) | No. 1–2 | biehkki | page 2")
}

// The tip cut and the edge cut take the same corner.
const corners = """
  {cuts.biehkki}
  family: Giron
  tip cut: vanja
    outline: 8,0 8,30 30,30 30,0
  mark: Máret
    left tip: vanja
  family: Njukča
  edge cut: vanjas
    outline: 0,0 4.9,11.8 33,0
  mark: Elle
    left front 1: vanjas
    right back 3: biehkki
    right back 4: biehkki

  """

test "the picture of a corner leads to every mark that takes it" with scenarios {
  expect book_part(corners, "Find a mark")
    .ends_with("through. | vanja (Giron) | No. 1–2 | vanjas (Njukča) | No. 1–2 | biehkki | page 2")
}

test "an edge cut that takes a corner in one mark keeps its picture for another" with scenarios {
  description = corners + "mark: Juhán\nleft back 4: vanjas\nright front 3: biehkki"
  expect book_part(description, "Find a mark")
    .ends_with("through. | vanja (Giron) | No. 1–3 | vanjas (Njukča) | No. 1–3 | biehkki | page 2")
  expect_run(description, "compare --saw 'left back: vanja'", CommandResult {
    stdout: "0 marks fit.\n",
  })
}

test "an edge cut keeps its own entry and rank if no mark takes the corner with it" with scenarios {
  expect book_part(corners.replace("left front 1", "left front 3"), "Find a mark")
    .ends_with("through. | vanjas (Njukča) | No. 1 | vanja (Giron) | No. 2 | biehkki | page 2")
}

// Two families draw one notch 1 mm apart, about halfway between places 2 and 3.
const halfway = """
  {cuts.gieska}
  {cuts.raigi}
  {cuts.sarggaldat}
  family: Giron
  edge cut: biehkki
    outline: 0,0 7.5,11 15,0
  mark: Máret
    left tip: gieška
    left back 3: biehkki
    right tip: gieška
  mark: Ánte
    like: Máret
    change left tip: sárggaldat
  family: Njukča
  edge cut: bihttá
    outline: 1,0 8.5,11 16,0
  mark: Elle
    left back 3: bihttá
    right tip: gieška
  """

test "a torn ear's page has every owner of a notch that lies at the tear" with scenarios {
  expect rows_in(halfway, "Left ear torn")
    == "3 marks fit, 1 Máret (Giron), 2 Ánte (Giron), 3 Elle (Njukča)"
}

test "a notch may be seen where another family's drawing of it lies" with scenarios {
  expect_run(halfway, "compare --saw 'left back 2: biehkki'", CommandResult {
    stdout: """
      3 marks fit.
      1 Máret (Giron)
        left tip: gieška
        left back 3: biehkki
        right tip: gieška
        One cut from 2 Ánte (Giron), 3 Elle (Njukča)
      2 Ánte (Giron)
        left tip: sárggaldat
        left back 3: biehkki
        right tip: gieška
        One cut from 1 Máret (Giron), 3 Elle (Njukča)
      3 Elle (Njukča)
        left back 3: bihttá
        right tip: gieška
        One cut from 1 Máret (Giron), 2 Ánte (Giron)

      """,
  })
}
