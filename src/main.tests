// Exit codes, warnings and files. These tests run the real main on a simulated machine, as do those
// in commands/, which has a file for each other subject.
import server/scenarios {
  CommandResult, check_all_or_nothing, check_concurrent, read_file, run_command, write_file,
}
import ./commands/cuts
import ./commands/tool { Herd, book_part, drawn_by, expect_listed, expect_run, rows_in }
import ./samples

const herd = """
  family: Giron
  mark: Ánte
    like: Máret
    add left front 4: notch
  mark: Máret
    left tip: fork
    right back 3: notch
  family: Njukča
  cut: bihttá
    same as: notch
  mark: Elle
    left back 2: bihttá
    right tip: slit
    note: Since 2019
  """

const crowded = "family: Giron\nmark: Issát\nlike: Máret\nleft middle 1: hole\n"

const overlap_warning =
  "crowded:2: Issát (Giron): fork at left tip overlaps hole at left middle 1\n"

pub fn with_tool(scene: fn()) {
  scenarios.run(
    main,
    autostart: false,
    files: [("cuts", samples.shared_cuts), ("herd", herd), ("crowded", crowded)],
    scene,
  )
}

test "check is silent when all is well, and reports overlaps" with scenarios {
  with_tool(() => {
    expect run_command("check cuts herd") == CommandResult {}
    expect run_command("check cuts herd crowded")
      == CommandResult { exit_code: 1, stderr: overlap_warning }
  })
}

test "every command reports an overlap, even in a mark that it doesn't show" with scenarios {
  command = each(
    "list",
    "list --family Njukča",
    "book",
    "book --family Njukča",
    "compare",
    "compare --clear left",
    "compare --clear left -o out",
    "compare --near",
    "compare --near -o out",
  )
  with_tool(() => {
    result = run_command("{command} cuts herd crowded")
    expect (result.exit_code, result.stderr) == (1, overlap_warning)
  })
}

test "input that can't be used exits with 2" with scenarios {
  with_tool(() => {
    write_file("typo", "family: A\nmark: M\nleft tip: frok\nright tip: hole\n")
    expect run_command("check cuts typo") == CommandResult {
      exit_code: 2,
      stderr: """
        typo:3: there's no cut named "frok"
        typo:4: "hole" is a hole, so it can't go at right tip

        """,
    }

    expect run_command("check x")
      == CommandResult { exit_code: 2, stderr: "earmarks: \"x\": no such file or folder\n" }
    write_file("latin1", [0xe1])
    expect run_command("check latin1").exit_code == 2
    expect run_command("check").exit_code == 2
  })
}

test "list prints the main sequence" with scenarios {
  with_tool(() => {
    expect run_command("list cuts herd") == CommandResult {
      stdout: """
        1 Ánte (Giron)
          left tip: fork
          left front 4: notch
          right back 3: notch
          One cut from 2 Máret (Giron)
        2 Máret (Giron)
          left tip: fork
          right back 3: notch
          One cut from 1 Ánte (Giron)
        3 Elle (Njukča)
          left back 2: bihttá
          right tip: slit

        """,
    }
  })
}

test "the book is drawn in spite of an overlap, but not of a mistake" with scenarios {
  with_tool(() => {
    expect run_command("book cuts herd crowded -o book.html")
      == CommandResult { exit_code: 1, stderr: overlap_warning }
    drawn = run_command("book cuts herd crowded").stdout
    expect drawn.contains(">fork at left tip overlaps hole at left middle 1<")
    expect run_command("book herd -o book.html").exit_code == 2
    expect read_file("book.html") == drawn
  })
}

test "a description is never overwritten" with scenarios {
  with_tool(() => {
    expect run_command("book cuts herd -o ./herd")
      == CommandResult { exit_code: 2, stderr: "earmarks: --out is one of the descriptions\n" }
    expect read_file("herd") == herd
  })
}

test "whatever fails, the book is the old one or the new one" with scenarios {
  with_tool(() => {
    write_file("book.html", "last year's")
    check_all_or_nothing("book cuts herd -o book.html")
  })
}

test "two runs at once leave one whole book" with scenarios {
  with_tool(() => check_concurrent("book cuts herd -o book.html", "book cuts -o book.html"))
}

const corral = Herd {
  description: """
    {cuts.usual}
    family: Giron
    cut: bihttá
      same as: biehkki
    mark: Máret
      left tip: gieška
      left back 3: bihttá
      right tip: sárggaldat
    mark: Ánte
      like: Máret
      add left back 4: bihttá
    mark: Risten
      left front 3: vanja
      right tip: hoaŋka
    family: Njukča
    mark: Elle
      left tip: hoaŋka
      right back 2: biehkki
      right middle 4: ráigi
    mark: Sárá
      like: Máret
      remove right tip: sárggaldat
      add right front 3: vanja
      add right middle 5: ráigi
    family: Čuonjá
    mark: Áslat
      left front 3: vanja
      left back 4: biehkki
      right tip: gieška

    """,
  listing: """
    1 Sárá (Njukča)
      left tip: gieška
      left back 3: bihttá
      right front 3: vanja
      right middle 5: ráigi
    2 Máret (Giron)
      left tip: gieška
      left back 3: bihttá
      right tip: sárggaldat
      One cut from 3 Ánte (Giron)
    3 Ánte (Giron)
      left tip: gieška
      left back 3: bihttá
      left back 4: bihttá
      right tip: sárggaldat
      One cut from 2 Máret (Giron)
    4 Áslat (Čuonjá)
      left front 3: vanja
      left back 4: biehkki
      right tip: gieška
    5 Risten (Giron)
      left front 3: vanja
      right tip: hoaŋka
    6 Elle (Njukča)
      left tip: hoaŋka
      right back 2: biehkki
      right middle 4: ráigi
    """,
}

test "--family lists a family's marks, with their numbers from the whole book" with scenarios {
  expect_listed(corral, "list --family Giron", [
    "2 Máret (Giron)", "3 Ánte (Giron)", "5 Risten (Giron)",
  ])
}

test "a chosen mark may come from a relative's in a family that's left out" with scenarios {
  expect_listed(corral, "list --family Njukča", ["1 Sárá (Njukča)", "6 Elle (Njukča)"])
}

test "the case, order and repeats of --family don't matter" with scenarios {
  expect_listed(corral, "list --family čuonjá --family NJUKČA --family Čuonjá", [
    "1 Sárá (Njukča)", "4 Áslat (Čuonjá)", "6 Elle (Njukča)",
  ])
}

test "a chosen family may go on in another file" with scenarios {
  biret = "mark: Biret\nleft tip: gieška\nright tip: gieška\nright back 3: vanja\n"
  with_tool(() => {
    write_file("d.txt", corral.description)
    write_file("more.txt", "family: Čuonjá\n{biret}")
    expect run_command("list d.txt more.txt --family Čuonjá") == CommandResult {
      stdout: """
        1 Biret (Čuonjá)
          left tip: gieška
          right tip: gieška
          right back 3: vanja
        5 Áslat (Čuonjá)
          left front 3: vanja
          left back 4: biehkki
          right tip: gieška

        """,
    }
  })
}

test "a family that's left out still has its overlaps and mistakes reported" with scenarios {
  mihkkal = "mark: Mihkkal\nleft tip: sárggaldat\nright back 3: vanja\nright back 4: vanja\n"
  expect_run(corral.description + mihkkal, "list --family Njukča", CommandResult {
    exit_code: 1,
    stdout: """
      1 Sárá (Njukča)
        left tip: gieška
        left back 3: bihttá
        right front 3: vanja
        right middle 5: ráigi
      7 Elle (Njukča)
        left tip: hoaŋka
        right back 2: biehkki
        right middle 4: ráigi

      """,
    stderr: "d.txt:41: Mihkkal (Čuonjá): vanja at right back 3 overlaps vanja at right back 4\n",
  })

  expect_run(corral.description + "left tip: ákšu\n", "list --family Njukča", CommandResult {
    exit_code: 2,
    stderr: "d.txt:41: there's no cut named \"ákšu\"\n",
  })
}

test "each family that's unknown or has no marks is an error" with scenarios {
  expect_run(corral.description, "list --family Giron --family Njukca", CommandResult {
    exit_code: 2,
    stderr: "earmarks: there's no family named \"Njukca\"\n",
  })

  command = "list --family sarvvis --family '' --family sarvvis"
  expect_run(corral.description + "family: Sarvvis\n", command, CommandResult {
    exit_code: 2,
    stderr: "earmarks: the family \"sarvvis\" has no marks\nearmarks: there's no family named \"\"\n",
  })
}

test "a chosen mark still points to its twin in a family that's left out" with scenarios {
  twin = "mark: Biret\nlike: Elle\nadd left back 4: biehkki\n"
  expect_run(corral.description + twin, "list --family Njukča", CommandResult {
    stdout: """
      1 Sárá (Njukča)
        left tip: gieška
        left back 3: bihttá
        right front 3: vanja
        right middle 5: ráigi
      7 Elle (Njukča)
        left tip: hoaŋka
        right back 2: biehkki
        right middle 4: ráigi
        One cut from 6 Biret (Čuonjá)

      """,
  })
}

test "choosing every family lists what choosing none does" with scenarios {
  with_tool(() => {
    expect run_command("list cuts herd crowded --family Njukča --family Giron")
      == run_command("list cuts herd crowded")
  })
}

test "check and compare don't take --family" with scenarios {
  command = each("check", "compare")
  with_tool(() => {
    result = run_command("{command} cuts herd --family Giron")
    expect (result.exit_code, result.stdout) == (2, "") and result.stderr.contains("--family")
  })
}

test "book draws only the chosen families, and names them on its cover" with scenarios {
  drawn = drawn_by(corral.description, "book --family Njukča --family Giron")
  expect drawn.contains(">5 marks<") and drawn.contains(">Giron, Njukča<")
  expect drawn.contains(">6 Elle (Njukča)<")
  expect not drawn.contains("Áslat") and not drawn.contains("Čuonjá")
}

test "no book is written for a family that has no marks" with scenarios {
  with_tool(() => {
    write_file("d.txt", corral.description + "family: Sarvvis\n")
    expect run_command("book d.txt --family Sarvvis -o short.html")
      == CommandResult { exit_code: 2, stderr: "earmarks: the family \"Sarvvis\" has no marks\n" }
    expect read_file("short.html") is none
  })
}

// Both families round off the tip along one curve, but Njukča draws it further into the air.
const rounded_tips = """
  {cuts.biehkki}
  {cuts.raigi}
  family: Giron
  tip cut: jorba
    outline: -16,0 -16,16 -10,9 0,6 10,9 16,16 16,0
  mark: Máret
    left tip: jorba
    right back 3: biehkki
  family: Njukča
  tip cut: jorbbas
    outline: -22,0 -22,28 -16,16 -10,9 0,6 10,9 16,16 22,28 22,0
  mark: Elle
    left tip: jorbbas
    right back 3: biehkki

  """

test "the knife's path outside the ear doesn't hide a twin" with scenarios {
  description = rounded_tips + "right middle 4: ráigi"
  both = """
    1 Máret (Giron)
      left tip: jorba
      right back 3: biehkki
      One cut from 2 Elle (Njukča)
    2 Elle (Njukča)
      left tip: jorbbas
      right back 3: biehkki
      right middle 4: ráigi
      One cut from 1 Máret (Giron)

    """
  expect_run(description, "list", CommandResult { stdout: both })
  expect_run(description, "compare --saw 'left tip: jorba' --clear left", CommandResult {
    stdout: "2 marks fit.\n{both}",
  })

  expect book_part(description, "Find a mark")
    .contains("biehkki | No. 1–2 | jorba (Giron) / jorbbas (Njukča) | ráigi")
}

test "marks that differ only outside the ear are reported as looking the same" with scenarios {
  expect_run(rounded_tips, "check", CommandResult {
    exit_code: 1,
    stderr: "d.txt:14: Elle (Njukča): this mark looks the same as Máret (Giron)\n",
  })
}

const slices = """
  {cuts.biehkki}
  family: Giron
  edge cut: vanja
    outline: -32,0 -32,5 32,5 32,0
  mark: Máret
    left back 3: vanja
  family: Njukča
  edge cut: vanjas
    outline: -40,0 -40,5 40,5 40,0
  mark: Elle
    left back 3: vanjas
    right back 3: biehkki
    right back 4: biehkki
  """

test "a slice has one entry in the key, however long its stroke is" with scenarios {
  expect_run(slices, "list", CommandResult {
    stdout: """
      1 Máret (Giron)
        left back 3: vanja
      2 Elle (Njukča)
        left back 3: vanjas
        right back 3: biehkki
        right back 4: biehkki

      """,
  })

  expect book_part(slices, "Find a mark")
    .ends_with("through. | vanja (Giron) / vanjas (Njukča) | No. 1–2 | biehkki | page 2")
}

// The tip cut and the edge cut take the same corner.
const corners = """
  {cuts.biehkki}
  family: Giron
  tip cut: vanja
    outline: 8,0 8,30 30,30 30,0
  mark: Máret
    left tip: vanja
  family: Njukča
  edge cut: vanjas
    outline: 0,0 4.9,11.8 33,0
  mark: Elle
    left front 1: vanjas
    right back 3: biehkki
    right back 4: biehkki

  """

test "the picture of a corner leads to every mark that takes it" with scenarios {
  expect book_part(corners, "Find a mark")
    .ends_with("through. | vanja (Giron) | No. 1–2 | vanjas (Njukča) | No. 1–2 | biehkki | page 2")
}

test "an edge cut that takes a corner in one mark keeps its picture for another" with scenarios {
  description = corners + "mark: Juhán\nleft back 4: vanjas\nright front 3: biehkki"
  expect book_part(description, "Find a mark")
    .ends_with("through. | vanja (Giron) | No. 1–3 | vanjas (Njukča) | No. 1–3 | biehkki | page 2")
  expect_run(description, "compare --saw 'left back: vanja'", CommandResult {
    stdout: "0 marks fit.\n",
  })
}

test "an edge cut keeps its own entry and rank if no mark takes the corner with it" with scenarios {
  expect book_part(corners.replace("left front 1", "left front 3"), "Find a mark")
    .ends_with("through. | vanjas (Njukča) | No. 1 | vanja (Giron) | No. 2 | biehkki | page 2")
}

const strangers = """
  {cuts.gieska}
  {cuts.raigi}
  {cuts.sarggaldat}
  {cuts.biehkki}
  family: Giron
  mark: Máret
    left tip: gieška
    right tip: gieška
    right back 3: biehkki
  mark: Ánte
    left tip: gieška
    right tip: sárggaldat
    right back 3: biehkki
  mark: Risten
    left tip: sárggaldat
    right middle 4: ráigi
  family: Njukča
  mark: Elle
    left tip: gieška
    right back 3: biehkki
  mark: Juhán
    left tip: gieška
    right middle 4: ráigi
  """

test "a thin book says how many of the marks that it leaves out fit each row" with scenarios {
  (title, expected) = each(
    (
      "Only the left ear seen",
      "2 marks fit, 1 Máret (Giron), 2 more in the whole book, 2 Ánte (Giron), 1 mark fits, 5 Risten (Giron)",
    ),
    (
      "Only the right ear seen",
      "1 mark fits, 1 Máret (Giron), 1 mark fits, 2 Ánte (Giron), 1 mark fits, 5 Risten (Giron), 1 more in the whole book",
    ),
    ("Left ear torn", ""),
    ("Right ear torn", "2 marks fit, 1 Máret (Giron), 1 more in the whole book, 2 Ánte (Giron)"),
  )

  expect rows_in(strangers, title, "--family Giron") == expected
  expect not rows_in(strangers, title).contains("more")
}

// Two families draw one notch 1 mm apart, about halfway between places 2 and 3.
const halfway = """
  {cuts.gieska}
  {cuts.raigi}
  {cuts.sarggaldat}
  family: Giron
  edge cut: biehkki
    outline: 0,0 7.5,11 15,0
  mark: Máret
    left tip: gieška
    left back 3: biehkki
    right tip: gieška
  mark: Ánte
    like: Máret
    change left tip: sárggaldat
  family: Njukča
  edge cut: bihttá
    outline: 1,0 8.5,11 16,0
  mark: Elle
    left back 3: bihttá
    right tip: gieška
  """

test "a torn ear's page has every owner of a notch that lies at the tear" with scenarios {
  expect rows_in(halfway, "Left ear torn")
    == "3 marks fit, 1 Máret (Giron), 2 Ánte (Giron), 3 Elle (Njukča)"
}

test "a notch may be seen where another family's drawing of it lies" with scenarios {
  expect_run(halfway, "compare --saw 'left back 2: biehkki'", CommandResult {
    stdout: """
      3 marks fit.
      1 Máret (Giron)
        left tip: gieška
        left back 3: biehkki
        right tip: gieška
        One cut from 2 Ánte (Giron), 3 Elle (Njukča)
      2 Ánte (Giron)
        left tip: sárggaldat
        left back 3: biehkki
        right tip: gieška
        One cut from 1 Máret (Giron), 3 Elle (Njukča)
      3 Elle (Njukča)
        left back 3: bihttá
        right tip: gieška
        One cut from 1 Máret (Giron), 2 Ánte (Giron)

      """,
  })
}
