// `list` and `book` with `--family`.
import server/scenarios { CommandResult, read_file, run_command, write_file }
import ../main { with_tool }
import ./cuts
import ./tool { Herd, drawn_by, expect_listed, expect_run, rows_in }

const corral = Herd {
  description: """
    {cuts.usual}
    family: Giron
    cut: bihttá
      same as: biehkki
    mark: Máret
      left tip: gieška
      left back 3: bihttá
      right tip: sárggaldat
    mark: Ánte
      like: Máret
      add left back 4: bihttá
    mark: Risten
      left front 3: vanja
      right tip: hoaŋka
    family: Njukča
    mark: Elle
      left tip: hoaŋka
      right back 2: biehkki
      right middle 4: ráigi
    mark: Sárá
      like: Máret
      remove right tip: sárggaldat
      add right front 3: vanja
      add right middle 5: ráigi
    family: Čuonjá
    mark: Áslat
      left front 3: vanja
      left back 4: biehkki
      right tip: gieška

    """,
  listing: """
    1 Sárá (Njukča)
      left tip: gieška
      left back 3: bihttá
      right front 3: vanja
      right middle 5: ráigi
    2 Máret (Giron)
      left tip: gieška
      left back 3: bihttá
      right tip: sárggaldat
      One cut from 3 Ánte (Giron)
    3 Ánte (Giron)
      left tip: gieška
      left back 3: bihttá
      left back 4: bihttá
      right tip: sárggaldat
      One cut from 2 Máret (Giron)
    4 Áslat (Čuonjá)
      left front 3: vanja
      left back 4: biehkki
      right tip: gieška
    5 Risten (Giron)
      left front 3: vanja
      right tip: hoaŋka
    6 Elle (Njukča)
      left tip: hoaŋka
      right back 2: biehkki
      right middle 4: ráigi
    """,
}

test "--family lists a family's marks, with their numbers from the whole book" with scenarios {
  expect_listed(corral, "list --family Giron", [
    "2 Máret (Giron)", "3 Ánte (Giron)", "5 Risten (Giron)",
  ])
}

test "a chosen mark may come from a relative's in a family that's left out" with scenarios {
  expect_listed(corral, "list --family Njukča", ["1 Sárá (Njukča)", "6 Elle (Njukča)"])
}

test "the case, order and repeats of --family don't matter" with scenarios {
  expect_listed(corral, "list --family čuonjá --family NJUKČA --family Čuonjá", [
    "1 Sárá (Njukča)", "4 Áslat (Čuonjá)", "6 Elle (Njukča)",
  ])
}

test "a chosen family may go on in another file" with scenarios {
  biret = "mark: Biret\nleft tip: gieška\nright tip: gieška\nright back 3: vanja\n"
  with_tool(() => {
    write_file("d.txt", corral.description)
    write_file("more.txt", "family: Čuonjá\n{biret}")
    expect run_command("list d.txt more.txt --family Čuonjá") == CommandResult {
      stdout: """
        1 Biret (Čuonjá)
          left tip: gieška
          right tip: gieška
          right back 3: vanja
        5 Áslat (Čuonjá)
          left front 3: vanja
          left back 4: biehkki
          right tip: gieška

        """,
    }
  })
}

test "a family that's left out still has its overlaps and mistakes reported" with scenarios {
  mihkkal = "mark: Mihkkal\nleft tip: sárggaldat\nright back 3: vanja\nright back 4: vanja\n"
  expect_run(corral.description + mihkkal, "list --family Njukča", CommandResult {
    exit_code: 1,
    stdout: """
      1 Sárá (Njukča)
        left tip: gieška
        left back 3: bihttá
        right front 3: vanja
        right middle 5: ráigi
      7 Elle (Njukča)
        left tip: hoaŋka
        right back 2: biehkki
        right middle 4: ráigi

      """,
    stderr: "d.txt:41: Mihkkal (Čuonjá): vanja at right back 3 overlaps vanja at right back 4\n",
  })

  expect_run(corral.description + "left tip: ákšu\n", "list --family Njukča", CommandResult {
    exit_code: 2,
    stderr: "d.txt:41: there's no cut named \"ákšu\"\n",
  })
}

test "each family that's unknown or has no marks is an error" with scenarios {
  expect_run(corral.description, "list --family Giron --family Njukca", CommandResult {
    exit_code: 2,
    stderr: "earmarks: there's no family named \"Njukca\"\n",
  })

  command = "list --family sarvvis --family '' --family sarvvis"
  expect_run(corral.description + "family: Sarvvis\n", command, CommandResult {
    exit_code: 2,
    stderr: "earmarks: the family \"sarvvis\" has no marks\nearmarks: there's no family named \"\"\n",
  })
}

test "a chosen mark still points to its twin in a family that's left out" with scenarios {
  twin = "mark: Biret\nlike: Elle\nadd left back 4: biehkki\n"
  expect_run(corral.description + twin, "list --family Njukča", CommandResult {
    stdout: """
      1 Sárá (Njukča)
        left tip: gieška
        left back 3: bihttá
        right front 3: vanja
        right middle 5: ráigi
      7 Elle (Njukča)
        left tip: hoaŋka
        right back 2: biehkki
        right middle 4: ráigi
        One cut from 6 Biret (Čuonjá)

      """,
  })
}

test "choosing every family lists what choosing none does" with scenarios {
  with_tool(() => {
    expect run_command("list cuts herd crowded --family Njukča --family Giron")
      == run_command("list cuts herd crowded")
  })
}

test "check and compare don't take --family" with scenarios {
  command = each("check", "compare")
  with_tool(() => {
    result = run_command("{command} cuts herd --family Giron")
    expect (result.exit_code, result.stdout) == (2, "") and result.stderr.contains("--family")
  })
}

test "book draws only the chosen families, and names them on its cover" with scenarios {
  drawn = drawn_by(corral.description, "book --family Njukča --family Giron")
  expect drawn.contains(">5 marks<") and drawn.contains(">Giron, Njukča<")
  expect drawn.contains(">6 Elle (Njukča)<")
  expect not drawn.contains("Áslat") and not drawn.contains("Čuonjá")
}

test "no book is written for a family that has no marks" with scenarios {
  with_tool(() => {
    write_file("d.txt", corral.description + "family: Sarvvis\n")
    expect run_command("book d.txt --family Sarvvis -o short.html")
      == CommandResult { exit_code: 2, stderr: "earmarks: the family \"Sarvvis\" has no marks\n" }
    expect read_file("short.html") is none
  })
}

const strangers = """
  {cuts.gieska}
  {cuts.raigi}
  {cuts.sarggaldat}
  {cuts.biehkki}
  family: Giron
  mark: Máret
    left tip: gieška
    right tip: gieška
    right back 3: biehkki
  mark: Ánte
    left tip: gieška
    right tip: sárggaldat
    right back 3: biehkki
  mark: Risten
    left tip: sárggaldat
    right middle 4: ráigi
  family: Njukča
  mark: Elle
    left tip: gieška
    right back 3: biehkki
  mark: Juhán
    left tip: gieška
    right middle 4: ráigi
  """

test "a thin book says how many of the marks that it leaves out fit each row" with scenarios {
  (title, expected) = each(
    (
      "Only the left ear seen",
      "2 marks fit, 1 Máret (Giron), 2 more in the whole book, 2 Ánte (Giron), 1 mark fits, 5 Risten (Giron)",
    ),
    (
      "Only the right ear seen",
      "1 mark fits, 1 Máret (Giron), 1 mark fits, 2 Ánte (Giron), 1 mark fits, 5 Risten (Giron), 1 more in the whole book",
    ),
    ("Left ear torn", ""),
    ("Right ear torn", "2 marks fit, 1 Máret (Giron), 1 more in the whole book, 2 Ánte (Giron)"),
  )

  expect rows_in(strangers, title, "--family Giron") == expected
  expect not rows_in(strangers, title).contains("more")
}
