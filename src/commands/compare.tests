// `compare` with a report that's taken at its word.
import server/scenarios { CommandResult, read_file, run_command }
import ../main { with_tool }
import ./cuts
import ./tool { Herd, expect_listed, expect_run }

test "compare lists or draws the marks that fit" with scenarios {
  with_tool(() => {
    expect run_command("compare cuts herd --saw 'left: notch' --clear 'left tip'")
      == CommandResult {
        stdout: "1 mark fits.\n3 Elle (Njukča)\n  left back 2: bihttá\n  right tip: slit\n",
      }

    expect run_command("compare cuts herd --saw 'left tip: fork' -o fits.html") == CommandResult {}
    drawn = read_file("fits.html") else panic("nothing was drawn")
    expect drawn.contains(">Saw left tip: fork. 2 marks fit.<")
    expect drawn.contains(">2 Máret (Giron)<") and not drawn.contains("Elle")

    expect run_command("compare cuts herd --clear left -o fits.html") == CommandResult {}
    expect read_file("fits.html") is some(empty) and empty.contains("0 marks fit.")
    expect run_command("compare cuts herd --saw 'left: axe'")
      == CommandResult { exit_code: 2, stderr: "earmarks: there's no cut named \"axe\"\n" }
  })
}

pub const six_marks = Herd {
  description: """
    {cuts.usual}
    family: Giron
    mark: Máret
      left tip: gieška
      left back 3: biehkki
      right tip: sárggaldat
    mark: Ánte
      like: Máret
      add left back 4: biehkki
    mark: Risten
      like: Máret
      remove left back 3: biehkki
      add left back 4: vanja
    family: Njukča
    cut: bihttá
      same as: biehkki
    mark: Elle
      left tip: gieška
      left back 4: bihttá
      right middle 3: ráigi
    mark: Iŋgá
      mirror of: Elle
    mark: Juhán
      left tip: gieška
      right tip: hoaŋka
    """,
  listing: """
    1 Risten (Giron)
      left tip: gieška
      left back 4: vanja
      right tip: sárggaldat
      One cut from 3 Máret (Giron)
    2 Juhán (Njukča)
      left tip: gieška
      right tip: hoaŋka
    3 Máret (Giron)
      left tip: gieška
      left back 3: biehkki
      right tip: sárggaldat
      One cut from 1 Risten (Giron), 4 Ánte (Giron)
    4 Ánte (Giron)
      left tip: gieška
      left back 3: biehkki
      left back 4: biehkki
      right tip: sárggaldat
      One cut from 3 Máret (Giron)
    5 Elle (Njukča)
      left tip: gieška
      left back 4: bihttá
      right middle 3: ráigi
      Mirror image of 6 Iŋgá (Njukča)
    6 Iŋgá (Njukča)
      left middle 3: ráigi
      right tip: gieška
      right back 4: bihttá
      Mirror image of 5 Elle (Njukča)
    """,
}

test "a count leaves room for the cuts that another --saw names" with scenarios {
  expect_listed(six_marks, "compare --saw 'left tip: gieška' --saw '1 left: ?' --clear left", [
    "4 marks fit.",
    "1 Risten (Giron)",
    "2 Juhán (Njukča)",
    "3 Máret (Giron)",
    "5 Elle (Njukča)",
  ])
}

test "a count says nothing against cuts that weren't in clear view" with scenarios {
  expect_listed(
    six_marks,
    "compare --saw '1 left back: biehkki' --clear 'left back 4' --clear 'left back 5'",
    [
      "3 marks fit.",
      "3 Máret (Giron)",
      "4 Ánte (Giron)",
      "5 Elle (Njukča)",
    ],
  )
}

test "a count outside 1 to 9 is a mistake" with scenarios {
  options = "--saw '{each(0, 10, -1)} left back: biehkki' {each("", "--near")}"
  expect_run(six_marks.description, "compare {options}", CommandResult {
    exit_code: 2,
    stderr: "earmarks: a count is from 1 to 9\n",
  })
}
