// What a description may say, and the mistakes in one.
import server/scenarios { CommandResult, run_command, write_file }
import ../main { with_tool }
import ./cuts
import ./tool { expect_run }

test "a stray space doesn't split a family" with scenarios {
  with_tool(() => {
    write_file(
      "a.txt",
      "{cuts.gieska}\n{cuts.raigi}\n{cuts.njuolgu}\n{cuts.biehkki}\nfamily: Stuora Giron\nmark: Máret\nleft tip: gieška",
    )
    write_file(
      "b.txt",
      "family: Stuora  Giron\nmark: Ánte\nright back 3: biehkki\nright back 4: biehkki",
    )
    write_file(
      "c.txt",
      "family: Stuora\u{a0}Giron\nmark: Elle\nleft middle 3: ráigi\nright middle 3: ráigi",
    )
    expect run_command("list a.txt b.txt c.txt --family 'Stuora Giron'") == CommandResult {
      stdout: """
        1 Máret (Stuora Giron)
          left tip: gieška
        2 Ánte (Stuora Giron)
          right back 3: biehkki
          right back 4: biehkki
        3 Elle (Stuora Giron)
          left middle 3: ráigi
          right middle 3: ráigi

        """,
    }
  })
}

test "a cut right across the ear is a mistake" with scenarios {
  description = """
    edge cut: sáhpa
      outline: -1,0 -1,70 1,70 1,0
    {cuts.gieska}
    {cuts.raigi}
    family: Giron
    mark: Máret
      left tip: gieška
      left front 3: sáhpa
      left middle 2: ráigi
    """
  expect_run(description, "list", CommandResult {
    exit_code: 2,
    stderr: "d.txt:10: \"sáhpa\" cuts across the ear at left front 3\n",
  })
}

test "a hole is only a mistake where the ear is too narrow for it" with scenarios {
  description = """
    hole: guhkes ráigi
      outline: -1,-24 -1,24 1,24 1,-24
    family: Giron
    mark: Máret
      left middle 3: guhkes ráigi
    mark: Ánte
      like: Máret
      add right middle 1: guhkes ráigi
    """
  expect_run(description, "check", CommandResult {
    exit_code: 2,
    stderr: "d.txt:8: \"guhkes ráigi\" cuts across the ear at right middle 1\n",
  })
}

test "a deep slit is fine, and so is taking the whole tip" with scenarios {
  description = """
    edge cut: čiekŋalis
      outline: -1,0 -1,50 1,50 1,0
    {cuts.njuolgu}
    family: Giron
    mark: Máret
      left front 3: čiekŋalis
      right tip: njuolgu
    """
  expect_run(description, "list", CommandResult {
    stdout: "1 Máret (Giron)\n  left front 3: čiekŋalis\n  right tip: njuolgu\n",
  })
}

test "a file may have a byte-order mark and CR LF, and define things late" with scenarios {
  description = """
    \u{feff}# Summer marking
    title: Gironvárri
    family: Njukča
    mark: Elle
      like: Máret
      note: Her goddaughter.
    family: Giron
    mark: Máret
      left tip: gieška
      right back 3: biehkki
    {cuts.gieska}
    {cuts.biehkki}

    """
  expect_run(description.replace("\n", "\r\n"), "list", CommandResult {
    exit_code: 1,
    stdout: """
      1 Elle (Njukča)
        left tip: gieška
        right back 3: biehkki
        Looks the same as 2 Máret (Giron)
      2 Máret (Giron)
        left tip: gieška
        right back 3: biehkki
        Looks the same as 1 Elle (Njukča)

      """,
    stderr: "d.txt:8: Máret (Giron): this mark looks the same as Elle (Njukča)\n",
  })
}

test "a relative is the family's own, unless another family is named" with scenarios {
  description = """
    {cuts.gieska}
    {cuts.sarggaldat}
    {cuts.biehkki}
    {cuts.raigi}
    family: Giron
    mark: Máret
      left tip: gieška
      right back 3: biehkki
    family: Njukča
    cut: bihttá
      same as: biehkki
    mark: Máret
      left tip: sárggaldat
      left middle 4: ráigi
      right middle 4: ráigi
    mark: Elle
      mirror of: Máret (Giron)
      change right tip: sárggaldat
      add left back 4: bihttá
    mark: Iŋgá
      like: Máret
      remove right middle 4: ráigi
    """
  expect_run(description, "list", CommandResult {
    stdout: """
      1 Máret (Giron)
        left tip: gieška
        right back 3: biehkki
      2 Iŋgá (Njukča)
        left tip: sárggaldat
        left middle 4: ráigi
        One cut from 3 Máret (Njukča)
      3 Máret (Njukča)
        left tip: sárggaldat
        left middle 4: ráigi
        right middle 4: ráigi
        One cut from 2 Iŋgá (Njukča)
      4 Elle (Njukča)
        left back 3: biehkki
        left back 4: bihttá
        right tip: sárggaldat

      """,
  })
}

test "a term that only two other families have needs the family named" with scenarios {
  description = """
    family: Giron
    {cuts.biehkki}
    family: Njukča
    {cuts.shallow_biehkki}
    family: Čuonjá
    mark: Áslat
      left back 3: biehkki
    """
  expect_run(description, "check", CommandResult {
    exit_code: 2,
    stderr: "d.txt:9: say which cut you mean: \"biehkki (Giron)\" or \"biehkki (Njukča)\"\n",
  })
}

// Elle inherits two of Giron's biehkki, which her own family draws differently.
const borrowed_notches = """
  {cuts.gieska}
  family: Giron
  {cuts.biehkki}
  mark: Máret
    left tip: gieška
    left back 3: biehkki
    left back 4: biehkki
  family: Njukča
  {cuts.shallow_biehkki}
  mark: Elle
    like: Máret
  """

test "`remove` means the family's own drawing of a term" with scenarios {
  expect_run("{borrowed_notches}\nremove left back 3: biehkki", "list", CommandResult {
    exit_code: 2,
    stderr: "d.txt:15: there's no \"biehkki\" at left back 3 to remove\n",
  })
}

test "`remove` takes another family's cut if that family is named" with scenarios {
  description = """
    {borrowed_notches}
      remove left back 3: biehkki (Giron)
      change left back 4: biehkki
    mark: Juhán
      mirror of: Elle
    """
  expect_run(description, "compare --saw 'left back 4: biehkki'", CommandResult {
    stdout: """
      2 marks fit.
      1 Máret (Giron)
        left tip: gieška
        left back 3: biehkki
        left back 4: biehkki
        Reads like 2 Elle (Njukča)
      2 Elle (Njukča)
        left tip: gieška
        left back 4: biehkki
        Reads like 1 Máret (Giron)
        Mirror image of 3 Juhán (Njukča)

      """,
  })
}
