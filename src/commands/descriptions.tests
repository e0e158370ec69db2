// What a description may say, and the mistakes in one.
import server/scenarios { CommandResult, run_command, write_file }
import ../main { with_tool }
import ./cuts
import ./tool { expect_run }

test "a stray space doesn't split a family" with scenarios {
  with_tool(() => {
    write_file(
      "a.txt",
      "{cuts.gieska}\n{cuts.raigi}\n{cuts.njuolgu}\n{cuts.biehkki}\nfamily: Stuora Giron\nmark: Máret\nleft tip: gieška",
    )
    write_file(
      "b.txt",
      "family: Stuora  Giron\nmark: Ánte\nright back 3: biehkki\nright back 4: biehkki",
    )
    write_file(
      "c.txt",
      "family: Stuora\u{a0}Giron\nmark: Elle\nleft middle 3: ráigi\nright middle 3: ráigi",
    )
    expect run_command("list a.txt b.txt c.txt --family 'Stuora Giron'") == CommandResult {
      stdout: """
        1 Máret (Stuora Giron)
          left tip: gieška
        2 Ánte (Stuora Giron)
          right back 3: biehkki
          right back 4: biehkki
        3 Elle (Stuora Giron)
          left middle 3: ráigi
          right middle 3: ráigi

        """,
    }
  })
}

test "a cut right across the ear is a mistake" with scenarios {
  description = """
    edge cut: sáhpa
      outline: -1,0 -1,70 1,70 1,0
    {cuts.gieska}
    {cuts.raigi}
    family: Giron
    mark: Máret
      left tip: gieška
      left front 3: sáhpa
      left middle 2: ráigi
    """
  expect_run(description, "list", CommandResult {
    exit_code: 2,
    stderr: "d.txt:10: \"sáhpa\" cuts across the ear at left front 3\n",
  })
}

test "a hole is only a mistake where the ear is too narrow for it" with scenarios {
  description = """
    hole: guhkes ráigi
      outline: -1,-24 -1,24 1,24 1,-24
    family: Giron
    mark: Máret
      left middle 3: guhkes ráigi
    mark: Ánte
      like: Máret
      add right middle 1: guhkes ráigi
    """
  expect_run(description, "check", CommandResult {
    exit_code: 2,
    stderr: "d.txt:8: \"guhkes ráigi\" cuts across the ear at right middle 1\n",
  })
}

test "a deep slit is fine, and so is taking the whole tip" with scenarios {
  description = """
    edge cut: čiekŋalis
      outline: -1,0 -1,50 1,50 1,0
    {cuts.njuolgu}
    family: Giron
    mark: Máret
      left front 3: čiekŋalis
      right tip: njuolgu
    """
  expect_run(description, "list", CommandResult {
    stdout: "1 Máret (Giron)\n  left front 3: čiekŋalis\n  right tip: njuolgu\n",
  })
}
