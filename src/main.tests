// Exit codes, warnings and files. These tests run the real main on a simulated machine, as do those
// in commands/, which has a file for each other subject.
import server/scenarios {
  CommandResult, check_all_or_nothing, check_concurrent, read_file, run_command, write_file,
}
import ./commands/cuts
import ./samples

const herd = """
  family: Giron
  mark: Ánte
    like: Máret
    add left front 4: notch
  mark: Máret
    left tip: fork
    right back 3: notch
  family: Njukča
  cut: bihttá
    same as: notch
  mark: Elle
    left back 2: bihttá
    right tip: slit
    note: Since 2019
  """

const crowded = "family: Giron\nmark: Issát\nlike: Máret\nleft middle 1: hole\n"

const overlap_warning =
  "crowded:2: Issát (Giron): fork at left tip overlaps hole at left middle 1\n"

pub fn with_tool(scene: fn()) {
  scenarios.run(
    main,
    autostart: false,
    files: [("cuts", samples.shared_cuts), ("herd", herd), ("crowded", crowded)],
    scene,
  )
}

test "check is silent when all is well, and reports overlaps" with scenarios {
  with_tool(() => {
    expect run_command("check cuts herd") == CommandResult {}
    expect run_command("check cuts herd crowded")
      == CommandResult { exit_code: 1, stderr: overlap_warning }
  })
}

test "every command reports an overlap, even in a mark that it doesn't show" with scenarios {
  command = each(
    "list",
    "list --family Njukča",
    "book",
    "book --family Njukča",
    "compare",
    "compare --clear left",
    "compare --clear left -o out",
    "compare --near",
    "compare --near -o out",
  )
  with_tool(() => {
    result = run_command("{command} cuts herd crowded")
    expect (result.exit_code, result.stderr) == (1, overlap_warning)
  })
}

test "input that can't be used exits with 2" with scenarios {
  with_tool(() => {
    write_file("typo", "family: A\nmark: M\nleft tip: frok\nright tip: hole\n")
    expect run_command("check cuts typo") == CommandResult {
      exit_code: 2,
      stderr: """
        typo:3: there's no cut named "frok"
        typo:4: "hole" is a hole, so it can't go at right tip

        """,
    }

    expect run_command("check x")
      == CommandResult { exit_code: 2, stderr: "earmarks: \"x\": no such file or folder\n" }
    write_file("latin1", [0xe1])
    expect run_command("check latin1").exit_code == 2
    expect run_command("check").exit_code == 2
  })
}

test "list prints the main sequence" with scenarios {
  with_tool(() => {
    expect run_command("list cuts herd") == CommandResult {
      stdout: """
        1 Ánte (Giron)
          left tip: fork
          left front 4: notch
          right back 3: notch
          One cut from 2 Máret (Giron)
        2 Máret (Giron)
          left tip: fork
          right back 3: notch
          One cut from 1 Ánte (Giron)
        3 Elle (Njukča)
          left back 2: bihttá
          right tip: slit

        """,
    }
  })
}

test "the book is drawn in spite of an overlap, but not of a mistake" with scenarios {
  with_tool(() => {
    expect run_command("book cuts herd crowded -o book.html")
      == CommandResult { exit_code: 1, stderr: overlap_warning }
    drawn = run_command("book cuts herd crowded").stdout
    expect drawn.contains(">fork at left tip overlaps hole at left middle 1<")
    expect run_command("book herd -o book.html").exit_code == 2
    expect read_file("book.html") == drawn
  })
}

test "a description is never overwritten" with scenarios {
  with_tool(() => {
    expect run_command("book cuts herd -o ./herd")
      == CommandResult { exit_code: 2, stderr: "earmarks: --out is one of the descriptions\n" }
    expect read_file("herd") == herd
  })
}

test "a description is never overwritten when it's the only one" with scenarios {
  description = "{cuts.gieska}\nfamily: Giron\nmark: Máret\nleft tip: gieška\n"
  with_tool(() => {
    write_file("d.txt", description)
    expect run_command("book d.txt -o ./d.txt")
      == CommandResult { exit_code: 2, stderr: "earmarks: --out is one of the descriptions\n" }
    expect read_file("d.txt") == description
  })
}

test "whatever fails, the book is the old one or the new one" with scenarios {
  with_tool(() => {
    write_file("book.html", "last year's")
    check_all_or_nothing("book cuts herd -o book.html")
  })
}

test "two runs at once leave one whole book" with scenarios {
  with_tool(() => check_concurrent("book cuts herd -o book.html", "book cuts -o book.html"))
}
