fn read_text(text: Str) -> Description { read([Source { file: "f", text }]) }

fn mistakes_in(text: Str) -> List<Text> {
  _ = read_text(text) catch mistakes { return mistakes.problems.map(problem => "{problem}") }
  []
}

fn written(text: Str, line: Int) -> Written { Written { text, at: Location { file: "f", line } } }

test "reads every kind of line" {
  description = read_text("""
    # A comment
    Title: Summer: 2027
    edge cut: biehkki
      outline: -4,0 0,8 4,0

    family: Čuoika
    cut: unna  Bihttá #2
      same as: biehkki
    mark: Ánte
      mirror of: Máret
      left front 2: biehkki
      Remove right tip: gieška
      note: Born 2019
    """)

  expect description.title == "Summer: 2027"
  expect description.families == ["Čuoika"]
  expect description.cuts == [
    CutEntry {
      term: written("biehkki", 3),
      family: none,
      definition: :drawn(:edge, written("-4,0 0,8 4,0", 4)),
    },
    CutEntry {
      term: written("unna  Bihttá #2", 7),
      family: 0,
      definition: :same_as(written("biehkki", 8)),
    },
  ]
  expect description.marks == [
    MarkEntry {
      owner: written("Ánte", 9),
      family: 0,
      basis: Basis { owner: written("Máret", 10), is_mirrored: true },
      steps: [
        Step {
          verb: :add,
          spot: Spot { side: :left, place: :front(2) },
          term: written("biehkki", 11),
        },
        Step {
          verb: :remove,
          spot: Spot { side: :right, place: :tip },
          term: written("gieška", 12),
        },
      ],
      notes: ["Born 2019"],
    },
  ]
}

test "a file from Windows reads the same" {
  expect read_text("\u{feff}family: A\r\nmark:\tB\r\n") == read_text("family: A\nmark: B")
}

test "a file starts outside any family, and may go on with an earlier one" {
  description = read([
    Source { file: "a", text: "family: Ája\nfamily: B" },
    Source { file: "b", text: "hole: h\nfamily: ája\nmark: M" },
  ])
  expect description.families == ["Ája", "B"]
  expect description.cuts[0].family is none
  expect description.marks[0].family == 0
}

test mistakes_in {
  "hello\nmark:"                               => ["f:1: expected a line such as `mark: NAME`", "f:2: there's nothing after the colon"]
  "family: a\u{1b}b"                           => ["f:1: a tab or another control character can't be printed"]
  "title: a\ntitle: b"                         => ["f:2: the book already has a title"]
  "mark: M"                                    => ["f:1: a mark needs a `family:` line above it"]
  "family: A\nmark: M\nfamily: B\nleft tip: x" => ["f:4: this line belongs under a `mark:` line"]
  "hole: h\nsame as: x"                        => ["f:2: `same as:` goes once after `cut:`"]
}

test "a line in the wrong place is a mistake" {
  expect mistakes_in(each("hole: h\noutline: 1", "\ncut: c", "hole: h\nfamily: A") + "\noutline: 2")
    == ["f:3: `outline:` goes once after `tip cut:`, `edge cut:` or `hole:`"]
  expect mistakes_in("family: A\nmark: M\n" + each("like: N", "left tip: x") + "\nlike: O")
    == ["f:4: `like:` or `mirror of:` goes once, before the mark's cuts"]
  expect mistakes_in(each("", "add", "left front", "tip", "colour") + ": x")
    == ["f:1: expected a keyword, or a place from `left tip` to `right back 5`, before the colon"]
}

test "a file whose lines end in CR alone isn't taken for one long comment" {
  expect mistakes_in("# Our marks\rfamily: A\rmark: M\rleft tip: fork\r")
    == ["f:1: there's an unusual line break here: end each line with LF or CR LF"]
}

// These are all that Unicode counts as the end of a line.
const line_endings: List<Text> = [
  "\n",
  "\r\n",
  "\r",
  "\u{b}",
  "\u{c}",
  "\u{85}",
  "\u{2028}",
  "\u{2029}",
]

test "however any line ends, the file is read in full or refused at that line" {
  lines = ["# Ours", "family: A", "#\tSince 1950", "mark: M", "note: x", "", "left tip: fork"]
  (odd_line, ending) = (each(0..lines.size), each(line_endings))
  var text = ""
  for i, line in lines {
    text += "{line}{if i == odd_line { ending[..] } else { "\n" }}"
  }

  description = read_text(text) catch mistakes {
    expect not ending.contains("\n")
    expect mistakes.problems[0].at.line == odd_line + 1
    return
  }

  expect description.marks.map(mark => (mark.owner.text, mark.notes.size, mark.steps.size))
    == [("M", 1, 1)]
}
