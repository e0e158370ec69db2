import ../places
import ../samples

const herd = """
  family: F
  mark: A
  left tip: fork
  left back 3: notch
  right back 4: notch
  mark: B
  like: A
  change left tip: slit
  mark: C
  like: A
  add right middle 3: hole
  """

fn names_in(comparison: Comparison) -> List<Text> {
  samples.lines(pages(samples.catalog(herd), comparison)).filter(line => line.contains("(F)"))
}

test names_in {
  :left_only  => ["2 marks fit | 1 A (F)", "2 C (F)", "1 mark fits | 3 B (F)"]
  :right_only => ["2 marks fit | 1 A (F)", "3 B (F)", "1 mark fits | 2 C (F)"]
  :left_torn  => ["2 marks fit | 1 A (F)", "3 B (F)"]
  :right_torn => []
}

test "in a group that runs over several pages, each name is on the page of its picture" {
  right_ear = places.region("right").map(spot => List.filled(1, spot))
  drawn = pages(samples.catalog(samples.with_cuts_at(right_ear)), :left_only)
  expect drawn.size > 1
  for page in drawn {
    lines = samples.lines([page])
    expect lines.count(line => line.contains("(A)")) == lines.count(line => line.contains("L | R"))
  }
}

test "an ear is drawn once, whatever was cut in the piece that's gone" {
  catalog = samples.catalog("""
    family: F
    tip cut: stump
    outline: -30,0 -30,36 30,36 30,0
    mark: A
    left tip: stump
    right tip: fork
    mark: B
    left tip: stump
    left middle 1: hole
    """)
  expect samples.lines(pages(catalog, :left_only)).filter(line => line.contains("(F)"))
    == ["2 marks fit | 1 A (F)", "2 B (F)"]
}

fn thin_lines(family: Text, comparison: Comparison) -> List<Text> {
  samples.lines(pages(samples.thin_catalog(samples.three_families, [family]), comparison))
}

fn thin_names(family: Text, comparison: Comparison) -> List<Text> {
  thin_lines(family, comparison).filter(line => line.contains("("))
}

test "a thin book compares only the chosen marks" {
  expect thin_names("B", :left_only) == ["2 marks fit | 2 Two (B)", "4 Four (B)"]
  expect thin_lines("B", :left_only).has("1 more in the whole book")
  expect thin_names("C", :left_only) == ["1 mark fits | 3 Three (C)"]
  expect thin_names("B", :right_only) == ["1 mark fits | 2 Two (B)", "1 mark fits | 4 Four (B)"]
}

test "a torn ear's group needs two chosen marks" {
  text = "{herd}\nfamily: G\nmark: D\nlike: A\nremove left tip: fork"
  lines = samples.lines(pages(samples.thin_catalog(text, ["F"]), :left_torn))
  expect lines.filter(line => line.contains("(")) == ["2 marks fit | 1 A (F)", "3 B (F)"]
  expect pages(samples.thin_catalog(text, ["G"]), :left_torn).is_empty()
}

test "a comparison says that other marks may fit, but only if some are left out" {
  expect thin_lines("C", :left_only).join(" ").contains("Marks of other families may fit too.")
  expect pages(samples.thin_catalog(herd, ["F"]), :left_only)
    == pages(samples.catalog(herd), :left_only)
}

// Each row's marks, and how many it says fit, in this book and in the rest of the whole one.
data Tally { names: List<Text> = [], fit: Int, more: Int = 0 }

fn tallies(catalog: Catalog, comparison: Comparison) -> List<Tally> {
  var found = List<Tally>()
  for line in samples.lines(pages(catalog, comparison)) {
    for text in line.split_text(" | ") {
      (first, some(rest)) = text.cut(' ') else continue
      number = first.to_int() else continue
      match rest {
        "mark fits" | "marks fit" => found.push(Tally { fit: number })
        "more in the whole book" => {
          expect number > 0
          found[found.size - 1].more = number
        }
        else => found[found.size - 1].names.push(text)
      }
    }
  }

  found
}

// With so few cuts to choose from, many marks fit the same row.
type Choice = Int where 0 <= it <= 3
type Family = Int where 0 <= it <= 2
type Others = List<(Family, Choice, Choice?)> where it.size <= 12

const choices = ["left tip: fork", "left back 3: notch", "right tip: slit", "right middle 4: hole"]

test "a thin book's marks and its \"more\" add up to each row in the whole book" (others: Others) {
  var text = "family: F0\nmark: First\n{choices[0]}\n"
  for i, (family, cut, another) in others {
    text += "family: F{family}\nmark: M{i}\n{choices[cut]}\n"
    if another is some(second) { text += "{choices[second]}\n" }
  }

  comparison = each(Comparison.all)
  whole = tallies(samples.catalog(text), comparison)
  expect whole.all(row => row.more == 0)
  for row in tallies(samples.thin_catalog(text, ["F0"]), comparison) {
    expect row.fit == row.names.size
    expect row.fit + row.more == whole.first_where(full => full.names.has(row.names[0]))?.fit
  }
}
