import ../ear
import ../places { Side }
import ../samples

test "the key has every term, most visible first, and leads to the marks" {
  lines = samples.lines(key(samples.catalog("""
    family: A
    cut: bihttá
    same as: notch
    mark: One
    left tip: fork
    mark: Two
    left tip: fork
    right tip: fork
    mark: Three
    right tip: fork
    left back 3: notch
    mark: Four
    right back 3: bihttá
    """)))

  expect lines[lines.find("fork") else panic("no fork")..] == [
    "fork",
    "No. 1–2 | No. 3 | L | R",
    "scoop",
    "L | R",
    "slit",
    "L | R",
    "notch / bihttá (A)",
    "No. 4 | L | R",
    "hole",
    "L | R",
  ]
}

test "a notch has one entry, whether it's drawn from its middle or from its corner" {
  lines = samples.lines(key(samples.catalog("""
    family: A
    edge cut: bihttá
    outline: 0,0 4,8 8,0
    mark: One
    left back 3: notch
    mark: Two
    left back 3: bihttá
    """)))

  expect lines.has("notch / bihttá (A)") and lines.has("No. 1–2 | L | R")
}

test "the key draws a shape by its centered outline, and not by one that would miss the ear" {
  drawn =
    key(samples.catalog("hole: far\noutline: 65,0 70,9 75,0\nhole: near\noutline: -5,0 0,9 5,0"))
  expect drawn[0].rows.any(row => row.svg.text().contains("points='550,0 600,-90 650,0'"))
}

test "a range in a thin book's key runs from its first chosen mark to its last" {
  ranges = ["A", "B", "C"].map(family => {
    lines = samples.lines(key(samples.thin_catalog(samples.three_families, [family])))
    lines.filter(line => line.starts_with("No.")).join("; ")
  })

  expect ranges == ["No. 1–5 | L | R; No. 6 | L | R", "No. 2–4 | L | R", "No. 3 | L | R"]
}

// What's between the cover's title and its picture.
fn cover_lines(families: [Text]) -> Text {
  lines = samples.lines(cover(samples.thin_catalog(samples.three_families, families), []))
  lines[1..lines.find_where(line => line.contains("|")) else panic("no picture")].join(" ")
}

test "the cover counts the chosen marks, and names their families as they were written" {
  expect cover_lines([]) == "6 marks"
  expect cover_lines(["c", "B", "a"]) == "6 marks A, B, C"
  expect cover_lines(["c", "A", "C"]).starts_with("4 marks A, C The numbers are from the whole")
  expect cover_lines(["C"]).starts_with("1 mark C The numbers are from the whole")
}

// Some of these take the same skin wherever they're cut, and some only at one place.
const alike_cuts = """
  edge cut: slice
  outline: -32,0 -32,5 32,5 32,0
  edge cut: long slice
  outline: -40,0 -40,5 40,5 40,0
  tip cut: step
  outline: 8,0 8,30 30,30 30,0
  edge cut: shoulder
  outline: 0,0 4.9,11.8 33,0
  edge cut: ledge
  outline: 0,0 0,12 36,12 36,0
  edge cut: long ledge
  outline: 0,0 0,12 50,12 50,0
  hole: bite
  outline: -4,28 0,20 4,28
  """

// The skin that each takes there, and the skin that its term takes in a picture in the key.
table Sample  | place: Str | term: Str    | skin: Str     | pictured: Str {
  slice       | "front 3"  | "slice"      | "slice"       | "slice"
  long_slice  | "front 3"  | "long slice" | "slice"       | "slice"
  back_slice  | "back 2"   | "long slice" | "back slice"  | "slice"
  step        | "tip"      | "step"       | "corner"      | "corner"
  corner      | "front 1"  | "shoulder"   | "corner"      | "shoulder"
  shoulder    | "front 3"  | "shoulder"   | "shoulder"    | "shoulder"
  ledge       | "front 3"  | "ledge"      | "ledge"       | "ledge"
  long_ledge  | "front 3"  | "long ledge" | "long ledge"  | "long ledge"
  outer       | "back 1"   | "ledge"      | "outer ledge" | "ledge"
  long_outer  | "back 1"   | "long ledge" | "outer ledge" | "long ledge"
  bite        | "middle 3" | "bite"       | "notch"       | "notch"
  notch       | "front 3"  | "notch"      | "notch"       | "notch"
  inner_notch | "back 5"   | "notch"      | "inner notch" | "notch"
}

type Ears = List<(Side, Sample)> where 1 <= it.size <= 3
type Herd = List<Ears> where it.size <= 8

// The skin that each picture shows, and the numbers beside each of its ears.
fn read_key(catalog: Catalog) -> List<(Str, List<Text>)> {
  terms = catalog.register.vocabulary.terms
  key(catalog).flat_map(page => page.rows).filter_map(row => {
    svg = row.svg.text()
    sample = try Sample.all.first_where(each => {
      term = terms.first_where(known => known.name == each.term) else panic("it's defined")
      polygon = ear.cut_out(term.outline, term.outline.kind.usual_place)
      svg.contains("'{polygon.map(point => "{point.x},{point.y}").join(" ")}'")
    })

    ranges: List<Text> = [100, 800].map(x => {
      tag = svg.split('<').first_where(each => each.starts_with("text x='{x}' y='27'"))
      "{tag?.cut_text("No. ").1 else ""}"
    })

    (sample.pictured, ranges)
  })
}

fn is_in_range(number: Int, range: Str) -> Bool {
  ends = range.split_text("–").filter_map(end => end.to_int())
  ends.first() is some(first) and ends.last() is some(last) and first <= number <= last
}

test "a mark with one entry's cuts in both ears is found by the picture of either" {
  lines = samples.lines(key(samples.catalog("""
    {alike_cuts}
    family: A
    mark: Corner
    left front 1: shoulder
    mark: Both
    left front 3: shoulder
    right tip: step
    """)))
  at = lines.find("step") else panic("the corner has a picture")
  expect lines[at..at + 4]
    == ["step", "No. 1–2 | No. 2 | L | R", "shoulder", "No. 1–2 | No. 2 | L | R"]
}

test "the first picture that could be of an animal's cut leads to its owner" (herd: Herd) {
  var text = "{alike_cuts}\nfamily: A\n"
  for i, ears in herd {
    text += "mark: M{i}\n"
    for (side, sample) in ears { text += "{side} {sample.place}: {sample.term}\n" }
  }

  catalog = samples.catalog(text)
  pictures = read_key(catalog)
  expect pictures.map(picture => picture.0).sorted()
    == Set.of(Sample.all.map(sample => sample.pictured)).keys().sorted()

  // A herder goes by the skin that's gone, and can't know which family's term it was cut by.
  cut_here = herd.flat_map(ears => ears.map(((_, sample)) => sample))
  for position, index in catalog.order {
    for (shown, ranges) in pictures {
      sides = herd[index]
        .filter(((_, own)) => {
          cut_here.any(other => other.skin == own.skin and other.pictured == shown)
            or own.skin == shown
        })
        .map(((side, _)) => Int(side))
      first_side = sides.min() else continue
      expect is_in_range(position + 1, ranges[first_side])
      break
    }
  }
}
