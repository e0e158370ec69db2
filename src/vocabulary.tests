fn vocabulary_in(text: Str) -> Vocabulary {
  Vocabulary(descriptions.read([descriptions.Source { file: "f", text }]))
}

fn terms_in(text: Str) -> List<Term> { vocabulary_in(text).terms }

fn mistakes_in(text: Str) -> List<Text> {
  _ = terms_in(text) catch mistakes { return mistakes.problems.map(problem => "{problem}") }
  []
}

test "a look goes by the outline and not the name, and the largest comes first" {
  terms = terms_in("""
    edge cut: small
    outline: -4,0 0,8 4,0
    tip cut: large
    outline: -20,0 0,30 20,0
    family: A
    cut: third name
    same as: second name
    cut: second name
    same as: small
    edge cut: drawn again
    outline: 4,0 0,9 -4,0
    edge cut: large
    outline: -2,0 0,3 2,0
    """)

  expect terms.map(term => term.look) == [1, 0, 1, 1, 1, 2]
  expect terms[2].outline == terms[0].outline
  expect terms[4].outline != terms[0].outline
}

test "cuts of one size keep the order that they were written in" {
  terms = terms_in("hole: a\noutline: 0,0 8,0 0,8\nhole: b\noutline: 0,0 -8,0 0,8")
  expect terms.map(term => term.look) == [0, 1]
}

test mistakes_in {
  "hole: a\ncut: b"       => ["f:1: this cut needs an `outline:` line", "f:2: this cut needs a `same as:` line"]
  "hole: a\noutline: 0,0" => ["f:2: an outline needs at least three points"]
  "cut: a\nsame as: b"    => [`f:2: there's no cut named "b"`]
  "cut: a\nsame as: a"    => ["f:1: `same as:` leads round in a circle"]
  "hole: a\nhole: A"      => [`f:2: there's already a cut named "A", at f:1`]
}

type Length = Int where 1 <= it <= 20
type Shift = Int where -90 <= it <= 90

fn triangle(start: Int, peak: Int, width: Int, depth: Int) -> Text {
  "{start},0 {start + peak},{depth} {start + width},0"
}

test "a look goes by the shape, wherever it's drawn along the ear" (
  sizes: [Length; 3],
  starts: [Shift; 3],
) {
  kind = each("edge cut", "hole")
  [peak, width, depth] = sizes
  vocabulary = vocabulary_in("""
    {kind}: one
    outline: {triangle(starts[0], peak, width, depth)}
    {kind}: the same
    outline: {triangle(starts[1], peak, width, depth)}
    {kind}: deeper
    outline: {triangle(starts[2], peak, width, depth + 2)}
    """)
  terms = vocabulary.terms
  expect terms[0].shape == terms[1].shape and terms[0].shape != terms[2].shape

  // The deeper one may only be deeper in the air.
  [one, same, deeper] = [0, 1, 2].map(
    i => vocabulary.pieces.of(i, terms[i].outline.kind.usual_place)
  ) else panic("there are three terms")
  expect terms[0].look == terms[1].look
  expect (terms[0].look == terms[2].look) == (deeper == one or deeper == same)
}

test "holes that only differ beyond the edge share a look, but not a shape" {
  terms = terms_in("hole: a\noutline: 36,0 37,16 37,0\nhole: b\noutline: 36,0 37,18 37,0")
  expect terms[0].look == terms[1].look and terms[0].shape != terms[1].shape
}
