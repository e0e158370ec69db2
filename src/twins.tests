import ./places { Spot }

// Each term has a word of its own here, and pieces of its own.
fn feature(term: Int, spot: Spot) -> Feature {
  Feature {
    gap: Gap { side: spot.side, piece: 16 * term + spot.place.reading_order() },
    word: term,
    spot,
  }
}

// Reads cuts such as "0 left tip, 1 right back 2", where the first number is the term.
fn pattern(text: Str) -> List<Feature> {
  text.split(',').map(part => {
    (term, some(spot)) = part.trim().cut(' ') else panic("no spot")
    feature(term.to_int() else panic("bad term"), Spot.parse(spot) else panic("bad spot"))
  })
}

fn likeness_to_sample(text: Text) -> Likeness? {
  likeness(pattern("0 left tip, 1 right back 2"), pattern(text))
}

test likeness_to_sample {
  "1 right back 2, 0 left tip"                => :same
  "0 left tip"                                => :one_cut
  "0 left tip, 1 right back 2, 1 left back 2" => :one_cut
  "0 left tip, 2 right back 2"                => :one_cut
  "0 left tip, 1 right back 3"                => :one_cut
  "0 left tip, 1 left back 2"                 => :one_cut
  "0 right tip, 1 left back 2"                => :mirrored
  "0 right tip"                               => none
  "0 right tip, 1 left back 2, 1 left back 3" => none
  "0 left tip, 1 right back 2, 1 left back 2, 1 left back 3" => none
  "2 left tip, 1 right back 3"                => none
}

test "a cut that's written twice is still a single cut" {
  expect likeness_to_sample("0 left tip, 1 right back 2, 1 left back 2, 1 left back 2") == :one_cut
  expect likeness_to_sample("2 left tip, 1 right back 2, 2 left tip") == :one_cut
  expect likeness_to_sample("0 left tip, 0 left tip, 1 right back 2") == :same
}

type FewTerms = Int where 0 <= it <= 2
type TipCuts = List<(FewTerms, places.Side)> where it.size <= 4

test "twins of every kind point to each other, and never to themselves" (drawn: List<TipCuts>) {
  patterns =
    drawn.map(cuts => cuts.map(((term, side)) => feature(term, Spot { side, place: :tip })))
  found = find(patterns)
  for i, others in found {
    expect others.is_sorted() and others.all(j => j != i and found[j].has(i))
  }
}
