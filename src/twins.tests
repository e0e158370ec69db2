import ./places { Spot }

// Each look has a word of its own here.
fn feature(look: Int, spot: Spot) -> Feature {
  Feature {
    gap: Gap { side: spot.side, piece: 16 * look + spot.place.reading_order() },
    word: look,
    spot,
  }
}

// Reads cuts such as "0 left tip, 1 right back 2", where the first number is the look.
fn pattern(text: Str) -> List<Feature> {
  text.split(',').map(part => {
    (look, some(spot)) = part.trim().cut(' ') else panic("no spot")
    feature(look.to_int() else panic("bad look"), Spot.parse(spot) else panic("bad spot"))
  })
}

fn likeness_to_sample(text: Text) -> Likeness? {
  likeness(pattern("0 left tip, 1 right back 2"), pattern(text))
}

test likeness_to_sample {
  "1 right back 2, 0 left tip"                => :same
  "0 left tip"                                => :one_cut
  "0 left tip, 1 right back 2, 1 left back 2" => :one_cut
  "0 left tip, 2 right back 2"                => :one_cut
  "0 left tip, 1 right back 3"                => :one_cut
  "0 left tip, 1 left back 2"                 => :one_cut
  "0 right tip, 1 left back 2"                => :mirrored
  "0 right tip"                               => none
  "0 right tip, 1 left back 2, 1 left back 3" => none
  "0 left tip, 1 right back 2, 1 left back 2, 1 left back 3" => none
  "2 left tip, 1 right back 3"                => none
}

test "a cut that's written twice is still a single cut" {
  expect likeness_to_sample("0 left tip, 1 right back 2, 1 left back 2, 1 left back 2") == :one_cut
  expect likeness_to_sample("2 left tip, 1 right back 2, 2 left tip") == :one_cut
  expect likeness_to_sample("0 left tip, 0 left tip, 1 right back 2") == :same
}

type FewLooks = Int where 0 <= it <= 2
type TipCuts = List<(FewLooks, places.Side)> where it.size <= 4

test "twins of every kind point to each other, and never to themselves" (drawn: List<TipCuts>) {
  patterns =
    drawn.map(cuts => cuts.map(((look, side)) => feature(look, Spot { side, place: :tip })))
  found = find(patterns)
  for i, others in found {
    expect others.is_sorted() and others.all(j => j != i and found[j].has(i))
  }
}
