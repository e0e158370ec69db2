import ./places { Spot }
import ./samples

// Every position that `--near` prints, in order.
fn shown(catalog: Catalog, saw: [Text], clear: [Text]) -> List<Int> {
  sighting = Sighting.parse(saw, clear, catalog.register.vocabulary)
  fitting = sighting.candidates(catalog)
  fitting + find(sighting, catalog, fitting).sections.flat_map(section => section.positions)
}

type Spots = List<Spot> where 1 <= it.size <= 5
type Herd = List<Spots> where 1 <= it.size <= 4
type Misreading = misplace | exchange | misname | overlook | imagine

fn other_side(spot: Spot) -> Spot { Spot { ..spot, side: spot.side.other() } }

fn sight_of(spot: Spot, term_for: Spot) -> Text {
  "1 {spot}: {samples.usual_term(term_for.place.kind())}"
}

test "after one slip about a place, the real owner is shown, and no mark twice" (
  herd: Herd,
  misreading: Misreading,
  stray: Spot,
  is_torn: Bool,
) {
  catalog = samples.catalog(samples.with_cuts_at(herd.map(spots => spots)))
  var clear = places.all_spots.filter(spot => {
    not is_torn or spot == herd[0][0] or places.Extent.inner.has(spot.place)
  })

  cuts = Set.of(herd[0]).keys().filter(spot => clear.has(spot))
  var saw = cuts.map(spot => sight_of(spot, spot))
  match misreading {
    :misplace => saw[0] = sight_of(Spot { ..cuts[0], place: stray.place }, cuts[0])
    :exchange => {
      saw = cuts.map(spot => sight_of(other_side(spot), spot))
      clear = clear.map(other_side)
    }
    :misname => saw[0] = sight_of(cuts[0], stray)
    :overlook => _ = saw.remove(0)
    :imagine => saw.push(sight_of(stray, stray))
  }

  found = shown(catalog, saw, clear.map(spot => "{spot}"))
  expect found.has(catalog.position_of(0))
  expect Set.of(found).size == found.size
}

test "after one slip about the notches in an edge, the real owner is shown" {
  count = each(1..=5)
  (edge, other_edge) = each(("front", "back"), ("back", "front"))
  catalog = samples.catalog(samples.with_cuts_at([places.region("left {edge}")[..count]]))
  saw: List<Text> = match each(Misreading.all) {
    :misplace => ["{count} left {other_edge}: notch"]
    :exchange => ["{count} right {edge}: notch"]
    :misname => ["{count} left {edge}: scoop"]
    :overlook => if count == 1 { [] } else { ["{count - 1} left {edge}: notch"] }
    :imagine => ["{count + 1} left {edge}: notch"]
  }

  expect Sighting.parse(saw, ["left", "right"], catalog.register.vocabulary).candidates(catalog)
    == []
  expect shown(catalog, saw, ["left", "right"]) == [0]
}

// A cut in an edge of the left ear, and whether the one who sees it gives it a name.
data EdgeCut { is_in_front: Bool, station: places.Station, is_scoop: Bool, is_named: Bool }
type EdgeCuts = List<EdgeCut> where 1 <= it.size <= 6
type Mistake = wrong_edge | wrong_name

fn EdgeCut.edge(self) -> Str {
  if @is_in_front { "left front" } else { "left back" }
}

fn EdgeCut.spot(self) -> Text { "{@edge()} {@station}" }

fn EdgeCut.term(self) -> Str {
  if @is_scoop { "scoop" } else { "notch" }
}

fn EdgeCut.words(self) -> Text { "{@edge()}: {if @is_named { @term() } else { "?" }}" }

fn EdgeCut.seen_with(self, mistake: Mistake) -> EdgeCut {
  match mistake {
    :wrong_edge => EdgeCut { ..self, is_in_front: not @is_in_front }
    :wrong_name => EdgeCut { ..self, is_scoop: not @is_scoop, is_named: true }
  }
}

fn one_at_each_spot(cuts: [EdgeCut]) -> List<EdgeCut> {
  cuts.group_by(cut => cut.spot()).map((_, there) => there[0])
}

// A `--saw` for each name in each edge.
fn tally(cuts: [EdgeCut], is_counted: Bool) -> List<Text> {
  cuts
    .group_by(cut => cut.words())
    .map((words, alike) => if is_counted { "{alike.size} {words}" } else { words })
}

fn expect_owner_once(cuts: [EdgeCut], saw: [Text]) {
  lines = cuts.map(cut => "{cut.spot()}: {cut.term()}")
  catalog = samples.catalog("family: F\nmark: A\n{lines.join("\n")}")
  expect shown(catalog, saw, ["left"]) == [0]
}

test "the owner is shown if a cut with the wrong edge or name has its own --saw" (drawn: EdgeCuts) {
  cuts = one_at_each_spot(drawn)
  wrong = cuts[0].seen_with(each(Mistake.all))
  expect_owner_once(cuts, tally([wrong], each(true, false)) + tally(cuts[1..], each(true, false)))
}

test "the owner is shown if a cut with the wrong edge or name goes in with the rest" (
  drawn: EdgeCuts,
) {
  cuts = one_at_each_spot(drawn)
  is_any_named = each(true, false)
  var seen = cuts.map(cut => EdgeCut { ..cut, is_named: cut.is_named and is_any_named })
  wrong = each(0..seen.size)
  seen[wrong] = seen[wrong].seen_with(each(Mistake.all))
  expect_owner_once(cuts, tally(seen, each(true, false)))
}
