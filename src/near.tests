import ./places { Spot }
import ./samples

// Every position that `--near` prints, in order.
fn shown(sequence: Catalog, saw: [Text], clear: [Text]) -> List<Int> {
  sighting = Sighting.parse(saw, clear, sequence.register.vocabulary)
  fitting = sighting.candidates(sequence)
  fitting + find(sighting, sequence, fitting).sections.flat_map(section => section.positions)
}

type Spots = List<Spot> where 1 <= it.size <= 5
type Herd = List<Spots> where 1 <= it.size <= 4
type Misreading = misplace | exchange | misname | overlook | imagine

fn other_side(spot: Spot) -> Spot { Spot { ..spot, side: spot.side.other() } }

fn sight_of(spot: Spot, term_for: Spot) -> Text {
  "1 {spot}: {samples.usual_term(term_for.place.kind())}"
}

test "after one slip about a place, the real owner is shown, and no mark twice" (
  herd: Herd,
  misreading: Misreading,
  stray: Spot,
  is_torn: Bool,
) {
  sequence = samples.catalog(samples.with_cuts_at(herd.map(spots => spots)))
  var clear = places.all_spots.filter(spot => {
    not is_torn or spot == herd[0][0] or places.Extent.inner.has(spot.place)
  })

  cuts = Set.of(herd[0]).keys().filter(spot => clear.has(spot))
  var saw = cuts.map(spot => sight_of(spot, spot))
  match misreading {
    :misplace => saw[0] = sight_of(Spot { ..cuts[0], place: stray.place }, cuts[0])
    :exchange => {
      saw = cuts.map(spot => sight_of(other_side(spot), spot))
      clear = clear.map(other_side)
    }
    :misname => saw[0] = sight_of(cuts[0], stray)
    :overlook => _ = saw.remove(0)
    :imagine => saw.push(sight_of(stray, stray))
  }

  found = shown(sequence, saw, clear.map(spot => "{spot}"))
  expect found.has(sequence.position_of(0))
  expect Set.of(found).size == found.size
}

test "after one slip about the notches in an edge, the real owner is shown" {
  count = each(1..=5)
  (edge, other_edge) = each(("front", "back"), ("back", "front"))
  sequence = samples.catalog(samples.with_cuts_at([places.region("left {edge}")[..count]]))
  saw: List<Text> = match each(Misreading.all) {
    :misplace => ["{count} left {other_edge}: notch"]
    :exchange => ["{count} right {edge}: notch"]
    :misname => ["{count} left {edge}: scoop"]
    :overlook => if count == 1 { [] } else { ["{count - 1} left {edge}: notch"] }
    :imagine => ["{count + 1} left {edge}: notch"]
  }

  expect Sighting.parse(saw, ["left", "right"], sequence.register.vocabulary).candidates(sequence)
    == []
  expect shown(sequence, saw, ["left", "right"]) == [0]
}
