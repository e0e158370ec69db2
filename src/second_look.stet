// Chooses the parts of the ears that best tell some marks apart.
import ./catalog { Catalog }
import ./marks { Mark }
import ./places { Side, Spot }
import ./sameness { Piece }

const most_parts = 3

// What's gone from this part of the ear, in an order that doesn't depend on how it was written.
fn pieces_in(mark: Mark, region: [Spot]) -> List<Piece> {
  there = mark.traces.filter(named => named.lies_in(region))
  Set.of(there.map(named => named.piece)).keys().sorted()
}

// The most marks that a look at this part could leave to choose from.
fn largest_group(catalog: Catalog, positions: [Int], region: [Spot]) -> Int {
  var sizes = Map<List<Piece>, Int>()
  for position in positions { sizes.increment(pieces_in(catalog.mark(position), region)) }
  sizes.values().max() else 0
}

// The names of the parts where these marks differ, such as "left back", with the most telling
// first.
pub fn parts(catalog: Catalog, positions: [Int]) -> List<Text> {
  var telling = List<(Text, Int)>()
  for side in Side.all {
    for line in ["tip", "front", "back", "middle"] {
      name = "{side.name} {line}"
      largest = largest_group(catalog, positions, places.region(name))
      if largest < positions.size { telling.push((name, largest)) }
    }
  }

  telling.sort_by(((_, largest)) => largest)
  telling.first_items(most_parts).map(((name, _)) => name)
}
