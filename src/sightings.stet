// Narrows the marks down by what someone made out on a torn or half-seen ear.
part sightings/reading, sightings/slips, sightings/specs, proofs/sightings, proofs/slips

import ./catalog { Catalog }
import ./marks { Mark, NamedCut }
import ./places { Place, Spot }
import ./sameness { Gap, Piece }
import ./vocabulary { Vocabulary }

// What a `--saw` says that the cut was: `?`, or a name.
type Meaning = any_cut | by_name(Frozen<Naming>)

// A cut answers to a name in either of two ways. It's in the part that was seen, and has the right
// shape. Or it takes the very piece that the name would there, however its owner describes it.
data Naming {
  terms: List<Int>,  // those that go by the name, as positions in the vocabulary
  pieces_of_shape: Set<Piece>,  // all that a term with one of their shapes takes anywhere
  pieces_by_place: Set<(Place, Piece)>,  // what they take themselves, at each place
}

type Count = Int where 1 <= it <= 9

// A cut that was seen at one of these spots, or several if they were counted.
data Glimpse { typed: Text, count: Count?, meaning: Meaning, spots: List<Spot> }

// A spot is clear if it was seen so well that no cut there was missed.
pub type Sighting { glimpses: List<Glimpse>, clear: List<Spot> }

// The positions of the marks that the animal could have.
pub fn Sighting.candidates(self, catalog: Catalog) -> List<Int> {
  // The real owner is never ruled out, and a mark that the sighting contradicts always is.
  claim every position in 0..catalog.order.size {
    result.has(position) == @is_true_of(catalog.mark(position), none)
  }

  claim result.strictly_sorted((a, b) => a < b)

  catalog.positions().filter(position => @fits(catalog.mark(position)))
}

fn Sighting.fits(self, mark: Mark, missed: Gap? = none) -> Bool {
  claim result == @is_true_of(mark, missed)

  @glimpses.all(seen => mark.cuts.any(named => seen.could_be(named)))
    and @expected(mark, missed).all(named => @glimpses.any(seen => seen.accounts_for(named, mark)))
    and @glimpses.all(seen => @is_counted_right(seen, mark, missed))
}

fn Glimpse.could_be(self, named: NamedCut) -> Bool {
  claim result == @is_true_of(named)

  is_there = named.is_seen_in(@spots)
  :by_name(naming) = @meaning else return is_there
  if is_there and naming.pieces_of_shape.has(named.piece) { return true }

  @spots.any(spot => {
    spot.side == named.cut.spot.side and naming.pieces_by_place.has((spot.place, named.piece))
  })
}

// The cuts that `--clear` expects. One that leaves no trace may be named, but isn't expected.
fn Sighting.expected(self, mark: Mark, missed: Gap?) -> List<NamedCut> {
  claim every named: NamedCut {
    result.has(named) == (mark.traces.has(named) and @expects(named, missed))
  }

  mark.traces.filter(named => named.gap() != missed and named.is_wholly_in(@clear))
}

// A cut may be written twice, from two places. `?` at either of them stands for both lines.
fn Glimpse.accounts_for(self, named: NamedCut, mark: Mark) -> Bool {
  @could_be(named)
    or (@meaning is :any_cut
      and mark.cuts.any(again => again.gap() == named.gap() and @could_be(again)))
}

fn Sighting.is_counted_right(self, seen: Glimpse, mark: Mark, missed: Gap?) -> Bool {
  claim result == @allows_count(seen, mark, missed)

  count = seen.count else return true
  agreeing = mark.cuts.filter(named => seen.could_be(named))
  if count_different(agreeing) < count { return false }

  own = @expected(mark, missed)
    .filter(named => seen.could_be(named) and not @is_shared(named.gap(), mark))
  proof a_part_is_no_more(own, @own_cuts(seen, mark, missed))
  proof a_part_is_no_more(@own_cuts(seen, mark, missed), own)
  count_different(own) <= count
}

fn Sighting.is_shared(self, gap: Gap, mark: Mark) -> Bool {
  claim result == @shares(gap, mark)

  @glimpses.count(seen => mark.cuts.any(named => named.gap() == gap and seen.could_be(named))) > 1
}

// A cut that's written twice counts once.
fn count_different(cuts: [NamedCut]) -> Int {
  claim result == number_of(cuts)

  Set.of(cuts.map(named => named.gap())).size
}
