// Narrows the marks down by what someone made out on a torn or half-seen ear.
part sightings/reading, sightings/slips, proofs/slips

import ./catalog { Catalog }
import ./marks { Mark, NamedCut }
import ./places { Place, Spot }
import ./sameness { Gap, Piece }
import ./vocabulary { Vocabulary }

// What a `--saw` says that the cut was: `?`, or a name.
type Meaning = any_cut | by_name(Frozen<Naming>)

// A cut answers to a name in either of two ways. It's in the part that was seen, and has the right
// shape. Or it takes the very piece that the name would there, however its owner describes it.
data Naming {
  terms: List<Int>,  // those that go by the name, as positions in the vocabulary
  pieces_of_shape: Set<Piece>,  // all that a term with one of their shapes takes anywhere
  pieces_by_place: Set<(Place, Piece)>,  // what they take themselves, at each place
}

type Count = Int where 1 <= it <= 9

// A cut that was seen at one of these spots, or several if they were counted.
data Glimpse { typed: Text, count: Count?, meaning: Meaning, spots: List<Spot> }

// A spot is clear if it was seen so well that no cut there was missed.
pub type Sighting { glimpses: List<Glimpse>, clear: List<Spot> }

fn Glimpse.could_be(self, named: NamedCut) -> Bool {
  claim result == @is_true_of(named)

  is_there = named.is_seen_in(@spots)
  :by_name(naming) = @meaning else return is_there
  if is_there and naming.pieces_of_shape.has(named.piece) { return true }

  @spots.any(spot => {
    spot.side == named.cut.spot.side and naming.pieces_by_place.has((spot.place, named.piece))
  })
}

spec fn Glimpse.is_true_of(self, named: NamedCut) -> Bool {
  spot = named.cut.spot
  is_there = @spots.has(spot) or any place in named.lies_at { @spots.has(Spot { ..spot, place }) }
  :by_name(naming) = @meaning else return is_there
  (is_there and naming.pieces_of_shape.has(named.piece)) or any other in @spots {
    other.side == spot.side and naming.pieces_by_place.has((other.place, named.piece))
  }
}

// A cut may be written twice, from two places. `?` at either of them stands for both lines.
fn Glimpse.accounts_for(self, named: NamedCut, mark: Mark) -> Bool {
  @could_be(named)
    or (@meaning is :any_cut
      and mark.cuts.any(again => again.gap() == named.gap() and @could_be(again)))
}

spec fn Glimpse.tells_of(self, named: NamedCut, mark: Mark) -> Bool {
  @is_true_of(named)
    or (@meaning is :any_cut
      and any again in mark.cuts { again.gap() == named.gap() and @is_true_of(again) })
}

fn Glimpse.repeats(self, other: Glimpse) -> Bool {
  claim result == @is_same_as(other)

  @count == other.count and @spots == other.spots and match (@meaning, other.meaning) {
    (:any_cut, :any_cut) => true
    (:by_name(own), :by_name(its)) => own.terms == its.terms
    else => false
  }
}

spec fn Glimpse.is_same_as(self, other: Glimpse) -> Bool {
  @count == other.count and @spots == other.spots and match (@meaning, other.meaning) {
    (:any_cut, :any_cut) => true
    (:by_name(own), :by_name(its)) => own.terms == its.terms
    else => false
  }
}

// A cut that's written twice counts once.
fn count_different(cuts: [NamedCut]) -> Int {
  claim result == number_of(cuts)

  Set.of(cuts.map(named => named.gap())).size
}

spec fn gaps_of(cuts: [NamedCut]) -> SpecSet<Gap> { SpecSet.of(cuts.map(named => named.gap())) }

spec fn number_of(cuts: [NamedCut]) -> Int {
  opaque
  gaps_of(cuts).size()
}

proof fn a_part_is_no_more(few: [NamedCut], all: [NamedCut]) {
  require every named in few { all.has(named) }
  claim number_of(few) <= number_of(all)

  prove gaps_of(all).has_all(gaps_of(few))
}

spec fn Glimpse.agreeing(self, cuts: [NamedCut]) -> [NamedCut] {
  cuts.filter(named => @is_true_of(named))
}

// The cuts that `--clear` expects. One that leaves no trace may be named, but isn't expected.
fn Sighting.expected(self, mark: Mark, missed: Gap?) -> List<NamedCut> {
  claim every named: NamedCut {
    result.has(named) == (mark.traces.has(named) and @expects(named, missed))
  }

  mark.traces.filter(named => named.gap() != missed and named.is_wholly_in(@clear))
}

spec fn Sighting.expects(self, named: NamedCut, missed: Gap?) -> Bool {
  named.gap() != missed
    and @clear.has(named.cut.spot)
    and every place in named.lies_at { @clear.has(Spot { ..named.cut.spot, place }) }
}

// Whether it agrees with this cut, in any line of the mark that writes it.
spec fn Glimpse.covers(self, gap: Gap, mark: Mark) -> Bool {
  any named in mark.cuts { named.gap() == gap and @is_true_of(named) }
}

spec fn Sighting.shares(self, gap: Gap, mark: Mark) -> Bool {
  @glimpses.count(seen => seen.covers(gap, mark)) > 1
}

// The expected cuts that agree with this `--saw`, and with no other.
spec fn Sighting.own_cuts(self, seen: Glimpse, mark: Mark, missed: Gap?) -> [NamedCut] {
  mark.traces.filter(named => {
    @expects(named, missed) and seen.is_true_of(named) and not @shares(named.gap(), mark)
  })
}

spec fn Sighting.allows_count(self, seen: Glimpse, mark: Mark, missed: Gap?) -> Bool {
  opaque
  count = seen.count else return true
  number_of(@own_cuts(seen, mark, missed)) <= count <= number_of(seen.agreeing(mark.cuts))
}

// Whether someone could report this of an animal with this mark, with no mistake but to overlook
// the cut that's `missed`.
spec fn Sighting.is_true_of(self, mark: Mark, missed: Gap?) -> Bool {
  nothing_imagined = every seen in @glimpses {
    any named in mark.cuts { seen.is_true_of(named) }
  }

  nothing_missed = every named in mark.traces {
    if @expects(named, missed) {
      any seen in @glimpses { seen.tells_of(named, mark) }
    }
  }

  nothing_miscounted = every seen in @glimpses { @allows_count(seen, mark, missed) }
  nothing_imagined and nothing_missed and nothing_miscounted
}

fn Sighting.is_shared(self, gap: Gap, mark: Mark) -> Bool {
  claim result == @shares(gap, mark)

  @glimpses.count(seen => mark.cuts.any(named => named.gap() == gap and seen.could_be(named))) > 1
}

fn Sighting.is_counted_right(self, seen: Glimpse, mark: Mark, missed: Gap?) -> Bool {
  claim result == @allows_count(seen, mark, missed)

  count = seen.count else return true
  agreeing = mark.cuts.filter(named => seen.could_be(named))
  if count_different(agreeing) < count { return false }

  own = @expected(mark, missed)
    .filter(named => seen.could_be(named) and not @is_shared(named.gap(), mark))
  proof a_part_is_no_more(own, @own_cuts(seen, mark, missed))
  proof a_part_is_no_more(@own_cuts(seen, mark, missed), own)
  count_different(own) <= count
}

fn Sighting.fits(self, mark: Mark, missed: Gap? = none) -> Bool {
  claim result == @is_true_of(mark, missed)

  @glimpses.all(seen => mark.cuts.any(named => seen.could_be(named)))
    and @expected(mark, missed).all(named => @glimpses.any(seen => seen.accounts_for(named, mark)))
    and @glimpses.all(seen => @is_counted_right(seen, mark, missed))
}

// However much of the ears is torn off or unseen, a true report never rules out the real owner.
// `in_view` has the cuts that were made out, among them all those in the parts that are clear.
pub proof fn a_right_count_keeps_the_owner(report: Sighting, owner: Mark, in_view: [NamedCut]) {
  require every named in in_view { owner.cuts.has(named) }
  require every named in owner.traces {
    if report.expects(named, none) { in_view.has(named) }
  }

  require every named in in_view {
    any seen in report.glimpses { seen.is_true_of(named) }
  }

  require every seen in report.glimpses {
    (any named in in_view { seen.is_true_of(named) })
      and if seen.count is some(count) { count == number_of(seen.agreeing(in_view)) }
  }

  claim report.is_true_of(owner, none)

  prove every seen in report.glimpses { report.allows_count(seen, owner, none) } by {
    a_part_is_no_more(report.own_cuts(seen, owner, none), seen.agreeing(in_view))
    a_part_is_no_more(seen.agreeing(in_view), seen.agreeing(owner.cuts))
  }
}

// The positions of the marks that the animal could have.
pub fn Sighting.candidates(self, catalog: Catalog) -> List<Int> {
  // The real owner is never ruled out, and a mark that the sighting contradicts always is.
  claim every position in 0..catalog.order.size {
    result.has(position) == @is_true_of(catalog.mark(position), none)
  }

  claim result.strictly_sorted((a, b) => a < b)

  catalog.positions().filter(position => @fits(catalog.mark(position)))
}
