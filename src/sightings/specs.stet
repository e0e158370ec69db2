// What it means for a report to be true of a mark. None of this runs. The code that matches marks
// is proved against it, so it's kept apart from that code, however alike they look.
part of sightings

// Whether someone could report this of an animal with this mark, with no mistake but to overlook
// the cut that's `missed`.
spec fn Sighting.is_true_of(self, mark: Mark, missed: Gap?) -> Bool {
  nothing_imagined = every seen in @glimpses {
    any named in mark.cuts { seen.is_true_of(named) }
  }

  nothing_missed = every named in mark.traces {
    if @expects(named, missed) {
      any seen in @glimpses { seen.tells_of(named, mark) }
    }
  }

  nothing_miscounted = every seen in @glimpses { @allows_count(seen, mark, missed) }
  nothing_imagined and nothing_missed and nothing_miscounted
}

spec fn Glimpse.is_true_of(self, named: NamedCut) -> Bool {
  spot = named.cut.spot
  is_there = @spots.has(spot) or any place in named.lies_at { @spots.has(Spot { ..spot, place }) }
  :by_name(naming) = @meaning else return is_there
  (is_there and naming.pieces_of_shape.has(named.piece)) or any other in @spots {
    other.side == spot.side and naming.pieces_by_place.has((other.place, named.piece))
  }
}

spec fn Glimpse.tells_of(self, named: NamedCut, mark: Mark) -> Bool {
  @is_true_of(named)
    or (@meaning is :any_cut
      and any again in mark.cuts { again.gap() == named.gap() and @is_true_of(again) })
}

spec fn Sighting.expects(self, named: NamedCut, missed: Gap?) -> Bool {
  named.gap() != missed
    and @clear.has(named.cut.spot)
    and every place in named.lies_at { @clear.has(Spot { ..named.cut.spot, place }) }
}

spec fn Sighting.allows_count(self, seen: Glimpse, mark: Mark, missed: Gap?) -> Bool {
  opaque
  count = seen.count else return true
  number_of(@own_cuts(seen, mark, missed)) <= count <= number_of(seen.agreeing(mark.cuts))
}

// The expected cuts that agree with this `--saw`, and with no other.
spec fn Sighting.own_cuts(self, seen: Glimpse, mark: Mark, missed: Gap?) -> [NamedCut] {
  mark.traces.filter(named => {
    @expects(named, missed) and seen.is_true_of(named) and not @shares(named.gap(), mark)
  })
}

spec fn Sighting.shares(self, gap: Gap, mark: Mark) -> Bool {
  @glimpses.count(seen => seen.covers(gap, mark)) > 1
}

// Whether it agrees with this cut, in any line of the mark that writes it.
spec fn Glimpse.covers(self, gap: Gap, mark: Mark) -> Bool {
  any named in mark.cuts { named.gap() == gap and @is_true_of(named) }
}

spec fn Glimpse.agreeing(self, cuts: [NamedCut]) -> [NamedCut] {
  cuts.filter(named => @is_true_of(named))
}

spec fn number_of(cuts: [NamedCut]) -> Int {
  opaque
  gaps_of(cuts).size()
}

spec fn gaps_of(cuts: [NamedCut]) -> SpecSet<Gap> { SpecSet.of(cuts.map(named => named.gap())) }

spec fn Glimpse.is_same_as(self, other: Glimpse) -> Bool {
  @count == other.count and @spots == other.spots and match (@meaning, other.meaning) {
    (:any_cut, :any_cut) => true
    (:by_name(own), :by_name(its)) => own.terms == its.terms
    else => false
  }
}

// Whether the report would be true of an animal with this mark, once this slip is corrected.
pub spec fn Sighting.is_true_but_for(self, slip: Slip, mark: Mark) -> Bool {
  opaque
  match slip {
    :misplaced(seen) => any moved in seen.moves() { @replacing(seen, moved).is_true_of(mark, none) }
    :exchanged => @exchanged().is_true_of(mark, none)
    :misnamed(seen) =>
      @replacing(seen, [Glimpse { ..seen, meaning: :any_cut }]).is_true_of(mark, none)
    :missed => any named in mark.cuts { @is_true_of(mark, named.gap()) }
    :miscounted(seen) => @replacing(seen, seen.less_one()).is_true_of(mark, none)
  }
}
