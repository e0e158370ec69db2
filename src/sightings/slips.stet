// The ways to misread an ear at one look, and the marks that fit once a slip is corrected.
part of sightings

pub type Slip = misplaced(Glimpse) | exchanged | misnamed(Glimpse) | missed | miscounted(Glimpse)

pub fn Slip.heading(self) -> Text {
  match self {
    :misplaced(seen) => "If \"{seen.typed}\" was misplaced:"
    :exchanged => "If the ears were exchanged:"
    :misnamed(seen) => "If \"{seen.typed}\" was another cut:"
    :missed => "If a cut was missed:"
    :miscounted(seen) => "If \"{seen.typed}\" was one cut too many:"
  }
}

// Every slip that may have been made, in the order that they're tried.
pub fn Sighting.slips(self) -> List<Slip> {
  claim result.any(slip => slip is :exchanged) and result.any(slip => slip is :missed)
  claim every seen in @glimpses {
    (any slip in result { slip is :misplaced(which) and identical(which, seen) })
      and (any slip in result { slip is :miscounted(which) and identical(which, seen) })
      and any slip in result { slip is :misnamed(which) and identical(which, seen) }
  }

  @glimpses.map(seen => Slip.misplaced(seen))
    + [Slip.exchanged]
    + @glimpses.map(seen => Slip.misnamed(seen))
    + [Slip.missed]
    + @glimpses.map(seen => Slip.miscounted(seen))
}

// Where a cut may really have been, if it was placed in this region by mistake.
fn destinations(region: [Spot]) -> List<List<Spot>> {
  claim if region is [only] {
    every spot: Spot {
      result.has([spot]) == (spot.side == only.side and spot != only)
    }
  }

  if region is [only] {
    return places.all_spots
      .filter(spot => spot.side == only.side and spot != only)
      .map(spot => [spot])
  }

  across = region.filter_map(spot => spot.on_other_edge())
  if across.size == region.size { [across] } else { [] }
}

// Puts the corrected ones, if there are any, in place of a `--saw` that was given.
fn Sighting.replacing(self, seen: Glimpse, corrected: [Glimpse]) -> Sighting {
  others = @glimpses.filter(other => not other.repeats(seen))
  Sighting { glimpses: others + corrected, clear: @clear }
}

fn in_other_ear(spots: [Spot]) -> List<Spot> {
  spots.map(spot => Spot { ..spot, side: spot.side.other() })
}

fn Sighting.exchanged(self) -> Sighting {
  Sighting {
    glimpses: @glimpses.map(seen => Glimpse { ..seen, spots: in_other_ear(seen.spots) }),
    clear: in_other_ear(@clear),
  }
}

// What's left of a `--saw` without one of its cuts, which is nothing unless it counts several.
fn Glimpse.less_one(self) -> List<Glimpse> {
  if @count is some(count) and count > 1 { [Glimpse { ..self, count: count - 1 }] } else { [] }
}

// What a misplaced `--saw` may become. It moves whole, or by one cut alone if it counts several.
fn Glimpse.moves(self) -> List<List<Glimpse>> {
  regions = destinations(@spots)
  whole: List<List<Glimpse>> = regions.map(spots => [Glimpse { ..self, spots }])
  rest = @less_one()
  if rest.is_empty() { return whole }
  whole + regions.map(spots => rest + [Glimpse { ..self, count: 1, spots }])
}

// The positions of the marks that the animal could have, if this was the only slip.
pub fn Sighting.candidates_after(self, slip: Slip, catalog: Catalog) -> List<Int> {
  claim result.strictly_sorted((a, b) => a < b)
  claim every position in 0..catalog.order.size {
    result.has(position) == @is_true_but_for(slip, catalog.mark(position))
  }

  match slip {
    :misplaced(seen) => {
      moves = seen.moves().map(moved => @replacing(seen, moved))
      catalog.positions().filter(position => moves.any(moved => moved.fits(catalog.mark(position))))
    }
    :exchanged => @exchanged().candidates(catalog)
    :misnamed(seen) => @replacing(seen, [Glimpse { ..seen, meaning: :any_cut }]).candidates(catalog)
    :missed => catalog.positions().filter(position => {
      mark = catalog.mark(position)
      mark.cuts.any(named => @fits(mark, missed: named.gap()))
    })
    :miscounted(seen) => @replacing(seen, seen.less_one()).candidates(catalog)
  }
}
