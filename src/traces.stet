// Finds the cuts of a mark that can be seen. One that's wholly in skin that others take away can't.
import ./ear { Cutting }
import ./marks { NamedCut }
import ./vocabulary { Vocabulary }

// Whether `other` could hide this cut. A cut that's written twice doesn't hide itself.
fn may_hide(other: NamedCut, named: NamedCut) -> Bool {
  other.cut.spot.side == named.cut.spot.side
    and (other.piece != named.piece or other.area != named.area)
}

fn cutting(named: NamedCut, vocabulary: Vocabulary) -> Cutting {
  Cutting { outline: vocabulary.terms[named.term].outline, place: named.cut.spot.place }
}

fn is_hidden(named: NamedCut, others: [NamedCut], vocabulary: Vocabulary) -> Bool {
  covers = others.filter(other => may_hide(other, named))
  not covers.is_empty()
    and ear.is_covered(cutting(named, vocabulary), covers.map(other => cutting(other, vocabulary)))
}

// Nobody is expected to see a cut that the mark doesn't have, and no cut ear passes for uncut.
pub spec fn stand_for(traces: [NamedCut], cuts: [NamedCut]) -> Bool {
  (every named in traces { cuts.has(named) }) and every named in cuts {
    any seen in traces { seen.cut.spot.side == named.cut.spot.side }
  }
}

pub fn of(cuts: [NamedCut], vocabulary: Vocabulary) -> List<NamedCut> {
  claim stand_for(result, cuts)

  // Cuts may hide each other, as a whole does its two halves. So the smallest are dropped first,
  // and only those that are left can hide any more.
  var kept = Set.of(cuts).keys().sorted_by(named => (named.area, named.piece))
  for named in copy kept {
    invariant stand_for(kept, cuts)

    if is_hidden(named, kept, vocabulary) { kept.retain(other => other != named) }
  }

  cuts.filter(named => kept.has(named))
}
