// The order that marks are looked up in: what it is, and the sort key that gives it.
part proofs/ordering

import ./marks { Cut, NamedCut }
import ./places { Place }

// An ear is read from its tip, and then along its front, its back and its middle.
spec fn is_read_before(first: Place, second: Place) -> Bool {
  match (first, second) {
    (_, :tip) => false
    (:front(a), :front(b)) | (:back(a), :back(b)) | (:middle(a), :middle(b)) => a < b
    (:tip, _) | (:front(_), _) | (:back(_), :middle(_)) => true
    else => false
  }
}

// The more visible cut comes first, and then the left ear before the right.
pub spec fn outranks(first: Cut, second: Cut) -> Bool {
  if first.look != second.look { return first.look < second.look }
  if first.spot.side != second.spot.side { return first.spot.side is :left }
  is_read_before(first.spot.place, second.spot.place)
}

pub spec fn has(cuts: [NamedCut], cut: Cut) -> Bool {
  any named in cuts { named.cut == cut }
}

pub spec fn same_cuts(first: [NamedCut], second: [NamedCut]) -> Bool {
  every cut: Cut { has(first, cut) == has(second, cut) }
}

spec fn agree_above(first: [NamedCut], second: [NamedCut], limit: Cut) -> Bool {
  every cut: Cut {
    not outranks(cut, limit) or has(first, cut) == has(second, cut)
  }
}

// Marks go as words do, with their cuts from the highest down as the letters. So where two part,
// the first either has no cuts left, or has the one that outranks the other's.
pub spec fn goes_before(first: [NamedCut], second: [NamedCut]) -> Bool {
  any later in second {
    has_run_out =
      agree_above(first, second, later.cut) and first.all(named => outranks(named.cut, later.cut))
    has_run_out or any earlier in first {
      outranks(earlier.cut, later.cut)
        and not has(second, earlier.cut)
        and agree_above(first, second, earlier.cut)
    }
  }
}

// Nobody has to leaf back: a mark never comes after one whose cuts are all less visible, and two
// marks can't each go first.
pub proof fn most_visible_goes_first(first: [NamedCut], second: [NamedCut]) {
  require goes_before(first, second)
  claim not goes_before(second, first)
  claim first.is_empty() or every later in second {
    any earlier in first { not outranks(later.cut, earlier.cut) }
  }
}

pub type Precedence = (Int, Int, Int)
pub type SortKey = List<Precedence>

pub fn precedence(cut: Cut) -> Precedence {
  (cut.look, Int(cut.spot.side), cut.spot.place.reading_order())
}

pub proof fn precedence_is_rank(first: Cut, second: Cut) {
  claim (precedence(first) < precedence(second)) == outranks(first, second)
  claim (precedence(first) == precedence(second)) == (first == second)
}

pub spec fn is_key_of(key: [Precedence], cuts: [NamedCut]) -> Bool {
  key.strictly_sorted((a, b) => a < b)
    and (every named in cuts { key.has(precedence(named.cut)) })
    and every letter in key {
      any named in cuts { precedence(named.cut) == letter }
    }
}

pub fn sort_key(cuts: [NamedCut]) -> SortKey {
  claim is_key_of(result, cuts)

  var key = cuts.map(named => precedence(named.cut)).sorted()
  key.dedup()
  key
}

pub proof fn keys_give_the_order(a: SortKey, first: [NamedCut], b: SortKey, second: [NamedCut]) {
  require is_key_of(a, first), is_key_of(b, second)
  claim (a == b) == same_cuts(first, second)
  claim if a < b { goes_before(first, second) }

  if a < b {
    prove any k in 0..b.size { part_at(a, b, k) }
    prove every k in 0..b.size {
      if part_at(a, b, k) { goes_before(first, second) }
    } by {
      decided_at(a, first, b, second, k)
    }
  }
}
