// Finds the cuts of a mark that would run into each other.
import ./ear
import ./geometry { Point }
import ./marks { Mark, NamedCut, Register }
import ./places { Side }

data Footprint { side: Side, polygon: List<Point> }

fn Footprint.clashes(self, other: Footprint) -> Bool {
  @side == other.side and ear.overlap(@polygon, other.polygon)
}

// Whether two cuts are in one ear, and their own outlines meet at the places where they're cut.
pub spec fn would_overlap(register: Register, first: NamedCut, second: NamedCut) -> Bool {
  opaque
  if first.cut.spot.side != second.cut.spot.side { return false }
  one = try_cut_out(register, first) else return false
  other = try_cut_out(register, second) else return false
  ear.overlap(one, other) returns _ and ear.overlap(one, other)
}

// It's none only if the program would panic on this cut.
spec fn try_cut_out(register: Register, named: NamedCut) -> List<Point>? {
  term = try register.vocabulary.terms.get(named.term)
  place = named.cut.spot.place
  if not (ear.cut_out(term.outline, place) returns _) { return none }
  ear.cut_out(term.outline, place)
}

pub fn find(register: Register, mark: Mark) -> List<(NamedCut, NamedCut)> {
  claim every j, second in mark.cuts {
    every first in mark.cuts[..j] {
      if would_overlap(register, first, second) { result.has((first, second)) }
    }
  }

  claim every pair in result { would_overlap(register, pair.0, pair.1) }

  footprints = mark.cuts.map(named => Footprint {
    side: named.cut.spot.side,
    polygon: register.cut_out(named),
  })

  clashing_pairs(footprints).map(((i, j)) => (mark.cuts[i], mark.cuts[j]))
}

fn clashing_pairs(footprints: [Footprint]) -> List<(Int, Int)> {
  // No pair of cuts goes untried.
  claim every i in 0..footprints.size {
    every j in i + 1..footprints.size {
      if footprints[i].clashes(footprints[j]) { result.has((i, j)) }
    }
  }

  claim every pair in result {
    0 <= pair.0 < pair.1 < footprints.size and footprints[pair.0].clashes(footprints[pair.1])
  }

  var pairs = List<(Int, Int)>()
  for i in 0..footprints.size {
    for j in i + 1..footprints.size {
      if footprints[i].clashes(footprints[j]) { pairs.push((i, j)) }
    }
  }

  pairs
}

pub fn message(register: Register, first: NamedCut, second: NamedCut) -> Text {
  "{register.describe(first)} overlaps {register.describe(second)}"
}

pub fn describe(register: Register, mark: Mark) -> List<Text> {
  claim every j, second in mark.cuts {
    every first in mark.cuts[..j] {
      if would_overlap(register, first, second) { result.has(message(register, first, second)) }
    }
  }

  find(register, mark).map(((first, second)) => message(register, first, second))
}
