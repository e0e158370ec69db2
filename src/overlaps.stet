// Finds the cuts of a mark that would run into each other.
import ./ear
import ./geometry { Point }
import ./marks { Mark, NamedCut, Register }
import ./places { Side }

data Footprint { side: Side, polygon: List<Point> }

fn Footprint.clashes(self, other: Footprint) -> Bool {
  @side == other.side and ear.overlap(@polygon, other.polygon)
}

pub fn find(register: Register, mark: Mark) -> List<(NamedCut, NamedCut)> {
  footprints = mark.cuts.map(named => Footprint {
    side: named.cut.spot.side,
    polygon: ear.cut_out(register.term(named).outline, named.cut.spot.place),
  })

  clashing_pairs(footprints).map(((i, j)) => (mark.cuts[i], mark.cuts[j]))
}

fn clashing_pairs(footprints: [Footprint]) -> List<(Int, Int)> {
  // No pair of cuts goes untried.
  claim every i in 0..footprints.size {
    every j in i + 1..footprints.size {
      if footprints[i].clashes(footprints[j]) { result.has((i, j)) }
    }
  }

  var pairs = List<(Int, Int)>()
  for i in 0..footprints.size {
    for j in i + 1..footprints.size {
      if footprints[i].clashes(footprints[j]) { pairs.push((i, j)) }
    }
  }

  pairs
}

pub fn describe(register: Register, mark: Mark) -> List<Text> {
  find(register, mark).map(((first, second)) => {
    "{register.describe(first)} overlaps {register.describe(second)}"
  })
}
