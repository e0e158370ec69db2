// Finds the cuts of a mark that would run into each other.
import ./ear
import ./geometry { Point }
import ./marks { Mark, NamedCut, Register }
import ./places { Side }

data Footprint { side: Side, polygon: List<Point> }

pub fn find(register: Register, mark: Mark) -> List<(NamedCut, NamedCut)> {
  footprints = mark.cuts.map(named => Footprint {
    side: named.cut.spot.side,
    polygon: ear.cut_out(register.term(named).outline, named.cut.spot.place),
  })

  var pairs = List<(NamedCut, NamedCut)>()
  for i, first in footprints {
    for j in i + 1..footprints.size {
      if first.side == footprints[j].side and ear.overlap(first.polygon, footprints[j].polygon) {
        pairs.push((mark.cuts[i], mark.cuts[j]))
      }
    }
  }

  pairs
}

pub fn describe(register: Register, mark: Mark) -> List<Text> {
  find(register, mark).map(((first, second)) => {
    "{register.describe(first)} overlaps {register.describe(second)}"
  })
}
