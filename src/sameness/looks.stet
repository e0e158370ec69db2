// Finds the terms that share an entry in the key, and the order of those entries.
part of sameness

// Gives each outline its look. `shown` has the pieces that the book shows each one taking.
pub fn find_looks(outlines: [Outline], shapes: [Shape], shown: [Set<Piece>]) -> List<Look> {
  rank_looks(group_looks(shapes, shown), outlines.map(ear.visibility))
}

fn group_looks(shapes: [Shape], shown: [Set<Piece>]) -> List<Size> {
  require shapes.size == shown.size
  claim result.size == shapes.size
  claim every i in 0..shapes.size {
    every j in 0..i {
      if shapes[i] == shapes[j] or shown[i].has_any(shown[j]) { result[i] == result[j] }
    }
  }

  grouping.by_likeness(List.filled_by(shapes.size, i => i), (i, j) => {
    shapes[i] == shapes[j] or shown[i].has_any(shown[j])
  })
}

// Numbers the groups from the most visible.
fn rank_looks(groups: [Size], visibilities: [Int]) -> List<Look> {
  require groups.size == visibilities.size
  claim result.size == groups.size
  claim every i in 0..groups.size {
    every j in 0..groups.size { (result[i] == result[j]) == (groups[i] == groups[j]) }
  }

  claim every i in 0..groups.size {
    every j in 0..groups.size {
      result[i] >= result[j] or any best in 0..groups.size {
        groups[best] == groups[i] and visibilities[best] >= visibilities[j]
      }
    }
  }

  by_visibility = List.filled_by(groups.size, i => i).sorted_by(i => -visibilities[i])
  var ranks = Map<Size, Look>()
  spec var leaders = List<Int>()  // the most visible outline of each look so far
  for done, i in by_visibility {
    invariant every k in 0..done { ranks.has(groups[by_visibility[k]]) }
    invariant every group, rank in ranks {
      0 <= rank < leaders.size and groups[leaders[rank]] == group
    }

    invariant every leader in leaders { 0 <= leader < groups.size }
    invariant every leader in leaders {
      every k in done..by_visibility.size { visibilities[leader] >= visibilities[by_visibility[k]] }
    }

    invariant every k in 0..done {
      every rank in 0..ranks[groups[by_visibility[k]]] {
        visibilities[leaders[rank]] >= visibilities[by_visibility[k]]
      }
    }

    invariant leaders.size == ranks.size

    spec leaders = if ranks.has(groups[i]) { leaders } else { leaders + [i] }
    _ = ranks.get_or_insert(groups[i], ranks.size)
  }

  groups.map(group => ranks[group])
}
