// Groups things that are nearly the same, since two families seldom draw one cut exactly alike.
import graph

// Gives each item the number of a group. Items share one if they're alike, or if a chain of such
// items joins them.
pub fn by_likeness<T>(items: [T], are_alike: fn(T, T) -> Bool) -> List<Size> {
  claim result.size == items.size
  claim every i in 0..items.size {
    every j in 0..i {
      if are_alike(items[i], items[j]) { result[i] == result[j] }
    }
  }

  var groups = graph.UnionFind()
  for i in 0..items.size {
    for j in 0..i {
      invariant every a in 0..=i {
        every b in 0..a {
          if (a < i or b < j) and are_alike(items[a], items[b]) {
            groups.smallest_in_set(a) == groups.smallest_in_set(b)
          }
        }
      }

      if groups.find(i) != groups.find(j) and are_alike(items[i], items[j]) {
        _ = groups.union(i, j)
      }
    }
  }

  groups.labels(items.size)
}
