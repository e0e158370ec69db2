// Orders things that are described in terms of each other, as a mark is in terms of a relative's.

// Lists each item after its parent, and before that parent's next child, as a family tree reads. An
// item is left out if its parents go round in a circle.
pub fn parents_first(parents: [Int?]) -> List<Int> {
  var children = List.filled(parents.size, List<Int>()), waiting = List<Int>()
  for item, parent in reverse parents {
    if parent is some(above) { children[above].push(item) } else { waiting.push(item) }
  }

  var order = List<Int>()
  while waiting.pop() is some(item) {
    order.push(item)
    waiting.extend(children[item])
  }

  order
}

test parents_first {
  []                       => []
  [2, none, none, 1, 3, 1] => [1, 3, 4, 5, 2, 0]
  [1, 0, 1, none, 4]       => [3]
}
