// Puts the marks in the order that they're looked up in.
part of catalog

fn lookup_order(marks: [Mark]) -> List<Int> {
  claim is_permutation(result, range_list(0, marks.size))
  claim every index in result { 0 <= index < marks.size }
  claim every j in 0..result.size {
    every i in 0..j { are_in_order(marks, result[i], result[j]) }
  }

  keys = marks.map(mark => ordering.sort_key(mark.cuts))
  proof keys_order_the_marks(marks, keys)
  by_key(keys)
}

// The keys' positions, from the least key to the greatest. Those that tie keep their order.
fn by_key(keys: [ordering.SortKey]) -> List<Int> {
  claim is_permutation(result, range_list(0, keys.size))
  claim every index in result { 0 <= index < keys.size }
  claim every j in 0..result.size {
    every i in 0..j {
      (a, b) = (result[i], result[j])
      keys[a] < keys[b] or (keys[a] == keys[b] and a < b)
    }
  }

  List.filled_by(keys.size, i => i).sorted_by(i => keys[i])
}
