// Puts the marks in the order that they're looked up in.
part of catalog

fn lookup_order(marks: [Mark]) -> List<Int> {
  claim is_permutation(result, range_list(0, marks.size))
  claim every index in result { 0 <= index < marks.size }
  claim every j in 0..result.size {
    every i in 0..j { are_in_order(marks, result[i], result[j]) }
  }

  keys = marks.map(mark => ordering.sort_key(mark.cuts))
  proof keys_order_the_marks(marks, keys)
  order = List.filled_by(keys.size, i => i).sorted_by(i => keys[i])
  prove every j in 0..order.size {
    every i in 0..j {
      keys[order[i]] < keys[order[j]] or (keys[order[i]] == keys[order[j]] and order[i] < order[j])
    }
  }

  order
}
