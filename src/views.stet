// The usual ways to see only part of a mark, and the marks that then can't be told apart.
import ./catalog { Catalog }
import ./marks { NamedCut }
import ./ordering
import ./places { Extent, Side }
import ./sameness { Gap, Piece }

// How much of each ear can be read.
pub data View { left: Extent = :whole, right: Extent = :whole }

pub fn View.of(self, side: Side) -> Extent {
  if side is :left { @left } else { @right }
}

// A torn ear keeps the cuts that lie only at places 3 to 5.
spec fn View.shows(self, named: NamedCut) -> Bool {
  extent = match named.cut.spot.side {
    :left => @left
    :right => @right
  }

  match extent {
    :whole => true
    :inner => every place in named.lies_at {
      place is :front(3..=5) | :back(3..=5) | :middle(3..=5)
    }
    :nothing => false
  }
}

spec fn View.shows_gap(self, cuts: [NamedCut], gap: Gap) -> Bool {
  any named in cuts { named.gap() == gap and @shows(named) }
}

// Whether someone with this view would see the same cuts on both animals.
pub spec fn View.confuses(self, first: [NamedCut], second: [NamedCut]) -> Bool {
  opaque
  every gap: Gap { @shows_gap(first, gap) == @shows_gap(second, gap) }
}

pub fn View.visible(self, cuts: [NamedCut]) -> List<NamedCut> {
  claim every named: NamedCut { result.has(named) == (cuts.has(named) and @shows(named)) }

  cuts.filter(named => named.lies_at.all(place => @of(named.cut.spot.side).has(place)))
}

// The gaps that show, in an order that doesn't depend on how they were written.
type Key = List<(Piece, Int)>

fn letter(gap: Gap) -> (Piece, Int) { (gap.piece, Int(gap.side)) }

spec fn View.is_key_of(self, key: Key, cuts: [NamedCut]) -> Bool {
  key.strictly_sorted((a, b) => a < b)
    and (every gap: Gap { key.has(letter(gap)) == @shows_gap(cuts, gap) })
    and every each in key {
      any named in cuts { letter(named.gap()) == each }
    }
}

fn View.key(self, cuts: [NamedCut]) -> Key {
  claim @is_key_of(result, cuts)

  var key = @visible(cuts).map(named => letter(named.gap())).sorted()
  key.dedup()
  key
}

proof fn keys_tell_apart(view: View, a: Key, first: [NamedCut], b: Key, second: [NamedCut]) {
  require view.is_key_of(a, first), view.is_key_of(b, second)
  claim (a == b) == view.confuses(first, second)

  if view.confuses(first, second) {
    prove every named in first { a.has(letter(named.gap())) == b.has(letter(named.gap())) } by {
      keys_agree_on(view, a, first, b, second, named.gap())
    }

    prove every named in second { a.has(letter(named.gap())) == b.has(letter(named.gap())) } by {
      keys_agree_on(view, a, first, b, second, named.gap())
    }

    prove every each in a { b.has(each) }
    prove every each in b { a.has(each) }
    prove a == b
  }
}

proof fn keys_agree_on(
  view: View,
  a: Key,
  first: [NamedCut],
  b: Key,
  second: [NamedCut],
  gap: Gap,
) {
  require view.is_key_of(a, first), view.is_key_of(b, second), view.confuses(first, second)
  claim a.has(letter(gap)) == b.has(letter(gap))
}

fn View.keys(self, catalog: Catalog) -> List<Key> {
  claim result.size == catalog.order.size
  claim every a in 0..result.size {
    every b in 0..result.size {
      (result[a] == result[b]) == @confuses(catalog.mark(a).traces, catalog.mark(b).traces)
    }
  }

  keys = List.filled_by(catalog.order.size, position => @key(catalog.mark(position).traces))
  prove every a in 0..keys.size {
    every b in 0..keys.size {
      (keys[a] == keys[b]) == @confuses(catalog.mark(a).traces, catalog.mark(b).traces)
    }
  } by {
    keys_tell_apart(self, keys[a], catalog.mark(a).traces, keys[b], catalog.mark(b).traces)
  }

  keys
}

// For each of these marks, those that aren't covered and look the same as it in this view.
pub fn View.left_out_like(self, catalog: Catalog, shown: [Int]) -> List<List<Int>> {
  require every position in shown { 0 <= position < catalog.order.size }
  claim result.size == shown.size
  claim every i, others in result {
    others.strictly_sorted((a, b) => a < b) and every other: Int {
      others.has(other)
        == (0 <= other < catalog.order.size
          and not catalog.covers(other)
          and @confuses(catalog.mark(shown[i]).traces, catalog.mark(other).traces))
    }
  }

  keys = @keys(catalog)
  left_out = catalog.positions().filter(position => not catalog.covers(position))
  shown.map(position => with_same_key(keys, position, left_out))
}

fn with_same_key(keys: [Key], position: Int, others: [Int]) -> List<Int> {
  proved require 0 <= position < keys.size and every i in others { 0 <= i < keys.size }
  proved require others.strictly_sorted((a, b) => a < b)
  claim result.strictly_sorted((a, b) => a < b)
  claim every i: Int {
    result.has(i) == (others.has(i) and keys[position] == keys[i])
  }

  others.filter(i => keys[position] == keys[i])
}

// Groups the covered marks that look the same in this view, in the order of the cuts that it shows.
pub fn View.groups(self, catalog: Catalog) -> List<List<Int>> {
  claim every position in 0..catalog.order.size {
    if catalog.covers(position) { result.any(group => group.has(position)) }
  }

  claim every group in result { @is_group(group, catalog) }

  keys = @keys(catalog)
  sort_keys =
    catalog.positions().map(position => ordering.sort_key(@visible(catalog.mark(position).traces)))
  group_positions(keys, catalog.covered()).sorted_by(group => sort_keys[group[0]])
}

// A group has just the covered marks that can't be told from its first.
pub spec fn View.is_group(self, group: [Int], catalog: Catalog) -> Bool {
  group.size > 0
    and (every position in group { 0 <= position < catalog.order.size })
    and every position in 0..catalog.order.size {
      group.has(position)
        == (catalog.covers(position)
          and @confuses(catalog.mark(group[0]).traces, catalog.mark(position).traces))
    }
}

fn group_positions(keys: [Key], positions: [Int]) -> List<List<Int>> {
  proved require every i in positions { 0 <= i < keys.size }
  claim every i in positions { result.any(group => group.has(i)) }
  claim every group in result {
    group.size > 0 and (every i in group { 0 <= i < keys.size }) and every i in 0..keys.size {
      group.has(i) == (positions.has(i) and keys[group[0]] == keys[i])
    }
  }

  positions.group_by(i => keys[i]).values()
}
