// The usual ways to see only part of a mark, and the marks that then can't be told apart.
import ./catalog { Catalog }
import ./marks { Cut, NamedCut }
import ./ordering { SortKey }
import ./places { Extent, Side }

// How much of each ear can be read.
pub data View { left: Extent = :whole, right: Extent = :whole }

pub fn View.of(self, side: Side) -> Extent {
  if side is :left { @left } else { @right }
}

// A torn ear keeps the cuts that lie at places 3 to 5.
spec fn View.shows(self, named: NamedCut) -> Bool {
  extent = match named.cut.spot.side {
    :left => @left
    :right => @right
  }

  match extent {
    :whole => true
    :inner => named.lies_at is :front(3..=5) | :back(3..=5) | :middle(3..=5)
    :nothing => false
  }
}

spec fn View.shows_cut(self, cuts: [NamedCut], cut: Cut) -> Bool {
  any named in cuts { named.cut == cut and @shows(named) }
}

// Whether someone with this view would see the same cuts on both animals.
pub spec fn View.confuses(self, first: [NamedCut], second: [NamedCut]) -> Bool {
  opaque
  every cut: Cut { @shows_cut(first, cut) == @shows_cut(second, cut) }
}

pub fn View.visible(self, cuts: [NamedCut]) -> List<NamedCut> {
  claim every named: NamedCut { result.has(named) == (cuts.has(named) and @shows(named)) }

  cuts.filter(named => @of(named.cut.spot.side).has(named.lies_at))
}

fn View.key(self, cuts: [NamedCut]) -> SortKey {
  claim ordering.is_key_of(result, cuts.filter(named => @shows(named)))

  ordering.sort_key(@visible(cuts))
}

proof fn keys_tell_apart(
  view: View,
  a: SortKey,
  first: [NamedCut],
  b: SortKey,
  second: [NamedCut],
) {
  require ordering.is_key_of(a, first.filter(named => view.shows(named)))
  require ordering.is_key_of(b, second.filter(named => view.shows(named)))
  claim (a == b) == view.confuses(first, second)

  one = first.filter(named => view.shows(named))
  other = second.filter(named => view.shows(named))
  ordering.keys_give_the_order(a, one, b, other)
  prove every cut: Cut { ordering.has(one, cut) == view.shows_cut(first, cut) }
  prove every cut: Cut { ordering.has(other, cut) == view.shows_cut(second, cut) }
}

// Groups the marks that look the same in this view, in the order of the cuts that it shows.
pub fn View.groups(self, sequence: Catalog) -> List<List<Int>> {
  claim every position in 0..sequence.order.size { result.any(group => group.has(position)) }
  claim every group in result { @is_group(group, sequence) }

  keys = List.filled_by(sequence.order.size, position => @key(sequence.mark(position).cuts))
  prove every a in 0..keys.size {
    every b in 0..keys.size {
      (keys[a] == keys[b]) == @confuses(sequence.mark(a).cuts, sequence.mark(b).cuts)
    }
  } by {
    keys_tell_apart(self, keys[a], sequence.mark(a).cuts, keys[b], sequence.mark(b).cuts)
  }

  group_positions(keys)
}

// A group has just the marks that can't be told from its first.
pub spec fn View.is_group(self, group: [Int], sequence: Catalog) -> Bool {
  group.size > 0
    and (every position in group { 0 <= position < sequence.order.size })
    and every position in 0..sequence.order.size {
      group.has(position) == @confuses(sequence.mark(group[0]).cuts, sequence.mark(position).cuts)
    }
}

fn group_positions(keys: [SortKey]) -> List<List<Int>> {
  claim every i in 0..keys.size { result.any(group => group.has(i)) }
  claim every group in result {
    group.size > 0
      and (every i in group { 0 <= i < keys.size })
      and every i in 0..keys.size { group.has(i) == (keys[group[0]] == keys[i]) }
  }

  by_key = List.filled_by(keys.size, i => i).group_by(i => keys[i])
  by_key.entry_list().sorted_by(group => group.key).map(group => group.value)
}
