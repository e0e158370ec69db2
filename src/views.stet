// The usual ways to see only part of a mark, and the marks that then can't be told apart.
import ./catalog { Catalog }
import ./marks { NamedCut }
import ./ordering
import ./places { Extent, Side }

// How much of each ear can be read.
pub data View { left: Extent = :whole, right: Extent = :whole }

pub fn View.of(self, side: Side) -> Extent {
  if side is :left { @left } else { @right }
}

pub fn View.visible(self, cuts: [NamedCut]) -> List<NamedCut> {
  cuts.filter(named => @of(named.cut.spot.side).has(named.lies_at))
}

// Groups the marks that look the same in this view, in the order of the cuts that it shows.
pub fn View.groups(self, sequence: Catalog) -> List<List<Int>> {
  by_look = sequence.positions()
    .group_by(position => ordering.sort_key(@visible(sequence.mark(position).cuts)))
  by_look.entry_list().sorted_by(group => group.key).map(group => group.value)
}
