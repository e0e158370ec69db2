import ./places { Spot }
import ./samples

type Spots = List<Spot> where 1 <= it.size <= 3
type Herd = List<Spots> where it.size <= 6

fn can_read(view: View, spot: Spot) -> Bool {
  text = "{spot}"
  is_outer = ["tip", "1", "2"].any(ending => text.ends_with(ending))
  extent = if text.starts_with("left") { view.left } else { view.right }
  extent is :whole or (extent is :inner and not is_outer)
}

test "marks share a group just when all that shows is the same" (herd: Herd, view: View) {
  catalog = samples.catalog(samples.with_cuts_at(herd.map(spots => copy spots[..])))
  groups = view.groups(catalog)
  expect groups.flat_map(group => group).sorted() == catalog.positions()

  shown = catalog.order.map(i => Set.of(herd[i].filter(spot => can_read(view, spot))))
  for a in catalog.positions() {
    for b in catalog.positions() {
      expect groups.any(group => group.has(a) and group.has(b)) == (shown[a] == shown[b])
    }
  }
}

test "a cut that lies in the torn part is lost, whichever place it was described at" {
  catalog = samples.catalog("""
    {samples.hole_aside}
    family: A
    mark: Fork
    left tip: fork
    mark: Torn off
    left middle 3: aside
    mark: Still there
    left middle 4: aside
    """)
  groups = View { left: :inner }.groups(catalog)
  expect groups.map(group => group.map(position => catalog.mark(position).owner))
    == [["Fork", "Torn off"], ["Still there"]]
}
