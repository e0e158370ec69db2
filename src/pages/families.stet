// The family pages. Each family starts on a new page, and each mark follows the one that it comes
// from.
import ../catalog { Catalog }
import ../drawing
import ../layout { Block, Page }
import ../lineage
import ../marks { NamedCut }
import ./pocket

pub const title = "Family pages"

// How a mark comes from its relative's.
data Descent { sentence: Text, new_cuts: List<NamedCut> }

fn descent(catalog: Catalog, position: Int) -> Descent? {
  register = catalog.register
  mark = catalog.mark(position)
  relative = try mark.relative
  inherited = marks.inherit(register.marks[relative.mark].cuts, relative.is_mirrored)
  new_cuts = marks.missing_from(mark.cuts, inherited)

  var sentence = if relative.is_mirrored { "Mirror of " } else { "Like " }
  sentence += catalog.label(catalog.position_of(relative.mark))
  for named in new_cuts { sentence += ", with {register.describe(named)}" }
  for named in marks.missing_from(inherited, mark.cuts) {
    sentence += ", without {register.describe(named)}"
  }

  Descent { sentence, new_cuts }
}

fn entry(catalog: Catalog, position: Int) -> Block {
  mark = catalog.mark(position)
  origin = descent(catalog, position)
  var rows = layout.label("{position + 1} {mark.owner}", :name)
  rows += drawing.ears(catalog.register, mark.cuts, layout.picture_column, origin?.new_cuts else [])
  rows += pocket.cut_lists(catalog.register, mark)
  if origin is some(known) { rows += layout.paragraph(known.sentence, :pointer) }
  for note in mark.notes { rows += layout.paragraph(note, :quiet) }
  rows + layout.rule()
}

pub fn pages(catalog: Catalog) -> List<Page> {
  register = catalog.register
  tree = lineage.parents_first(register.marks.map(mark => mark.relative?.mark))
  var all = List<Page>()
  for family, name in register.families {
    if not catalog.covers_family(family) { continue }
    own = tree.filter(i => register.marks[i].family == family)
    introduction = "The family has {own.size.with_noun("mark", "marks")}. A ring shows a new cut."
    all += layout.chapter(name, introduction, own.map(i => entry(catalog, catalog.position_of(i))))
  }

  all
}
