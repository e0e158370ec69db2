// Each pair of covered marks that are easily confused, side by side.
import ../catalog { Catalog }
import ../drawing
import ../layout { Block, Column, Page, Row }
import ../marks { NamedCut }

pub const title = "Near twins"

data Half { name: List<Row>, picture: List<Row>, caption: List<Row> }

fn half(catalog: Catalog, position: Int, twin: Int, column: Column) -> Half {
  cuts = catalog.mark(position).cuts
  extra = marks.missing_from(cuts, catalog.mark(twin).cuts)
  likeness = catalog.likeness(position, twin)
  caption: Text = match likeness {
    :same => "looks the same"
    :mirrored => "mirror image"
    :reads_alike => "reads alike"
    :one_cut => if extra.first() is some(named) {
      catalog.register.describe(named)
    } else {
      "without that cut"
    }
  }

  ringed: List<NamedCut> = if likeness is :one_cut | :reads_alike { extra } else { [] }
  Half {
    name: layout.label(catalog.label(position), :label, column),
    picture: drawing.ears(catalog.register, cuts, column, ringed),
    caption: layout.paragraph(caption, :pointer, column),
  }
}

fn pair(catalog: Catalog, position: Int, twin: Int) -> Block {
  first = half(catalog, position, twin, layout.left_half)
  second = half(catalog, twin, position, layout.right_half)
  rows = layout.beside(first.name, second.name)
    + layout.beside(first.picture, second.picture)
    + layout.beside(first.caption, second.caption)
  layout.divided(rows) + layout.rule()
}

pub fn pages(catalog: Catalog) -> List<Page> {
  pairs = catalog.covered().flat_map(position => {
    catalog.twins[position]
      .filter(twin => twin > position and catalog.covers(twin))
      .map(twin => pair(catalog, position, twin))
  })

  layout.chapter(title, "A ring shows the cut that tells two marks apart.", pairs)
}
