// Puts the parts of the pocketbook in order.
import markup
import ./catalog { Catalog }
import ./document
import ./layout { Block, Page }
import ./near { Near }
import ./pages/families
import ./pages/front { ContentsLine }
import ./pages/half_seen { Comparison }
import ./pages/near_twins
import ./pages/pocket

data Part { title: Text, pages: List<Page> }

fn parts(catalog: Catalog) -> List<Part> {
  var all: List<Part> = [
    Part { title: front.key_title, pages: front.key(catalog) },
    Part { title: pocket.title, pages: pocket.pages(catalog) },
    Part { title: near_twins.title, pages: near_twins.pages(catalog) },
  ]
  for comparison in Comparison.all {
    all.push(Part { title: comparison.title, pages: half_seen.pages(catalog, comparison) })
  }

  all.push(Part { title: families.title, pages: families.pages(catalog) })
  all.retain(each => not each.pages.is_empty())
  all
}

fn contents(all: [Part], first_page: Int) -> List<ContentsLine> {
  List.filled_by(all.size, i => {
    ContentsLine {
      title: all[i].title,
      page: first_page + all[..i].sum(earlier => earlier.pages.size),
    }
  })
}

fn pages(catalog: Catalog) -> List<Page> {
  all = parts(catalog)

  // The cover's length depends on the title, but not on the page numbers in its contents.
  cover_length = front.cover(catalog, contents(all, 1)).size
  var bound = front.cover(catalog, contents(all, cover_length + 1))
  for each in take all { bound.append(each.pages) }
  bound
}

pub fn draw(catalog: Catalog) -> Html { document.bind(catalog.register.title, pages(catalog)) }

// The marks that fit one sighting or are near it, drawn and numbered as in the pocket pages.
pub fn draw_candidates(catalog: Catalog, summary: Str, positions: [Int], nearby: Near) -> Html {
  var blocks: List<Block> = [layout.rule()]
  for position in positions { blocks.push(pocket.entry(catalog, position)) }
  for section in nearby.sections {
    blocks.push(layout.band(section.heading) + pocket.entry(catalog, section.positions[0]))
    for position in section.positions[1..] { blocks.push(pocket.entry(catalog, position)) }
  }

  for line in nearby.closing { blocks.push(layout.paragraph(line, :label)) }
  document.bind(catalog.register.title, layout.chapter("Whose could it be?", summary, blocks))
}
