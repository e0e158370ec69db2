// Puts the parts of the pocketbook in order.
import markup
import ./catalog { Catalog }
import ./document
import ./pages/families
import ./pages/half_seen { Comparison }
import ./pages/near_twins
import ./pages/pocket

pub fn draw(catalog: Catalog) -> Html {
  pages = pocket.pages(catalog)
    + near_twins.pages(catalog)
    + Comparison.all.flat_map(comparison => half_seen.pages(catalog, comparison))
    + families.pages(catalog)
  document.bind(catalog.register.title, pages)
}
