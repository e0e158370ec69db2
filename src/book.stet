// Puts the parts of the pocketbook in order.
import markup
import ./catalog { Catalog }
import ./document
import ./pages/families
import ./pages/near_twins
import ./pages/pocket

pub fn draw(catalog: Catalog) -> Html {
  document.bind(
    catalog.register.title,
    pocket.pages(catalog) + near_twins.pages(catalog) + families.pages(catalog),
  )
}
