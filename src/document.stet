// Binds pages into one HTML file, which needs nothing else to be read or printed.
import markup
import ./drawing
import ./layout { Column, Page, Row }

const style: Html = embed "style.html"

fn placed(row: Row, top: Int) -> Html { "<g transform='translate(75 {top})'>{row.svg}</g>\n" }

fn draw_page(page: Page, number: Int) -> Html {
  var parts: List<Html> = [
    placed(layout.running_heading(page.heading), 58),
    placed(layout.line(page.corner, :name, Column { x: 620, width: 280, anchor: :end }), 50),
  ]

  var top = 115
  for row in page.rows {
    if not row.svg.text().is_empty() { parts.push(placed(row, top)) }
    top += row.height
  }

  parts.push(placed(layout.line("page {number}", :quiet, Column { anchor: :middle }), 1400))
  "<svg class='page' viewBox='0 0 1050 1480'>\n{parts}</svg>\n"
}

pub fn bind(title: Str, pages: [Page]) -> Html {
  drawn = List.filled_by(pages.size, i => draw_page(pages[i], i + 1))
  """
    <!DOCTYPE html>
    <html><head><meta charset='utf-8'/>
    <meta name='viewport' content='width=device-width, initial-scale=1'/>
    <title>{title}</title>
    {style}</head><body>
    {drawing.ear_definition()}
    {drawn}</body></html>

    """
}
