type Room = Int where 1 <= it <= width
type RowHeight = Int where 1 <= it <= height

test "wrapping keeps every character" (words: List<Text>, style: Style, room: Room) {
  text = words.join(" ")
  lines = wrap(text, style, room)
  expect lines.join(" ") == text
  expect lines.all(part => text_width(part, style) <= F64(room) or not part.has(' '))
}

test "a word that's too long is set smaller, and markup in it is only text" {
  svg = line("<mmmm&mmm>", :quiet, Column { width: 125 }).svg
  expect svg.text().contains("font-size='12.5'")
  expect svg.text().contains(">&lt;mmmm&amp;mmm&gt;<")
}

fn page_heights(blocks: [List<Int>]) -> List<List<Int>> {
  pages = paginate("", blocks.map(block => block.map(size => Row { height: size })))
  pages.map(page => page.rows.map(row => row.height))
}

test page_heights {
  []                       => []
  [[1000], [200, 70]]      => [[1000, 200, 70]]
  [[1000], [200, 71]]      => [[1000], [200, 71]]
  [[100], [500, 500, 500]] => [[100, 500, 500], [500]]
  [[700], [500, 500, 500]] => [[700], [500, 500], [500]]
}

test "no page is empty or overfull" (blocks: List<List<RowHeight>>) {
  pages = page_heights(blocks.map(block => block.map(size => Int(size))))
  expect pages.all(page => 0 < page.sum() <= height)
}

test "rows side by side are as tall as the taller" {
  (short, long) = (space(5), space(3) + space(4))
  expect beside(short, long).map(row => row.height) == [5, 4]
  expect beside(long, short).map(row => row.height) == [5, 4]
}

test "a name that's longer than a page fills its pages, and ends beside its picture" {
  name = label("Máret", :name)[0]
  pages = paginate("", [List.filled(each(1..=80), name) + space(200)])
  expect pages[..pages.size - 1].all(page => page.rows.size >= 25)
  expect pages[pages.size - 1].rows.size > 1
}
