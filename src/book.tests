import ./places
import ./samples

test "the contents give each part's first page, however long the title is" {
  title = "A title ".repeat(each(1, 60))
  all = pages(samples.catalog("title: {title}\nfamily: A\nmark: M\nleft tip: fork"))
  lines = samples.lines(all)
  for (name, heading) in [
    ("Find a mark", "Find a mark"),
    ("Pocket pages", "Left ear: fork"),
    ("Only the right ear seen", "Only the right ear seen"),
    ("Family pages", "A"),
  ] {
    index = all.find_where(page => page.heading == heading) else panic("a part is missing")
    expect lines.has("{name} | {index + 1}")
  }

  expect not lines.any(line => line.starts_with("Near twins"))
}

test "a term is printed as it was typed" {
  term = each("Sárggaldat", "sa\u{301}rggaldat", "ČĐŊŠŦŽ ïæöåǩǥʒʹ", "two  spaces: #1")
  catalog = samples.catalog("family: A\ncut: {term}\nsame as: fork\nmark: M\nleft tip: {term}")
  expect draw(catalog).text().contains(">tip: {term}<")
}

type Few = Int where 1 <= it <= 16
type Many = Int where 0 <= it <= 200

// Long lists of terms, long names and large groups move the page breaks through every kind of
// entry.
test "no page break comes between a picture and its name" (marks: Few, words: Few, terms: Many) {
  var text = "family: Giron\n"
  for i in 0..terms { text += "cut: stuorragieška{i}\nsame as: fork\n" }
  for i, spot in places.region("right")[..marks] {
    text += "mark: {"Máret ".repeat(words)}Máret{i}\nleft tip: fork\n"
    text += "{spot}: {samples.usual_term(spot.place.kind())}\n"
  }

  for page in pages(samples.catalog(text)) {
    (top, bottom) = (page.rows[0].svg.text(), page.rows[page.rows.size - 1].svg.text())
    expect not top.contains("class='ears'")
    expect not (bottom.contains("Máret") and bottom.contains("font-weight='700'"))
  }
}

// The size and the text of the heading on the first pocket page, when one cut has all these names.
fn running_heading(names: [Text]) -> (F64, Text) {
  var text = "family: A\nmark: M\nleft tip: {names[0]}\n"
  text += "tip cut: {names[0]}\noutline: -30,0 -30,36 30,36 30,0\n"
  for name in names[1..] { text += "cut: {name}\nsame as: {names[0]}\n" }
  catalog = samples.catalog(text)
  drawn = pocket.pages(catalog)
  expect samples.lines(drawn).join(" ").starts_with("Left ear: {names.join(" / ")} 1 M (A)")

  html = document.bind("", drawn).text()
  (_, some(tag)) = html.cut_text("font-size='") else panic("the page has no text")
  (_, some(content)) = tag.cut('>') else panic("the tag doesn't end")
  (tag.cut('\'').0.to_float() else panic("the size isn't a number"), content.cut('<').0)
}

test "a running heading keeps its size when its cut has many names" {
  names = List.filled_by(9, i => "gieskka{i}")
  expect running_heading(names) == (25.0, "Left ear: gieskka0 / gieskka1 …")
}

type NameLength = Int where 1 <= it <= 34
type NameLengths = List<NameLength> where 1 <= it.size <= 10

// In hundredths of the type's size, of which a heading has room for 2,400.
fn heading_width(names: [Text]) -> Int {
  505 + names.sum(name => 64 * name.size) + 166 * (names.size - 1)
}

test "a running heading has full size, and as many whole names as fit" (
  lengths: NameLengths,
  is_short: Bool,
) {
  names = List.filled_by(lengths.size, i => {
    "{"a".repeat(if is_short { lengths[i] % 6 } else { lengths[i] - 1 })}{i}"
  })

  (size, text) = running_heading(names)
  shown = text.trim_prefix("Left ear: ").trim_suffix(" …").split('/').map(name => name.trim())
  expect shown.size >= 1 and shown.join(" ") == names.first_items(shown.size).join(" ")
  expect text.ends_with(" …") == (shown.size < names.size)
  expect (size == 25.0) == (heading_width(names[..1]) <= 2400)

  room_for = List.filled_by(names.size + 1, count => {
    heading_width(names[..count]) + 133 * Int(count < names.size) <= 2400
  })

  expect shown.size == 1 or room_for[shown.size]
  expect not room_for[shown.size + 1..].has(true)
}

test "a heading's first name is only set smaller if it can't fit alone" {
  (fits, too_long) = ("a".repeat(29), "a".repeat(30))
  expect running_heading([fits, "b"]) == (25.0, "Left ear: {fits} …")
  expect running_heading([too_long]) == (24.7, "Left ear: {too_long}")
  expect running_heading([too_long, "b"]) == (23.5, "Left ear: {too_long} …")
}
