// Sets text and pictures on A6 pages, in tenths of a millimeter. Everything is cut into short rows,
// so that an entry of any length can run on to the next page.
import markup

pub const width = 900
pub const height = 1270

// A strip as wide as the text, drawn from its top left corner. It may belong to a numbered mark.
pub data Row { height: Int, svg: Html = "", number: Int? = none, stays_with_next: Bool = false }

// Rows that stay on one page if they can.
pub type Block = List<Row>

pub data Page { heading: Text, corner: Text = "", rows: List<Row> }

pub table Style | size: Int | weight: Int | color: Literal {
  title         | 66        | 700         | "#111"
  heading       | 46        | 700         | "#111"
  band          | 31        | 700         | "#fff"
  name          | 33        | 700         | "#111"
  label         | 27        | 700         | "#111"
  body          | 27        | 400         | "#111"
  quiet         | 25        | 400         | "#555"
  pointer       | 25        | 400         | "#a31515"
  alert         | 25        | 700         | "#a31515"
}

pub type Anchor = start | middle | end
pub data Column { x: Int = 0, width: Int = width, anchor: Anchor = :start }

pub const left_half = Column { width: 425, anchor: :middle }
pub const right_half = Column { x: 475, width: 425, anchor: :middle }
pub const picture_column = Column { x: 90, width: 720 }

// In hundredths of the font's size. The reader's browser chooses the font, so these suit a wide
// one.
table char_width(char: Char) -> Int {
  ' ' or 'i' or 'j' or 'l' or 'I' or '.' or ',' => 33
  'f' or 'r' or 't' or ':' or '-' or '(' or ')' => 42
  'm' or 'w' or 'æ' or 'M' or 'W' => 100
  'a'..='z' or '0'..='9' or 'à'..='ÿ' or 'č' or 'đ' or 'ŋ' or 'š' or 'ŧ' or 'ž' => 64
  'A'..='Z'                       => 79
  else                            => 100
}

fn text_width(text: Str, style: Style) -> F64 {
  boldness = if style.weight > 400 { 1.13 } else { 1.0 }
  F64(text.char_list().sum(char_width) * style.size) / 100.0 * boldness
}

// Breaks only at spaces, so that no term is hyphenated or cut short.
fn wrap(text: Str, style: Style, room: Int) -> List<Text> {
  claim result.join(" ") == text

  var lines = List<Text>()
  words = text.split(' ').list()
  proof parts_rejoin(text, words, " ")
  for i, word in words {
    invariant lines.is_empty() == (i == 0) and lines.join(" ") == words[..i].join(" ")

    if lines.last() is some(last) and text_width("{last} {word}", style) <= F64(room) {
      lines[lines.size - 1] += " {word}"
    } else {
      lines.push(word)
    }
  }

  lines
}

// Sets the text on one line, in smaller letters if it's too long for its column.
pub fn line(text: Str, style: Style, column: Column = Column {}) -> Row {
  room = F64(column.width)
  size = F64(style.size) * room / max(text_width(text, style), room)
  x = match column.anchor {
    :start => column.x
    :middle => column.x + column.width / 2
    :end => column.x + column.width
  }

  Row {
    height: style.size * 13 / 10,
    svg: "<text x='{x}' y='{style.size}' font-size='{size.to_fixed(1)}' font-weight='{style.weight}' fill='{style.color}' text-anchor='{column.anchor}'>{text}</text>",
  }
}

const heading_room = 600
const ellipsis = " …"

fn fits_heading(text: Str) -> Bool { text_width(text, :quiet) <= F64(heading_room) }

// Joins as many whole names as fit at the top of a page. The first is always there.
pub fn shorten_heading(names: [Text]) -> Text {
  whole = names.join(" / ")
  if names.size == 1 or fits_heading(whole) { return whole }

  var kept = names[0]
  for name in names[1..] {
    if not fits_heading("{kept} / {name}{ellipsis}") { break }
    kept += " / {name}"
  }

  kept + ellipsis
}

// A name that only just fits keeps its size, and its ellipsis hangs into the gap beside it.
pub fn running_heading(text: Str) -> Row {
  room = if fits_heading(text.trim_suffix(ellipsis)) { width } else { heading_room }
  line(text, :quiet, Column { width: room })
}

pub fn paragraph(text: Str, style: Style, column: Column = Column {}) -> List<Row> {
  wrap(text, style, column.width).map(part => line(part, style, column))
}

// A paragraph that names the picture below it, and so stays on that picture's page.
pub fn label(text: Str, style: Style, column: Column = Column {}) -> List<Row> {
  paragraph(text, style, column).map(row => Row { ..row, stays_with_next: true })
}

pub fn numbers(first: Int, last: Int) -> Text {
  if first == last { "No. {first}" } else { "No. {first}–{last}" }
}

pub fn Row.lowered(self, by: Int) -> Row {
  Row { ..self, height: @height + by, svg: "<g transform='translate(0 {by})'>{@svg}</g>" }
}

pub fn space(size: Int) -> List<Row> { [Row { height: size }] }

pub fn rule() -> List<Row> {
  [Row { height: 26, svg: "<rect y='12' width='{width}' height='2' fill='#bbb'/>" }]
}

// White text on a dark strip, which is easy to spot while leafing through.
pub fn band(text: Str) -> List<Row> {
  rows = space(5) + paragraph(text, :band, Column { x: 16, width: width - 32 }) + space(6)

  // Each strip runs a little into the next, so that no seam shows.
  rows.map(row => Row {
    ..row,
    svg: "<rect width='{width}' height='{row.height + 2}' fill='#1d3f6e'/>{row.svg}",
  }) + space(14)
}

// Sets two runs of rows side by side. They have to be in different columns already.
pub fn beside(take first: List<Row>, second: [Row]) -> List<Row> {
  first.grow_to(second.size, Row { height: 0 })
  for i, row in second {
    first[i].height = max(first[i].height, row.height)
    first[i].svg.add(row.svg)
    if row.stays_with_next { first[i].stays_with_next = true }
  }

  first
}

// Rules a line between the two halves, so that ears of different marks aren't read as a pair.
pub fn divided(take rows: List<Row>) -> List<Row> {
  for edit row in rows {
    row.svg.add("<rect x='{width / 2 - 1}' width='2' height='{row.height + 1}' fill='#888'/>")
  }

  rows
}

// How much of a page has to be free for this row of the block to go on it.
fn room_needed(block: [Row], at: Int) -> Int {
  // This only matters if a name is longer than a page. Its last line then goes with the picture.
  if at > 0 and block[at - 1].stays_with_next and block[at].stays_with_next {
    return block[at..].first_items(2).sum(row => row.height)
  }

  var tied = 0
  for row in block[at..] {
    tied += row.height
    if not row.stays_with_next { break }
  }

  if at > 0 { return tied }

  // A block that no page can hold starts on this one, unless this one is half full.
  whole = block.sum(row => row.height)
  if whole <= height { whole } else { max(tied, height / 2) }
}

spec fn rows_of(pages: [Page]) -> [Row] { pages.flat_map(page => page.rows) }

pub fn paginate(heading: Str, blocks: [Block]) -> List<Page> {
  // No row is lost, repeated or moved.
  claim identical(rows_of(result), blocks.flat_map(block => block))

  var pages = List<Page>(), rows = List<Row>(), used = 0
  for done, block in blocks {
    for i, row in block {
      invariant identical(rows_of(pages) + rows, blocks[..done].flat_map(each => each) + block[..i])

      if used > 0 and used + room_needed(block, i) > height {
        pages.push(Page { heading, rows })
        rows = []
        used = 0
      }

      rows.push(row)
      used += row.height
    }
  }

  if not rows.is_empty() { pages.push(Page { heading, rows }) }
  pages
}

// Pages that open with a heading and a few words on how to use them. Without blocks there are none.
pub fn chapter(heading: Str, introduction: Str, take blocks: List<Block>) -> List<Page> {
  if blocks.is_empty() { return [] }
  opening = paragraph(heading, :heading) + paragraph(introduction, :quiet) + space(20)
  first = blocks.remove(0)
  blocks.insert(0, opening + first)
  paginate(heading, blocks)
}
