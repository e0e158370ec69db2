// Small registers for the tests of other modules.
import ./catalog { Catalog }
import ./descriptions { Source }
import ./layout { Page }
import ./marks { Register }
import ./places { Kind, Spot }

// From the most visible to the least.
pub const shared_cuts = """
  tip cut: fork
  outline: -20,0 0,30 20,0
  edge cut: scoop
  outline: -14,0 -7,9 7,9 14,0
  tip cut: slit
  outline: -3,0 0,18 3,0
  edge cut: notch
  outline: -4,0 0,8 4,0
  hole: hole
  outline: -3,0 0,3 3,0 0,-3
  """

// A hole that lies one place nearer the tip than the one that it's cut at.
pub const hole_aside = "hole: aside\noutline: 12,0 15,3 18,0 15,-3"

// The text is read as the file f, after the shared cuts.
pub fn register(text: Str) -> Register {
  Register.read([Source { file: "cuts", text: shared_cuts }, Source { file: "f", text }])
}

pub fn catalog(text: Str) -> Catalog { Catalog(register(text)) }

// These are numbered as they're written. The first five share a lead, and each is a cut from Two.
pub const three_families = """
  family: A
  mark: One
  left tip: fork
  family: B
  mark: Two
  like: One
  add left back 3: scoop
  family: C
  mark: Three
  like: Two
  add right back 3: notch
  family: B
  mark: Four
  like: Two
  add right middle 3: hole
  family: A
  mark: Five
  like: One
  add right middle 4: hole
  mark: Six
  right tip: slit
  left middle 3: hole
  """

pub fn thin_catalog(text: Str, families: [Text]) -> Catalog {
  var thin = catalog(text)
  thin.choose(families)
  thin
}

pub table usual_term(kind: Kind) -> Str {
  :tip  => "fork"
  :edge => "notch"
  :hole => "hole"
}

// Describes a mark for each list of spots.
pub fn with_cuts_at(herd: [List<Spot>]) -> Text {
  var text = "family: A\n"
  for i, spots in herd {
    text += "mark: M{i}\n"
    for spot in spots { text += "{spot}: {usual_term(spot.place.kind())}\n" }
  }

  text
}

// The texts in some markup, in order. With `styled`, just those whose tag has that in it.
pub fn texts_in(drawn: Str, styled: Str = "") -> List<Text> {
  drawn.split('<').filter_map(element => {
    (tag, some(text)) = element.cut('>') else return none
    if tag.contains(styled) and not text.is_blank() { text.replace("&quot;", `"`) } else { none }
  })
}

// The text in each row that has any, with a bar between columns. A pair of ears shows as "L | R".
pub fn lines(pages: [Page]) -> List<Text> {
  pages
    .flat_map(page => page.rows)
    .map(row => texts_in(row.svg.text()).join(" | "))
    .filter(line => not line.is_empty())
}
