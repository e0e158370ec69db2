// Reads what the families wrote. Each line is `KEY: VALUE`, and a name is always a whole value, so
// it needs no quoting and is kept exactly as it was typed. Names are looked up later.
import unicode
import ./places { Kind, Spot }
import ./problems { Location, Problem }
import ./spelling

pub data Source { file: Text, text: Text }

// A value, and where it was written.
pub data Written { text: Text, at: Location }

// A drawn cut has no path until its `outline:` line is read.
pub type Definition = drawn(kind: Kind, path: Written?) | same_as(Written?)

// A family is a position in `Description.families`. A cut without one is shared by all.
pub data CutEntry { term: Written, family: Int?, definition: Definition }

pub type Verb = add | remove | change
pub data Step { verb: Verb, spot: Spot, term: Written }
pub data Basis { owner: Written, is_mirrored: Bool }

pub data MarkEntry {
  owner: Written,
  family: Int,
  basis: Basis? = none,
  steps: List<Step> = [],
  notes: List<Text> = [],
}

pub data Description {
  title: Text? = none,
  families: List<Text> = [],
  cuts: List<CutEntry> = [],
  marks: List<MarkEntry> = [],
}

// Which entry the next line may add to. It's always the last of its kind.
type OpenEntry = nothing | cut | mark

type Reader { description: Description, family: Int? = none, open: OpenEntry = :nothing }

pub fn read(sources: [Source]) -> Description {
  var description = Description {}, found = List<Problem>()
  for source in sources {
    // Each file starts outside any family.
    var reader = Reader { description }
    for index, line in source.text.trim_prefix("\u{feff}").lines() {
      at = Location { file: source.file, line: index + 1 }
      reader.read_line(unicode.trim(line), at) catch problem { found.push(problem) }
    }

    description = take reader.description
  }

  problems.stop_if_any(found)
  description
}

fn Reader.read_line(edit self, line: Str, at: Location) {
  // An editor may show these as the end of a line, so a comment mustn't run on past one.
  if line.chars.any(char => char is '\r' | '\u{b}' | '\u{c}' | '\u{85}' | '\u{2028}' | '\u{2029}') {
    fail at.problem("there's an unusual line break here: end each line with LF or CR LF")
  }

  if line.is_empty() or line.starts_with("#") { return }
  (key, some(rest)) = line.cut(':') else fail at.problem("expected a line such as `mark: NAME`")
  value = Written { text: unicode.trim(rest), at }
  if value.text.is_empty() { fail at.problem("there's nothing after the colon") }
  if value.text.chars.any(char => char.is_unsafe_to_print()) {
    fail at.problem("a tab or another control character can't be printed")
  }

  words = unicode.words(key).map(word => word.lower_ascii())
  match words.join(" ") {
    "title" => @set_title(value)
    "family" => @start_family(value.text)
    "tip cut" => @start_cut(value, :drawn(:tip, none))
    "edge cut" => @start_cut(value, :drawn(:edge, none))
    "hole" => @start_cut(value, :drawn(:hole, none))
    "cut" => @start_cut(value, :same_as(none))
    "outline" => @set_outline(value)
    "same as" => @set_same_as(value)
    "mark" => @start_mark(value)
    "like" => @set_basis(Basis { owner: value, is_mirrored: false })
    "mirror of" => @set_basis(Basis { owner: value, is_mirrored: true })
    "note" => @open_mark(at).notes.push(value.text)
    else => {
      step = parse_step(words, value)
      @open_mark(at).steps.push(step)
    }
  }
}

fn parse_step(words: [Text], term: Written) -> Step {
  (verb, spot_words) = if words.first() is some(word) and Verb.from_name(word) is some(given) {
    (given, words[1..])
  } else {
    (Verb.add, words)
  }

  spot = Spot.parse(spot_words.join(" ")) else fail term.at.problem(
    "expected a keyword, or a place from `left tip` to `right back 5`, before the colon"
  )
  Step { verb, spot, term }
}

fn Reader.set_title(edit self, title: Written) {
  if @description.title is not none { fail title.at.problem("the book already has a title") }
  @description.title = title.text
}

fn Reader.start_family(edit self, name: Str) {
  key = spelling.key(name)
  @open = :nothing
  @family = @description.families.find_where(known => spelling.key(known) == key)
  if @family is none {
    @family = @description.families.size
    @description.families.push(name)
  }
}

fn Reader.start_cut(edit self, term: Written, definition: Definition) {
  @open = :cut
  @description.cuts.push(CutEntry { term, family: @family, definition })
}

fn Reader.open_definition(self) -> Definition? {
  if @open is :cut { @description.cuts.last()?.definition } else { none }
}

fn Reader.define(edit self, definition: Definition) {
  @description.cuts[@description.cuts.size - 1].definition = definition
}

fn Reader.set_outline(edit self, path: Written) {
  some(:drawn(kind, none)) = @open_definition()
    else fail path.at.problem("`outline:` goes once after `tip cut:`, `edge cut:` or `hole:`")
  @define(:drawn(kind, path))
}

fn Reader.set_same_as(edit self, term: Written) {
  if @open_definition() is not some(:same_as(none)) {
    fail term.at.problem("`same as:` goes once after `cut:`")
  }

  @define(:same_as(term))
}

fn Reader.start_mark(edit self, owner: Written) {
  family = @family else fail owner.at.problem("a mark needs a `family:` line above it")
  @open = :mark
  @description.marks.push(MarkEntry { owner, family })
}

fn Reader.open_mark(self, at: Location) -> edit MarkEntry fails Problem {
  if @open is not :mark { fail at.problem("this line belongs under a `mark:` line") }
  @description.marks[@description.marks.size - 1]
}

fn Reader.set_basis(edit self, basis: Basis) {
  edit mark = @open_mark(basis.owner.at)
  if mark.basis is not none or not mark.steps.is_empty() {
    fail basis.owner.at.problem("`like:` or `mirror of:` goes once, before the mark's cuts")
  }

  mark.basis = basis
}
