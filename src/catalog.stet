// The main sequence: every mark, numbered in the order of its most visible cuts, with its twins.
import ./marks { Mark, NamedCut, Register }
import ./ordering
import ./overlaps
import ./places { Side }
import ./problems { Problem }
import ./sameness { Look }
import ./spelling
import ./twins { Likeness }

// Methods take and return a mark's position in `order`. Its printed number is one more.
pub type Catalog {
  pub readonly register: Register,
  pub readonly order: List<Int>,  // positions in the register
  pub readonly twins: List<List<Int>>,
  pub readonly chosen: List<Int> = [],  // the families of a thin book, in written order
}
  // Every mark appears exactly once, and in order.
  claim is_permutation(@order, range_list(0, @register.marks.size))
  claim every index in @order { 0 <= index < @register.marks.size }

  claim every j in 0..@order.size {
    every i in 0..j { are_in_order(@register.marks, @order[i], @order[j]) }
  }

  // Marks that differ by a single cut point to each other.
  claim @twins.size == @order.size
  claim every a in 0..@order.size {
    every b in 0..@order.size {
      if a != b
          and twins.within_one_cut(
            @register.marks[@order[a]].pattern(),
            @register.marks[@order[b]].pattern(),
          ) {
        @twins[a].has(b) and @twins[b].has(a)
      }
    }
  }

  // So do marks that differ by a single cut in their words.
  claim every a in 0..@order.size {
    every b in 0..@order.size {
      if a != b
          and twins.read_alike(
            @register.marks[@order[a]].pattern(),
            @register.marks[@order[b]].pattern(),
          ) {
        @twins[a].has(b) and @twins[b].has(a)
      }
    }
  }

  // So do mirror images, and no other marks do.
  claim every a in 0..@order.size {
    every b in 0..@order.size {
      @twins[a].has(b)
        == (a != b
          and twins.are_twins(
            @register.marks[@order[a]].pattern(),
            @register.marks[@order[b]].pattern(),
          ))
    }
  }

// Marks with the same cuts stay in the order that they were written in.
spec fn are_in_order(marks: [Mark], first: Int, second: Int) -> Bool {
  opaque
  ordering.goes_before(marks[first].cuts, marks[second].cuts)
    or (ordering.same_cuts(marks[first].cuts, marks[second].cuts) and first < second)
}

fn lookup_order(marks: [Mark]) -> List<Int> {
  claim is_permutation(result, range_list(0, marks.size))
  claim every index in result { 0 <= index < marks.size }
  claim every j in 0..result.size {
    every i in 0..j { are_in_order(marks, result[i], result[j]) }
  }

  keys = marks.map(mark => ordering.sort_key(mark.cuts))
  prove every a in 0..marks.size {
    every b in 0..marks.size {
      if keys[a] < keys[b] or (keys[a] == keys[b] and a < b) { are_in_order(marks, a, b) }
    }
  } by {
    ordering.keys_give_the_order(keys[a], marks[a].cuts, keys[b], marks[b].cuts)
  }

  order = List.filled_by(keys.size, i => i).sorted_by(i => keys[i])
  prove every j in 0..order.size {
    every i in 0..j {
      keys[order[i]] < keys[order[j]] or (keys[order[i]] == keys[order[j]] and order[i] < order[j])
    }
  }

  order
}

pub fn Catalog.new(take register: Register) -> Catalog {
  claim identical(result.register, old register)
  claim result.chosen.is_empty()

  order = lookup_order(register.marks)
  found = twins.find(order.map(i => register.marks[i].pattern()))
  Catalog { register, order, twins: found }
}

pub fn Catalog.positions(self) -> List<Int> { List.filled_by(@order.size, position => position) }

pub data BadFamilies { messages: List<Text> }

spec fn is_in_family(register: Register, mark: Mark, name: Str) -> Bool {
  register.families.get(mark.family) is some(family) and spelling.key(family) == spelling.key(name)
}

// Narrows what's covered to these families' marks. With no names, every mark is covered.
pub fn Catalog.choose(edit self, names: [Text]) {
  // No mark changes its number or its twins.
  claim identical(self, Catalog { ..old self, chosen: @chosen })

  // Just the named families' marks are covered.
  claim if succeeds {
    every position in 0..@order.size {
      @covers(position)
        == (names.is_empty() or names.any(name => is_in_family(@register, @mark(position), name)))
    }
  }

  @chosen = find_families(@register, names)
}

fn find_families(register: Register, names: [Text]) -> List<Int> {
  claim if succeeds { result.is_empty() == names.is_empty() }
  claim if succeeds {
    every mark in register.marks {
      result.has(mark.family) == names.any(name => is_in_family(register, mark, name))
    }
  }

  // A name that's unknown, or whose family has no marks, is never passed over in silence.
  claim if succeeds {
    every name in names {
      register.marks.any(mark => is_in_family(register, mark, name))
    }
  }

  messages = names.filter_map(name => objection_to(register, name))
  if not messages.is_empty() { fail BadFamilies { messages: Set.of(messages).keys() } }

  keys = names.map(name => spelling.key(name))
  found = List
    .filled_by(register.families.size, family => family)
    .filter(family => keys.has(spelling.key(register.families[family])))
  prove every family, known in register.families {
    found.has(family) == keys.has(spelling.key(known))
  }

  found
}

// Why the family with this name can't be chosen, or none if it can.
fn objection_to(register: Register, name: Str) -> Text? {
  key = spelling.key(name)
  family = register.families.find_where(known => spelling.key(known) == key)
    else return "there's no family named \"{name}\""
  if register.marks.any(mark => mark.family == family) { return none }
  "the family \"{name}\" has no marks"
}

pub fn Catalog.covers_family(self, family: Int) -> Bool {
  @chosen.is_empty() or @chosen.has(family)
}

pub fn Catalog.covers(self, position: Int) -> Bool { @covers_family(@mark(position).family) }

// The positions of the marks that are listed or drawn. The others keep theirs, which leaves gaps.
pub fn Catalog.covered(self) -> List<Int> {
  // Each covered mark appears exactly once, in the order of the whole book.
  claim result.strictly_sorted((a, b) => a < b)
  claim every position: Int {
    result.has(position) == (0 <= position < @order.size and @covers(position))
  }

  // Choosing every family lists just what choosing none does.
  claim if (every position in 0..@order.size { @covers(position) }) { result == @positions() }

  @positions().filter(position => @covers(position))
}

pub fn Catalog.leaves_marks_out(self) -> Bool { @covered().size < @order.size }

pub fn Catalog.mark(self, position: Int) -> read Mark { @register.marks[@order[position]] }

pub fn Catalog.position_of(self, index_in_register: Int) -> Int {
  @order.find(index_in_register) else panic("every mark is in the sequence")
}

// Such as "12 Máret (Giron)".
pub fn Catalog.label(self, position: Int) -> Text {
  "{position + 1} {@register.full_name(@mark(position))}"
}

pub fn Catalog.likeness(self, position: Int, twin: Int) -> Likeness {
  twins.likeness(@mark(position).pattern(), @mark(twin).pattern()) else panic("these aren't twins")
}

// A line for each way that the mark could be confused with others, naming those others. It
// names those that aren't covered too, or a stray could be taken for this mark with no warning.
pub fn Catalog.pointers(self, position: Int) -> List<Text> {
  claim every twin in @twins[position] {
    any line in result { line.contains(@label(twin)) }
  }

  @twins[position].group_by(twin => @likeness(position, twin)).map((likeness, others) => {
    "{likeness.pointer} {others.map(twin => @label(twin)).join(", ")}"
  })
}

// A mark's most visible cut, and the ear that it's in.
pub type Lead = (Look, Side)

// Whether someone who goes down the key, taking the left ear first, stops here for these cuts.
spec fn is_led_by(cuts: [NamedCut], lead: Lead) -> Bool {
  (look, side) = lead
  cuts.any(named => named.cut.look == look and named.cut.spot.side == side)
    and every named in cuts {
      named.cut.look > look
        or (named.cut.look == look and (side is :left or named.cut.spot.side is :right))
    }
}

pub fn Catalog.lead(self, position: Int) -> Lead {
  claim is_led_by(@mark(position).cuts, result)

  top = @mark(position).cuts.min_by(named => ordering.precedence(named.cut))
    else panic("a mark has a cut")
  (top.cut.look, top.cut.spot.side)
}

// Splits the covered marks into runs that have the same lead.
pub fn Catalog.runs(self) -> Map<Lead, List<Int>> {
  // Every covered mark is in the key's range for its lead, and in no other.
  claim every position in 0..@order.size {
    if @covers(position) {
      any lead, _ in result { is_led_by(@mark(position).cuts, lead) }
    }
  }

  claim every lead, run in result {
    run.size > 0 and every position in 0..@order.size {
      if @covers(position) {
        (run[0] <= position <= run[run.size - 1]) == is_led_by(@mark(position).cuts, lead)
      }
    }
  }

  // A run has no mark that's left out, so a range starts and ends at one that's in the book.
  claim every _, run in result {
    every position in run { 0 <= position < @order.size and @covers(position) }
  }

  // It has each of its marks once, since the pocket pages are made from it.
  claim every lead, run in result {
    run.strictly_sorted((a, b) => a < b) and every position in 0..@order.size {
      if @covers(position) { run.has(position) == is_led_by(@mark(position).cuts, lead) }
    }
  }

  leads = List.filled_by(@order.size, position => @lead(position))
  prove every b in 0..leads.size {
    every a in 0..b { is_no_later(leads[a], leads[b]) }
  } by {
    leads_are_in_order(@register.marks, @order[a], leads[a], @order[b], leads[b])
  }

  group_runs(leads, @covered())
}

// The marks that the key gives beside the left and the right ear of one look's entry. That's each
// ear's run. But if a mark's ears match different pictures, someone may come to the right ear's
// first, so in an entry with several, a mark with that look in both ears is given for both.
pub fn Catalog.marks_in_key(
  self,
  runs: Map<Lead, List<Int>>,
  look: Look,
  has_several_pictures: Bool,
) -> (List<Int>, List<Int>) {
  left: List<Int> = runs.get((look, Side.left)) else []
  right: List<Int> = runs.get((look, Side.right)) else []
  if not has_several_pictures { return (left, right) }

  in_both_ears = left.filter(position => {
    marks.in_ear(@mark(position).cuts, :right).any(named => named.cut.look == look)
  })

  (left, in_both_ears + right)
}

spec fn is_no_later(first: Lead, second: Lead) -> Bool {
  (first.0, Int(first.1)) <= (second.0, Int(second.1))
}

fn group_runs(leads: [Lead], positions: [Int]) -> Map<Lead, List<Int>> {
  proved require every b in 0..leads.size {
    every a in 0..b { is_no_later(leads[a], leads[b]) }
  }

  proved require positions.strictly_sorted((a, b) => a < b)
  claim every i in positions { result.has(leads[i]) }
  claim every lead, run in result {
    run.size > 0
      and every i in positions { (run[0] <= i <= run[run.size - 1]) == (leads[i] == lead) }
  }

  claim every lead, run in result {
    run.strictly_sorted((a, b) => a < b)
      and every i: Int { run.has(i) == (positions.has(i) and leads[i] == lead) }
  }

  positions.group_by(i => leads[i])
}

proof fn leads_are_in_order(
  marks: [Mark],
  first: Int,
  first_lead: Lead,
  second: Int,
  second_lead: Lead,
) {
  require 0 <= first < marks.size, 0 <= second < marks.size, are_in_order(marks, first, second)
  require is_led_by(marks[first].cuts, first_lead), is_led_by(marks[second].cuts, second_lead)
  claim is_no_later(first_lead, second_lead)
}

// The title of the run that a mark is in, with a part for each name: "Left ear: gieška", "sárgu".
pub fn Catalog.run_title(self, position: Int) -> List<Text> {
  (look, side) = @lead(position)
  var parts = @register.vocabulary.names_of(look)
  parts[0] = "{side.title}: {parts[0]}"
  parts
}

pub fn Catalog.warning(self, mark: Mark, message: Str) -> Problem {
  mark.at.problem("{@register.full_name(mark)}: {message}")
}

// What the families should settle before anyone cuts. The book can be drawn all the same.
pub fn Catalog.warnings(self) -> List<Problem> {
  claim every mark in @register.marks {
    every j, second in mark.cuts {
      every first in mark.cuts[..j] {
        if overlaps.would_overlap(@register, first, second) {
          result.has(@warning(mark, overlaps.message(@register, first, second)))
        }
      }
    }
  }

  var found = List<Problem>()
  for index, mark in @register.marks {
    invariant every earlier in @register.marks[..index] {
      every j, second in earlier.cuts {
        every first in earlier.cuts[..j] {
          if overlaps.would_overlap(@register, first, second) {
            found.has(@warning(earlier, overlaps.message(@register, first, second)))
          }
        }
      }
    }

    messages = overlaps.describe(@register, mark) + @describe_copies(@position_of(index))
    found += messages.map(message => @warning(mark, message))
  }

  found
}

// A message for each mark that looks the same as this one, and was written before it.
fn Catalog.describe_copies(self, position: Int) -> List<Text> {
  @twins[position]
    .filter(twin => @order[twin] < @order[position] and @likeness(position, twin) is :same)
    .map(twin => "this mark looks the same as {@register.full_name(@mark(twin))}")
}
