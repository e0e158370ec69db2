// The runs of marks that have the same most visible cut, which the key leads to.
part of catalog

// A mark's most visible cut, and the ear that it's in.
pub type Lead = (Look, Side)

pub fn Catalog.lead(self, position: Int) -> Lead {
  claim is_led_by(@mark(position).cuts, result)

  top = @mark(position).cuts.min_by(named => ordering.precedence(named.cut))
    else panic("a mark has a cut")
  (top.cut.look, top.cut.spot.side)
}

// Splits the covered marks into runs that have the same lead.
pub fn Catalog.runs(self) -> Map<Lead, List<Int>> {
  // Every covered mark is in the key's range for its lead, and in no other.
  claim every position in 0..@order.size {
    if @covers(position) {
      any lead, _ in result { is_led_by(@mark(position).cuts, lead) }
    }
  }

  claim every lead, run in result {
    run.size > 0 and every position in 0..@order.size {
      if @covers(position) {
        (run[0] <= position <= run[run.size - 1]) == is_led_by(@mark(position).cuts, lead)
      }
    }
  }

  // A run has no mark that's left out, so a range starts and ends at one that's in the book.
  claim every _, run in result {
    every position in run { 0 <= position < @order.size and @covers(position) }
  }

  // It has each of its marks once, since the pocket pages are made from it.
  claim every lead, run in result {
    run.strictly_sorted((a, b) => a < b) and every position in 0..@order.size {
      if @covers(position) { run.has(position) == is_led_by(@mark(position).cuts, lead) }
    }
  }

  leads = List.filled_by(@order.size, position => @lead(position))
  proof leads_follow_the_order(self, leads)
  group_runs(leads, @covered())
}

fn group_runs(leads: [Lead], positions: [Int]) -> Map<Lead, List<Int>> {
  proved require every b in 0..leads.size {
    every a in 0..b { is_no_later(leads[a], leads[b]) }
  }

  proved require positions.strictly_sorted((a, b) => a < b)
  claim every i in positions { result.has(leads[i]) }
  claim every lead, run in result {
    run.size > 0
      and every i in positions { (run[0] <= i <= run[run.size - 1]) == (leads[i] == lead) }
  }

  claim every lead, run in result {
    run.strictly_sorted((a, b) => a < b)
      and every i: Int { run.has(i) == (positions.has(i) and leads[i] == lead) }
  }

  positions.group_by(i => leads[i])
}

// The marks that the key gives beside the left and the right ear of one look's entry. That's each
// ear's run. But if a mark's ears match different pictures, someone may come to the right ear's
// first, so in an entry with several, a mark with that look in both ears is given for both.
pub fn Catalog.marks_in_key(
  self,
  runs: Map<Lead, List<Int>>,
  look: Look,
  has_several_pictures: Bool,
) -> (List<Int>, List<Int>) {
  left: List<Int> = runs.get((look, Side.left)) else []
  right: List<Int> = runs.get((look, Side.right)) else []
  if not has_several_pictures { return (left, right) }

  in_both_ears = left.filter(position => {
    marks.in_ear(@mark(position).cuts, :right).any(named => named.cut.look == look)
  })

  (left, in_both_ears + right)
}

// The title of the run that a mark is in, with a part for each name: "Left ear: gieška", "sárgu".
pub fn Catalog.run_title(self, position: Int) -> List<Text> {
  (look, side) = @lead(position)
  var parts = @register.vocabulary.names_of(look)
  parts[0] = "{side.title}: {parts[0]}"
  parts
}
