// What `--near` adds to an answer: the marks that the animal could have if its ears were misread.
import ./catalog { Catalog }
import ./second_look
import ./sightings { Sighting }

// The positions of the marks that go under one heading.
pub data Section { heading: Text, positions: List<Int> }

pub data Near { sections: List<Section> = [], closing: List<Text> = [] }

spec fn lists(sections: [Section], position: Int) -> Bool {
  any section in sections { section.positions.has(position) }
}

// Each heading has marks, which go by number. None of them is under another, or among `shown`.
spec fn are_apart(sections: [Section], shown: [Int]) -> Bool {
  every i, section in sections {
    section.positions.size > 0
      and section.positions.strictly_sorted((a, b) => a < b)
      and every position in section.positions {
        not shown.has(position) and every j in 0..i { not sections[j].positions.has(position) }
      }
  }
}

// Keeps each mark only where it first comes, if it isn't shown already, and drops what's left
// empty.
fn without_repeats(all: [Section], shown: [Int]) -> List<Section> {
  proved require every section in all { section.positions.strictly_sorted((a, b) => a < b) }
  claim are_apart(result, shown)
  claim every position: Int {
    lists(result, position) == (lists(all, position) and not shown.has(position))
  }

  var taken = Set.of(shown), kept = List<Section>()
  for done, section in all {
    invariant are_apart(kept, shown)
    invariant every position: Int {
      taken.has(position) == (shown.has(position) or lists(kept, position))
    }

    invariant every position: Int {
      lists(kept, position) == (lists(all[..done], position) and not shown.has(position))
    }

    positions = section.positions.filter(position => not taken.has(position))
    taken.extend(positions)
    if not positions.is_empty() { kept.push(Section { heading: section.heading, positions }) }
  }

  kept
}

// `fitting` has the marks of the usual answer.
pub fn find(sighting: Sighting, catalog: Catalog, fitting: [Int]) -> Near {
  // No mark is shown twice.
  claim are_apart(result.sections, fitting)

  // After one slip the real owner is shown, and no mark is shown that a slip doesn't explain.
  claim every position in 0..catalog.order.size {
    lists(result.sections, position)
      == (not fitting.has(position)
        and any slip in sighting.slips() { sighting.is_true_but_for(slip, catalog.mark(position)) })
  }

  all = sighting.slips().map(slip => {
    Section { heading: slip.heading(), positions: sighting.candidates_after(slip, catalog) }
  })

  sections = without_repeats(all, fitting)
  var closing = List<Text>()
  if sections.is_empty() { closing.push("No other mark is near.") }
  parts = second_look.parts(catalog, fitting + sections.flat_map(section => section.positions))
  if not parts.is_empty() { closing.push("Look again at {parts.join(", ")}.") }
  Near { sections, closing }
}
