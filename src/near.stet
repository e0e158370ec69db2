// What `--near` adds to an answer: the marks that the animal could have if its ears were misread.
import ./catalog { Catalog }
import ./second_look
import ./sightings { Sighting }

// The positions of the marks that go under one heading.
pub data Section { heading: Text, positions: List<Int> }

pub data Near { sections: List<Section> = [], closing: List<Text> = [] }

// Keeps each mark only where it first comes, if it isn't shown already, and drops what's left
// empty.
fn without_repeats(all: [Section], shown: [Int]) -> List<Section> {
  var taken = Set.of(shown), kept = List<Section>()
  for section in all {
    positions = section.positions.filter(position => not taken.has(position))
    taken.extend(positions)
    if not positions.is_empty() { kept.push(Section { heading: section.heading, positions }) }
  }

  kept
}

// `fitting` has the marks of the usual answer.
pub fn find(sighting: Sighting, sequence: Catalog, fitting: [Int]) -> Near {
  all = sighting.slips(sequence.register.vocabulary).map(slip => {
    Section { heading: slip.heading(), positions: sighting.candidates_after(slip, sequence) }
  })

  sections = without_repeats(all, fitting)
  var closing = List<Text>()
  if sections.is_empty() { closing.push("No other mark is near.") }
  parts = second_look.parts(sequence, fitting + sections.flat_map(section => section.positions))
  if not parts.is_empty() { closing.push("Look again at {parts.join(", ")}.") }
  Near { sections, closing }
}
