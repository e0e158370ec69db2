// Works out the cuts of each mark, including one that's described as a relative's with changes.
import ./descriptions { Description, MarkEntry, Source, Step }
import ./directory { Directory }
import ./ear
import ./geometry { Point }
import ./lineage
import ./places { Place, Side, Spot }
import ./problems { Location, Problem }
import ./sameness { Gap, Look, Piece, Whereabouts, Word }
import ./traces
import ./vocabulary { Term, Vocabulary }

// A cut as it's looked up. Marks are ordered by these.
pub data Cut { look: Look, spot: Spot }

// The two ways that a cut can be taken for another: by its gap, or by its word at its spot.
pub data Feature { gap: Gap, word: Word, spot: Spot }

// A cut with the term that was used for it, as a position in the vocabulary's terms. It lies
// wherever its piece does, which is usually just the place that it was described at.
pub data NamedCut { cut: Cut, term: Int, word: Word, lies_at: Whereabouts, piece: Piece, area: Int }

// The mark that another is described from, as a position in `Register.marks`.
pub data Relative { mark: Int, is_mirrored: Bool }

pub data Mark {
  owner: Text,
  at: Location,
  family: Int,
  relative: Relative?,
  cuts: List<NamedCut>,
  traces: List<NamedCut>,  // those of the cuts that can be seen
  notes: List<Text>,
}

// All the marks, in the order that they were written.
pub data Register { title: Text, families: List<Text>, vocabulary: Vocabulary, marks: List<Mark> }

pub fn Cut.mirrored(self) -> Cut {
  Cut { look: @look, spot: Spot { side: @spot.side.other(), place: @spot.place } }
}

pub fn NamedCut.gap(self) -> Gap { Gap { side: @cut.spot.side, piece: @piece } }

fn NamedCut.spot_at(self, place: Place) -> Spot { Spot { side: @cut.spot.side, place } }

pub fn NamedCut.lies_in(self, region: [Spot]) -> Bool {
  @lies_at.any(place => region.has(@spot_at(place)))
}

// Someone may give a cut's place as it was described, or as any where it lies.
pub fn NamedCut.is_seen_in(self, region: [Spot]) -> Bool {
  region.has(@cut.spot) or @lies_in(region)
}

// Whether it would be seen in this region, whichever of those places it was taken to be at.
pub fn NamedCut.is_wholly_in(self, region: [Spot]) -> Bool {
  region.has(@cut.spot) and @lies_at.all(place => region.has(@spot_at(place)))
}

pub fn Mark.pattern(self) -> List<Feature> {
  // The claims about twins are stated on patterns, so a slip here would leave them true.
  claim result.size == @cuts.size and every i, named in @cuts {
    result[i].gap.side == named.cut.spot.side
      and result[i].gap.piece == named.piece
      and result[i].word == named.word
      and result[i].spot == named.cut.spot
  }

  @cuts.map(named => Feature { gap: named.gap(), word: named.word, spot: named.cut.spot })
}

// The cuts in one ear, in the order that they're read out.
pub fn in_ear(cuts: [NamedCut], side: Side) -> List<NamedCut> {
  claim every named in result { named.cut.spot.side == side }
  claim is_permutation(result, cuts.filter(named => named.cut.spot.side == side))

  cuts
    .filter(named => named.cut.spot.side == side)
    .sorted_by(named => named.cut.spot.place.reading_order())
}

// Those of `cuts` that `others` doesn't have, under any name.
pub fn missing_from(cuts: [NamedCut], others: [NamedCut]) -> List<NamedCut> {
  claim every named: NamedCut {
    result.has(named) == (cuts.has(named) and every other in others { other.gap() != named.gap() })
  }

  cuts.filter(named => not others.any(other => other.gap() == named.gap()))
}

// Every cut changes ears if the family asked for a mirror, and none does otherwise. Nothing else
// about a cut changes.
spec fn is_inheritance(cuts: [NamedCut], originals: [NamedCut], is_mirrored: Bool) -> Bool {
  cuts.size == originals.size
    and every i in 0..cuts.size { is_handed_down(cuts[i], originals[i], is_mirrored) }
}

spec fn is_handed_down(named: NamedCut, original: NamedCut, is_mirrored: Bool) -> Bool {
  (named.cut.spot.side != original.cut.spot.side) == is_mirrored
    and named.cut.spot.place == original.cut.spot.place
    and named.cut.look == original.cut.look
    and named.term == original.term
    and named.word == original.word
    and named.lies_at == original.lies_at
    and named.piece == original.piece
    and named.area == original.area
}

// The cuts that a mark starts from, given its relative's.
pub fn inherit(cuts: [NamedCut], is_mirrored: Bool) -> List<NamedCut> {
  claim is_inheritance(result, cuts, is_mirrored)

  if not is_mirrored { return cuts }
  cuts.map(named => NamedCut { ..named, cut: named.cut.mirrored() })
}

pub fn Register.term(self, named: NamedCut) -> read Term { @vocabulary.terms[named.term] }

// The polygon that a cut takes away from its ear.
pub fn Register.cut_out(self, named: NamedCut) -> List<Point> {
  ear.cut_out(@term(named).outline, named.cut.spot.place)
}

// Such as "biehkki at left front 2".
pub fn Register.describe(self, named: NamedCut) -> Text {
  "{@term(named).name} at {named.cut.spot}"
}

pub fn Register.full_name(self, mark: Mark) -> Text { "{mark.owner} ({@families[mark.family]})" }

pub fn Register.read(sources: [Source]) -> Register { Register(descriptions.read(sources)) }

fn Register.new(description: Description) -> Register {
  // Each mark that was written is here once, under its own name, with its cuts on the right ears.
  claim if succeeds { result.marks.size == description.marks.size }
  claim if succeeds {
    every i, entry in description.marks {
      mark = result.marks[i]
      mark.owner == entry.owner.text
        and mark.relative?.is_mirrored == entry.basis?.is_mirrored
        and has_written_cuts(mark.cuts, entry.steps)
        and if mark.relative is some(relative) {
          derives(mark.cuts, entry.steps, result.marks[relative.mark].cuts, relative.is_mirrored)
        } else {
          derives(mark.cuts, entry.steps, [], false)
        }
    }
  }

  claim if succeeds {
    every mark in result.marks { match_their_terms(mark.cuts, result.vocabulary) }
  }

  // Cuts that are the same lie at the same places, so a tear takes both or neither.
  claim if succeeds {
    every mark in result.marks {
      every other in result.marks { lie_alike(mark.cuts, other.cuts) }
    }
  }

  // No accepted cut leaves a loose piece of ear, whether it's written or inherited.
  claim if succeeds {
    every mark in result.marks { keep_skin_attached(mark.cuts, result.vocabulary) }
  }

  claim if succeeds {
    every mark in result.marks { traces.stand_for(mark.traces, mark.cuts) }
  }

  vocabulary = Vocabulary(description)
  relatives = find_relatives(description)
  cuts = work_out_cuts(description.marks, relatives, vocabulary)
  marks = List.filled_by(description.marks.size, i => {
    MarkEntry { owner, family, notes, .. } = description.marks[i]
    Mark {
      owner: owner.text,
      at: owner.at,
      family,
      relative: relatives[i],
      cuts: cuts[i],
      traces: traces.of(cuts[i], vocabulary),
      notes,
    }
  })

  Register {
    title: description.title else "Reindeer earmarks",
    families: description.families,
    vocabulary,
    marks,
  }
}

spec fn match_their_terms(cuts: [NamedCut], vocabulary: Vocabulary) -> Bool {
  every named in cuts {
    vocabulary.terms.get(named.term)?.look == named.cut.look
      and vocabulary.terms.get(named.term)?.word == named.word
      and vocabulary.pieces.gives(named.term, named.cut.spot.place, named.piece)
      and vocabulary.pieces.lies_at(named.piece) == named.lies_at
  }
}

spec fn lie_alike(cuts: [NamedCut], others: [NamedCut]) -> Bool {
  every named in cuts {
    every other in others { named.piece != other.piece or named.lies_at == other.lies_at }
  }
}

spec fn keep_skin_attached(cuts: [NamedCut], vocabulary: Vocabulary) -> Bool {
  every named in cuts {
    leaves_nothing_loose(vocabulary, named.term, named.cut.spot.place)
  }
}

spec fn leaves_nothing_loose(vocabulary: Vocabulary, index: Int, place: Place) -> Bool {
  opaque
  term = vocabulary.terms.get(index) else return false
  ear.cuts_across(term.outline, place) returns _ and not ear.cuts_across(term.outline, place)
}

// There's a cut wherever a step made one, unless a later step removed one there.
spec fn has_written_cuts(cuts: [NamedCut], steps: [Step]) -> Bool {
  every i, step in steps {
    step.verb is :remove
      or cuts.any(named => named.cut.spot == step.spot)
      or any later in i + 1..steps.size {
        steps[later].verb is :remove and steps[later].spot == step.spot
      }
  }
}

// Except at the spots that the steps name, the cuts are just those that were handed down.
spec fn derives(cuts: [NamedCut], steps: [Step], originals: [NamedCut], is_mirrored: Bool) -> Bool {
  every named: NamedCut {
    steps.any(step => step.spot == named.cut.spot)
      or cuts.has(named) == originals.any(original => is_handed_down(named, original, is_mirrored))
  }
}

fn find_relatives(description: Description) -> List<Relative?> {
  claim if succeeds { result.size == description.marks.size }
  claim if succeeds {
    every i, entry in description.marks { result[i]?.is_mirrored == entry.basis?.is_mirrored }
  }

  var owners = Directory("mark", description.families), found = List<Problem>()
  for i, entry in description.marks {
    owners.add(entry.owner, entry.family, i) catch problem { found.push(problem) }
  }

  var relatives: List<Relative?> = List.filled(description.marks.size, none)
  for i, entry in description.marks {
    invariant relatives.size == description.marks.size
    invariant every j in i..relatives.size { relatives[j] is none }
    invariant not found.is_empty() or every j in 0..i {
      relatives[j]?.is_mirrored == description.marks[j].basis?.is_mirrored
    }

    basis = entry.basis else continue
    mark = owners.find(basis.owner, entry.family) catch problem {
      found.push(problem)
      continue
    }

    relatives[i] = Relative { mark, is_mirrored: basis.is_mirrored }
  }

  problems.stop_if_any(found)
  relatives
}

fn work_out_cuts(
  entries: [MarkEntry],
  relatives: [Relative?],
  vocabulary: Vocabulary,
) -> Map<Int, List<NamedCut>> {
  claim if succeeds {
    every i in 0..entries.size { result.has(i) }
  }

  claim if succeeds {
    every i, cuts in result { is_worked_out(cuts, entries[i], relatives[i], result) }
  }

  claim if succeeds {
    every _, cuts in result {
      match_their_terms(cuts, vocabulary) and keep_skin_attached(cuts, vocabulary)
    }
  }

  var done = Map<Int, List<NamedCut>>(), found = List<Problem>()
  for i in lineage.parents_first(relatives.map(relative => relative?.mark)) {
    invariant every _, cuts in done { match_their_terms(cuts, vocabulary) }
    invariant every _, cuts in done { keep_skin_attached(cuts, vocabulary) }
    invariant every j, _ in done { 0 <= j < entries.size and j < relatives.size }
    invariant not found.is_empty()
      or every j, cuts in done { is_worked_out(cuts, entries[j], relatives[j], done) }

    if done.has(i) { panic("a mark comes once in its family tree") }
    var cuts = List<NamedCut>()
    if relatives[i] is some(relative) { cuts = inherit(done[relative.mark], relative.is_mirrored) }
    found += take_steps(edit cuts, entries[i], vocabulary)
    done[i] = cuts
  }

  problems.stop_if_any(found)
  for i, entry in entries {
    if not done.has(i) {
      found.push(entry.owner.at.problem("this mark's relatives lead round in a circle"))
    } else if done[i].is_empty() {
      found.push(entry.owner.at.problem("this mark has no cuts"))
    }
  }

  problems.stop_if_any(found)
  done
}

spec fn is_worked_out(
  cuts: [NamedCut],
  entry: MarkEntry,
  relative: Relative?,
  done: Map<Int, List<NamedCut>>,
) -> Bool {
  has_written_cuts(cuts, entry.steps)
    and if relative is some(from) {
      done.get(from.mark) is some(originals)
        and derives(cuts, entry.steps, originals, from.is_mirrored)
    } else {
      derives(cuts, entry.steps, [], false)
    }
}

// Returns what was wrong with the steps that couldn't be taken.
fn take_steps(
  edit cuts: List<NamedCut>,
  entry: MarkEntry,
  vocabulary: Vocabulary,
) -> List<Problem> {
  claim if match_their_terms(old cuts, vocabulary) { match_their_terms(cuts, vocabulary) }
  claim if keep_skin_attached(old cuts, vocabulary) { keep_skin_attached(cuts, vocabulary) }
  claim if result.is_empty() { has_written_cuts(cuts, entry.steps) }
  claim every named: NamedCut {
    entry.steps.any(step => step.spot == named.cut.spot) or cuts.has(named) == (old cuts).has(named)
  }

  var found = List<Problem>()
  for step in entry.steps {
    apply(edit cuts, step, name_cut(step, entry.family, vocabulary)) catch problem {
      found.push(problem)
    }
  }

  found
}

fn name_cut(step: Step, family: Int, vocabulary: Vocabulary) -> NamedCut {
  claim if succeeds { result.cut.spot == step.spot }
  claim if succeeds { result.term == vocabulary.find(step.term, family) }
  claim if succeeds { result.cut.look == vocabulary.terms[result.term].look }
  claim if succeeds { result.word == vocabulary.terms[result.term].word }
  claim if succeeds {
    vocabulary.pieces.gives(result.term, step.spot.place, result.piece)
  }

  claim if succeeds { vocabulary.pieces.lies_at(result.piece) == result.lies_at }
  claim if succeeds and step.verb is not :remove {
    leaves_nothing_loose(vocabulary, result.term, step.spot.place)
  }

  index = vocabulary.find(step.term, family)
  term = vocabulary.terms[index]
  if term.outline.kind != step.spot.place.kind() {
    fail step.term.at.problem(
      "\"{term.name}\" is {term.outline.kind.noun}, so it can't go at {step.spot}"
    )
  }

  piece = vocabulary.pieces.of(index, step.spot.place)
  lies_at = vocabulary.pieces.lies_at(piece)
    else fail step.term.at.problem("\"{term.name}\" misses the ear at {step.spot}")

  // `remove` may name a cut by a term that's drawn a little differently, and cuts nothing itself.
  if step.verb is not :remove and ear.cuts_across(term.outline, step.spot.place) {
    fail step.term.at.problem("\"{term.name}\" cuts across the ear at {step.spot}")
  }

  NamedCut {
    cut: Cut { look: term.look, spot: step.spot },
    term: index,
    word: term.word,
    lies_at,
    piece,
    area: ear.area(term.outline, step.spot.place),
  }
}

fn apply(edit cuts: List<NamedCut>, step: Step, named: NamedCut) {
  // A step leaves the cuts at every other spot alone, so it never touches the other ear.
  claim every other: NamedCut {
    if other.cut.spot != named.cut.spot { cuts.has(other) == (old cuts).has(other) }
  }

  // It does just what it says, and is only refused if it doesn't say which cut it means.
  claim match step.verb {
    :add => succeeds and cuts == old cuts + [named]
    :remove => if (old cuts).any(
      had => had.cut.spot == named.cut.spot and had.piece == named.piece
    ) {
      succeeds and any i in 0..(old cuts).size {
        (old cuts)[i].cut.spot == named.cut.spot
          and (old cuts)[i].piece == named.piece
          and cuts == (old cuts).without(i)
      }
    } else {
      fails
    }
    :change => if (old cuts).count(had => had.cut.spot == named.cut.spot) == 1 {
      succeeds and any i in 0..(old cuts).size {
        (old cuts)[i].cut.spot == named.cut.spot and cuts == (old cuts).with_item_at(i, named)
      }
    } else {
      fails
    }
  }

  // Another term's cut is only removed in place of one that the mark doesn't have.
  claim if step.verb is :remove and (old cuts).has(named) {
    every other in old cuts { other == named or cuts.has(other) }
  }

  (at, spot) = (step.term.at, named.cut.spot)
  match step.verb {
    :add => cuts.push(named)
    :remove => {
      index = cuts.find(named)
        else cuts.find_where(had => had.cut.spot == spot and had.piece == named.piece)
        else fail at.problem("there's no \"{step.term.text}\" at {spot} to remove")
      _ = cuts.remove(index)
    }
    :change => {
      index = cuts.find_where(had => had.cut.spot == spot)
        else fail at.problem("there's no cut at {spot} to change")
      if cuts.count(had => had.cut.spot == spot) > 1 {
        fail at.problem("there are several cuts at {spot}, so use `remove` and `add`")
      }

      cuts[index] = named
    }
  }
}
