// The families' terms for their cuts. src/sameness.stet says how a term differs from a word, a
// shape, a look, a piece and a gap.
import ./descriptions { CutEntry, Description, Written }
import ./directory { Directory }
import ./ear
import ./lineage
import ./outlines { Outline }
import ./problems { Problem }
import ./sameness { Figure, Look, Piece, Pieces, Shape, Word }
import ./spelling

pub data Term { name: Text, family: Int?, outline: Outline, shape: Shape, look: Look, word: Word }

pub type Vocabulary {
  pub readonly terms: List<Term>,
  pub readonly pieces: Pieces,
  names: Directory,
}

pub fn Vocabulary.new(description: Description) -> Vocabulary {
  // Each term keeps its name, and has the shape and the look that its outline calls for.
  claim if succeeds { result.terms.size == description.cuts.size }
  claim if succeeds {
    every i, term in result.terms { term.name == description.cuts[i].term.text }
  }

  claim if succeeds {
    every i, term in result.terms {
      every j in 0..i {
        if sameness.have_the_same_shape(Figure(term.outline), Figure(result.terms[j].outline)) {
          term.shape == result.terms[j].shape and term.look == result.terms[j].look
        }
      }
    }
  }

  claim if succeeds {
    every first in result.terms {
      every second in result.terms {
        (first.word == second.word) == (spelling.key(first.name) == spelling.key(second.name))
      }
    }
  }

  // A look is ranked by the most visible of its outlines.
  claim if succeeds {
    every first in result.terms {
      every second in result.terms {
        first.look >= second.look or any best in result.terms {
          best.look == first.look and ear.visibility(best.outline) >= ear.visibility(second.outline)
        }
      }
    }
  }

  entries = description.cuts
  var names = Directory("cut", description.families), found = List<Problem>()
  for i, entry in entries {
    names.add(entry.term, entry.family, i) catch problem { found.push(problem) }
  }

  problems.stop_if_any(found)
  outlines = resolve_outlines(entries, names)
  pieces = Pieces(outlines)
  shapes = sameness.find_shapes(outlines)
  looks = sameness.find_looks(outlines, shapes, pieces_shown(description, names, outlines, pieces))
  keys = entries.map(entry => spelling.key(entry.term.text))
  terms = List.filled_by(entries.size, i => {
    Term {
      name: entries[i].term.text,
      family: entries[i].family,
      outline: outlines[i],
      shape: shapes[i],
      look: looks[i],
      word: keys.find(keys[i]) else panic("a key is among the keys"),
    }
  })

  Vocabulary { terms, pieces, names }
}

// Returns the position in `terms` of what a family means by this name.
pub fn Vocabulary.find(self, name: Written, family: Int?) -> Int { @names.find(name, family) }

// The positions in `terms` of all that any family means by this name.
pub fn Vocabulary.find_all(self, name: Str) -> List<Int> { @names.find_all(name) }

// All the names that a look goes by.
pub fn Vocabulary.names_of(self, look: Look) -> List<Text> {
  Set.of(@terms.filter(term => term.look == look).map(term => term.name)).keys()
}

fn resolve_outlines(entries: [CutEntry], names: Directory) -> List<Outline> {
  claim if succeeds { result.size == entries.size }

  var outlines = Map<Int, Outline>(), found = List<Problem>()
  var originals: List<Int?> = List.filled(entries.size, none)
  for i, entry in entries {
    {
      match entry.definition {
        :drawn(kind, some(path)) => {
          outlines[i] = Outline.parse(kind, path.text) catch flaw {
            fail path.at.problem(flaw.message)
          }
        }
        :same_as(some(original)) => originals[i] = names.find(original, entry.family)
        :drawn(_, none) => fail entry.term.at.problem("this cut needs an `outline:` line")
        :same_as(none) => fail entry.term.at.problem("this cut needs a `same as:` line")
      }
    } catch problem {
      found.push(problem)
    }
  }

  problems.stop_if_any(found)
  for i in lineage.parents_first(originals) {
    if originals[i] is some(original) { outlines[i] = outlines[original] }
  }

  for i, entry in entries {
    if not outlines.has(i) {
      found.push(entry.term.at.problem("`same as:` leads round in a circle"))
    }
  }

  problems.stop_if_any(found)
  List.filled_by(entries.size, i => outlines[i])
}

// The pieces that the book shows each term taking: in the key, and wherever a mark has it.
fn pieces_shown(
  description: Description,
  names: Directory,
  outlines: [Outline],
  pieces: Pieces,
) -> List<Set<Piece>> {
  var shown =
    List.filled_by(outlines.size, i => Set.of([pieces.of(i, outlines[i].kind.usual_place)]))
  for mark in description.marks {
    for step in mark.steps.filter(each => each.verb is not :remove) {
      // A name that can't be found is reported when the mark is worked out.
      term = names.find(step.term, mark.family) catch _ { continue }
      shown[term].add(pieces.of(term, step.spot.place))
    }
  }

  shown
}
