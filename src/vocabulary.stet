// The families' terms for their cuts, and which of those cuts look the same.
import unicode
import ./descriptions { CutEntry, Description, Written }
import ./directory { Directory }
import ./ear { Figure }
import ./grouping
import ./lineage
import ./outlines { Outline }
import ./pieces { Pieces }
import ./problems { Problem }

// What a cut looks like, whatever it's called. Looks are numbered from 0, the most visible.
pub type Look = Int

// What a cut is called, however it's drawn. Terms have the same word if their names match.
pub type Word = Int

pub data Term { name: Text, family: Int?, outline: Outline, look: Look, word: Word }

pub type Vocabulary {
  pub readonly terms: List<Term>,
  pub readonly pieces: Pieces,
  names: Directory,
}

pub fn Vocabulary.new(description: Description) -> Vocabulary {
  // Each term keeps its name, and has the look that its outline calls for.
  claim if succeeds { result.terms.size == description.cuts.size }
  claim if succeeds {
    every i, term in result.terms { term.name == description.cuts[i].term.text }
  }

  claim if succeeds {
    every i, term in result.terms {
      every j in 0..i {
        if ear.look_alike(Figure(term.outline), Figure(result.terms[j].outline)) {
          term.look == result.terms[j].look
        }
      }
    }
  }

  claim if succeeds {
    every first in result.terms {
      every second in result.terms {
        (first.word == second.word)
          == (unicode.name_key(first.name) == unicode.name_key(second.name))
      }
    }
  }

  // A look is ranked by the most visible of its outlines.
  claim if succeeds {
    every first in result.terms {
      every second in result.terms {
        first.look >= second.look or any best in result.terms {
          best.look == first.look and ear.visibility(best.outline) >= ear.visibility(second.outline)
        }
      }
    }
  }

  entries = description.cuts
  var names = Directory("cut", description.families), found = List<Problem>()
  for i, entry in entries {
    names.add(entry.term, entry.family, i) catch problem { found.push(problem) }
  }

  problems.stop_if_any(found)
  shapes = resolve_outlines(entries, names)
  groups = grouping.by_likeness(shapes.map(shape => Figure(shape)), ear.look_alike)
  looks = rank_looks(groups, shapes.map(ear.visibility))
  keys = entries.map(entry => unicode.name_key(entry.term.text))
  terms = List.filled_by(entries.size, i => {
    Term {
      name: entries[i].term.text,
      family: entries[i].family,
      outline: shapes[i],
      look: looks[i],
      word: keys.find(keys[i]) else panic("a key is among the keys"),
    }
  })

  Vocabulary { terms, pieces: Pieces(shapes), names }
}

// Returns the position in `terms` of what a family means by this name.
pub fn Vocabulary.find(self, name: Written, family: Int?) -> Int { @names.find(name, family) }

// The positions in `terms` of all that any family means by this name.
pub fn Vocabulary.find_all(self, name: Str) -> List<Int> { @names.find_all(name) }

// All the names that a cut goes by.
pub fn Vocabulary.names_of(self, look: Look) -> List<Text> {
  Set.of(@terms.filter(term => term.look == look).map(term => term.name)).keys()
}

fn resolve_outlines(entries: [CutEntry], names: Directory) -> List<Outline> {
  claim if succeeds { result.size == entries.size }

  var shapes = Map<Int, Outline>(), found = List<Problem>()
  var originals: List<Int?> = List.filled(entries.size, none)
  for i, entry in entries {
    {
      match entry.definition {
        :drawn(kind, some(path)) => {
          shapes[i] = Outline.parse(kind, path.text) catch flaw {
            fail path.at.problem(flaw.message)
          }
        }
        :same_as(some(original)) => originals[i] = names.find(original, entry.family)
        :drawn(_, none) => fail entry.term.at.problem("this cut needs an `outline:` line")
        :same_as(none) => fail entry.term.at.problem("this cut needs a `same as:` line")
      }
    } catch problem {
      found.push(problem)
    }
  }

  problems.stop_if_any(found)
  for i in lineage.parents_first(originals) {
    if originals[i] is some(original) { shapes[i] = shapes[original] }
  }

  for i, entry in entries {
    if not shapes.has(i) {
      found.push(entry.term.at.problem("`same as:` leads round in a circle"))
    }
  }

  problems.stop_if_any(found)
  List.filled_by(entries.size, i => shapes[i])
}

// Gives each outline its look, by numbering the groups from the most visible.
fn rank_looks(groups: [Size], visibilities: [Int]) -> List<Look> {
  require groups.size == visibilities.size
  claim result.size == groups.size
  claim every i in 0..groups.size {
    every j in 0..groups.size { (result[i] == result[j]) == (groups[i] == groups[j]) }
  }

  claim every i in 0..groups.size {
    every j in 0..groups.size {
      result[i] >= result[j] or any best in 0..groups.size {
        groups[best] == groups[i] and visibilities[best] >= visibilities[j]
      }
    }
  }

  by_visibility = List.filled_by(groups.size, i => i).sorted_by(i => -visibilities[i])
  var ranks = Map<Size, Look>()
  spec var leaders = List<Int>()  // the most visible outline of each look so far
  for done, i in by_visibility {
    invariant every k in 0..done { ranks.has(groups[by_visibility[k]]) }
    invariant every group, rank in ranks {
      0 <= rank < leaders.size and groups[leaders[rank]] == group
    }

    invariant every leader in leaders { 0 <= leader < groups.size }
    invariant every leader in leaders {
      every k in done..by_visibility.size { visibilities[leader] >= visibilities[by_visibility[k]] }
    }

    invariant every k in 0..done {
      every rank in 0..ranks[groups[by_visibility[k]]] {
        visibilities[leaders[rank]] >= visibilities[by_visibility[k]]
      }
    }

    invariant leaders.size == ranks.size

    spec leaders = if ranks.has(groups[i]) { leaders } else { leaders + [i] }
    _ = ranks.get_or_insert(groups[i], ranks.size)
  }

  groups.map(group => ranks[group])
}
