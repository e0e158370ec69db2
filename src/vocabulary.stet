// The families' terms for their cuts, and which of those cuts look the same.
import graph
import ./descriptions { CutEntry, Description, Written }
import ./directory { Directory }
import ./ear
import ./lineage
import ./outlines { Outline }
import ./problems { Problem }

// What a cut looks like, whatever it's called. Looks are numbered from 0, the most visible.
pub type Look = Int

pub data Term { name: Text, family: Int?, outline: Outline, look: Look }

pub type Vocabulary { pub readonly terms: List<Term>, names: Directory }

pub fn Vocabulary.new(description: Description) -> Vocabulary {
  entries = description.cuts
  var names = Directory("cut", description.families), found = List<Problem>()
  for i, entry in entries {
    names.add(entry.term, entry.family, i) catch problem { found.push(problem) }
  }

  problems.stop_if_any(found)
  shapes = resolve_outlines(entries, names)
  looks = rank_looks(shapes)
  terms = List.filled_by(entries.size, i => {
    Term {
      name: entries[i].term.text,
      family: entries[i].family,
      outline: shapes[i],
      look: looks[i],
    }
  })

  Vocabulary { terms, names }
}

// Returns the position in `terms` of what a family means by this name.
pub fn Vocabulary.find(self, name: Written, family: Int?) -> Int { @names.find(name, family) }

// The looks that any family means by this name.
pub fn Vocabulary.looks_named(self, name: Str) -> List<Look> {
  @names.find_all(name).map(i => @terms[i].look)
}

// All the names that a cut goes by, such as "biehkki / bihttá".
pub fn Vocabulary.names_of(self, look: Look) -> Text {
  Set.of(@terms.filter(term => term.look == look).map(term => term.name)).keys().join(" / ")
}

fn resolve_outlines(entries: [CutEntry], names: Directory) -> List<Outline> {
  var shapes = Map<Int, Outline>(), found = List<Problem>()
  var originals: List<Int?> = List.filled(entries.size, none)
  for i, entry in entries {
    {
      match entry.definition {
        :drawn(kind, some(path)) => {
          shapes[i] = Outline.parse(kind, path.text) catch flaw {
            fail path.at.problem(flaw.message)
          }
        }
        :same_as(some(original)) => originals[i] = names.find(original, entry.family)
        :drawn(_, none) => fail entry.term.at.problem("this cut needs an `outline:` line")
        :same_as(none) => fail entry.term.at.problem("this cut needs a `same as:` line")
      }
    } catch problem {
      found.push(problem)
    }
  }

  problems.stop_if_any(found)
  for i in lineage.parents_first(originals) {
    if originals[i] is some(original) { shapes[i] = shapes[original] }
  }

  for i, entry in entries {
    if not shapes.has(i) {
      found.push(entry.term.at.problem("`same as:` leads round in a circle"))
    }
  }

  problems.stop_if_any(found)
  List.filled_by(entries.size, i => shapes[i])
}

// Gives each outline its look. Two families seldom draw one cut exactly alike, so outlines share a
// look if they're close, or if a chain of close ones joins them.
fn rank_looks(shapes: [Outline]) -> List<Look> {
  var alike = graph.UnionFind()
  for i in 0..shapes.size {
    for j in 0..i {
      if ear.look_alike(shapes[i], shapes[j]) { _ = alike.union(i, j) }
    }
  }

  visibilities = shapes.map(ear.visibility)
  var ranks = Map<Int, Look>()
  for i in List.filled_by(shapes.size, i => i).sorted_by(i => -visibilities[i]) {
    _ = ranks.get_or_insert(alike.find(i), ranks.size)
  }

  List.filled_by(shapes.size, i => ranks[alike.find(i)])
}
