// Finds the marks that are easily confused.
import ./marks { Feature }
import ./sameness { Gap }

// The first of these that's true of a pair is the one that it's known by.
pub table Likeness | pointer: Str {
  same             | "Looks the same as"
  one_cut          | "One cut from"
  mirrored         | "Mirror image of"
  reads_alike      | "Reads like"
}

spec fn leaves(mark: [Feature], gap: Gap) -> Bool {
  any cut in mark { cut.gap == gap }
}

// A cut that's written twice is still one cut on the animal.
spec fn has_at_most_one_extra(mark: [Feature], other: [Feature]) -> Bool {
  every a in mark {
    every b in mark {
      leaves(other, a.gap) or leaves(other, b.gap) or a.gap == b.gap
    }
  }
}

pub spec fn within_one_cut(first: [Feature], second: [Feature]) -> Bool {
  has_at_most_one_extra(first, second) and has_at_most_one_extra(second, first)
}

// The other mark has the same cut, or one with the same term at the same spot. A cut that's written
// twice, under two terms, may be matched by either.
spec fn is_matched(gap: Gap, mark: [Feature], other: [Feature]) -> Bool {
  leaves(other, gap) or any own in mark {
    own.gap == gap and any cut in other { cut.word == own.word and cut.spot == own.spot }
  }
}

spec fn has_at_most_one_unmatched(mark: [Feature], other: [Feature]) -> Bool {
  every a in mark {
    every b in mark {
      is_matched(a.gap, mark, other) or is_matched(b.gap, mark, other) or a.gap == b.gap
    }
  }
}

pub spec fn read_alike(first: [Feature], second: [Feature]) -> Bool {
  has_at_most_one_unmatched(first, second) and has_at_most_one_unmatched(second, first)
}

spec fn has_mirror_of_each(mark: [Feature], other: [Feature]) -> Bool {
  every cut in mark {
    any image in other {
      image.gap.piece == cut.gap.piece and image.gap.side != cut.gap.side
    }
  }
}

spec fn are_mirror_images(first: [Feature], second: [Feature]) -> Bool {
  has_mirror_of_each(first, second) and has_mirror_of_each(second, first)
}

pub spec fn are_twins(first: [Feature], second: [Feature]) -> Bool {
  opaque
  within_one_cut(first, second) or read_alike(first, second) or are_mirror_images(first, second)
}

// However the knife slips on one cut, by leaving it out, adding it, or making another in its place,
// the rule above catches it.
pub proof fn one_slip_is_caught(before: [Feature], cut: Feature, other: Feature, after: [Feature]) {
  claim within_one_cut(before + [cut] + after, before + after)
  claim within_one_cut(before + [cut] + after, before + [other] + after)
}

// So it does if the rest of the mark is only the same word for word, however that's drawn.
pub proof fn one_slip_in_words_is_caught(
  rest: [Feature],
  cut: Feature,
  redrawn: [Feature],
  other: Feature,
) {
  require rest.size == redrawn.size
  require every i in 0..rest.size {
    rest[i].word == redrawn[i].word and rest[i].spot == redrawn[i].spot
  }

  claim read_alike(rest + [cut], redrawn)
  claim read_alike(rest + [cut], redrawn + [other])
}

fn has_gap(mark: [Feature], gap: Gap) -> Bool { mark.any(cut => cut.gap == gap) }

// How many different cuts of `mark` aren't in `other`. It stops counting at 2.
fn count_extra(mark: [Feature], other: [Feature]) -> Int {
  claim 0 <= result <= 2
  claim (result == 0) == mark.all(cut => leaves(other, cut.gap))
  claim (result <= 1) == has_at_most_one_extra(mark, other)

  first = mark.find_where(cut => not has_gap(other, cut.gap)) else return 0
  if mark[first + 1..].all(cut => has_gap(other, cut.gap) or cut.gap == mark[first].gap) {
    1
  } else {
    2
  }
}

fn has_match(gap: Gap, mark: [Feature], other: [Feature]) -> Bool {
  claim result == is_matched(gap, mark, other)

  has_gap(other, gap)
    or mark.any(
      own => own.gap == gap and other.any(cut => cut.word == own.word and cut.spot == own.spot)
    )
}

// This stops at the second unmatched cut, since every pair of marks is compared, and nearly all of
// them get there at once.
fn matches_all_but_one(mark: [Feature], other: [Feature]) -> Bool {
  claim result == has_at_most_one_unmatched(mark, other)

  first = mark.find_where(cut => not has_match(cut.gap, mark, other)) else return true
  mark[first + 1..].all(cut => cut.gap == mark[first].gap or has_match(cut.gap, mark, other))
}

fn mirrors(first: [Feature], second: [Feature]) -> Bool {
  claim result == has_mirror_of_each(first, second)

  first.all(cut => has_gap(second, cut.gap.mirrored()))
}

// Why two marks could be confused, or none if they wouldn't be.
pub fn likeness(first: [Feature], second: [Feature]) -> Likeness? {
  claim (result is not none) == are_twins(first, second)
  claim (result is some(:same)) == every gap: Gap { leaves(first, gap) == leaves(second, gap) }
  claim (result is some(:same | :one_cut)) == within_one_cut(first, second)
  claim (result is some(:mirrored))
    == (are_mirror_images(first, second) and not within_one_cut(first, second))

  is_near = matches_all_but_one(first, second) and matches_all_but_one(second, first)
  if is_near {
    difference = max(count_extra(first, second), count_extra(second, first))
    if difference == 0 { return :same }
    if difference == 1 { return :one_cut }
  }

  if mirrors(first, second) and mirrors(second, first) { return :mirrored }
  if is_near { :reads_alike } else { none }
}

// For each pattern, the positions of the others that it could be confused with.
pub fn find(patterns: [List<Feature>]) -> List<List<Int>> {
  claim result.size == patterns.size
  claim every i in 0..patterns.size {
    every j in 0..patterns.size {
      result[i].has(j) == (i != j and are_twins(patterns[i], patterns[j]))
    }
  }

  // Each pair is compared once.
  var found = List.filled(patterns.size, List<Int>())
  for i in 0..patterns.size {
    for j in 0..i {
      invariant every a in 0..patterns.size {
        every b in 0..patterns.size {
          is_done = max(a, b) < i or (max(a, b) == i and min(a, b) < j)
          found[a].has(b) == (is_done and a != b and are_twins(patterns[a], patterns[b]))
        }
      }

      if likeness(patterns[i], patterns[j]) is not none {
        found[i].push(j)
        found[j].push(i)
      }
    }
  }

  found
}
