// Finds the marks that are easily confused.
import ./marks { Gap }

pub table Likeness | pointer: Str {
  same             | "Looks the same as"
  one_cut          | "One cut from"
  mirrored         | "Mirror image of"
}

// A cut that's written twice is still one cut on the animal.
spec fn has_at_most_one_extra(mark: [Gap], other: [Gap]) -> Bool {
  every a in mark {
    every b in mark { other.has(a) or other.has(b) or a == b }
  }
}

pub spec fn within_one_cut(first: [Gap], second: [Gap]) -> Bool {
  has_at_most_one_extra(first, second) and has_at_most_one_extra(second, first)
}

spec fn has_mirror_of_each(mark: [Gap], other: [Gap]) -> Bool {
  every cut in mark {
    any image in other { image.piece == cut.piece and image.side != cut.side }
  }
}

pub spec fn are_twins(first: [Gap], second: [Gap]) -> Bool {
  opaque
  within_one_cut(first, second)
    or (has_mirror_of_each(first, second) and has_mirror_of_each(second, first))
}

// However the knife slips on one cut, by leaving it out, adding it, or making another in its place,
// the rule above catches it.
pub proof fn one_slip_is_caught(before: [Gap], cut: Gap, other: Gap, after: [Gap]) {
  claim within_one_cut(before + [cut] + after, before + after)
  claim within_one_cut(before + [cut] + after, before + [other] + after)
}

// How many different cuts of `mark` aren't in `other`. It stops counting at 2, since every pair of
// marks is compared, and nearly all of them get there at once.
fn count_extra(mark: [Gap], other: [Gap]) -> Int {
  claim 0 <= result <= 2
  claim (result == 0) == mark.all(cut => other.has(cut))
  claim (result <= 1) == has_at_most_one_extra(mark, other)

  first = mark.find_where(cut => not other.has(cut)) else return 0
  if mark[first + 1..].all(cut => other.has(cut) or cut == mark[first]) { 1 } else { 2 }
}

fn mirrors(first: [Gap], second: [Gap]) -> Bool {
  claim result == has_mirror_of_each(first, second)

  first.all(cut => second.has(cut.mirrored()))
}

// Why two marks could be confused, or none if they wouldn't be.
pub fn likeness(first: [Gap], second: [Gap]) -> Likeness? {
  claim (result is not none) == are_twins(first, second)
  claim (result is some(:same)) == every cut: Gap { first.has(cut) == second.has(cut) }
  claim (result is some(:same | :one_cut)) == within_one_cut(first, second)

  var difference = count_extra(first, second)
  if difference < 2 { difference = max(difference, count_extra(second, first)) }
  match difference {
    0 => :same
    1 => :one_cut
    else => if mirrors(first, second) and mirrors(second, first) { :mirrored } else { none }
  }
}

// For each pattern, the positions of the others that it could be confused with.
pub fn find(patterns: [List<Gap>]) -> List<List<Int>> {
  claim result.size == patterns.size
  claim every i in 0..patterns.size {
    every j in 0..patterns.size {
      result[i].has(j) == (i != j and are_twins(patterns[i], patterns[j]))
    }
  }

  List.filled_by(patterns.size, i => twins_of(patterns, i))
}

fn twins_of(patterns: [List<Gap>], own: Int) -> List<Int> {
  claim every j in 0..patterns.size {
    result.has(j) == (j != own and are_twins(patterns[own], patterns[j]))
  }

  var found = List<Int>()
  for j, other in patterns {
    if j != own and likeness(patterns[own], other) is not none { found.push(j) }
  }

  found
}
