// Proves that the corrections are enough to find the owner after a mistake about any one cut.
part of sightings

// What really happened at one look. The cuts `in_view` were made out rightly. One more, the
// `stray`, was put in the `--saw` that's `blamed`, and counted there if that has a count.
spec data Mishap { owner: Mark, in_view: List<NamedCut>, stray: Gap, blamed: Glimpse }

// A cut may be written more than once.
spec fn Mishap.stray_lines(self) -> [NamedCut] {
  @owner.cuts.filter(named => named.gap() == @stray)
}

spec fn Glimpse.is_right_about(self, cuts: [NamedCut]) -> Bool {
  (any named in cuts { @is_true_of(named) })
    and if @count is some(count) { count == number_of(@agreeing(cuts)) }
}

// It may agree with other cuts too, but these are the ones that it counts.
spec fn Glimpse.is_meant_for(self, cuts: [NamedCut], owner: Mark) -> Bool {
  cuts.size > 0
    and (every named in cuts { owner.cuts.has(named) and @is_true_of(named) })
    and if @count is some(count) { count == number_of(cuts) }
}

// A correction may add a `--saw`, and a list holds 2^48 items.
spec fn Sighting.has_room(self) -> Bool { @glimpses.size + 2 <= (1 << 48) }

spec fn Sighting.comes_of(self, mishap: Mishap) -> Bool {
  Mishap { owner, in_view, stray, blamed } = mishap
  nothing_imagined = mishap.stray_lines().size > 0
    and every named in in_view { owner.cuts.has(named) and named.gap() != stray }

  nothing_missed = every named in owner.traces {
    if @expects(named, none) { in_view.has(named) or mishap.stray_lines().has(named) }
  }

  nothing_untold = every named in in_view {
    any seen in @glimpses { seen.is_true_of(named) }
  }

  others_are_right = every seen in @glimpses {
    if seen.is_same_as(blamed) { identical(seen, blamed) } else { seen.is_right_about(in_view) }
  }

  nothing_imagined
    and nothing_missed
    and nothing_untold
    and others_are_right
    and if blamed.count is some(count) { count == number_of(blamed.agreeing(in_view)) + 1 }
}

// The stray cut was really at `spots`.
pub proof fn a_misplaced_cut_keeps_the_owner(report: Sighting, mishap: Mishap, spots: List<Spot>) {
  require report.comes_of(mishap), report.has_room()
  require destinations(mishap.blamed.spots).has(spots)
  require every named in mishap.stray_lines() {
    Glimpse { ..mishap.blamed, spots }.is_true_of(named)
  }

  claim report.is_true_but_for(:misplaced(mishap.blamed), mishap.owner)
    or report.is_true_but_for(:missed, mishap.owner)

  blamed = mishap.blamed
  one_more_cut([], mishap.stray_lines(), mishap.stray)
  none_are_zero(blamed.agreeing(mishap.in_view))
  prove number_of(mishap.stray_lines()) == 1
  if blamed.agreeing(mishap.in_view).size == 0 {
    // It had a `--saw` to itself, which moves whole.
    whole = Glimpse { ..blamed, spots }
    prove any moved in blamed.moves() { identical(moved, [whole]) }
    correcting_keeps_the_owner(report, mishap, [whole], mishap.stray_lines())
  } else if blamed.count is none {
    an_untold_cut_is_missed(report, mishap)
  } else {
    // It was counted with others, and moves alone.
    split = blamed.less_one() + [Glimpse { ..blamed, count: 1, spots }]
    prove any moved in blamed.moves() { identical(moved, split) }
    correcting_keeps_the_owner(report, mishap, split, mishap.stray_lines())
  }
}

// `?` agrees with the stray cut and with the rest of its `--saw`.
pub proof fn a_misnamed_cut_keeps_the_owner(report: Sighting, mishap: Mishap) {
  require report.comes_of(mishap), report.has_room()
  require every named in mishap.blamed.agreeing(mishap.in_view) + mishap.stray_lines() {
    Glimpse { ..mishap.blamed, meaning: :any_cut }.is_true_of(named)
  }

  claim report.is_true_but_for(:misnamed(mishap.blamed), mishap.owner)

  rest = mishap.blamed.agreeing(mishap.in_view)
  unnamed = Glimpse { ..mishap.blamed, meaning: :any_cut }
  one_more_cut(rest, mishap.stray_lines(), mishap.stray)
  correcting_keeps_the_owner(report, mishap, [unnamed], rest + mishap.stray_lines())
}

// A `--saw` that has no count, and is true of some other cut, says nothing of the stray one.
proof fn an_untold_cut_is_missed(report: Sighting, mishap: Mishap) {
  require report.comes_of(mishap), mishap.blamed.is_right_about(mishap.in_view)
  claim report.is_true_but_for(:missed, mishap.owner)

  Mishap { owner, in_view, stray, .. } = mishap
  prove every seen in report.glimpses { seen.is_right_about(in_view) }
  prove every seen in report.glimpses { report.allows_count(seen, owner, stray) } by {
    a_part_is_no_more(report.own_cuts(seen, owner, stray), seen.agreeing(in_view))
    a_part_is_no_more(seen.agreeing(in_view), seen.agreeing(owner.cuts))
  }
}

// The last of the `corrected` is for the cuts that are `meant`, which include the stray one.
proof fn correcting_keeps_the_owner(
  report: Sighting,
  mishap: Mishap,
  corrected: [Glimpse],
  meant: [NamedCut],
) {
  require report.comes_of(mishap), report.has_room(), 1 <= corrected.size <= 2
  require corrected[corrected.size - 1].is_meant_for(meant, mishap.owner)
  require every seen in corrected[..corrected.size - 1] { seen.is_right_about(mishap.in_view) }
  require every named in mishap.stray_lines() { meant.has(named) }
  require every named in mishap.blamed.agreeing(mishap.in_view) {
    meant.has(named) or any seen in corrected[..corrected.size - 1] { seen.is_true_of(named) }
  }

  claim report.replacing(mishap.blamed, corrected).is_true_of(mishap.owner, none)

  after = report.replacing(mishap.blamed, corrected)
  others = report.glimpses.filter(other => not other.repeats(mishap.blamed))
    + corrected[..corrected.size - 1]
  one_more_saw_keeps_the_owner(
    after,
    others,
    corrected[corrected.size - 1],
    mishap.owner,
    mishap.in_view,
    meant,
  )
}

proof fn none_are_zero(cuts: [NamedCut]) {
  claim number_of(cuts) >= 0 and (number_of(cuts) == 0) == (cuts.size == 0)
}

proof fn one_more_cut(cuts: [NamedCut], lines: [NamedCut], gap: Gap) {
  require every named in cuts { named.gap() != gap }
  require lines.size > 0 and every named in lines { named.gap() == gap }
  claim number_of(cuts + lines) == number_of(cuts) + 1

  prove gaps_of(cuts + lines) == gaps_of(cuts).with_key(gap)
}

// A cut that the last `--saw` is meant for goes against no other's limit.
proof fn one_more_saw_keeps_the_owner(
  report: Sighting,
  others: [Glimpse],
  last: Glimpse,
  owner: Mark,
  in_view: [NamedCut],
  meant: [NamedCut],
) {
  require identical(report.glimpses, others + [last])
  require every named in in_view { owner.cuts.has(named) }
  require every seen in others { seen.is_right_about(in_view) }
  require last.is_meant_for(meant, owner)
  require every named in owner.traces {
    if report.expects(named, none) and not meant.has(named) {
      in_view.has(named) and any seen in others { seen.is_true_of(named) }
    }
  }

  claim report.is_true_of(owner, none)

  prove every named in owner.cuts {
    if last.is_true_of(named) and (any seen in others { seen.is_true_of(named) }) {
      report.shares(named.gap(), owner)
    }
  }

  prove every seen in others { report.allows_count(seen, owner, none) } by {
    a_part_is_no_more(report.own_cuts(seen, owner, none), seen.agreeing(in_view))
    a_part_is_no_more(seen.agreeing(in_view), seen.agreeing(owner.cuts))
  }

  prove report.allows_count(last, owner, none) by {
    a_part_is_no_more(report.own_cuts(last, owner, none), meant)
    a_part_is_no_more(meant, last.agreeing(owner.cuts))
  }
}
