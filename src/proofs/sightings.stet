// Proves that a true report keeps the owner.
part of sightings

// However much of the ears is torn off or unseen, a true report never rules out the real owner.
// `in_view` has the cuts that were made out, among them all those in the parts that are clear.
pub proof fn a_right_count_keeps_the_owner(report: Sighting, owner: Mark, in_view: [NamedCut]) {
  require every named in in_view { owner.cuts.has(named) }
  require every named in owner.traces {
    if report.expects(named, none) { in_view.has(named) }
  }

  require every named in in_view {
    any seen in report.glimpses { seen.is_true_of(named) }
  }

  require every seen in report.glimpses {
    (any named in in_view { seen.is_true_of(named) })
      and if seen.count is some(count) { count == number_of(seen.agreeing(in_view)) }
  }

  claim report.is_true_of(owner, none)

  prove every seen in report.glimpses { report.allows_count(seen, owner, none) } by {
    a_part_is_no_more(report.own_cuts(seen, owner, none), seen.agreeing(in_view))
    a_part_is_no_more(seen.agreeing(in_view), seen.agreeing(owner.cuts))
  }
}

proof fn a_part_is_no_more(few: [NamedCut], all: [NamedCut]) {
  require every named in few { all.has(named) }
  claim number_of(few) <= number_of(all)

  prove gaps_of(all).has_all(gaps_of(few))
}
