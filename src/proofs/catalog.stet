// The specs that the catalog's claims rest on, and the steps of their proofs. None of this runs.
part of catalog

// Marks with the same cuts stay in the order that they were written in.
spec fn are_in_order(marks: [Mark], first: Int, second: Int) -> Bool {
  opaque
  ordering.goes_before(marks[first].cuts, marks[second].cuts)
    or (ordering.same_cuts(marks[first].cuts, marks[second].cuts) and first < second)
}

proof fn keys_order_the_marks(marks: [Mark], keys: [ordering.SortKey]) {
  require keys.size == marks.size
  require every i, key in keys { ordering.is_key_of(key, marks[i].cuts) }
  claim every a in 0..marks.size {
    every b in 0..marks.size {
      if keys[a] < keys[b] or (keys[a] == keys[b] and a < b) { are_in_order(marks, a, b) }
    }
  } by {
    ordering.keys_give_the_order(keys[a], marks[a].cuts, keys[b], marks[b].cuts)
  }
}

spec fn is_in_family(register: Register, mark: Mark, name: Str) -> Bool {
  register.families.get(mark.family) is some(family) and spelling.key(family) == spelling.key(name)
}

// Whether someone who goes down the key, taking the left ear first, stops here for these cuts.
spec fn is_led_by(cuts: [NamedCut], lead: Lead) -> Bool {
  (look, side) = lead
  cuts.any(named => named.cut.look == look and named.cut.spot.side == side)
    and every named in cuts {
      named.cut.look > look
        or (named.cut.look == look and (side is :left or named.cut.spot.side is :right))
    }
}

spec fn is_no_later(first: Lead, second: Lead) -> Bool {
  (first.0, Int(first.1)) <= (second.0, Int(second.1))
}

proof fn leads_are_in_order(
  marks: [Mark],
  first: Int,
  first_lead: Lead,
  second: Int,
  second_lead: Lead,
) {
  require 0 <= first < marks.size, 0 <= second < marks.size, are_in_order(marks, first, second)
  require is_led_by(marks[first].cuts, first_lead), is_led_by(marks[second].cuts, second_lead)
  claim is_no_later(first_lead, second_lead)
}

proof fn leads_follow_the_order(catalog: Catalog, leads: [Lead]) {
  require leads.size == catalog.order.size
  require every position, lead in leads { is_led_by(catalog.mark(position).cuts, lead) }
  claim every b in 0..leads.size {
    every a in 0..b { is_no_later(leads[a], leads[b]) }
  } by {
    leads_are_in_order(
      catalog.register.marks,
      catalog.order[a],
      leads[a],
      catalog.order[b],
      leads[b],
    )
  }
}
