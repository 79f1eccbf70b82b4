// Why filling a gap finds exactly the sets that will do.
part of mending

spec fn lacks_only(slot: Int, picks: [Pick?]) -> Bool {
  every each, pick in picks { (pick is none) == (each == slot) }
}

// Every slot but this one has the part in stock that has the old set's serial number.
spec fn are_around(slot: Int, picks: [Pick?], was: [Stamp], state: State) -> Bool {
  picks.size == was.size and lacks_only(slot, picks) and every each, other in picks {
    if other is some(pick) { pick.serial == was[each].serial and state.has_in_stock(pick) }
  }
}

spec fn Gap.filled_with(self, pick: Pick) -> [Pick] { @picks.map(each => each else pick) }

spec fn Gap.takes(self, pick: Pick) -> Bool {
  drafts.is_acceptable(@query.design, @query.pinned, @filled_with(pick))
}

// The draft is the gap, filled with a part from stock that it takes.
spec fn Gap.has_made(self, draft: Draft, state: State) -> Bool {
  draft.picks.get(@slot) is some(pick)
    and state.has_in_stock(pick)
    and @takes(pick)
    and identical(draft.picks, @filled_with(pick))
    and draft.is_for(@query.design_name, @query.design)
}

spec fn exact_partial_error(terms: [Term], picks: [Pick?]) -> Int {
  terms.sum(term => if picks.get(term.slot) is some(some(pick)) {
    term.weight * (pick.part.deviations.get(term.measurement) else 0)
  } else {
    0
  })
}

// The error of the whole set is what the other slots add, and what this one does.
proof fn errors_add_up(gap: Gap, pick: Pick) {
  claim every t, tolerance in gap.query.design.tolerances {
    drafts.exact_error(tolerance, gap.filled_with(pick))
      == gap.errors[t] + weights.effect(tolerance.terms, gap.slot, pick.part.deviations)
  }
}

proof fn stays_apart(lot: KeptLot, at: SetSlot, mended: Draft) {
  require lot.stamp_at(at) is not none
  require differs_only_at(at.slot, mended.stamps, lot.sets[at.set].stamps)

  spec serial = mended.stamps[at.slot].serial
  claim if lot.stamp_at(at)?.serial == serial or not has_part(lot.sets, serial) {
    lot.has_room_for(mended, at.set)
  }
}
