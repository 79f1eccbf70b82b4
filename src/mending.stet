// Mends one set of a lot, by finding another part for one of its slots.
import ./designs { Term }
import ./drafts { Draft, Pick, has_part }
import ./kept_lot { KeptLot, SetSlot }
import ./parts { Stamp }
import ./queries { Query }
import ./rejection { Rejection }
import ./state { State }
import ./weights

// Returns the set that can take the place of the old one. The query is for the lot's design.
pub fn mend(lot: KeptLot, at: SetSlot, query: Query, state: State) -> Draft {
  // **Replacing.** The new set is acceptable, with its parts in stock and as they're measured now.
  claim if succeeds { query.may_offer(result, state) }

  // The other slots keep their serial numbers, and this one's part is in no other set.
  claim if succeeds {
    differs_only_at(at.slot, result.stamps, lot.sets[at.set].stamps)
  }

  claim if succeeds { lot.has_room_for(result, at.set) } by { stays_apart(lot, at, result) }

  // **Choosing.** The part stays only if it has been remeasured, and then it does if it still
  // suits.
  spec was = lot.sets[at.set].stamps
  claim if succeeds {
    is_remeasuring(result.stamps[at.slot], was[at.slot]) or lot.is_spare(result.stamps[at.slot])
  }

  claim every picks: List<Pick> {
    if succeeds
        and will_do(picks, was, at.slot, query, state)
        and is_remeasuring(picks[at.slot].stamp(), was[at.slot]) {
      result.stamps[at.slot].serial == was[at.slot].serial
    }
  }

  // Otherwise it's the first spare that will do, by serial number.
  claim every picks: List<Pick> {
    if succeeds
        and will_do(picks, was, at.slot, query, state)
        and lot.is_spare(picks[at.slot].stamp()) {
      result.stamps[at.slot].serial == was[at.slot].serial
        or result.stamps[at.slot].serial <= picks[at.slot].serial
    }
  }

  // `no_match`, `no_part` and `stale` each mean that no set will do, either with a spare or with
  // the part as it has been remeasured.
  claim every picks: List<Pick> {
    if fails
        and not (fails Rejection { reason: :assembled, subject: _ })
        and will_do(picks, was, at.slot, query, state) {
      not lot.is_spare(picks[at.slot].stamp())
        and not is_remeasuring(picks[at.slot].stamp(), was[at.slot])
    }
  }

  stamps = lot.sets[at.set].stamps
  named = stamps[at.slot]
  gap = Gap(query, at.slot, other_parts(stamps, at.slot, query, state))

  stock = state.stock_of_kind(query.design.slots[at.slot].kind)

  // Each set that will do is the gap, filled with one of these parts.
  prove every picks: List<Pick> {
    if will_do(picks, was, at.slot, query, state) {
      any (serial, part) in stock {
        identical(Pick { serial, part }, picks[at.slot]) and gap.takes(Pick { serial, part })
      }
    }
  } by {
    if will_do(picks, was, at.slot, query, state) { a_set_fills_the_gap(gap, picks, was, state) }
  }

  for done, (serial, part) in stock {
    // No remeasured part that suits has been passed over.
    invariant every row in stock[..done] {
      pick = Pick { serial: row.0, part: row.1 }
      not (is_remeasuring(pick.stamp(), named) and gap.takes(pick))
    }

    is_remeasured = serial == named.serial and part.revision != named.revision
    if is_remeasured and gap.fill(Pick { serial, part }) is some(draft) { return draft }
  }

  in_lot = lot.serials()
  for done, (serial, part) in stock {
    // Nor has any spare that suits.
    invariant every row in stock[..done] {
      pick = Pick { serial: row.0, part: row.1 }
      not (lot.is_spare(pick.stamp()) and gap.takes(pick))
    }

    if in_lot.has(serial) or lot.passes_over(serial, part.revision) { continue }
    if gap.fill(Pick { serial, part }) is some(draft) { return draft }
  }

  fail Rejection(:no_match, named.serial)
}

// Returns the parts in every slot of a set but one, as they're measured now.
fn other_parts(stamps: [Stamp], empty_slot: Size, query: Query, state: State) -> List<Pick> {
  require empty_slot < stamps.size == query.design.slots.size
  claim if succeeds {
    state.has_all(result) and are_around(empty_slot, result, stamps)
  }

  claim succeeds
    or fails Rejection { reason: :assembled, subject: _ }
    or every picks: List<Pick> { not will_do(picks, stamps, empty_slot, query, state) }

  var others = List<Pick>()
  for slot, stamp in stamps {
    if slot == empty_slot { continue }
    part = state.part_in_stock(stamp.serial)
    if query.effects_in(slot, stamp.serial, part) is none { fail Rejection(:stale, stamp.serial) }
    others.push(Pick { serial: stamp.serial, part })
  }

  others
}

// A set with one slot empty. The other slots' errors are added up just once, since judging the
// whole set for each of 5,000 parts could take over a second.
type Gap {
  query: Query,
  slot: Size,
  others: List<Pick>,  // the parts in the other slots, in order
  errors: List<Int>,   // what they add to each tolerance's error
}
  claim @slot <= @others.size == @query.design.slots.size - 1
  claim @errors.size == @query.design.tolerances.size
  claim every t, tolerance in @query.design.tolerances {
    @errors[t] == exact_error_around(tolerance.terms, @slot, @others)
  }

fn Gap.new(query: Query, slot: Size, others: [Pick]) -> Gap {
  require others.size == query.design.slots.size - 1, slot <= others.size

  errors = query.design.tolerances.map(tolerance => error_around(tolerance.terms, slot, others))
  Gap { query, slot, others, errors }
}

// Returns none if the part doesn't suit the slot, or the set would break a tolerance.
fn Gap.fill(self, pick: Pick) -> Draft? {
  claim (result is not none) == @takes(pick)
  claim if result is some(draft) {
    identical(draft.picks, @filled_with(pick)) and draft.is_for(@query.design_name, @query.design)
  }

  proof errors_add_up(self, pick)
  effects = try @query.effects_in(@slot, pick.serial, pick.part)
  for t, tolerance in @query.design.tolerances {
    if not tolerance.low <= @errors[t] + effects[t] <= tolerance.high { return none }
  }

  picks = @others[..@slot] + [pick] + @others[@slot..]
  Draft.of(@query.design_name, @query.design, @query.pinned, picks)
    else panic("the other parts suit their slots, and this isn't one of them")
}

// The sum of the terms of every slot but this one.
fn error_around(terms: [Term], slot: Size, others: [Pick]) -> Int {
  claim result == exact_error_around(terms, slot, others)

  var total = 0
  for term in terms {
    if term.slot == slot { continue }
    part = others[if term.slot < slot { term.slot } else { term.slot - 1 }].part
    deviation = part.deviations.get(term.measurement) else panic("the part suits its slot")
    total += term.weight * deviation
  }

  total
}

// ## What the claims mean

pub spec fn differs_only_at(slot: Int, stamps: [Stamp], was: [Stamp]) -> Bool {
  stamps.size == was.size
    and every each, stamp in was { each == slot or stamps[each].serial == stamp.serial }
}

// These parts are an acceptable set of the stock, and are the old set's in every other slot.
spec fn will_do(picks: [Pick], was: [Stamp], slot: Int, query: Query, state: State) -> Bool {
  query.accepts(picks, state) and differs_only_at(slot, drafts.stamps_of(picks), was)
}

// These parts have the set's serial numbers, in order, apart from the one in this slot.
spec fn are_around(slot: Int, others: [Pick], stamps: [Stamp]) -> Bool {
  others.size == (if slot < stamps.size { stamps.size - 1 } else { stamps.size })
    and every at, pick in others {
      stamps.get(if at < slot { at } else { at + 1 })?.serial == pick.serial
    }
}

spec fn is_remeasuring(stamp: Stamp, was: Stamp) -> Bool {
  stamp.serial == was.serial and stamp.revision != was.revision
}

spec fn Gap.filled_with(self, pick: Pick) -> [Pick] { @others[..@slot] + [pick] + @others[@slot..] }

spec fn Gap.takes(self, pick: Pick) -> Bool {
  drafts.is_acceptable(@query.design, @query.pinned, @filled_with(pick))
}

spec fn exact_error_around(terms: [Term], slot: Int, others: [Pick]) -> Int {
  terms.sum(term => {
    other = others.get(if term.slot < slot { term.slot } else { term.slot - 1 })
    if term.slot != slot and other is some(pick) {
      term.weight * (pick.part.deviations.get(term.measurement) else 0)
    } else {
      0
    }
  })
}

// The error of the whole set is what the other slots add, and what this one does.
proof fn errors_add_up(gap: Gap, pick: Pick) {
  claim every t, tolerance in gap.query.design.tolerances {
    drafts.exact_error(tolerance, gap.filled_with(pick))
      == gap.errors[t] + weights.effect(tolerance.terms, gap.slot, pick.part.deviations)
  }
}

// A serial number names one part of the stock, so any set that will do has the gap's other parts.
proof fn a_set_fills_the_gap(gap: Gap, picks: [Pick], was: [Stamp], state: State) {
  require will_do(picks, was, gap.slot, gap.query, state), state.has_all(gap.others)
  require gap.slot < was.size, are_around(gap.slot, gap.others, was)
  claim identical(picks, gap.filled_with(picks[gap.slot]))
}

proof fn stays_apart(lot: KeptLot, at: SetSlot, mended: Draft) {
  require lot.stamp_at(at) is not none
  require differs_only_at(at.slot, mended.stamps, lot.sets[at.set].stamps)

  spec serial = mended.stamps[at.slot].serial
  claim if lot.stamp_at(at)?.serial == serial or not has_part(lot.sets, serial) {
    lot.has_room_for(mended, at.set)
  }
}
