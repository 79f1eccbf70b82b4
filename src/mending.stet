// Mends one set of a lot, by finding another part for one of its slots.
part proofs/mending

import ./designs { Term }
import ./drafts { Draft, Pick, has_part }
import ./kept_lot { KeptLot, SetSlot }
import ./parts { Stamp }
import ./queries { Query }
import ./rejection { Rejection }
import ./state { State }
import ./weights

// Returns the set that can take the place of the old one. The query is for the lot's design.
pub fn mend(lot: KeptLot, at: SetSlot, query: Query, state: State) -> Draft {
  // **Replacing.** The new set is acceptable, with its parts in stock and as they're measured now.
  claim if succeeds { query.may_offer(result, state) }

  // The other slots keep their serial numbers, and this one's part is in no other set.
  claim if succeeds {
    differs_only_at(at.slot, result.stamps, lot.sets[at.set].stamps)
  }

  claim if succeeds { lot.has_room_for(result, at.set) } by { stays_apart(lot, at, result) }

  // **Choosing.** The part stays only if it has been remeasured, and then it does if it still
  // suits.
  spec was = lot.sets[at.set].stamps
  claim if succeeds {
    is_remeasuring(result.stamps[at.slot], was[at.slot]) or lot.is_spare(result.stamps[at.slot])
  }

  claim every picks: List<Pick> {
    if succeeds
        and will_do(picks, was, at.slot, query, state)
        and is_remeasuring(picks[at.slot].stamp(), was[at.slot]) {
      result.stamps[at.slot].serial == was[at.slot].serial
    }
  }

  // Otherwise it's the first spare that will do, by serial number.
  claim every picks: List<Pick> {
    if succeeds
        and will_do(picks, was, at.slot, query, state)
        and lot.is_spare(picks[at.slot].stamp()) {
      result.stamps[at.slot].serial == was[at.slot].serial
        or result.stamps[at.slot].serial <= picks[at.slot].serial
    }
  }

  // `no_match`, `no_part` and `stale` each mean that no set will do, either with a spare or with
  // the part as it has been remeasured.
  claim every picks: List<Pick> {
    if fails
        and not (fails Rejection { reason: :assembled, subject: _ })
        and will_do(picks, was, at.slot, query, state) {
      not lot.is_spare(picks[at.slot].stamp())
        and not is_remeasuring(picks[at.slot].stamp(), was[at.slot])
    }
  }

  stamps = lot.sets[at.set].stamps
  named = stamps[at.slot]
  gap = Gap(query, at.slot, other_parts(stamps, at.slot, query, state))

  // A serial number names one part of the stock, so each set that will do is the gap, filled with
  // a part that's in stock.
  prove every picks: List<Pick> {
    if will_do(picks, was, at.slot, query, state) {
      state.has_in_stock(picks[at.slot]) and gap.takes(picks[at.slot])
    }
  }

  if gap.fill_with_remeasured(named, state) is some(draft) { return draft }
  gap.fill_with_first_spare(lot, state) else fail Rejection(:no_match, named.serial)
}

// Returns each slot's part as it's measured now, or none for the empty slot.
fn other_parts(stamps: [Stamp], empty_slot: Size, query: Query, state: State) -> List<Pick?> {
  require empty_slot < stamps.size == query.design.slots.size
  claim if succeeds { are_around(empty_slot, result, stamps, state) }
  claim succeeds
    or fails Rejection { reason: :assembled, subject: _ }
    or every picks: List<Pick> { not will_do(picks, stamps, empty_slot, query, state) }

  var others = List<Pick?>()
  for slot, stamp in stamps {
    if slot == empty_slot {
      others.push(none)
      continue
    }

    part = state.part_in_stock(stamp.serial)
    if query.effects_in(slot, stamp.serial, part) is none { fail Rejection(:stale, stamp.serial) }
    others.push(Pick { serial: stamp.serial, part })
  }

  others
}

// A set with one slot empty. The other slots' errors are added up just once, since judging the
// whole set for each of 5,000 parts could take over a second.
type Gap {
  query: Query,
  slot: Size,
  picks: List<Pick?>,  // one for each slot, and none for the empty one
  errors: List<Int>,   // what they add to each tolerance's error
}
  claim @slot < @picks.size == @query.design.slots.size and lacks_only(@slot, @picks)
  claim @errors.size == @query.design.tolerances.size
  claim every t, tolerance in @query.design.tolerances {
    @errors[t] == exact_partial_error(tolerance.terms, @picks)
  }

fn Gap.new(query: Query, slot: Size, picks: [Pick?]) -> Gap {
  proved require slot < picks.size == query.design.slots.size and lacks_only(slot, picks)

  errors = query.design.tolerances.map(tolerance => partial_error(tolerance.terms, picks))
  Gap { query, slot, picks, errors }
}

// Returns none unless the part that was in the slot has been remeasured, and still suits.
fn Gap.fill_with_remeasured(self, named: Stamp, state: State) -> Draft? {
  claim if result is some(draft) {
    @has_made(draft, state) and is_remeasuring(draft.stamps[@slot], named)
  }

  claim every pick: Pick {
    if state.has_in_stock(pick) and is_remeasuring(pick.stamp(), named) and @takes(pick) {
      result is not none
    }
  }

  part = try state.part_if_in_stock(named.serial)
  if part.revision == named.revision { return none }
  @fill(Pick { serial: named.serial, part })
}

// Takes the first spare that suits, by serial number.
fn Gap.fill_with_first_spare(self, lot: KeptLot, state: State) -> Draft? {
  claim if result is some(draft) {
    @has_made(draft, state) and lot.is_spare(draft.stamps[@slot])
  }

  claim every pick: Pick {
    if state.has_in_stock(pick) and lot.is_spare(pick.stamp()) and @takes(pick) {
      result is some(draft) and draft.stamps[@slot].serial <= pick.serial
    }
  }

  in_lot = lot.serials()
  stock = state.stock_of_kind(@query.design.slots[@slot].kind)
  for done, (serial, part) in stock {
    // No spare that suits has been passed over.
    invariant every row in stock[..done] {
      pick = Pick { serial: row.0, part: row.1 }
      not (lot.is_spare(pick.stamp()) and @takes(pick))
    }

    if in_lot.has(serial) or lot.passes_over(serial, part.revision) { continue }
    if @fill(Pick { serial, part }) is some(draft) { return draft }
  }

  none
}

// Returns none if the part doesn't suit the slot, or the set would break a tolerance.
fn Gap.fill(self, pick: Pick) -> Draft? {
  claim (result is not none) == @takes(pick)
  claim if result is some(draft) {
    identical(draft.picks, @filled_with(pick)) and draft.is_for(@query.design_name, @query.design)
  }

  proof errors_add_up(self, pick)
  effects = try @query.effects_in(@slot, pick.serial, pick.part)
  for t, tolerance in @query.design.tolerances {
    if not tolerance.low <= @errors[t] + effects[t] <= tolerance.high { return none }
  }

  picks = @picks.map(each => each else pick)
  Draft.of(@query.design_name, @query.design, @query.pinned, picks)
    else panic("the other parts suit their slots, and this isn't one of them")
}

// The sum of the terms of the slots that have a part.
fn partial_error(terms: [Term], picks: [Pick?]) -> Int {
  claim result == exact_partial_error(terms, picks)

  var total = 0
  for term in terms {
    pick = picks[term.slot] else continue
    deviation = pick.part.deviations.get(term.measurement) else panic("the part suits its slot")
    total += term.weight * deviation
  }

  total
}

// ## What the claims mean

spec fn differs_only_at(slot: Int, stamps: [Stamp], was: [Stamp]) -> Bool {
  stamps.size == was.size
    and every each, stamp in was { each == slot or stamps[each].serial == stamp.serial }
}

// These parts are an acceptable set of the stock, and are the old set's in every other slot.
spec fn will_do(picks: [Pick], was: [Stamp], slot: Int, query: Query, state: State) -> Bool {
  query.accepts(picks, state) and differs_only_at(slot, drafts.stamps_of(picks), was)
}

spec fn is_remeasuring(stamp: Stamp, was: Stamp) -> Bool {
  stamp.serial == was.serial and stamp.revision != was.revision
}
