// Mends one set of a lot, by finding another part for one of its slots.
import ./designs { Term }
import ./drafts { Draft, Pick, has_part }
import ./lots
import ./names { Serial }
import ./parts { Revision, Stamp }
import ./queries { Query }
import ./rejection { Rejection }
import ./state { State }
import ./weights

// Where a part is in a lot.
pub data Place { set: Size, slot: Size }

// For each part that has been taken out of a lot, the stock's latest revision at that time. It may
// be chipped, so it's passed over until it's measured again.
pub type TakenOut = Map<Serial, Revision>

pub fn find_place(lot: [Draft], serial: Serial) -> Place? {
  claim (result is not none) == has_part(lot, serial)
  claim if result is some(place) { stamp_at(lot, place)?.serial == serial }

  for set, draft in lot {
    if draft.stamps.find_where(stamp => stamp.serial == serial) is some(slot) {
      return Place { set, slot }
    }
  }

  none
}

// Returns the set that can take the place of the old one. The query is for the lot's design.
pub fn mend(lot: [Draft], place: Place, query: Query, state: State, taken_out: TakenOut) -> Draft {
  // **Replacing.** The new set is acceptable, with its parts in stock and as they're measured now.
  claim if succeeds { query.may_offer(result, state) }

  // The other slots keep their serial numbers, and this one's part is in no other set.
  claim if succeeds {
    differs_only_at(place.slot, result.stamps, lot[place.set].stamps)
  }

  claim if succeeds and lots.share_no_part(lot) {
    every set, draft in lot {
      set == place.set or lots.are_apart(draft.picks, result.picks)
    }
  } by {
    stays_apart(lot, place, result)
  }

  // **Choosing.** The part stays only if it has been remeasured, and then it does if it still
  // suits.
  spec was = lot[place.set].stamps
  claim if succeeds {
    is_remeasuring(result.stamps[place.slot], was[place.slot])
      or is_spare(result.stamps[place.slot], lot, taken_out)
  }

  claim every picks: List<Pick> {
    if succeeds
        and will_do(picks, was, place.slot, query, state)
        and is_remeasuring(picks[place.slot].stamp(), was[place.slot]) {
      result.stamps[place.slot].serial == was[place.slot].serial
    }
  }

  // Otherwise it's the first spare that will do, by serial number.
  claim every picks: List<Pick> {
    if succeeds
        and will_do(picks, was, place.slot, query, state)
        and is_spare(picks[place.slot].stamp(), lot, taken_out) {
      result.stamps[place.slot].serial == was[place.slot].serial
        or result.stamps[place.slot].serial <= picks[place.slot].serial
    }
  }

  // `no_match`, `no_part` and `stale` each mean that no set will do, either with a spare or with
  // the part as it has been remeasured.
  claim every picks: List<Pick> {
    if fails
        and not (fails Rejection { reason: :assembled, subject: _ })
        and will_do(picks, was, place.slot, query, state) {
      not is_spare(picks[place.slot].stamp(), lot, taken_out)
        and not is_remeasuring(picks[place.slot].stamp(), was[place.slot])
    }
  }

  stamps = lot[place.set].stamps
  named = stamps[place.slot]
  gap = Gap(query, place.slot, other_parts(stamps, place.slot, query, state))

  stock = state.stock_of_kind(query.design.slots[place.slot].kind)

  // Each set that will do is the gap, filled with one of these parts.
  prove every picks: List<Pick> {
    if will_do(picks, was, place.slot, query, state) {
      any (serial, part) in stock {
        identical(Pick { serial, part }, picks[place.slot]) and gap.takes(Pick { serial, part })
      }
    }
  } by {
    if will_do(picks, was, place.slot, query, state) { a_set_fills_the_gap(gap, picks, was, state) }
  }

  for at, (serial, part) in stock {
    // No remeasured part that suits has been passed over.
    invariant every row in stock[..at] {
      pick = Pick { serial: row.0, part: row.1 }
      not (is_remeasuring(pick.stamp(), named) and gap.takes(pick))
    }

    is_remeasured = serial == named.serial and part.revision != named.revision
    if is_remeasured and gap.fill(Pick { serial, part }) is some(draft) { return draft }
  }

  in_lot = serials_in(lot)
  for at, (serial, part) in stock {
    // Nor has any spare that suits.
    invariant every row in stock[..at] {
      pick = Pick { serial: row.0, part: row.1 }
      not (is_spare(pick.stamp(), lot, taken_out) and gap.takes(pick))
    }

    if in_lot.has(serial) { continue }
    if taken_out.get(serial) is some(then) and part.revision <= then { continue }
    if gap.fill(Pick { serial, part }) is some(draft) { return draft }
  }

  fail Rejection(:no_match, named.serial)
}

// Returns the parts in every slot of a set but one, as they're measured now.
fn other_parts(stamps: [Stamp], empty_slot: Size, query: Query, state: State) -> List<Pick> {
  require empty_slot < stamps.size == query.design.slots.size
  claim if succeeds {
    state.has_all(result) and are_around(empty_slot, result, stamps)
  }

  claim succeeds
    or fails Rejection { reason: :assembled, subject: _ }
    or every picks: List<Pick> { not will_do(picks, stamps, empty_slot, query, state) }

  var others = List<Pick>()
  for slot, stamp in stamps {
    if slot == empty_slot { continue }
    part = state.part_in_stock(stamp.serial)
    if query.effects_in(slot, stamp.serial, part) is none { fail Rejection(:stale, stamp.serial) }
    others.push(Pick { serial: stamp.serial, part })
  }

  others
}

fn serials_in(lot: [Draft]) -> Set<Serial> {
  claim every serial: Serial { result.has(serial) == has_part(lot, serial) }

  var serials = Set<Serial>()
  for draft in lot {
    for stamp in draft.stamps { serials.add(stamp.serial) }
  }

  serials
}

// A set with one slot empty. The other slots' errors are added up just once, since judging the
// whole set for each of 5,000 parts could take over a second.
type Gap {
  query: Query,
  slot: Size,
  others: List<Pick>,  // the parts in the other slots, in order
  errors: List<Int>,   // what they add to each tolerance's error
}
  claim @slot <= @others.size == @query.design.slots.size - 1
  claim @errors.size == @query.design.tolerances.size
  claim every t, tolerance in @query.design.tolerances {
    @errors[t] == exact_error_around(tolerance.terms, @slot, @others)
  }

fn Gap.new(query: Query, slot: Size, others: [Pick]) -> Gap {
  require others.size == query.design.slots.size - 1, slot <= others.size

  errors = query.design.tolerances.map(tolerance => error_around(tolerance.terms, slot, others))
  Gap { query, slot, others, errors }
}

// Returns none if the part doesn't suit the slot, or the set would break a tolerance.
fn Gap.fill(self, pick: Pick) -> Draft? {
  claim (result is not none) == @takes(pick)
  claim if result is some(draft) {
    identical(draft.picks, @filled_with(pick)) and draft.is_for(@query.design_name, @query.design)
  }

  proof errors_add_up(self, pick)
  effects = try @query.effects_in(@slot, pick.serial, pick.part)
  for t, tolerance in @query.design.tolerances {
    if not tolerance.low <= @errors[t] + effects[t] <= tolerance.high { return none }
  }

  picks = @others[..@slot] + [pick] + @others[@slot..]
  Draft.of(@query.design_name, @query.design, @query.pinned, picks)
    else panic("the other parts suit their slots, and this isn't one of them")
}

// The sum of the terms of every slot but this one.
fn error_around(terms: [Term], slot: Size, others: [Pick]) -> Int {
  claim result == exact_error_around(terms, slot, others)

  var total = 0
  for term in terms {
    if term.slot == slot { continue }
    part = others[if term.slot < slot { term.slot } else { term.slot - 1 }].part
    deviation = part.deviations.get(term.measurement) else panic("the part suits its slot")
    total += term.weight * deviation
  }

  total
}

// ## What the claims mean

// The part isn't in the lot, and if it was taken out, it has been measured since.
spec fn is_spare(stamp: Stamp, lot: [Draft], taken_out: TakenOut) -> Bool {
  not has_part(lot, stamp.serial)
    and if taken_out.get(stamp.serial) is some(then) { stamp.revision > then }
}

pub spec fn stamp_at(lot: [Draft], place: Place) -> Stamp? {
  (try lot.get(place.set)).stamps.get(place.slot)
}

pub spec fn differs_only_at(slot: Int, stamps: [Stamp], was: [Stamp]) -> Bool {
  stamps.size == was.size
    and every each, stamp in was { each == slot or stamps[each].serial == stamp.serial }
}

// These parts are an acceptable set of the stock, and are the old set's in every other slot.
spec fn will_do(picks: [Pick], was: [Stamp], slot: Int, query: Query, state: State) -> Bool {
  query.accepts(picks, state) and differs_only_at(slot, drafts.stamps_of(picks), was)
}

// These parts have the set's serial numbers, in order, apart from the one in this slot.
spec fn are_around(slot: Int, others: [Pick], stamps: [Stamp]) -> Bool {
  others.size == (if slot < stamps.size { stamps.size - 1 } else { stamps.size })
    and every at, pick in others {
      stamps.get(if at < slot { at } else { at + 1 })?.serial == pick.serial
    }
}

spec fn is_remeasuring(stamp: Stamp, was: Stamp) -> Bool {
  stamp.serial == was.serial and stamp.revision != was.revision
}

spec fn Gap.filled_with(self, pick: Pick) -> [Pick] { @others[..@slot] + [pick] + @others[@slot..] }

spec fn Gap.takes(self, pick: Pick) -> Bool {
  drafts.is_acceptable(@query.design, @query.pinned, @filled_with(pick))
}

spec fn exact_error_around(terms: [Term], slot: Int, others: [Pick]) -> Int {
  terms.sum(term => {
    other = others.get(if term.slot < slot { term.slot } else { term.slot - 1 })
    if term.slot != slot and other is some(pick) {
      term.weight * (pick.part.deviations.get(term.measurement) else 0)
    } else {
      0
    }
  })
}

// The error of the whole set is what the other slots add, and what this one does.
proof fn errors_add_up(gap: Gap, pick: Pick) {
  claim every t, tolerance in gap.query.design.tolerances {
    drafts.exact_error(tolerance, gap.filled_with(pick))
      == gap.errors[t] + weights.effect(tolerance.terms, gap.slot, pick.part.deviations)
  }
}

// A serial number names one part of the stock, so any set that will do has the gap's other parts.
proof fn a_set_fills_the_gap(gap: Gap, picks: [Pick], was: [Stamp], state: State) {
  require will_do(picks, was, gap.slot, gap.query, state), state.has_all(gap.others)
  require gap.slot < was.size, are_around(gap.slot, gap.others, was)
  claim identical(picks, gap.filled_with(picks[gap.slot]))
}

proof fn stays_apart(lot: [Draft], place: Place, mended: Draft) {
  require lots.share_no_part(lot), stamp_at(lot, place) is not none
  require differs_only_at(place.slot, mended.stamps, lot[place.set].stamps)

  spec serial = mended.stamps[place.slot].serial
  claim if stamp_at(lot, place)?.serial == serial or not has_part(lot, serial) {
    every set, draft in lot {
      set == place.set or lots.are_apart(draft.picks, mended.picks)
    }
  }
}
