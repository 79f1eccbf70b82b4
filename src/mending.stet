// Mends one set of a lot, by finding another part for one of its slots.
import ./designs { Term }
import ./drafts { Draft, Pick }
import ./lots
import ./names { Serial }
import ./parts { Stamp }
import ./queries { Query }
import ./rejection { Rejection }
import ./state { State }

// Where a part is in a lot.
pub data Place { set: Size, slot: Size }

pub fn find_place(lot: [Draft], serial: Serial) -> Place? {
  claim (result is not none) == has_part(lot, serial)
  claim if result is some(place) { stamp_at(lot, place)?.serial == serial }

  for set, draft in lot {
    if draft.stamps.find_where(stamp => stamp.serial == serial) is some(slot) {
      return Place { set, slot }
    }
  }

  none
}

// Returns the set that can take the place of the old one. The query is for the lot's design.
pub fn mend(lot: [Draft], place: Place, query: Query, state: State) -> Draft {
  // **Replacing.** The new set is acceptable, with its parts in stock and as they're measured now.
  claim if succeeds { query.may_offer(result, state) }

  // Only that slot changes, and its part is in no other set.
  claim if succeeds {
    differs_only_at(place.slot, result.stamps, lot[place.set].stamps)
  }

  claim if succeeds and lots.share_no_part(lot) {
    every set, draft in lot {
      set == place.set or lots.are_apart(draft.picks, result.picks)
    }
  }

  stamps = lot[place.set].stamps
  named = stamps[place.slot]
  others = state.check_stamps(stamps[..place.slot] + stamps[place.slot + 1..])
  gap = Gap(query, place.slot, others)

  stock = state.stock_of_kind(query.design.slots[place.slot].kind)
  for (serial, part) in stock {
    is_remeasured = serial == named.serial and part.revision != named.revision
    if is_remeasured and gap.fill(Pick { serial, part }) is some(draft) { return draft }
  }

  taken = serials_in(lot)
  for (serial, part) in stock {
    if not taken.has(serial) and gap.fill(Pick { serial, part }) is some(draft) { return draft }
  }

  fail Rejection(:no_match, named.serial)
}

fn serials_in(lot: [Draft]) -> Set<Serial> {
  claim every serial: Serial { result.has(serial) == has_part(lot, serial) }

  var serials = Set<Serial>()
  for draft in lot {
    for stamp in draft.stamps { serials.add(stamp.serial) }
  }

  serials
}

// A set with one slot empty. The other slots' errors are added up just once, since judging the
// whole set for each of 5,000 parts could take over a second.
type Gap {
  query: Query,
  slot: Size,
  others: List<Pick>,  // the parts in the other slots, in order
  errors: List<Int>,   // what they add to each tolerance's error
}
  claim @slot < @query.design.slots.size

fn Gap.new(query: Query, slot: Size, others: [Pick]) -> Gap {
  require others.size == query.design.slots.size - 1, slot <= others.size

  errors = query.design.tolerances.map(tolerance => error_around(tolerance.terms, slot, others))
  Gap { query, slot, others, errors }
}

// Returns none if the part doesn't suit the slot, or the set would break a tolerance.
fn Gap.fill(self, pick: Pick) -> Draft? {
  effects = try @query.effects_in(@slot, pick.serial, pick.part)
  for t, tolerance in @query.design.tolerances {
    if not tolerance.low <= @errors[t] + effects[t] <= tolerance.high { return none }
  }

  picks = @others[..@slot] + [pick] + @others[@slot..]
  Draft.of(@query.design_name, @query.design, @query.pinned, picks)
    else panic("the other parts are as they were offered, and this isn't one of them")
}

// The sum of the terms of every slot but this one.
fn error_around(terms: [Term], slot: Size, others: [Pick]) -> Int {
  var total = 0
  for term in terms {
    if term.slot == slot { continue }
    part = others[if term.slot < slot { term.slot } else { term.slot - 1 }].part
    deviation = part.deviations.get(term.measurement) else panic("it's as it was offered")
    total += term.weight * deviation
  }

  total
}

// ## What the claims mean

pub spec fn has_part(lot: [Draft], serial: Serial) -> Bool {
  any draft in lot {
    any stamp in draft.stamps { stamp.serial == serial }
  }
}

pub spec fn stamp_at(lot: [Draft], place: Place) -> Stamp? {
  (try lot.get(place.set)).stamps.get(place.slot)
}

pub spec fn differs_only_at(slot: Int, stamps: [Stamp], was: [Stamp]) -> Bool {
  stamps.size == was.size and every each, stamp in was { each == slot or stamps[each] == stamp }
}
