// Reasons to be certain that the stock has no lot above some size.
import ./drafts { Pick }
import ./lots { are_apart, is_ceiling, is_lot }
import ./names { Serial }
import ./queries { Query }
import ./set_search { SetSearch }
import ./state { State }

// A lot needs a part of its own for each slot of each set. This counts the parts that could fill
// each slot, and those that could fill all the slots of each kind.
pub fn by_counting(search: SetSearch, query: Query) -> Size {
  proved require identical(search.query, query)
  claim if search.is_new(query) { is_ceiling(result, query, search.state) }

  slots = query.design.slots
  var most = for_slots(search, [0])
  for slot, each in slots {
    most = min(most, for_slots(search, [slot]))
    alike = List.filled_by(slots.size, i => Size(i)).filter(i => slots[i].kind == each.kind)
    if alike.size > 1 and alike[0] == slot { most = min(most, for_slots(search, alike)) }
  }

  most
}

fn for_slots(search: SetSearch, slots: [Size]) -> Size {
  proved require slots.size > 0 and slots.all_distinct(slot => slot)
  proved require every slot in slots { slot < search.query.design.slots.size }
  spec is_new = search.is_new(search.query)
  claim if is_new { is_ceiling(result, search.query, search.state) }

  var usable = Set<Serial>()
  for done, slot in slots {
    invariant every picks: List<Pick> {
      if is_new and search.query.accepts(picks, search.state) {
        fills_from(picks, slots[..done], usable)
      }
    }

    search.add_usable_parts(slot, edit usable)
  }

  prove every sets: List<List<Pick>> {
    if is_new and is_lot(sets, search.query, search.state) { sets.size <= usable.size / slots.size }
  } by {
    spec taken = serials_in(sets, slots)
    a_lot_takes_different_parts(sets, slots, usable, search.query, search.state)
    pigeonhole(taken, serial => serial, usable.keys())
    prove sets.size * slots.size <= usable.size
  }

  usable.size / slots.size
}

// If there's no acceptable set, a lot has none.
pub proof fn by_no_set(query: Query, state: State) {
  require every picks: List<Pick> { not query.accepts(picks, state) }
  claim is_ceiling(0, query, state)
}

// **Covers.** If every acceptable set has one of these parts, a lot has no more sets than that.
pub proof fn by_cover(cover: Set<Serial>, query: Query, state: State) {
  require is_cover(cover, query, state)
  claim is_ceiling(cover.size, query, state)

  prove every sets: List<List<Pick>> {
    if is_lot(sets, query, state) { sets.size <= cover.size }
  } by {
    spec taken = sets.map(picks => picks.first_where(pick => cover.has(pick.serial))?.serial)
    prove every at, picks in sets {
      taken[at] is some(serial)
        and cover.has(serial)
        and any pick in picks { pick.serial == serial }
    }

    spec serials = taken.map(serial => serial else "A")
    prove every at in 0..sets.size {
      every earlier in 0..at { serials[earlier] != serials[at] }
    }

    pigeonhole(serials, serial => serial, cover.keys())
  }
}

pub spec fn is_cover(cover: Set<Serial>, query: Query, state: State) -> Bool {
  every picks: List<Pick> {
    if query.accepts(picks, state) {
      any pick in picks { cover.has(pick.serial) }
    }
  }
}

spec fn fills_from(picks: [Pick], slots: [Size], usable: Set<Serial>) -> Bool {
  every slot in slots { slot < picks.size and usable.has(picks[slot].serial) }
}

// The parts that the sets have in these slots.
spec fn serials_in(sets: [List<Pick>], slots: [Size]) -> [Serial] {
  picks = sets.last() else return []
  serials_in(sets[..sets.size - 1], slots) + slots.map(slot => picks.get(slot)?.serial else "A")
}

proof fn a_lot_takes_different_parts(
  sets: [List<Pick>],
  slots: [Size],
  usable: Set<Serial>,
  query: Query,
  state: State,
) {
  require is_lot(sets, query, state), slots.all_distinct(slot => slot)
  require every picks in sets { fills_from(picks, slots, usable) }

  spec taken = serials_in(sets, slots)
  claim taken.size == sets.size * slots.size and taken.all_distinct(serial => serial)
  claim every serial in taken {
    usable.has(serial) and any picks in sets {
      any pick in picks { pick.serial == serial }
    }
  }

  if sets.last() is some(picks) {
    spec rest = sets[..sets.size - 1]
    a_lot_takes_different_parts(rest, slots, usable, query, state)
    spec added = slots.map(slot => picks.get(slot)?.serial else "A")
    prove every at, slot in slots { added[at] == picks[slot].serial }
    prove added.all_distinct(serial => serial)
    prove every earlier in rest { are_apart(earlier, picks) }
    prove every serial in serials_in(rest, slots) { not added.has(serial) }
  }
}
