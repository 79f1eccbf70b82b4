// What a session asks for, and which parts could go into it.
import ./designs { Design }
import ./drafts { Draft, Pick }
import ./names { Name, Serial }
import ./parts { Part, Revision }
import ./rejection { Rejection }
import ./state { State }
import ./weights { Weights }

// A part that the technician has already chosen.
pub data Pin { slot: Name, serial: Serial }

pub type Query {
  pub readonly design_name: Name,
  pub readonly design: Design,
  pub readonly pinned: List<Serial?>,  // one for each slot
  weights: List<Weights>,              // one for each slot
}
  claim @pinned.size == @design.slots.size and @weights.size == @design.slots.size
  claim every slot, each in @weights { each.are_for(@design, slot) }

pub fn Query.new(state: State, design_name: Name, pins: [Pin]) -> Query {
  claim if succeeds { result.asks_for(state, design_name, pins) }

  design = state.design(design_name)
  var pinned: List<Serial?> = List.filled(design.slots.size, none)
  for pin in pins {
    slot = designs.find_slot(design.slots, pin.slot)
    if pinned[slot] is not none { fail Rejection(:repeated, pin.slot) }
    if pinned.has(pin.serial) { fail Rejection(:repeated, pin.serial) }
    pinned[slot] = pin.serial
  }

  by_slot = List.filled_by(design.slots.size, slot => Weights(design, slot))
  query = Query { design_name, design, pinned, weights: by_slot }
  query.check_pins(state)
  query
}

// Fails unless each pinned part is in stock, and can go in its slot.
pub fn Query.check_pins(self, state: State) {
  for slot, pin in @pinned {
    serial = pin else continue
    part = state.part_in_stock(serial)
    if part.kind != @design.slots[slot].kind { fail Rejection(:wrong_kind, serial) }
    if @effects_in(slot, serial, part) is none { fail Rejection(:unmeasured, serial) }
  }
}

// Returns what a part would add to each tolerance's error in this slot, or none if it can't go
// there.
pub fn Query.effects_in(self, slot: Size, serial: Serial, part: Part) -> List<Int>? {
  proved require slot < @design.slots.size
  claim (result is not none) == @suits(slot, Pick { serial, part })
  claim if result is some(effects) { @are_effects(effects, slot, part) }

  if @pinned[slot] is some(pinned) and pinned != serial { return none }
  if part.kind != @design.slots[slot].kind { return none }
  @weights[slot].effects(part.deviations)
}

// Returns whether a part that could go in a slot has been measured after this revision.
pub fn Query.has_parts_after(self, state: State, revision: Revision) -> Bool {
  claim result or every pick: Pick {
    if state.has_in_stock(pick) and pick.part.revision > revision {
      every slot in 0..@design.slots.size { not @suits(slot, pick) }
    }
  }

  for row in state.measured_after(revision) {
    invariant every pick: Pick {
      if state.has_in_stock(pick)
          and pick.part.revision > revision
          and not _rest.rows_left().has(pick.serial) {
        every slot in 0..@design.slots.size { not @suits(slot, pick) }
      }
    }

    for slot in 0..@design.slots.size {
      invariant every earlier in 0..slot {
        not @suits(earlier, Pick { serial: row.key(), part: row.value() })
      }

      if @effects_in(slot, row.key(), row.value()) is not none { return true }
    }
  }

  false
}

// ## What the claims mean

// It has the design of that name, and those pins and no others.
pub spec fn Query.asks_for(self, state: State, design_name: Name, pins: [Pin]) -> Bool {
  @design_name == design_name
    and state.has_design(design_name, @design)
    and @pinned.size == @design.slots.size
    and (every pin in pins {
      any slot in 0..@pinned.size { @pin_at(slot) == pin }
    })
    and every slot in 0..@pinned.size {
      if @pin_at(slot) is some(pin) { pins.has(pin) }
    }
}

spec fn Query.pin_at(self, slot: Int) -> Pin? {
  Pin { slot: (try @design.slots.get(slot)).name, serial: try (try @pinned.get(slot)) }
}

// Whether a part can go in a slot, whatever is in the others.
pub spec fn Query.suits(self, slot: Int, pick: Pick) -> Bool {
  0 <= slot < @design.slots.size
    and pick.part.kind == @design.slots[slot].kind
    and (@pinned[slot] is none or @pinned[slot] == pick.serial)
    and every each in @design.tolerances {
      weights.is_measured(each.terms, slot, pick.part.deviations)
    }
}

pub spec fn Query.are_effects(self, effects: [Int], slot: Int, part: Part) -> Bool {
  effects.size == @design.tolerances.size and every t, each in @design.tolerances {
    effects[t] == weights.effect(each.terms, slot, part.deviations)
  }
}

// These parts are in stock, and are an acceptable set.
pub spec fn Query.accepts(self, picks: [Pick], state: State) -> Bool {
  state.has_all(picks) and drafts.is_acceptable(@design, @pinned, picks)
}

pub spec fn Query.may_offer(self, draft: Draft, state: State) -> Bool {
  @accepts(draft.picks, state) and draft.is_for(@design_name, @design)
}
