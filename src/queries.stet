// What a session asks for, and how that becomes a Problem for the search.
import ./designs { Design }
import ./names { Name, Serial }
import ./ordering
import ./parts { Part, Stamp }
import ./problem { Candidate, Problem, Range }
import ./rejection { Rejection }
import ./state { State }

// A part that the technician has already chosen.
pub data Pin { slot: Name, serial: Serial }

// `pinned` has an item for each slot.
pub data Query { design_name: Name, design: Design, pinned: List<Serial?> }

pub fn Query.new(state: State, design_name: Name, pins: [Pin]) -> Query {
  design = state.design(design_name)
  var query = Query { design_name, design, pinned: List.filled(design.slots.size, none) }
  for pin in pins { query.add_pin(state, pin) }

  query
}

fn Query.add_pin(edit self, state: State, pin: Pin) {
  slot = designs.find_slot(@design.slots, pin.slot)
  if @pinned[slot] is not none { fail Rejection(:repeated, pin.slot) }
  if @pinned.has(pin.serial) { fail Rejection(:repeated, pin.serial) }

  part = state.part_in_stock(pin.serial)
  if part.kind != @design.slots[slot].kind { fail Rejection(:wrong_kind, pin.serial) }
  if @effects_in(slot, pin.serial, part) is none { fail Rejection(:unmeasured, pin.serial) }
  @pinned[slot] = pin.serial
}

// Returns what a part would add to each tolerance's error in this slot, or none if it can't go
// there.
pub fn Query.effects_in(self, slot: Size, serial: Serial, part: Part) -> List<Int>? {
  if @pinned[slot] is some(pinned) and pinned != serial { return none }
  if part.kind != @design.slots[slot].kind { return none }
  var effects = List.filled(@design.tolerances.size, 0)
  for t, tolerance in @design.tolerances {
    for term in tolerance.terms {
      if term.slot == slot {
        effects[t] += term.weight * try part.deviations.get(term.measurement)
      }
    }
  }

  effects
}

// The Problem for the stock at one moment.
pub data Plan {
  problem: Problem,
  depths: List<Size>,   // the level of the Problem that each slot became
  stamps: List<Stamp>,  // the part that each Candidate's number stands for
}

pub fn Query.plan(self, state: State) -> Plan {
  var by_slot = List<List<Candidate>>(), numbers = Map<Stamp, Size>()
  for slot in 0..@design.slots.size { by_slot.push(@candidates(state, slot, edit numbers)) }

  limits = @design.tolerances.map(tolerance => Range { low: tolerance.low, high: tolerance.high })
  var levels = List<List<Candidate>>(), depths = List.filled(by_slot.size, Size(0))
  for depth, slot in ordering.order_slots(by_slot, limits) {
    levels.push(replace(edit by_slot[slot], []))
    depths[slot] = depth
  }

  ordering.order_candidates(edit levels, limits)
  Plan { problem: Problem(levels, limits), depths, stamps: numbers.keys() }
}

// A part has the same number in every slot, which is how the search avoids using it twice.
fn Query.candidates(
  self,
  state: State,
  slot: Size,
  edit numbers: Map<Stamp, Size>,
) -> List<Candidate> {
  var candidates = List<Candidate>()
  for (serial, part) in state.stock_of_kind(@design.slots[slot].kind) {
    effects = @effects_in(slot, serial, part) else continue
    number = numbers.get_or_insert(Stamp { serial, revision: part.revision }, numbers.size)
    candidates.push(Candidate { part: number, effects })
  }

  candidates
}
