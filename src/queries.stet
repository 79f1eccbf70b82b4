// What a session asks for, and how that becomes a Problem for the search.
import ./designs { Design }
import ./names { Name, Serial }
import ./parts { Part, Stamp }
import ./problem { Candidate, Problem, Range }
import ./state { State }

pub data Query { design_name: Name, design: Design }

pub fn Query.new(state: State, design_name: Name) -> Query {
  Query { design_name, design: state.design(design_name) }
}

// Returns what a part would add to each tolerance's error in this slot, or none if it can't go
// there.
pub fn Query.effects_in(self, slot: Size, part: Part) -> List<Int>? {
  if part.kind != @design.slots[slot].kind { return none }
  var effects = List.filled(@design.tolerances.size, 0)
  for t, tolerance in @design.tolerances {
    for term in tolerance.terms {
      if term.slot == slot {
        effects[t] += term.weight * try part.deviations.get(term.measurement)
      }
    }
  }

  effects
}

// The Problem for the stock at one moment, which has a level for each slot.
pub data Plan {
  problem: Problem,
  stamps: List<Stamp>,  // the part that each Candidate's number stands for
}

pub fn Query.plan(self, state: State) -> Plan {
  var levels = List<List<Candidate>>(), numbers = Map<Stamp, Size>()
  for slot in 0..@design.slots.size {
    var level = List<Candidate>()
    for (serial, part) in state.stock_of_kind(@design.slots[slot].kind) {
      effects = @effects_in(slot, part) else continue
      number = numbers.get_or_insert(Stamp { serial, revision: part.revision }, numbers.size)
      level.push(Candidate { part: number, effects })
    }

    levels.push(level)
  }

  limits = @design.tolerances.map(tolerance => Range { low: tolerance.low, high: tolerance.high })
  Plan { problem: Problem(levels, limits), stamps: numbers.keys() }
}
