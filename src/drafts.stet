// A draft is a set of parts that can be offered. Only this module can make one, and it judges the
// set from the design, the pins and the measurements alone, so it doesn't rely on the search.
import ./designs { Design, Tolerance }
import ./names { Name, Serial }
import ./parts { Part, Stamp }

// A part as it was when it was put in a set. A set has one for each slot, in the design's order.
pub data Pick { serial: Serial, part: Part }

pub fn Pick.stamp(self) -> Stamp { Stamp { serial: @serial, revision: @part.revision } }

pub type Draft {
  pub readonly design: Name,
  pub readonly stamps: List<Stamp>,           // one for each slot
  pub readonly errors: List<Int>,             // one for each tolerance
  pub readonly picks: ProofOnly<List<Pick>>,  // the set that was judged
}
  claim @stamps == @picks.map(pick => Stamp { serial: pick.serial, revision: pick.part.revision })

// Returns none if the set isn't acceptable. `pinned` has the part that each slot must have, if any.
pub fn Draft.of(design_name: Name, design: Design, pinned: [Serial?], picks: [Pick]) -> Draft? {
  // **Offers.** A set becomes a draft exactly when it has a different part of the right kind in
  // each slot, has the pinned parts, and meets every tolerance.
  claim (result is not none) == is_acceptable(design, pinned, picks)

  // The draft names just those parts, and its errors are the exact sums.
  claim if result is some(draft) {
    identical(draft.picks, picks) and draft.is_for(design_name, design)
  }

  if picks.size != design.slots.size { return none }
  for slot, pick in picks {
    if pick.part.kind != design.slots[slot].kind { return none }
    if pinned.get(slot) is some(some(serial)) and serial != pick.serial { return none }
    if picks[..slot].any(earlier => earlier.serial == pick.serial) { return none }
  }

  var errors = List<Int>()
  for tolerance in design.tolerances {
    error = try error_of(tolerance, picks)
    if error < tolerance.low or error > tolerance.high { return none }
    errors.push(error)
  }

  stamps = picks.map(pick => pick.stamp())
  Draft { design: design_name, stamps, errors, picks: proof_only(picks) }
}

// Returns none if a part lacks a measurement that the tolerance weighs.
fn error_of(tolerance: Tolerance, picks: [Pick]) -> Int? {
  claim (result is not none) == is_measured(tolerance, picks)
  claim if result is some(error) { error == exact_error(tolerance, picks) }

  var total = 0
  for term in tolerance.terms {
    deviation = try picks[term.slot].part.deviations.get(term.measurement)
    total += term.weight * deviation
  }

  total
}

// ## What the claims mean

pub spec fn is_acceptable(design: Design, pinned: [Serial?], picks: [Pick]) -> Bool {
  fills_slots(design, picks)
    and has_pins(pinned, picks)
    and every tolerance in design.tolerances { meets(tolerance, picks) }
}

pub spec fn Draft.is_for(self, design_name: Name, design: Design) -> Bool {
  @design == design_name
    and @errors.size == design.tolerances.size
    and every t, tolerance in design.tolerances { @errors[t] == exact_error(tolerance, @picks) }
}

pub spec fn stamps_of(picks: [Pick]) -> [Stamp] { picks.map(pick => pick.stamp()) }

pub spec fn has_part(lot: [Draft], serial: Serial) -> Bool {
  any draft in lot {
    any stamp in draft.stamps { stamp.serial == serial }
  }
}

spec fn has_pins(pinned: [Serial?], picks: [Pick]) -> Bool {
  every slot, pick in picks {
    if slot < pinned.size and pinned[slot] is some(serial) { pick.serial == serial }
  }
}

spec fn fills_slots(design: Design, picks: [Pick]) -> Bool {
  picks.size == design.slots.size and every slot, pick in picks {
    pick.part.kind == design.slots[slot].kind
      and every earlier in 0..slot { picks[earlier].serial != pick.serial }
  }
}

spec fn meets(tolerance: Tolerance, picks: [Pick]) -> Bool {
  is_measured(tolerance, picks) and tolerance.low <= exact_error(tolerance, picks) <= tolerance.high
}

pub spec fn is_measured(tolerance: Tolerance, picks: [Pick]) -> Bool {
  every term in tolerance.terms { deviation_for(term, picks) is not none }
}

pub spec fn exact_error(tolerance: Tolerance, picks: [Pick]) -> Int {
  tolerance.terms.sum(term => term.weight * (deviation_for(term, picks) else 0))
}

pub spec fn deviation_for(term: designs.Term, picks: [Pick]) -> parts.Deviation? {
  if term.slot < picks.size { picks[term.slot].part.deviations.get(term.measurement) } else { none }
}
