// The part of a design's table that's about one slot. It's grouped by measurement, so that each of
// a part's deviations is looked up just once.
import ./designs { Design, Term }
import ./names { Name }
import ./parts { Deviations }

// For each measurement that counts in the slot, its weight in each tolerance.
pub type Weights { rows: Map<Name, List<Int>>, tolerance_count: Size }
  claim every _, row in @rows { row.size == @tolerance_count }

pub fn Weights.new(design: Design, slot: Size) -> Weights {
  claim result.are_for(design, slot)

  var weights = Weights { rows: Map(), tolerance_count: design.tolerances.size }
  for t, tolerance in design.tolerances {
    invariant every deviations: Deviations {
      every u in 0..design.tolerances.size {
        weights.effect(u, deviations)
          == if u < t { effect(design.tolerances[u].terms, slot, deviations) } else { 0 }
      }
    }

    weights.add_terms(t, tolerance.terms, slot)
  }

  weights
}

fn Weights.add_terms(edit self, t: Size, terms: [Term], slot: Size) {
  proved require t < @tolerance_count
  claim @has_added(old self, t, terms, slot)

  for done, term in terms {
    invariant @has_added(old self, t, terms[..done], slot)

    if term.slot == slot { @add(t, term) }
  }
}

fn Weights.add(edit self, t: Size, term: Term) {
  proved require t < @tolerance_count
  claim @has_added(old self, t, [term], term.slot)

  edit row = @rows.get_or_insert(term.measurement, List.filled(@tolerance_count, 0))
  row[t] += term.weight

  // Only this measurement's row has changed, and only in tolerance t.
  spec was = (old @rows).get(term.measurement) else List.filled(@tolerance_count, 0)
  spec now = @rows.get(term.measurement) else []
  prove every deviations: Deviations {
    every u in 0..@tolerance_count {
      @effect(u, deviations)
        == (old self).effect(u, deviations)
          + if u == t { term.weight * (deviations.get(term.measurement) else 0) } else { 0 }
    }
  } by {
    spec d = deviations.get(term.measurement) else 0
    prove now[u] == was[u] + if u == t { term.weight } else { 0 }
    prove @effect(u, deviations) == (old self).effect(u, deviations) - was[u] * d + now[u] * d
  }
}

// Returns what a part would add to each tolerance's error, or none if it lacks a measurement.
pub fn Weights.effects(self, deviations: Deviations) -> List<Int>? {
  claim (result is not none) == @are_measured(deviations)
  claim if result is some(effects) {
    effects.size == @tolerance_count and every t, each in effects { each == @effect(t, deviations) }
  }

  var effects = List.filled(@tolerance_count, 0)
  for measurement, row in @rows {
    deviation = try deviations.get(measurement)
    for t, weight in row { effects[t] += weight * deviation }
  }

  effects
}

// ## What the claims mean

// Whether a part has each measurement that these terms weigh in the slot.
pub spec fn is_measured(terms: [Term], slot: Int, deviations: Deviations) -> Bool {
  every term in terms { term.slot != slot or deviations.has(term.measurement) }
}

// What a part in the slot adds to the sum of these terms.
pub spec fn effect(terms: [Term], slot: Int, deviations: Deviations) -> Int {
  terms.sum(term => if term.slot == slot {
    term.weight * (deviations.get(term.measurement) else 0)
  } else {
    0
  })
}

// They say of every part what the design's own terms do.
pub spec fn Weights.are_for(self, design: Design, slot: Int) -> Bool {
  @tolerance_count == design.tolerances.size and every deviations: Deviations {
    @are_measured(deviations)
        == (every each in design.tolerances { is_measured(each.terms, slot, deviations) })
      and every t, each in design.tolerances {
        @effect(t, deviations) == effect(each.terms, slot, deviations)
      }
  }
}

spec fn Weights.are_measured(self, deviations: Deviations) -> Bool {
  every measurement, _ in @rows { deviations.has(measurement) }
}

spec fn Weights.effect(self, t: Int, deviations: Deviations) -> Int {
  @rows.entry_list().sum(row => (row.value.get(t) else 0) * (deviations.get(row.key) else 0))
}

spec fn Weights.has_added(self, before: Weights, t: Int, terms: [Term], slot: Int) -> Bool {
  @tolerance_count == before.tolerance_count and every deviations: Deviations {
    @are_measured(deviations)
        == (before.are_measured(deviations) and is_measured(terms, slot, deviations))
      and every u in 0..@tolerance_count {
        @effect(u, deviations)
          == before.effect(u, deviations) + if u == t { effect(terms, slot, deviations) } else { 0 }
      }
  }
}
