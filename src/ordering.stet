// Chooses the order in which the search tries slots and parts. That decides how soon a set is
// found, but never whether it's acceptable, so it can use floats.
import ./matching { Matching }
import ./problem { Candidate, Range }

// Returns the slots in the order to fill them. Those that leave no choice come first. Then come
// those that can do the most harm, which leaves the gentle ones for fine adjustment.
pub fn order_slots(levels: [List<Candidate>], limits: [Range]) -> List<Size> {
  claim result.size == levels.size and is_order(result)

  sways = levels.map(level => {
    badness(List.filled_by(limits.size, t => F64(problem.spread_of(level, t).width())), limits)
  })

  slots = List.filled_by(levels.size, slot => Size(slot))
  slots.sorted_by(slot => (levels[slot].size > 1, -sways[slot]))
}

// Sorts each level so that its first candidates best cancel the search's first choices at the
// levels before it, given average parts in the levels after it.
pub fn order_candidates(edit levels: [List<Candidate>], limits: [Range]) {
  claim levels.size == old levels.size
  claim every depth, level in levels { has_same_candidates(level, (old levels)[depth]) }

  var matching = Matching.of(levels) else return

  // How far each total is expected to be from the middle of its limits.
  var misses = limits.map(limit => -F64(limit.low + limit.high) / 2.0)
  for level in levels {
    for t, edit miss in misses { miss += mean_effect(level, t) }
  }

  for depth in 0..levels.size {
    for t, edit miss in misses { miss -= mean_effect(levels[depth], t) }

    scores = levels[depth].map(candidate => badness(plus_effects(misses, candidate), limits))
    levels[depth] = sorted_by_score(levels[depth], scores)

    first = matching.give_first(levels, depth, settled: depth) else panic("it can keep its part")
    misses = plus_effects(misses, levels[depth][first])
  }
}

fn sorted_by_score(level: [Candidate], scores: [F64]) -> List<Candidate> {
  claim has_same_candidates(result, level)

  ranking = List.filled_by(level.size, i => Size(i)).sorted_by(i => scores[i])
  ranking.map(i => level[i])
}

// Combines an amount for each total into one number, with each measured against its own limits.
fn badness(amounts: [F64], limits: [Range]) -> F64 {
  var sum = 0.0
  for t, amount in amounts { sum += (amount / (F64(limits[t].width()) + 1.0)).powi(2) }

  sum
}

fn plus_effects(amounts: [F64], candidate: Candidate) -> List<F64> {
  List.filled_by(amounts.size, t => amounts[t] + F64(candidate.effects[t]))
}

pub fn mean_effect(level: [Candidate], t: Size) -> F64 {
  if level.is_empty() { return 0.0 }
  level.sum(candidate => F64(candidate.effects[t])) / F64(level.size)
}

// ## What the claims mean

// It has each number below its size, just once.
pub spec fn is_order(order: [Size]) -> Bool {
  (every at, number in order {
    number < order.size and every earlier in 0..at { order[earlier] != number }
  })
    and every number in 0..order.size {
      any each in order { each == number }
    }
}

pub spec fn has_same_candidates(one: [Candidate], other: [Candidate]) -> Bool {
  (every candidate in one { other.has(candidate) })
    and every candidate in other { one.has(candidate) }
}
