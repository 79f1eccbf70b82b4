// Before a search, drops candidates that can't be in any solution. The search would find that out
// only on reaching their level, and again for every choice at the levels before it. Meanwhile it
// would count on their effects to cancel those of its other choices.
import ./problem { Candidate, Range }

pub fn narrow(edit levels: [List<Candidate>], limits: [Range]) {
  for t, limit in limits { drop_misfits(edit levels, t, limit) }
}

// Drops the candidates that take total t outside its limit, whatever the other levels add.
fn drop_misfits(edit levels: [List<Candidate>], t: Size, limit: Range) {
  spreads = levels.map(level => problem.spread_of(level, t))
  for depth, edit level in levels {
    window = window_for([depth], spreads, limit)
    level.retain(candidate => window.low <= candidate.effects[t] <= window.high)
  }
}

// Returns what these levels have to add to a total, if the others are to bring it within its limit.
fn window_for(depths: [Size], spreads: [Range], limit: Range) -> Range {
  var window = limit
  for depth, spread in spreads {
    if depths.has(depth) { continue }
    window = Range { low: window.low - spread.high, high: window.high - spread.low }
  }

  window
}
