// Before a search, drops candidates that can't be in any solution. The search would find that out
// only on reaching their level, and again for every choice at the levels before it. Meanwhile it
// would count on their effects to cancel those of its other choices.
import ./matching { Matching }
import ./problem { Candidate, Range }

pub fn narrow(edit levels: [List<Candidate>], limits: [Range]) {
  for t, limit in limits { drop_misfits(edit levels, t, limit) }

  drop_needed_elsewhere(edit levels)

  // Some candidates were kept for the sake of others that have gone since. Going on until no more
  // are dropped could take a round for each part.
  for t, limit in limits { drop_misfits(edit levels, t, limit) }
}

// Drops the candidates that take total t outside its limit, whatever the other levels add.
fn drop_misfits(edit levels: [List<Candidate>], t: Size, limit: Range) {
  spreads = levels.map(level => problem.spread_of(level, t))
  depths = List.filled_by(levels.size, depth => Size(depth))
  if depths.filter(depth => spreads[depth].low < spreads[depth].high) is [one, other] {
    window = window_for([one, other], spreads, limit)
    levels[one] = with_partners(levels[one], levels[other], t, window)
    levels[other] = with_partners(levels[other], levels[one], t, window)
    return
  }

  for depth, edit level in levels {
    window = window_for([depth], spreads, limit)
    level.retain(candidate => window.low <= candidate.effects[t] <= window.high)
  }
}

// Returns the candidates whose effect on total t, added to that of a different part among the
// partners, is in the window.
fn with_partners(
  level: [Candidate],
  partners: [Candidate],
  t: Size,
  window: Range,
) -> List<Candidate> {
  rising = partners.sorted_by(partner => partner.effects[t])
  level.filter(candidate => has_partner(candidate, rising, t, window))
}

fn has_partner(candidate: Candidate, rising: [Candidate], t: Size, window: Range) -> Bool {
  effect = candidate.effects[t]
  start = rising.partition_point(partner => effect + partner.effects[t] < window.low)
  least = rising[start..].first_where(partner => partner.part != candidate.part) else return false
  effect + least.effects[t] <= window.high
}

// Drops the parts that other levels can't do without, such as those that are pinned there.
fn drop_needed_elsewhere(edit levels: [List<Candidate>]) {
  var matching = Matching.of(levels) else return
  for depth in 0..levels.size {
    var kept = List<Candidate>()
    for candidate in levels[depth] {
      if matching.give(levels, depth, candidate.part, settled: 0) { kept.push(candidate) }
    }

    levels[depth] = kept
  }
}

// Returns what these levels have to add to a total, if the others are to bring it within its limit.
fn window_for(depths: [Size], spreads: [Range], limit: Range) -> Range {
  var window = limit
  for depth, spread in spreads {
    if depths.has(depth) { continue }
    window = Range { low: window.low - spread.high, high: window.high - spread.low }
  }

  window
}
