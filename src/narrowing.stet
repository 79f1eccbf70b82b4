// Before a search, drops candidates that can't be in any solution. The search would find that out
// only on reaching their level, and again for every choice at the levels before it. Meanwhile it
// would count on their effects to cancel those of its other choices.
import ./matching { Matching }
import ./problem { Candidate, Range, is_selection }

pub fn narrow(edit levels: [List<Candidate>], limits: [Range]) {
  // **Narrowing.** It adds no candidate, and drops none that a solution has.
  claim is_narrowed(levels, old levels, limits)

  drop_all_misfits(edit levels, limits)
  drop_needed_elsewhere(edit levels)

  // Some candidates were kept for the sake of others that have gone since. Going on until no more
  // are dropped could take a round for each part.
  drop_all_misfits(edit levels, limits)
}

fn drop_all_misfits(edit levels: [List<Candidate>], limits: [Range]) {
  claim is_narrowed(levels, old levels, limits)

  for t, limit in limits { drop_misfits(edit levels, t, limit) }
}

// Drops the candidates that take total t outside its limit, whatever the other levels add.
fn drop_misfits(edit levels: [List<Candidate>], t: Size, limit: Range) {
  claim is_within(levels, old levels)
  claim every chosen: List<Candidate> {
    if is_selection(chosen, old levels) and meets(chosen, t, limit) { is_selection(chosen, levels) }
  }

  spreads = levels.map(level => problem.spread_of(level, t))
  prove every chosen: List<Candidate> {
    if is_selection(chosen, levels) { is_in_spreads(chosen, t, spreads) }
  }

  depths = List.filled_by(levels.size, depth => Size(depth))
  if depths.filter(depth => spreads[depth].low < spreads[depth].high) is [one, other] {
    window = window_for(one, other, spreads, limit)
    levels[one] = with_partners(levels[one], levels[other], t, window)
    levels[other] = with_partners(levels[other], levels[one], t, window)
    return
  }

  for depth in 0..levels.size {
    window = window_for(depth, depth, spreads, limit)
    levels[depth].retain(candidate => window.low <= candidate.effects[t] <= window.high)
  }
}

// Returns the candidates whose effect on total t, added to that of a different part among the
// partners, is in the window.
fn with_partners(
  level: [Candidate],
  partners: [Candidate],
  t: Size,
  window: Range,
) -> List<Candidate> {
  proved require every partner in partners { t < partner.effects.size }
  claim every candidate in result { level.has(candidate) }
  claim every candidate in level {
    every partner in partners {
      if fit(candidate, partner, t, window) { result.has(candidate) }
    }
  }

  rising = partners.sorted_by(partner => partner.effects[t])
  level.filter(candidate => has_partner(candidate, rising, t, window))
}

fn has_partner(candidate: Candidate, rising: [Candidate], t: Size, window: Range) -> Bool {
  proved require every i in 0..rising.size {
    every j in i..rising.size { effect_on(rising[i], t) <= effect_on(rising[j], t) }
  }

  proved require every partner in rising { t < partner.effects.size }
  claim result == any partner in rising { fit(candidate, partner, t, window) }

  effect = candidate.effects[t]
  needed = window.low - effect
  start = rising.partition_point(partner => partner.effects[t] < needed)
  least = rising[start..].first_where(partner => partner.part != candidate.part) else return false
  effect + least.effects[t] <= window.high
}

// Drops the parts that other levels can't do without, such as those that are pinned there.
fn drop_needed_elsewhere(edit levels: [List<Candidate>]) {
  claim is_within(levels, old levels)
  claim every chosen: List<Candidate> {
    if is_selection(chosen, old levels) { is_selection(chosen, levels) }
  }

  var matching = Matching.of(levels) else return
  for depth in 0..levels.size {
    invariant is_within(levels, old levels)

    var kept = List<Candidate>()
    for done, candidate in levels[depth] {
      invariant every chosen: List<Candidate> {
        if is_selection(chosen, levels) and levels[depth][..done].has(chosen[depth]) {
          kept.has(chosen[depth])
        }
      }

      if matching.give(levels, depth, candidate.part, settled: 0) { kept.push(candidate) }
    }

    levels[depth] = kept
  }
}

// Returns what two levels have to add to a total, if the rest are to bring it within its limit. For
// just one level, give it twice.
fn window_for(one: Size, other: Size, spreads: [Range], limit: Range) -> Range {
  proved require one < spreads.size and other < spreads.size
  claim every chosen: List<Candidate> {
    every t: Size {
      if is_in_spreads(chosen, t, spreads) and meets(chosen, t, limit) {
        result.low <= share(chosen, t, one, other) <= result.high
      }
    }
  }

  var window = limit
  for depth, spread in spreads {
    invariant every chosen: List<Candidate> {
      every t: Size {
        if is_in_spreads(chosen, t, spreads) {
          rest = total(chosen[..depth], t) - share(chosen[..depth], t, one, other)
          limit.high - window.high <= rest <= limit.low - window.low
        }
      }
    }

    if depth == one or depth == other { continue }
    window = window.widened_by(spread)
  }

  window
}

// ## What the claims mean

pub spec fn is_narrowed(
  levels: [List<Candidate>],
  before: [List<Candidate>],
  limits: [Range],
) -> Bool {
  is_within(levels, before) and every chosen: List<Candidate> {
    if is_selection(chosen, before) and (every t, limit in limits { meets(chosen, t, limit) }) {
      is_selection(chosen, levels)
    }
  }
}

spec fn is_within(levels: [List<Candidate>], before: [List<Candidate>]) -> Bool {
  levels.size == before.size and every depth, level in levels {
    every candidate in level { before[depth].has(candidate) }
  }
}

pub spec fn meets(chosen: [Candidate], t: Int, limit: Range) -> Bool {
  limit.low <= total(chosen, t) <= limit.high
}

pub spec fn total(chosen: [Candidate], t: Int) -> Int {
  chosen.sum(candidate => effect_on(candidate, t))
}

// What one or two of the levels add to total t.
spec fn share(chosen: [Candidate], t: Int, one: Size, other: Size) -> Int {
  (if one < chosen.size { effect_on(chosen[one], t) } else { 0 })
    + if other < chosen.size and other != one { effect_on(chosen[other], t) } else { 0 }
}

spec fn is_in_spreads(chosen: [Candidate], t: Int, spreads: [Range]) -> Bool {
  chosen.size == spreads.size
    and every depth, spread in spreads { spread.low <= effect_on(chosen[depth], t) <= spread.high }
}

spec fn fit(one: Candidate, other: Candidate, t: Int, window: Range) -> Bool {
  one.part != other.part and window.low <= effect_on(one, t) + effect_on(other, t) <= window.high
}

pub spec fn effect_on(candidate: Candidate, t: Int) -> Int { candidate.effects.get(t) else 0 }
