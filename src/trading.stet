// Makes a lot larger by trading parts between its sets. Each set is in a *tray*. Once all the trays
// are good, it begins another, and swaps parts until that's good too, even if it has to spoil
// others on the way. This is a local search, so it can miss a larger lot.
//
// Floats only decide which swap is made. Whether a tray is good depends on its exact totals.
import random
import ./ordering
import ./problem { Problem, Range }
import ./work { Work }

// A tray's *fault* is 0 if it's good. Otherwise it's the sum of these, and of how far its totals
// are outside their limits, in standard deviations.
const fault_for_being_bad = 1.0
const fault_for_a_gap = 4.0

// How much more a tray's fault counts each time that no swap helps it. In the end it may take a
// part that it needs from a tray that has had less trouble.
const urgency_step = 0.05

// Once it has a swap that helps, it tries no more than this many for the same pocket.
const enough_swaps = 128

// A small stock is soon traded in every way that's likely to help. So it gives up once it has
// gained nothing for this many steps for each pair of candidates, or for half of the work limit.
const patience_per_pair = 10_000

data Tray {
  positions: List<Size?>,  // the candidate at each level, if any
  totals: List<Int>,       // with an average candidate in each gap
  gaps: Int,
  fault: F64,
  urgency: F64 = 1.0,
  depth: Size = 0,   // the level at which it last looked for a swap
  misses: Size = 0,  // how many levels in a row have had no swap that helps
}

// Where a tray holds its part for one level.
data Pocket { tray: Size, depth: Size }

type Trader {
  problem: read Problem,
  averages: List<List<Int>>,    // for each level, its candidates' mean effects
  scales: List<F64>,            // for each total, 1 over its standard deviation
  sways: List<List<Size>>,      // for each level, the totals that its choice can change
  positions: List<List<u16?>>,  // for each level, where each part is among its candidates
  pockets: List<Pocket?>,       // where each part is in the trays
  trays: List<Tray> = [],
  rng: random.Rng = random.new(1),
}

// Returns the largest lot that it comes across, which is no smaller than `start`. Each set has a
// part for each level. It leaves about `reserve` of the work undone.
pub fn trade(
  problem: Problem,
  start: [List<Size>],
  goal: Size,
  reserve: Size,
  edit work: Work,
) -> List<List<Size>> {
  var trader = Trader(problem)
  for parts in start {
    tray = trader.add_tray()
    for depth, part in parts {
      trader.put(Pocket { tray, depth }, trader.position_of(part, depth))
    }
  }

  patience = min(patience_per_pair * problem.levels.sum(level => level.size).pow(2), work.limit / 2)
  var best = trader.good_sets(), left_at_best = work.left, bad = List<Size>()
  loop {
    bad.clear()
    for number, tray in trader.trays {
      if tray.fault > 0.0 { bad.push(number) }
    }

    if trader.trays.size - bad.size > best.size {
      best = trader.good_sets()
      left_at_best = work.left
    }

    if best.size >= goal or work.left <= reserve or left_at_best - work.left > patience {
      return best
    }

    tray = trader.rng.choice(bad) else trader.add_tray()
    trader.improve(tray, edit work)
    work.spend(20 + trader.trays.size / 8)  // This is for looking over the trays, and for the swap.
  }
}

fn Trader.new(problem: Problem) -> Trader {
  var averages = List<List<Int>>(), variances = problem.limits.map(_ => 0.0), part_count = 0
  for level in problem.levels {
    means = List.filled_by(variances.size, t => ordering.mean_effect(level, t))
    averages.push(means.map(mean => mean.round().to_int() else panic("effects are far smaller")))
    for candidate in level {
      part_count = max(part_count, candidate.part + 1)
      for t, mean in means {
        variances[t] += (F64(candidate.effects[t]) - mean).powi(2) / F64(level.size)
      }
    }
  }

  positions = problem.levels.map(level => {
    var by_part: List<u16?> = List.filled(part_count, none)
    for position, candidate in level { by_part[candidate.part] = u16(position) }

    by_part
  })

  totals = List.filled_by(variances.size, t => Size(t))
  sways = problem.levels.map(
    level => totals.filter(t => level.any(each => each.effects[t] != level[0].effects[t]))
  )
  scales = variances.map(variance => 1.0 / (variance + 1.0).sqrt())
  Trader { problem, averages, scales, sways, positions, pockets: List.filled(part_count, none) }
}

// Returns the new tray's number.
fn Trader.add_tray(edit self) -> Size {
  for edit tray in @trays { tray.urgency = 1.0 }

  gaps = @averages.size
  totals = List.filled_by(@scales.size, t => @averages.sum(effects => effects[t]))
  fault = @fault_of(gaps, t => totals[t])
  @trays.push(Tray { positions: List.filled(gaps, none), totals, gaps, fault })
  @trays.size - 1
}

fn Trader.good_sets(self) -> List<List<Size>> {
  var sets = List<List<Size>>()
  for tray in @trays {
    if tray.fault > 0.0 { continue }
    sets.push(List.filled_by(tray.positions.size, depth => {
      @problem.levels[depth][tray.positions[depth] else panic("a good tray has no gap")].part
    }))
  }

  sets
}

// Makes a swap at a bad tray's next level, if any helps.
fn Trader.improve(edit self, number: Size, edit work: Work) {
  depth = (@trays[number].depth + 1) % @problem.levels.size
  @trays[number].depth = depth
  pocket = Pocket { tray: number, depth }
  if @is_at_fault(pocket) and @best_swap(pocket, edit work) is some(position) {
    @trays[number].misses = 0
    @swap(pocket, position)
  } else {
    @trays[number].misses += 1
    if @trays[number].misses == @problem.levels.size { @shake(number) }
  }
}

// Whether it's a gap, or bears on a total that's outside its limits.
fn Trader.is_at_fault(self, pocket: Pocket) -> Bool {
  tray = @trays[pocket.tray]
  tray.positions[pocket.depth] is none
    or @sways[pocket.depth].any(t => excess(tray.totals[t], @problem.limits[t]) > 0)
}

fn Trader.best_swap(edit self, pocket: Pocket, edit work: Work) -> Size? {
  count = @problem.levels[pocket.depth].size

  // A gain has to be more than a rounding error, or two trays could swap the same parts for ever.
  var best: Size? = none, best_gain = 1e-9, position = @rng.below(count), tried = 0
  while tried < count and (best is none or tried < enough_swaps) {
    if @gain_above(best_gain, pocket, position) is some(gain) {
      (best, best_gain) = (position, gain)
    }

    position = if position + 1 == count { 0 } else { position + 1 }
    tried += 1
  }

  // Weighing a swap takes longer than a step of NEXT, which stops at the first limit that's broken.
  work.spend(tried * (@scales.size + 5) / 5)
  best
}

// When no swap helps a tray, it becomes more urgent, and is given a part by chance. That's a free
// part if there is one.
fn Trader.shake(edit self, number: Size) {
  depths = List.filled_by(@problem.levels.size, depth => Size(depth))
  depth = @rng.choice(depths.filter(each => @is_at_fault(Pocket { tray: number, depth: each })))
    else panic("a search ends at once if some total can't be mended, and nothing is traded")
  edit tray = @trays[number]
  tray.urgency += urgency_step
  tray.depth = depth  // So the other levels get to make up for the part before it can be put back.
  tray.misses = 0

  level = @problem.levels[depth]
  var free = List<Size>()
  for position, candidate in level {
    if @pockets[candidate.part] is none { free.push(position) }
  }

  position = @rng.choice(free) else @rng.below(level.size)
  @swap(Pocket { tray: number, depth }, position)
}

// Returns how much a swap would lower the trays' faults, each weighed by its urgency, if that's
// more than `least`.
fn Trader.gain_above(self, least: F64, pocket: Pocket, position: Size) -> F64? {
  tray = @trays[pocket.tray]
  candidate = @problem.levels[pocket.depth][position]
  held = tray.positions[pocket.depth]
  outgoing = @effects_of(pocket.depth, held)
  gaps = tray.gaps - Int(held is none)
  var gain =
    tray.urgency * (tray.fault - @fault_after(tray.totals, outgoing, candidate.effects, gaps))
  if @pockets[candidate.part] is some(source) {
    donor = @trays[source.tray]
    is_own = source.tray == pocket.tray
    if source == pocket or (not is_own and gain + donor.urgency * donor.fault <= least) {
      return none
    }

    returned = @counterpart(pocket, source.depth)
    given = @effects_of(source.depth, donor.positions[source.depth])
    received = @effects_of(source.depth, returned)
    if is_own {
      totals = List.filled_by(given.size, t => tray.totals[t] - outgoing[t] + candidate.effects[t])
      gain = tray.urgency
        * (tray.fault - @fault_after(totals, given, received, gaps + Int(returned is none)))
    } else {
      gain += donor.urgency * (
        donor.fault
          - @fault_after(donor.totals, given, received, donor.gaps + Int(returned is none))
      )
    }
  }

  if gain > least { gain } else { none }
}

// Puts a candidate in a pocket. Where it came from gets the part that was there, if that suits it.
fn Trader.swap(edit self, pocket: Pocket, position: Size) {
  if @pockets[@problem.levels[pocket.depth][position].part] is some(source) {
    returned = @counterpart(pocket, source.depth)
    @put(pocket, none)
    @put(source, returned)
  }

  @put(pocket, position)
}

fn Trader.put(edit self, pocket: Pocket, position: Size?) {
  level = @problem.levels[pocket.depth]
  held = @trays[pocket.tray].positions[pocket.depth]
  if held is some(at) { @pockets[level[at].part] = none }
  if position is some(at) { @pockets[level[at].part] = pocket }

  var tray = copy @trays[pocket.tray]
  outgoing = @effects_of(pocket.depth, held)
  incoming = @effects_of(pocket.depth, position)
  tray.positions[pocket.depth] = position
  tray.gaps += Int(position is none) - Int(held is none)
  tray.fault = @fault_after(tray.totals, outgoing, incoming, tray.gaps)
  for t, edit total in tray.totals { total += incoming[t] - outgoing[t] }

  @trays[pocket.tray] = tray
}

// The fault of a tray with these totals, once one part's effects are replaced by another's.
fn Trader.fault_after(self, totals: [Int], outgoing: [Int], incoming: [Int], gaps: Int) -> F64 {
  @fault_of(gaps, t => totals[t] - outgoing[t] + incoming[t])
}

// The totals come from a function, so that weighing a swap needn't make a list of them.
fn Trader.fault_of(self, gaps: Int, total: fn(Size) -> Int) -> F64 {
  var fault = fault_for_a_gap * F64(gaps)
  for t, limit in @problem.limits { fault += F64(excess(total(t), limit)) * @scales[t] }

  if fault > 0.0 { fault + fault_for_being_bad } else { 0.0 }
}

fn excess(total: Int, limit: Range) -> Int { max(max(limit.low - total, total - limit.high), 0) }

fn Trader.effects_of(self, depth: Size, position: Size?) -> [Int] {
  if position is some(at) { @problem.levels[depth][at].effects } else { @averages[depth] }
}

// Where the part that's in a pocket comes among another level's candidates.
fn Trader.counterpart(self, pocket: Pocket, depth: Size) -> Size? {
  held = try @trays[pocket.tray].positions[pocket.depth]
  @position_of(@problem.levels[pocket.depth][held].part, depth)
}

fn Trader.position_of(self, part: Size, depth: Size) -> Size? { Size(try @positions[depth][part]) }
