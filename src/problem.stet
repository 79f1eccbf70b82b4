// A matching problem in plain numbers: choose one candidate from each level, with no part used
// twice, so that each total of their effects is within its limits.

// `effects[t]` is what this part adds to total t, if it's chosen at this level.
pub data Candidate { part: Size, effects: List<Int> }

// Both ends are included.
pub data Range { low: Int, high: Int }

pub fn Range.width(self) -> Int { @high - @low }

// Returns the totals from which adding something in the spread might reach this range.
pub fn Range.widened_by(self, spread: Range) -> Range {
  Range { low: @low - spread.high, high: @high - spread.low }
}

pub type Problem {
  pub readonly levels: List<List<Candidate>>,
  pub readonly limits: List<Range>,

  // Once `depth` levels are chosen, total t has to be in `windows[depth][t]`, or no choice at the
  // other levels can bring it within its limits.
  pub readonly windows: List<List<Range>>,
}
  claim @levels.size > 0 and @windows.size == @levels.size + 1 and @windows[@levels.size] == @limits
  claim every ranges in @windows { ranges.size == @limits.size }
  claim every level in @levels { has_effects(level, @limits.size) }
  claim every depth, level in @levels { covers(@windows[depth], level, @windows[depth + 1]) }

pub fn Problem.new(take levels: List<List<Candidate>>, take limits: List<Range>) -> Problem {
  require levels.size > 0
  require levels.all(level => level.all(candidate => candidate.effects.size == limits.size))
  claim result.levels == old levels and result.limits == old limits

  var windows = List.filled(levels.size + 1, limits)
  for depth in reverse 0..levels.size {
    invariant every done in depth..levels.size {
      covers(windows[done], levels[done], windows[done + 1])
    }

    windows[depth] = windows_before(windows[depth + 1], levels[depth])
  }

  Problem { levels, limits, windows }
}

// Returns the totals from which some candidate of this level might reach the windows.
fn windows_before(windows: [Range], level: [Candidate]) -> List<Range> {
  proved require has_effects(level, windows.size)
  claim covers(result, level, windows)

  var wider = List<Range>()
  for t, window in windows { wider.push(window.widened_by(spread_of(level, t))) }

  wider
}

// Returns the least and the greatest effect that a level can have on total t.
pub fn spread_of(level: [Candidate], t: Size) -> Range {
  claim every candidate in level {
    t < candidate.effects.size and result.low <= candidate.effects[t] <= result.high
  }

  first = level.first() else return Range { low: 0, high: 0 }
  var low = first.effects[t], high = low
  for candidate in level {
    low = min(low, candidate.effects[t])
    high = max(high, candidate.effects[t])
  }

  Range { low, high }
}

// ## What the claims mean

// A *choice* has the position of a candidate in each level, or in each of the first few.
pub spec fn Problem.is_solution(self, choice: [Size]) -> Bool {
  choice.size == @levels.size
    and @is_choice(choice)
    and every t, limit in @limits { limit.low <= @total(choice, t) <= limit.high }
}

// Each position is in its level, and no part is used twice.
pub spec fn Problem.is_choice(self, choice: [Size]) -> Bool {
  choice.size <= @levels.size and every depth, position in choice {
    position < @levels[depth].size and every earlier in 0..depth {
      @part_at(earlier, choice[earlier]) != @part_at(depth, position)
    }
  }
}

pub spec fn Problem.total(self, choice: [Size], t: Int) -> Int {
  position = choice.last() else return 0
  @total(choice[..choice.size - 1], t) + @effect_at(choice.size - 1, position, t)
}

pub spec fn Problem.is_in_windows(self, choice: [Size]) -> Bool {
  choice.size < @windows.size
    and every t, window in @windows[choice.size] { window.low <= @total(choice, t) <= window.high }
}

pub spec fn Problem.part_at(self, depth: Int, position: Int) -> Int {
  if @has_candidate(depth, position) { @levels[depth][position].part } else { -1 }
}

pub spec fn Problem.effect_at(self, depth: Int, position: Int, t: Int) -> Int {
  if @has_candidate(depth, position) { @levels[depth][position].effects.get(t) else 0 } else { 0 }
}

spec fn Problem.has_candidate(self, depth: Int, position: Int) -> Bool {
  0 <= depth < @levels.size and 0 <= position < @levels[depth].size
}

// A *selection* has a candidate from each level, and no part twice. Unlike a choice, it keeps its
// meaning when other candidates are dropped.
pub spec fn is_selection(chosen: [Candidate], levels: [List<Candidate>]) -> Bool {
  chosen.size == levels.size and every depth, candidate in chosen {
    levels[depth].has(candidate)
      and every earlier in 0..depth { chosen[earlier].part != candidate.part }
  }
}

pub spec fn Problem.selection(self, choice: [Size]) -> [Candidate] {
  require choice.size == @levels.size and @is_choice(choice)
  claim is_selection(result, @levels)
  claim every depth, candidate in result { candidate.part == @part_at(depth, choice[depth]) }

  range_list(0, choice.size).map(depth => @levels[depth][choice[depth]])
}

spec fn has_effects(level: [Candidate], count: Int) -> Bool {
  every candidate in level { candidate.effects.size == count }
}

// No candidate of the level takes a total from outside `before` to inside `after`.
spec fn covers(before: [Range], level: [Candidate], after: [Range]) -> Bool {
  before.size == after.size and every t in 0..after.size {
    every candidate in level {
      t < candidate.effects.size
        and before[t].low + candidate.effects[t] <= after[t].low
        and before[t].high + candidate.effects[t] >= after[t].high
    }
  }
}

// **Pruning.** A solution's totals are inside the windows all the way down.
pub proof fn stays_in_windows(problem: Problem, choice: [Size], depth: Int, t: Int) {
  require problem.is_solution(choice), 0 <= depth <= choice.size, 0 <= t < problem.limits.size
  claim problem.windows[depth][t].low
    <= problem.total(choice[..depth], t)
    <= problem.windows[depth][t].high
  decreases choice.size - depth

  if depth < choice.size { stays_in_windows(problem, choice, depth + 1, t) }
}

pub proof fn starts_in_windows(problem: Problem, start: [Size]) {
  claim every choice: List<Size> {
    if problem.is_solution(choice) and start.is_prefix_of(choice) { problem.is_in_windows(start) }
  } by {
    prove every t, window in problem.windows[start.size] {
      window.low <= problem.total(start, t) <= window.high
    } by {
      stays_in_windows(problem, choice, start.size, t)
    }
  }
}
