// A depth-first search for a Problem's solutions, which can stop after any step and carry on later.
// A solution is given as a *choice*, which is the position of a candidate in each level.
import ./matching { Matching }
import ./problem { Candidate, Problem, is_selection, starts_in_windows }

pub type Outcome = found(choice: List<Size>) | out_of_steps | exhausted

// Where the search has got to.
data Cursor {
  path: List<Size>,   // the candidates that are chosen so far
  next: Size,         // the one to try next, at the level after those
  totals: List<Int>,  // the sums of the chosen candidates' effects
}

pub type Search {
  pub readonly problem: Problem,
  cursor: Cursor,

  // The parts that are chosen so far, and one for each level after those. It's none if there are
  // too few parts, and then there's nothing to find.
  matching: Matching?,
}
  claim @cursor.is_valid(@problem)
  claim if @matching is some(matching) {
    holds_all(matching, @problem, @cursor.path)
  } else {
    every choice: List<Size> { not @problem.is_solution(choice) }
  }

  claim if @cursor.path.size == @problem.levels.size { @problem.is_solution(@cursor.path) }

// A solution is *pending* if the search has yet to reach it.
pub spec fn Search.is_pending(self, choice: [Size]) -> Bool {
  @problem.is_solution(choice) and is_ahead(choice, @cursor.path, @cursor.next)
}

pub fn Search.new(take problem: Problem) -> Search {
  // At first, every solution is pending.
  claim result.problem == old problem
  claim every choice: List<Size> {
    result.is_pending(choice) == result.problem.is_solution(choice)
  }

  matching = Matching.of(problem.levels)
  prove every choice: List<Size> {
    if problem.is_solution(choice) { matching is not none }
  } by {
    prove is_selection(problem.selection(choice), problem.levels)
  }

  totals = List.filled(problem.limits.size, 0)
  Search { problem, cursor: Cursor { path: [], next: 0, totals }, matching }
}

// Looks for the next solution, and takes 1 from `steps_left` for each step. A step tries one
// candidate, backs out of one level, or reports what it has come to.
pub fn Search.resume(edit self, edit steps_left: Size) -> Outcome {
  // **Finding.** What's found was pending, and now isn't, so it's a solution and never comes again.
  claim if result is :found(choice) { (old self).is_pending(choice) and not @is_pending(choice) }

  // **Skipping nothing.** Every other solution stays as it was, wherever the search stops.
  claim every choice: List<Size> {
    result == :found(choice) or @is_pending(choice) == (old self).is_pending(choice)
  }

  // **Giving up.** It's exhausted only if nothing is pending, and otherwise stops only at its
  // limit.
  claim if result is :exhausted {
    every choice: List<Size> { not (old self).is_pending(choice) }
  }

  claim if result is :out_of_steps { steps_left == 0 }
  claim @problem == old @problem

  while steps_left > 0 {
    invariant every choice: List<Size> { @is_pending(choice) == (old self).is_pending(choice) }

    steps_left -= 1
    if @step() is some(outcome) { return outcome }
  }

  :out_of_steps
}

// Whether there are too few parts to fill the levels.
pub fn Search.is_hopeless(self) -> Bool { @matching is none }

// The start of the choices that it's now working through.
pub fn Search.path(self) -> [Size] { @cursor.path }

fn Search.step(edit self) -> Outcome? {
  claim if result is some(:found(choice)) {
    (old self).is_pending(choice) and not @is_pending(choice)
  }

  claim every choice: List<Size> {
    result == some(:found(choice)) or @is_pending(choice) == (old self).is_pending(choice)
  }

  claim if result is some(:exhausted) {
    every choice: List<Size> { not (old self).is_pending(choice) }
  }

  claim result is not some(:out_of_steps) and @problem == old @problem

  edit matching = @matching else return :exhausted
  depth = @cursor.path.size
  if depth == @problem.levels.size {
    choice = copy @cursor.path
    @cursor.back_out(@problem)
    proof is_behind(choice, @cursor.path, @cursor.next)
    return :found(choice)
  }

  if @cursor.next == @problem.levels[depth].size {
    if depth == 0 { return :exhausted }
    @cursor.back_out(@problem)
  } else if @cursor.take_next(@problem, edit matching) {
    @cursor.descend(@problem)
  } else {
    @cursor.next += 1
  }

  none
}

// Takes the next candidate's part, if it's promising and leaves a part for each later level.
fn Cursor.take_next(self, problem: Problem, edit matching: Matching) -> Bool {
  proved require @is_valid(problem) and @has_next(problem) and holds_all(matching, problem, @path)
  spec longer = @path + [@next]

  claim holds_all(matching, problem, if result { longer } else { @path })
  claim if result {
    problem.is_choice(longer)
      and if longer.size == problem.levels.size { problem.is_solution(longer) }
  }

  claim if not result {
    every choice: List<Size> {
      not (longer.is_prefix_of(choice) and problem.is_solution(choice))
    }
  }

  proof starts_in_windows(problem, longer)
  depth = @path.size
  candidate = problem.levels[depth][@next]
  if not @is_in_reach(problem, candidate) { return false }
  prove every choice: List<Size> {
    if longer.is_prefix_of(choice) and problem.is_solution(choice) {
      matching.begins(problem.selection(choice), problem.levels, depth)
        and problem.selection(choice)[depth].part == candidate.part
    }
  }

  matching.give(problem.levels, depth, candidate.part, settled: depth)
}

// Returns false if every branch below this candidate is hopeless.
fn Cursor.is_in_reach(self, problem: Problem, candidate: Candidate) -> Bool {
  proved require @is_valid(problem) and @has_next(problem)
  proved require candidate == problem.levels[@path.size][@next]
  claim result == problem.is_in_windows(@path + [@next])

  for t, window in problem.windows[@path.size + 1] {
    if not window.low <= @totals[t] + candidate.effects[t] <= window.high { return false }
  }

  true
}

// Chooses the next candidate.
fn Cursor.descend(edit self, problem: Problem) {
  proved require @is_valid(problem) and problem.is_choice(@path + [@next])
  claim @is_valid(problem) and @path == old @path + [old @next] and @next == 0

  for t, effect in problem.levels[@path.size][@next].effects { @totals[t] += effect }

  @path.push(@next)
  @next = 0
}

// Gives up the latest candidate that was chosen, and moves on to the one after it.
fn Cursor.back_out(edit self, problem: Problem) {
  proved require @is_valid(problem) and @path.size > 0
  claim @is_valid(problem) and @next > 0 and old @path == @path + [Size(@next - 1)]

  position = @path.pop() else panic("a candidate has been chosen")
  for t, effect in problem.levels[@path.size][position].effects { @totals[t] -= effect }

  @next = position + 1
}

// ## What the claims mean

spec fn Cursor.is_valid(self, problem: Problem) -> Bool {
  problem.is_choice(@path)
    and (@path.size == problem.levels.size or @next <= problem.levels[@path.size].size)
    and @totals.size == problem.limits.size
    and every t, total in @totals { total == problem.total(@path, t) }
}

spec fn Cursor.has_next(self, problem: Problem) -> Bool {
  @path.size < problem.levels.size and @next < problem.levels[@path.size].size
}

spec fn holds_all(matching: Matching, problem: Problem, path: [Size]) -> Bool {
  every depth, position in path { matching.holds(depth, problem.part_at(depth, position)) }
}

// Whether a cursor has yet to reach this choice, going in dictionary order.
spec fn is_ahead(choice: [Size], path: [Size], next: Int) -> Bool {
  if path.is_prefix_of(choice) and (choice.size == path.size or choice[path.size] >= next) {
    return true
  }

  position = path.last() else return false
  is_ahead(choice, path[..path.size - 1], position + 1)
}

proof fn is_behind(choice: [Size], path: [Size], next: Int) {
  require path.is_prefix_of(choice), path.size < choice.size, choice[path.size] < next
  claim not is_ahead(choice, path, next)

  if path.last() is some(position) { is_behind(choice, path[..path.size - 1], position + 1) }
}
