// A depth-first search for a Problem's solutions, which can stop after any step and carry on later.
// A solution is given as a *choice*, which is the position of a candidate in each level.
import ./problem { Candidate, Problem }

pub type Outcome = found(choice: List<Size>) | out_of_steps | exhausted

// Where the search has got to.
data Cursor {
  path: List<Size>,   // the candidates that are chosen so far
  next: Size,         // the one to try next, at the level after those
  totals: List<Int>,  // the sums of the chosen candidates' effects
}

pub type Search {
  pub readonly problem: Problem,
  pub readonly withdrawn: Set<Size> = Set(),
  cursor: Cursor,
}

pub fn Search.new(take problem: Problem) -> Search {
  totals = List.filled(problem.limits.size, 0)
  Search { problem, cursor: Cursor { path: [], next: 0, totals } }
}

// Looks for the next solution, and takes 1 from `steps_left` for each step. A step tries one
// candidate, backs out of one level, or reports what it has come to.
pub fn Search.resume(edit self, edit steps_left: Size) -> Outcome {
  while steps_left > 0 {
    steps_left -= 1
    if @step() is some(outcome) { return outcome }
  }

  :out_of_steps
}

// Leaves a part out of all later solutions.
pub fn Search.withdraw(edit self, part: Size) {
  @withdrawn.add(part)
  while @cursor.has_part(@problem, part) { @cursor.back_out(@problem) }
}

fn Search.step(edit self) -> Outcome? {
  depth = @cursor.path.size
  if depth == @problem.levels.size {
    choice = copy @cursor.path
    @cursor.back_out(@problem)
    return :found(choice)
  }

  if @cursor.next == @problem.levels[depth].size {
    if depth == 0 { return :exhausted }
    @cursor.back_out(@problem)
  } else if @is_promising(@problem.levels[depth][@cursor.next]) {
    @cursor.descend(@problem)
  } else {
    @cursor.next += 1
  }

  none
}

fn Search.is_promising(self, candidate: Candidate) -> Bool {
  @cursor.is_in_reach(@problem, candidate)
    and not @cursor.has_part(@problem, candidate.part)
    and not @withdrawn.has(candidate.part)
}

// Returns false if every branch below this candidate is hopeless.
fn Cursor.is_in_reach(self, problem: Problem, candidate: Candidate) -> Bool {
  for t, window in problem.windows[@path.size + 1] {
    if not window.low <= @totals[t] + candidate.effects[t] <= window.high { return false }
  }

  true
}

fn Cursor.has_part(self, problem: Problem, part: Size) -> Bool {
  for depth, position in @path {
    if problem.levels[depth][position].part == part { return true }
  }

  false
}

// Chooses the next candidate.
fn Cursor.descend(edit self, problem: Problem) {
  for t, effect in problem.levels[@path.size][@next].effects { @totals[t] += effect }

  @path.push(@next)
  @next = 0
}

// Gives up the latest candidate that was chosen, and moves on to the one after it.
fn Cursor.back_out(edit self, problem: Problem) {
  position = @path.pop() else panic("a candidate has been chosen")
  for t, effect in problem.levels[@path.size][position].effects { @totals[t] -= effect }

  @next = position + 1
}
