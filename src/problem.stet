// A matching problem in plain numbers: choose one candidate from each level, with no part used
// twice, so that each total of their effects is within its limits.

// `effects[t]` is what this part adds to total t, if it's chosen at this level.
pub data Candidate { part: Size, effects: List<Int> }

// Both ends are included.
pub data Range { low: Int, high: Int }

pub type Problem {
  pub readonly levels: List<List<Candidate>>,
  pub readonly limits: List<Range>,

  // Once `depth` levels are chosen, total t has to be in `windows[depth][t]`, or no choice at the
  // other levels can bring it within its limits.
  pub readonly windows: List<List<Range>>,
}

pub fn Problem.new(take levels: List<List<Candidate>>, take limits: List<Range>) -> Problem {
  require levels.size > 0
  require levels.all(level => level.all(candidate => candidate.effects.size == limits.size))

  var windows = List.filled(levels.size + 1, limits)
  for depth in reverse 0..levels.size { windows[depth] = widen(windows[depth + 1], levels[depth]) }

  Problem { levels, limits, windows }
}

// Returns the totals from which some candidate of this level might reach the windows.
fn widen(windows: [Range], level: [Candidate]) -> List<Range> {
  var wider = List<Range>()
  for t, window in windows {
    spread = spread_of(level, t)
    wider.push(Range { low: window.low - spread.high, high: window.high - spread.low })
  }

  wider
}

// Returns the least and the greatest effect that a level can have on total t.
pub fn spread_of(level: [Candidate], t: Size) -> Range {
  first = level.first() else return Range { low: 0, high: 0 }
  var low = first.effects[t], high = low
  for candidate in level {
    low = min(low, candidate.effects[t])
    high = max(high, candidate.effects[t])
  }

  Range { low, high }
}
