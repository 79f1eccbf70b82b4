import ./problem { Range }

// With so few values, random levels often share parts, and totals often land on a limit.
type Small = Int where -3 <= it <= 3
type PartNumber = Size where it < 6
type Width = Size where it <= 8
type StepLimit = Size where 1 <= it <= 20
data SampleCandidate { part: PartNumber, effects: [Small; 2] }
type SampleLevel = List<SampleCandidate> where it.size <= 4
type SampleLevels = List<SampleLevel> where 1 <= it.size <= 4

// Tries every choice, with no pruning.
fn plain_solutions(levels: [List<Candidate>], limits: [Range]) -> List<List<Size>> {
  var choices: List<List<Size>> = [[]]
  for level in levels {
    choices = choices.flat_map(start => List.filled_by(level.size, i => start + [Size(i)]))
  }

  choices.filter(choice => {
    chosen = List.filled_by(choice.size, depth => levels[depth][choice[depth]])
    for t, limit in limits {
      if not limit.low <= chosen.sum(each => each.effects[t]) <= limit.high { return false }
    }

    Set.of(chosen.map(each => each.part)).size == chosen.size
  })
}

fn remaining_solutions(edit search: Search, step_limit: Size) -> List<List<Size>> {
  var found = List<List<Size>>()
  loop {
    var steps_left = step_limit
    match search.resume(edit steps_left) {
      :found(choice) => found.push(choice)
      :out_of_steps => expect steps_left == 0
      :exhausted => return found
    }
  }
}

data Sample { levels: SampleLevels, ranges: [(Small, Width); 2] }

fn Sample.problem(self) -> Problem {
  levels = @levels.map(level => {
    level.map(sample => Candidate { part: sample.part, effects: sample.effects.map(n => Int(n)) })
  })

  limits = @ranges.map(((middle, width)) => Range { low: middle - width, high: middle + width })
  Problem(levels, limits)
}

test "a search finds what trying every choice does" (sample: Sample, step_limit: StepLimit) {
  var search = Search(sample.problem())
  expected = plain_solutions(search.problem.levels, search.problem.limits)
  expect remaining_solutions(edit search, step_limit) == expected
  expect remaining_solutions(edit search, step_limit) == []
}

test "if only the parts limit a search, each of its choices leads to a solution" (sample: Sample) {
  var search =
    Search(Problem(sample.problem().levels, List.filled(2, Range { low: -99, high: 99 })))
  solutions = plain_solutions(search.problem.levels, search.problem.limits)
  while search.step() is not some(:exhausted) {
    path = search.path()
    expect solutions.any(choice => choice[..path.size] == path)
  }
}

// Ten levels, each with ten parts of its own whose effects are 0, 2, 4 and so on up to 18.
fn search_for_total(total: Int) -> Search {
  levels = List.filled_by(10, depth => {
    List.filled_by(10, i => Candidate { part: 10 * depth + i, effects: [2 * i] })
  })

  Search(Problem(levels, [Range { low: total, high: total }]))
}

test "hopeless branches are pruned, so 200 steps settle ten billion choices" {
  var search = search_for_total(180), steps_left: Size = 200
  expect search.resume(edit steps_left) == :found(List.filled(10, 9))
  expect search.resume(edit steps_left) == :exhausted
}

test "a search that runs out of steps isn't exhausted" {
  var search = search_for_total(91), steps_left: Size = 10_000
  expect search.resume(edit steps_left) == :out_of_steps
  expect search.resume(edit steps_left) == :out_of_steps
}
