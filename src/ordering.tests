const limits: List<Range> = [Range { low: -1, high: 1 }]

// The parts are numbered from `first_part`.
fn level_of(first_part: Size, effects: [Int]) -> List<Candidate> {
  List.filled_by(effects.size, i => Candidate { part: first_part + i, effects: [effects[i]] })
}

test "a pinned slot comes first, and a gentle one last" {
  levels = [level_of(0, [-1, 1]), level_of(10, [-50, 50]), level_of(20, [3])]
  expect order_slots(levels, limits) == [2, 1, 0]
}

test "a thick lens is tried with its thin partner first" {
  var levels = [level_of(0, [30]), level_of(10, [0, 25, -50, -29]), level_of(20, [1, 0, -1])]
  order_candidates(edit levels, limits)
  expect levels.map(level => level.map(candidate => candidate.effects[0]))
    == [[30], [-29, -50, 0, 25], [-1, 0, 1]]
}
