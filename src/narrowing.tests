// Each level has parts of its own, with these effects on one total.
fn effects_left(effects: [List<Int>], limit: Range) -> List<List<Int>> {
  var levels = List.filled_by(effects.size, depth => {
    List.filled_by(effects[depth].size, i => {
      Candidate { part: 10 * depth + i, effects: [effects[depth][i]] }
    })
  })

  narrow(edit levels, [limit])
  levels.map(level => level.map(candidate => candidate.effects[0]))
}

test "a part is dropped if even the most helpful others can't make up for it" {
  expect effects_left([[-6, -5, 2, 3], [0, 1], [-1, 3]], Range { low: -1, high: 1 })
    == [[-5, 2], [0, 1], [-1, 3]]
}
