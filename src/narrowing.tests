// Each level has parts of its own, with these effects on one total.
fn effects_left(effects: [List<Int>], limit: Range) -> List<List<Int>> {
  var levels = List.filled_by(effects.size, depth => {
    List.filled_by(effects[depth].size, i => {
      Candidate { part: 10 * depth + i, effects: [effects[depth][i]] }
    })
  })

  narrow(edit levels, [limit])
  levels.map(level => level.map(candidate => candidate.effects[0]))
}

test "a part is dropped if even the most helpful others can't make up for it" {
  expect effects_left([[-6, -5, 2, 3], [0, 1], [-1, 3]], Range { low: -1, high: 1 })
    == [[-5, 2], [0, 1], [-1, 3]]
}

test "where only two levels can vary a total, a part is dropped if it has no partner" {
  expect effects_left([[4, 8, 12, 16], [1], [-7, -11, -14, -19]], Range { low: -1, high: 1 })
    == [[12], [1], [-14]]
}
