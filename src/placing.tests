// Each part can go in each of four levels, and the total has to be 0. The ordinary parts measure
// from -2 to 2.
fn strays_kept(strays: [Int]) -> List<Int> {
  values = strays + [-2, -1, 0, 1, 2]
  var levels = [1, 1, -1, -1].map(weight => {
    List.filled_by(values.size, part => Candidate { part, effects: [weight * values[part]] })
  })

  drop_unplaceable(
    edit levels,
    [Range { low: 0, high: 0 }],
    List.filled_by(strays.size, i => Size(i)),
  )
  levels[0].map(candidate => values[candidate.part]).filter(value => strays.has(value))
}

test strays_kept {
  [100]             => []
  [100, 101]        => [100, 101]
  [100, 101, 900]   => [100, 101]
  [100, 300, 900]   => []
  [100, -300, -400] => [100, -300, -400]
}
