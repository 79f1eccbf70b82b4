// The strays of a level that has these effects on one total.
fn strays_among(effects: [Int]) -> List<Int> {
  level = List.filled_by(effects.size, part => Candidate { part, effects: [effects[part]] })
  find_in([level], 1).map(part => effects[part])
}

test strays_among {
  []                     => []
  [0, 1000]              => []
  [7, 7, 7]              => []
  [0, 2, 8]              => []
  [0, 2, 9]              => [9]
  [5000, 1, 0, -1, -900] => [-900, 5000]
}

test "up to ten parts can be strays, or a tenth, but never half" {
  (size, most) = each((10, 4), (11, 5), (50, 10), (500, 50))
  count = each(most, most + 1)
  found = strays_among(List.filled_by(size, i => if i < count { 100_000 } else { i }))
  expect found.count(effect => effect == 100_000) == if count == most { most } else { 0 }
}
