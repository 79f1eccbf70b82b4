import ./designs { Slot, Term }

// Two crown lenses, whose focus error is 3 times the first's thickness plus 2 times the second's.
fn pair_design() -> Design {
  terms = [
    Term { slot: 0, measurement: "thickness", weight: 3 },
    Term { slot: 1, measurement: "thickness", weight: 2 },
  ]
  Design {
    slots: [Slot { name: "front", kind: "crown" }, Slot { name: "rear", kind: "crown" }],
    tolerances: [Tolerance { name: "focus", low: -1, high: 2, terms }],
  }
}

fn lens(serial: Serial, thickness: parts.Deviation) -> Pick {
  deviations = Map.of_pairs([(Name("thickness"), thickness)])
  Pick { serial, part: Part { kind: "crown", deviations, revision: 1 } }
}

fn errors_of(picks: [Pick]) -> List<Int>? { Draft.of("pair", pair_design(), [], picks)?.errors }

test "a thin partner rescues a thick lens, up to and including each limit" {
  expect errors_of([lens("A", 5), lens("B", -8)]) == [-1]
  expect errors_of([lens("A", 4), lens("B", -5)]) == [2]
  expect errors_of([lens("A", 4), lens("B", -7)]) is none
  expect errors_of([lens("A", 5), lens("B", -6)]) is none
}

test "each slot needs a part of its own, of the right kind, with the measurements that count" {
  var flint = lens("B", 0), unmeasured = lens("B", 0)
  flint.part.kind = "flint"
  unmeasured.part.deviations = Map()

  expect errors_of([lens("A", 0), lens("B", 0)]) == [0]
  expect errors_of([lens("A", 0), each(lens("A", 0), flint, unmeasured)]) is none
  expect errors_of([lens("A", 0)]) is none
}

test "a set has to have each pinned part, in its own slot" {
  picks = [lens("A", 0), lens("B", 0)]
  expect Draft.of("pair", pair_design(), [none, "B"], picks) is not none
  expect Draft.of("pair", pair_design(), [none, each(Serial("A"), Serial("C"))], picks) is none
}
