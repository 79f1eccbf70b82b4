// Draws small designs at random, for the tests that compare the program with a plain model.
import random
import ./designs { Design, Slot, Term, Tolerance }
import ./names { Name }
import ./problem { Range }

pub const measurements: List<Name> = ["t", "r"]

// Each test chooses these to suit its stock, so that some sets are acceptable and others aren't.
pub data Shape {
  max_tolerances: Size,
  skip_one_in: Size,  // how seldom a tolerance leaves out a measurement of a slot
  weights: Range,
  lows: Range,      // each tolerance's lower limit
  max_width: Size,  // how far above that its upper limit can be
}

// It has a slot for each of these kinds, which may repeat.
pub fn any_design(edit rng: random.Rng, slot_kinds: [Name], shape: Shape) -> Design {
  slots = List.filled_by(slot_kinds.size, i => Slot { name: "s{i}", kind: slot_kinds[i] })
  var tolerances = List<Tolerance>()
  for t in 0..1 + rng.below(shape.max_tolerances) {
    var terms = List<Term>()
    for slot in 0..slots.size {
      for measurement in measurements {
        if rng.below(shape.skip_one_in) == 0 { continue }
        terms.push(Term { slot, measurement, weight: any_in(edit rng, shape.weights) })
      }
    }

    low = any_in(edit rng, shape.lows)
    high = low + rng.below(shape.max_width + 1)
    tolerances.push(Tolerance { name: "t{t}", low, high, terms })
  }

  Design { slots, tolerances }
}

fn any_in(edit rng: random.Rng, range: Range) -> Int { range.low + rng.below(range.width() + 1) }
