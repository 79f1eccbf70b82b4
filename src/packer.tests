// Compares the packer with a plain model that tries every lot, on a stock that doesn't change.
import random
import ./designs { Design, Slot, Term, Tolerance }
import ./names { Name }
import ./parts { Deviation }
import ./protocol { plain_lot_steps }

// A part that has no value for a measurement lacks it.
data ModelPart { kind: Name, values: List<Int?> }

data Shop { design: Design, stock: List<ModelPart> }

const measurements: List<Name> = ["t", "r"]

fn Shop.state(self) -> State {
  var state = State()
  state.add_design("d", @design)
  for number, part in @stock {
    var deviations = Map<Name, Deviation>()
    for m, name in measurements {
      if part.values[m] is some(value) { deviations[name] = value }
    }

    state.add_part("{number}", part.kind, deviations)
  }

  state
}

fn Shop.lot(self, count: Size, step_limit: Size = plain_lot_steps) -> Lot {
  state = Frozen.of(@state())
  var packing = Packing(Query(state.value, "d", []), state, count), work = Work(step_limit)
  pack(edit packing, edit work)
  packing.lot(state.value)
}

// A set has the position in the stock of each slot's part.
fn sets_of(lot: Lot) -> List<List<Int>> {
  lot.drafts.map(draft => draft.stamps.map(stamp => stamp.serial.to_int() else panic("a number")))
}

fn Shop.is_acceptable(self, set: [Int]) -> Bool {
  for slot, each in @design.slots {
    if @stock[set[slot]].kind != each.kind or set[..slot].has(set[slot]) { return false }
  }

  @design.tolerances.all(tolerance => {
    var error = 0
    for term in tolerance.terms {
      m = measurements.find(term.measurement) else panic("there are no others")
      error += term.weight * (@stock[set[term.slot]].values[m] else return false)
    }

    tolerance.low <= error <= tolerance.high
  })
}

fn Shop.acceptable_sets(self) -> List<List<Int>> {
  var sets: List<List<Int>> = [[]]
  for slot in @design.slots {
    parts = List.filled_by(@stock.size, i => Int(i)).filter(i => @stock[i].kind == slot.kind)
    sets = sets.flat_map(set => parts.map(part => set + [part]))
  }

  sets.filter(set => @is_acceptable(set))
}

fn without_parts(sets: [List<Int>], parts: [Int]) -> List<List<Int>> {
  sets.filter(set => not set.any(part => parts.has(part)))
}

// A lot either has some part in one of its sets, or does without that part.
fn largest_lot(sets: [List<Int>]) -> Int {
  part = (sets.first() else return 0)[0]
  var most = largest_lot(without_parts(sets, [part]))
  for set in sets {
    if set.has(part) { most = max(most, 1 + largest_lot(without_parts(sets, set))) }
  }

  most
}

fn any_shop(edit rng: random.Rng, slot_kinds: [Name], part_count: Size) -> Shop {
  slots = List.filled_by(slot_kinds.size, i => Slot { name: "s{i}", kind: slot_kinds[i] })
  var tolerances = List<Tolerance>(), stock = List<ModelPart>()
  for t in 0..1 + rng.below(2) {
    var terms = List<Term>()
    for slot in 0..slots.size {
      for measurement in measurements {
        if rng.below(3) > 0 {
          terms.push(Term { slot, measurement, weight: rng.below(7) - 3 })
        }
      }
    }

    low = rng.below(8) - 6
    tolerances.push(Tolerance { name: "t{t}", low, high: low + rng.below(10), terms })
  }

  for i in 0..part_count {
    values = measurements.map(_ => if rng.below(20) > 0 { some(rng.below(9) - 4) } else { none })
    stock.push(ModelPart { kind: slot_kinds[(i + rng.below(2)) % slots.size], values })
  }

  Shop { design: Design { slots, tolerances }, stock }
}

fn any_small_shop(edit rng: random.Rng) -> Shop {
  kinds = List.filled_by(1 + rng.below(3), _ => Name("k{rng.below(3)}"))
  any_shop(edit rng, kinds, rng.below(11))
}

// Checks what has to hold whatever the work limit.
fn check_lot(shop: Shop, count: Size, lot: Lot) {
  sets = sets_of(lot)
  expect sets.all(set => shop.is_acceptable(set))
  expect Set.of(sets.flatten()).size == sets.size * shop.design.slots.size
  expect sets.size <= count and (lot.verdict is :full) == (sets.size == count)
  if lot.verdict is :most { expect sets.size == largest_lot(shop.acceptable_sets()) }
}

test "however few steps it has, a lot is good and its verdict is true" (seed: u64) {
  var rng = random.new(seed)
  shop = any_small_shop(edit rng)
  count = 1 + rng.below(6)
  check_lot(shop, count, shop.lot(count, 1 + rng.below(1 << rng.below(12))))
}

test "a plain lot leaves no set over, and knows when the parts have run out" (seed: u64) {
  var rng = random.new(seed)
  shop = any_small_shop(edit rng)
  count = 1 + rng.below(6)
  lot = shop.lot(count)
  check_lot(shop, count, lot)
  if lot.verdict is :full { return }

  expect without_parts(shop.acceptable_sets(), sets_of(lot).flatten()).is_empty()
  is_any_kind_short = shop.design.slots.any(slot => {
    needed = (lot.drafts.size + 1) * shop.design.slots.count(each => each.kind == slot.kind)
    shop.stock.count(part => part.kind == slot.kind) < needed
  })

  if is_any_kind_short or lot.drafts.is_empty() { expect lot.verdict is :most }
}

test "for two slots of different kinds, a plain lot is full or the most" (seed: u64) {
  var rng = random.new(seed)
  shop = any_shop(edit rng, ["crown", "flint"], rng.below(15))
  count = 1 + rng.below(8)
  lot = shop.lot(count)
  check_lot(shop, count, lot)
  expect lot.verdict is not :limit
}

// There are too many lots to try them all, but a cover that's wrong would leave the verdict LIMIT.
test "that's so for longer chains of trades too" (seed: u64) {
  var rng = random.new(seed)
  expect any_shop(edit rng, ["crown", "flint"], rng.below(120)).lot(500).verdict is :most
}
