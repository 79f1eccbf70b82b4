// Compares the packer with a plain model that tries every lot, on a stock that doesn't change.
import random
import ./designs { Design, Slot, Term, Tolerance }
import ./drawing { Shape, any_design, measurements }
import ./finder { Finder }
import ./names { Name, Serial }
import ./parts { Deviation }
import ./problem { Range }
import ./work { plain_lot_units }

// A part that has no value for a measurement lacks it.
data ModelPart { kind: Name, values: List<Int?> }

data Shop { design: Design, stock: List<ModelPart> }

const shape: Shape = Shape {
  max_tolerances: 2,
  skip_one_in: 3,
  weights: Range { low: -3, high: 3 },
  lows: Range { low: -6, high: 1 },
  max_width: 9,
}

fn Shop.state(self) -> State {
  var state = State()
  state.add_design("d", @design)
  for number, part in @stock {
    var deviations = Map<Name, Deviation>()
    for m, name in measurements {
      if part.values[m] is some(value) { deviations[name] = value }
    }

    state.add_part("{number}", part.kind, deviations)
  }

  state
}

const plain_budget: Budget = Budget(plain_lot_units)

fn Shop.lot(self, count: Size, allowed: Budget = plain_budget) -> Lot {
  state = Frozen.of(@state())
  var packing = Packing(Query(state.value, "d", []), state, count), budget = allowed
  pack(edit packing, edit budget)
  packing.lot(state.value)
}

// A set has the position in the stock of each slot's part.
fn sets_of(lot: Lot) -> List<List<Int>> {
  lot.drafts.map(draft => draft.stamps.map(stamp => stamp.serial.to_int() else panic("a number")))
}

fn Shop.is_acceptable(self, set: [Int]) -> Bool {
  for slot, each in @design.slots {
    if @stock[set[slot]].kind != each.kind or set[..slot].has(set[slot]) { return false }
  }

  @design.tolerances.all(tolerance => {
    var error = 0
    for term in tolerance.terms {
      m = measurements.find(term.measurement) else panic("there are no others")
      error += term.weight * (@stock[set[term.slot]].values[m] else return false)
    }

    tolerance.low <= error <= tolerance.high
  })
}

fn Shop.acceptable_sets(self) -> List<List<Int>> {
  var sets: List<List<Int>> = [[]]
  for slot in @design.slots {
    parts = List.filled_by(@stock.size, i => Int(i)).filter(i => @stock[i].kind == slot.kind)
    sets = sets.flat_map(set => parts.map(part => set + [part]))
  }

  sets.filter(set => @is_acceptable(set))
}

fn without_parts(sets: [List<Int>], parts: [Int]) -> List<List<Int>> {
  sets.filter(set => not set.any(part => parts.has(part)))
}

// A lot either has some part in one of its sets, or does without that part.
fn largest_lot(sets: [List<Int>]) -> Int {
  part = (sets.first() else return 0)[0]
  var most = largest_lot(without_parts(sets, [part]))
  for set in sets {
    if set.has(part) { most = max(most, 1 + largest_lot(without_parts(sets, set))) }
  }

  most
}

fn any_shop(edit rng: random.Rng, slot_kinds: [Name], part_count: Size) -> Shop {
  design = any_design(edit rng, slot_kinds, shape)
  var stock = List<ModelPart>()
  for i in 0..part_count {
    values = measurements.map(_ => if rng.below(20) > 0 { some(rng.below(9) - 4) } else { none })
    stock.push(ModelPart { kind: slot_kinds[(i + rng.below(2)) % slot_kinds.size], values })
  }

  Shop { design, stock }
}

fn any_small_shop(edit rng: random.Rng) -> Shop {
  kinds = List.filled_by(1 + rng.below(3), _ => Name("k{rng.below(3)}"))
  any_shop(edit rng, kinds, rng.below(11))
}

// Checks what has to hold whatever the work limit.
fn check_lot(shop: Shop, count: Size, lot: Lot) {
  sets = sets_of(lot)
  expect sets.all(set => shop.is_acceptable(set))
  expect Set.of(sets.flatten()).size == sets.size * shop.design.slots.size
  expect sets.size <= count and (lot.verdict is :full) == (sets.size == count)
  if lot.verdict is :most { expect sets.size == largest_lot(shop.acceptable_sets()) }
}

test "however few steps it has, a lot is good and its verdict is true" (seed: u64) {
  var rng = random.new(seed)
  shop = any_small_shop(edit rng)
  count = 1 + rng.below(6)
  check_lot(shop, count, shop.lot(count, Budget(1 + rng.below(1 << rng.below(12)))))
}

test "a plain lot of a small stock is the largest, and knows when the parts have run out" (
  seed: u64,
) {
  var rng = random.new(seed)
  shop = any_small_shop(edit rng)
  count = 1 + rng.below(6)
  lot = shop.lot(count)
  check_lot(shop, count, lot)
  if lot.verdict is :full { return }

  expect lot.drafts.size == largest_lot(shop.acceptable_sets())
  is_any_kind_short = shop.design.slots.any(slot => {
    needed = (lot.drafts.size + 1) * shop.design.slots.count(each => each.kind == slot.kind)
    shop.stock.count(part => part.kind == slot.kind) < needed
  })

  if is_any_kind_short or lot.drafts.is_empty() { expect lot.verdict is :most }
}

test "for two slots of different kinds, a plain lot is full or the most" (seed: u64) {
  var rng = random.new(seed)
  shop = any_shop(edit rng, ["crown", "flint"], rng.below(15))
  count = 1 + rng.below(8)
  lot = shop.lot(count)
  check_lot(shop, count, lot)
  expect lot.verdict is not :limit
}

// There are too many lots to try them all, but a cover that's wrong would leave the verdict LIMIT.
test "a plain lot of pairs is the most, even where that takes long chains of trades" (seed: u64) {
  var rng = random.new(seed)
  expect any_shop(edit rng, ["crown", "flint"], rng.below(120)).lot(500).verdict is :most
}

// Eight pairs of rings, of which each has to match exactly. Each kind has two of every size from 0
// to 9, and ten more that only one ring of the other kind fits.
test "trading mends the slots that are at fault, and leaves the others alone" {
  slots = List.filled_by(16, i => Slot { name: "s{i}", kind: "k{i}" })
  tolerances = List.filled_by(8, t => {
    terms = List.filled_by(2, i => Term { slot: 2 * t + i, measurement: "t", weight: 1 - 2 * i })
    Tolerance { name: "t{t}", low: 0, high: 0, terms }
  })

  var stock = List<ModelPart>()
  for i, slot in slots {
    for n in 0..20 {
      stock.push(ModelPart { kind: slot.kind, values: [n / 2, none] })
    }

    for _ in 0..10 {
      stock.push(ModelPart { kind: slot.kind, values: [10 + i % 2, none] })
    }

    stock.push(ModelPart { kind: slot.kind, values: [11 - i % 2, none] })
  }

  // There are too few steps for `fill` to do it.
  shop = Shop { design: Design { slots, tolerances }, stock }
  expect shop.lot(22, Budget { ..Budget(20_000), catch_up: Work(0) }).verdict is :full
}

// Each slot has a kind of its own, and each kind has just enough parts.
fn packing_of_size(slot_count: Size, count: Size) -> Packing {
  var rng = random.new(1)
  var shop = any_shop(edit rng, List.filled_by(slot_count, i => Name("k{i}")), 0)
  for i in 0..slot_count * count {
    shop.stock.push(ModelPart { kind: "k{i % slot_count}", values: [0, 0] })
  }

  state = Frozen.of(shop.state())
  Packing(Query(state.value, "d", []), state, count)
}

test "with 16 slots and 100 parts of a kind, a plain lot can afford a search for each set" {
  expect reserve_for_fill(packing_of_size(16, 100), plain_budget.main) > 100 * plain_next_steps
}

test "with 8 slots and 500 parts of a kind, a plain lot can afford to go one set at a time" {
  packing = packing_of_size(8, 500)
  var rest = copy packing.state.value, cost = 0
  for set in 0..500 {
    cost += plan_cost(packing.query, rest) + plain_next_steps
    rest = rest.without(Set.of(List.filled_by(8, slot => Serial("{8 * set + slot}"))))
  }

  expect cost <= plain_budget.catch_up.left
}

test "filling leaves no set over" (seed: u64) {
  var rng = random.new(seed), work = plain_budget.main
  shop = any_small_shop(edit rng)
  state = Frozen.of(shop.state())
  var packing = Packing(Query(state.value, "d", []), state, 500)
  fill(edit packing, edit work)
  lot = packing.lot(state.value)
  check_lot(shop, 500, lot)
  expect without_parts(shop.acceptable_sets(), sets_of(lot).flatten()).is_empty()
}

// How many sets a bench makes by a plain NEXT and a COMMIT in turn.
fn count_one_at_a_time(take state: State) -> Int {
  query = Query(state, "d", [])
  var bench = Finder(query, Plan(query, state)), count = 0
  loop {
    var steps_left: Size = plain_next_steps
    match bench.next(state, edit steps_left) {
      :offer(draft) => {
        count += 1
        state.commit("job-{count}", draft)
      }
      :outdated => bench.start_over(Plan(query, state))
      :out_of_steps | :none_exists | :all_offered => return count
    }
  }
}

test "however poor a lot trading leaves, it catches up with one set at a time" (seed: u64) {
  var rng = random.new(seed), budget = Budget { ..plain_budget, main: Work(0) }
  shop = any_shop(edit rng, List.filled_by(1 + rng.below(3), _ => Name("k{rng.below(3)}")), 18)
  state = Frozen.of(shop.state())
  var packing = Packing(Query(state.value, "d", []), state, 500), sets = shop.acceptable_sets()
  while rng.choice(copy sets) is some(set) {
    serials = set.map(part => Serial("{part}"))
    packing.add(serials.map(serial => Pick { serial, part: state.part_in_stock(serial) }.stamp()))
    sets = without_parts(sets, set)
  }

  traded = packing.drafts.size
  pack(edit packing, edit budget)
  expect packing.drafts.size == max(traded, count_one_at_a_time(shop.state()))
}
