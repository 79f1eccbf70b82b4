// Compares a Finder with a plain model that tries every set, while the stock changes under it.
import random
import ./designs { Design, Slot, Term, Tolerance, Weight }
import ./drawing { Shape, any_design, measurements }
import ./names { Name, Serial }
import ./parts { Deviation, Deviations }
import ./problem { Range }
import ./queries { Pin }

// The model has its own copy of the stock.
data ModelPart { serial: Serial, kind: Name, deviations: Deviations }

const kinds: List<Name> = ["lens", "spacer"]

const shape: Shape = Shape {
  max_tolerances: 3,
  skip_one_in: 2,
  weights: Range { low: -3, high: 3 },
  lows: Range { low: -10, high: 1 },
  max_width: 15,
}

fn any_name(edit rng: random.Rng, names: [Name]) -> Name { names[rng.below(names.size)] }

// Some of these lack a measurement, and some are far out.
fn any_deviations(edit rng: random.Rng) -> Deviations {
  var deviations = Map<Name, Deviation>()
  for name in measurements {
    if rng.below(10) > 0 { deviations[name] = rng.below(9) - 4 }
    if rng.below(15) == 0 { deviations[name] = 100 * (rng.below(3) - 1) }
  }

  deviations
}

fn is_acceptable(design: Design, set: [ModelPart]) -> Bool {
  design.tolerances.all(tolerance => {
    var error = 0
    for term in tolerance.terms {
      error += term.weight * (set[term.slot].deviations.get(term.measurement) else return false)
    }

    tolerance.low <= error <= tolerance.high
  })
}

fn acceptable_sets(design: Design, pins: [Pin], stock: [ModelPart]) -> List<List<Serial>> {
  var sets: List<List<ModelPart>> = [[]]
  for slot in design.slots {
    suitable = stock.filter(part => {
      part.kind == slot.kind and pins.all(pin => pin.slot != slot.name or pin.serial == part.serial)
    })

    sets =
      sets.flat_map(set => suitable.filter(part => not set.has(part)).map(part => set + [part]))
  }

  sets.filter(set => is_acceptable(design, set)).map(set => set.map(part => part.serial))
}

data Workshop {
  state: State = State(),
  stock: List<ModelPart> = [],
  offered: List<List<Serial>> = [],
}

fn Workshop.add_any_part(edit self, edit rng: random.Rng) {
  serial: Serial = "P{@state.latest_revision}"
  part = ModelPart { serial, kind: any_name(edit rng, kinds), deviations: any_deviations(edit rng) }

  @state.add_part(serial, part.kind, part.deviations)
  @stock.push(part)
}

fn Workshop.change_any_part(edit self, edit rng: random.Rng) {
  if @stock.is_empty() or rng.below(3) == 0 { return @add_any_part(edit rng) }
  part = @stock.remove(rng.below(@stock.size))
  @offered.retain(set => not set.has(part.serial))  // A remeasured part makes a new set.
  if rng.below(2) == 0 { return @state.remove_part(part.serial) }

  deviations = any_deviations(edit rng)
  if part.deviations.all((name, _) => deviations.has(name)) {
    @state.remeasure(part.serial, deviations)
  } else {
    @state.remove_part(part.serial)
    @state.add_part(part.serial, part.kind, deviations)
  }

  @stock.push(ModelPart { ..part, deviations })
}

fn Workshop.any_pins(self, edit rng: random.Rng, design: Design) -> List<Pin> {
  var pins = List<Pin>()
  for slot in design.slots {
    if rng.below(5) > 0 { continue }
    part = @stock.first_where(part => {
      part.kind == slot.kind
        and part.deviations.size == measurements.size
        and pins.all(pin => pin.serial != part.serial)
    }) else continue

    pins.push(Pin { slot: slot.name, serial: part.serial })
  }

  pins
}

// Follows one search to its end, with up to `change_count` changes to the stock along the way.
fn check_search(edit rng: random.Rng, change_count: Size) {
  var shop = Workshop {}, changes_left = change_count, offer_count = 0, is_plan_fresh = true
  slot_kinds = List.filled_by(1 + rng.below(4), _ => any_name(edit rng, kinds))
  design = any_design(edit rng, slot_kinds, shape)
  shop.state.add_design("d", design)
  for _ in 0..rng.below(10) { shop.add_any_part(edit rng) }

  pins = shop.any_pins(edit rng, design)
  query = Query(shop.state, "d", pins)
  var finder = Finder(query, Plan(query, shop.state))
  loop {
    if changes_left > 0 and rng.below(6) == 0 {
      shop.change_any_part(edit rng)
      changes_left -= 1
      is_plan_fresh = false
    }

    var steps_left: Size = 1 + rng.below(30)
    match finder.next(shop.state, edit steps_left) {
      :offer(draft) => {
        serials = draft.stamps.map(stamp => stamp.serial)
        chosen = shop.stock.filter(part => serials.has(part.serial))
        expect acceptable_sets(design, pins, chosen).has(serials) and not shop.offered.has(serials)
        shop.offered.push(serials)
        offer_count += 1
        if changes_left > 0 and rng.below(5) == 0 {
          shop.state.commit("job-{offer_count}", draft)
          shop.stock.retain(part => not serials.has(part.serial))
          is_plan_fresh = false
        }
      }
      :out_of_steps => expect steps_left == 0
      :none_exists => {
        expect offer_count == 0 and acceptable_sets(design, pins, shop.stock).is_empty()
        return
      }
      :all_offered => {
        expect offer_count > 0
        expect acceptable_sets(design, pins, shop.stock).all(set => shop.offered.has(set))
        return
      }
      :outdated => {
        expect not is_plan_fresh
        if rng.below(4) == 0 { continue }  // A request at its limit leaves the old plan in place.
        finder.start_over(Plan(query, shop.state))
        is_plan_fresh = true
      }
    }
  }
}

test "every answer agrees with trying every set" (seed: u64, is_busy: Bool) {
  var rng = random.new(seed)
  check_search(edit rng, if is_busy { 20 } else { 0 })
}

fn new_finder(edit state: State, design: Design, pins: [Pin]) -> Finder {
  state.add_design("d", design)
  query = Query(state, "d", pins)
  Finder(query, Plan(query, state))
}

// There are millions of ways to put these in six slots.
fn add_crowns(edit state: State) {
  for i in 0..21 {
    state.add_part("C{i}", "crown", Map.of_pairs([(Name("power"), Deviation(10 * i - 100))]))
  }
}

// Adds six lenses to a design. Thousands of sets of them are acceptable, whatever goes with them.
// The greater their weight, the sooner the search fills their slots.
fn finder_with_lenses(
  edit state: State,
  take slots: List<Slot>,
  take tolerances: List<Tolerance>,
  pins: [Pin],
  weight: Weight,
) -> Finder {
  terms = List.filled_by(6, i => Term { slot: slots.size + i, measurement: "power", weight })
  tolerances.push(Tolerance { name: "focus", low: -10, high: 10, terms })
  for i in 0..6 { slots.push(Slot { name: "lens{i}", kind: "crown" }) }

  add_crowns(edit state)
  new_finder(edit state, Design { slots, tolerances }, pins)
}

// Adds a slot for a spacer, with a tolerance that weighs no other slot.
fn add_any_gap(edit rng: random.Rng, edit slots: List<Slot>, edit tolerances: List<Tolerance>) {
  name: Name = "gap{slots.size}"
  measurement = any_name(edit rng, measurements)
  terms = [Term { slot: slots.size, measurement, weight: rng.below(3) - 1 }]
  low = rng.below(5) - 4
  slots.push(Slot { name, kind: "spacer" })
  tolerances.push(Tolerance { name, low, high: low + 3 + rng.below(5), terms })
}

test "however many sets of lenses there are, a lack of spacers is found at once" (seed: u64) {
  var rng = random.new(seed), shop = Workshop {}
  var slots = List<Slot>(), tolerances = List<Tolerance>()
  for _ in 0..1 + rng.below(5) { add_any_gap(edit rng, edit slots, edit tolerances) }
  for _ in 0..rng.below(12) { shop.add_any_part(edit rng) }

  gaps = Design { slots, tolerances }
  pins = shop.any_pins(edit rng, gaps)
  has_spacers = not acceptable_sets(gaps, pins, shop.stock).is_empty()

  var finder = finder_with_lenses(edit shop.state, slots, tolerances, pins, weight: 1)
  var steps_left: Size = 100
  expect (finder.next(shop.state, edit steps_left) is :none_exists) == not has_spacers
}

// For each spacer, whether it suits each gap. Every gap can have a spacer of its own, which is the
// one with its number, but there are few to spare.
fn any_suitability(edit rng: random.Rng, gap_count: Size) -> List<List<Bool>> {
  chances = List.filled_by(gap_count, _ => rng.below(5))
  List.filled_by(gap_count + rng.below(3), spacer => {
    List.filled_by(gap_count, gap => gap == spacer or rng.below(4) < chances[gap])
  })
}

test "however many sets of lenses there are, scarce spacers hold no set up" (seed: u64) {
  var rng = random.new(seed), state = State(), pins = List<Pin>()
  gaps = List.filled_by(1 + rng.below(15), gap => Name("gap{gap}"))

  // Each gap weighs a measurement of its own. How far that can be out decides whether the gap is
  // filled before the lenses or after them.
  misses = gaps.map(_ => if rng.below(2) == 0 { Deviation(1) } else { 1000 })
  for spacer, suits in any_suitability(edit rng, gaps.size) {
    var deviations = Map<Name, Deviation>()
    for gap, name in gaps {
      deviations[name] = if suits[gap] { 0 } else { misses[gap] }
    }

    serial: Serial = "S{rng.below(100)}-{spacer}"
    state.add_part(serial, "spacer", deviations)
    if spacer < gaps.size and rng.below(8) == 0 { pins.push(Pin { slot: gaps[spacer], serial }) }
  }

  var slots = gaps.map(name => Slot { name, kind: "spacer" })
  for i in 0..6 { slots.push(Slot { name: "lens{i}", kind: "crown" }) }

  rng.shuffle(edit slots)
  var tolerances = List<Tolerance>(), focus = List<Term>()
  for slot, each in slots {
    if each.kind == "crown" {
      focus.push(Term { slot, measurement: "power", weight: 1 })
    } else {
      term = Term { slot, measurement: each.name, weight: 1 }
      tolerances.push(Tolerance { name: each.name, low: 0, high: 0, terms: [term] })
      focus.push(Term { ..term, weight: rng.below(20) })
    }
  }

  tolerances.push(Tolerance { name: "focus", low: -10, high: 10, terms: focus })
  add_crowns(edit state)
  var finder = new_finder(edit state, Design { slots, tolerances }, pins)
  for _ in 0..10 {
    var steps_left: Size = 2_000
    expect finder.next(state, edit steps_left) is :offer(_)
  }
}

// The rings are the first two slots. They may be of one kind, or have tolerances of their own, and
// a third slot may be pinned to a part that they need.
test "however many sets of lenses there are, it's soon known whether two rings fit" (seed: u64) {
  var rng = random.new(seed), shop = Workshop {}
  for _ in 0..4 + rng.below(10) { shop.add_any_part(edit rng) }

  var slots = List.filled_by(3, i => Slot { name: "ring{i}", kind: any_name(edit rng, kinds) })
  terms = List.filled_by(2, slot => {
    Term { slot, measurement: any_name(edit rng, measurements), weight: rng.below(7) - 3 }
  })

  low = rng.below(7) - 3
  var tolerances: List<Tolerance> = [
    Tolerance { name: "fit", low, high: low + rng.below(2), terms },
  ]
  for term in terms {
    if rng.below(3) > 0 { continue }
    tolerances.push(Tolerance { name: "own{term.slot}", low: -6, high: 3, terms: [term] })
  }

  var pins = shop.any_pins(edit rng, Design { slots: slots[..2], tolerances })
  spare = shop.stock.first_where(part => {
    part.kind == slots[2].kind and pins.all(pin => pin.serial != part.serial)
  })

  if spare is some(part) and rng.below(2) == 0 {
    pins.push(Pin { slot: "ring2", serial: part.serial })
  } else {
    slots.truncate(2)
  }

  has_rings = not acceptable_sets(Design { slots, tolerances }, pins, shop.stock).is_empty()
  var finder = finder_with_lenses(edit shop.state, slots, tolerances, pins, weight: 100)
  var steps_left: Size = if has_rings { 2_000 } else { 1 }
  answer = finder.next(shop.state, edit steps_left)
  expect if has_rings { answer is :offer(_) } else { answer is :none_exists }
}

test "once a set is lost with its part, the search goes no further on that plan" {
  terms = [Term { slot: 0, measurement: "thickness", weight: 0 }]
  design = Design {
    slots: [Slot { name: "only", kind: "lens" }],
    tolerances: [Tolerance { name: "focus", low: 0, high: 0, terms }],
  }

  var state = State(), steps_left: Size = 100
  state.add_design("d", design)
  for serial in [Serial("A"), "B"] {
    state.add_part(serial, "lens", Map.of_pairs([(Name("thickness"), Deviation(0))]))
  }

  query = Query(state, "d", [])
  var finder = Finder(query, Plan(query, state))
  state.remove_part("A")
  expect finder.next(state, edit steps_left) is :outdated
  expect finder.next(state, edit steps_left) is :outdated

  finder.start_over(Plan(query, state))
  expect finder.next(state, edit steps_left) is :offer(draft) and draft.stamps[0].serial == "B"
  expect finder.next(state, edit steps_left) is :all_offered
}

// ## Stray parts

// It has up to ten slots and a large stock, and each tolerance weighs everything.
fn any_large_workshop(edit rng: random.Rng, low: designs.Limit, high: designs.Limit) -> State {
  var state = State(), tolerances = List<Tolerance>()
  slots =
    List.filled_by(3 + rng.below(8), i => Slot { name: "s{i}", kind: any_name(edit rng, kinds) })
  for t in 0..1 + rng.below(2) {
    var terms = List<Term>()
    for slot in 0..slots.size {
      for measurement in measurements {
        terms.push(Term { slot, measurement, weight: any_sign(edit rng) * (1 + rng.below(5)) })
      }
    }

    tolerances.push(Tolerance { name: "t{t}", low, high, terms })
  }

  state.add_design("d", Design { slots, tolerances })
  for i in 0..80 {
    state.add_part("P{i}", kinds[i % 2], ordinary_deviations(edit rng))
  }

  state
}

fn any_sign(edit rng: random.Rng) -> Int { 2 * rng.below(2) - 1 }

fn ordinary_deviations(edit rng: random.Rng) -> Deviations {
  Map.of(measurements, name => (name, Deviation(rng.below(41) - 20)))
}

fn add_stray(edit state: State, size: Int, edit rng: random.Rng) {
  var deviations = ordinary_deviations(edit rng)
  deviations[any_name(edit rng, measurements)] = any_sign(edit rng) * size
  state.add_part("X{state.latest_revision}", any_name(edit rng, kinds), deviations)
}

// The answers to the first few requests of a new search.
fn first_answers(state: State, step_limit: Size, count: Size = 5) -> List<Answer> {
  query = Query(state, "d", [])
  var finder = Finder(query, Plan(query, state))
  List.filled_by(count, _ => {
    var steps_left = step_limit
    finder.next(state, edit steps_left)
  })
}

fn check_adding_strays(seed: u64) {
  var rng = random.new(seed)
  limit = rng.below(12)
  step_limit = 1 << (5 + rng.below(10))
  var state = any_large_workshop(edit rng, -limit, limit)
  before = first_answers(state, step_limit).map(answer => answer is :offer(_))
  for _ in 0..1 + rng.below(10) {
    add_stray(edit state, 1000 + rng.below(1000 << rng.below(10)), edit rng)
  }

  // A later set can take two more requests, since each search passes over those of the other.
  after = first_answers(state, step_limit, 3 * before.size).map(answer => answer is :offer(_))
  if before.find(true) is some(first) { expect after[..first + 1].has(true) }
  expect after.count(is_set => is_set) >= before.count(is_set => is_set)
}

test "with up to ten strays, the first set comes as soon, and the others follow" (seed: u64) {
  check_adding_strays(seed)
}

test "strays stop no set, even if the scout has to pass over one that has been offered" {
  check_adding_strays(3_086_783_566_457_558_423)
}

test "strays that can't cancel each other don't keep a search from its end" (seed: u64) {
  var rng = random.new(seed)
  var state = any_large_workshop(edit rng, 2001, 2100)  // No ordinary set is that far out.
  for size in [5000, 50_000, 500_000] {
    if rng.below(3) > 0 { add_stray(edit state, size, edit rng) }
  }

  expect first_answers(state, 1).all(answer => answer is :none_exists)
}
