// These tests break each rule in `State.rules` on purpose, which the commands never do.
import ./designs { Slot, Term, Tolerance }

fn singlet(high: designs.Limit) -> Design {
  terms = [Term { slot: 0, measurement: "thickness", weight: 1 }]
  Design {
    slots: [Slot { name: "lens", kind: "crown" }],
    tolerances: [Tolerance { name: "focus", low: 0, high, terms }],
  }
}

fn perfect() -> Deviations { Map.of_pairs([(Name("thickness"), parts.Deviation(0))]) }

fn commit_alone(edit state: State, name: Name, serial: Serial) {
  picks = [Pick { serial, part: state.part_in_stock(serial) }]
  state.commit(name, Draft.of("singlet", singlet(1), [], picks) else panic("the part is perfect"))
}

// Returns whether the rules allow this edit, when USED is in the assembly "first" and FREE is in
// stock.
fn is_allowed(make_edit: fn(edit State) fails Rejection) -> Bool {
  var before = State()
  before.add_design("singlet", singlet(1))
  before.add_part("USED", "crown", perfect())
  before.add_part("FREE", "crown", perfect())
  commit_alone(edit before, "first", "USED")

  var after = copy before, tx = saved_state.fake_tx("", Moment.epoch())
  tx.skip_proof()
  make_edit(edit after)
  saved_state.run_rules(before, after, edit tx)
  tx.broken_rule is none
}

test "a serial number can't go into a second assembly" {
  expect is_allowed(state => commit_alone(edit state, "second", "FREE"))
  expect not is_allowed(state => state.assemblies.put("second", state.assembly("first")))
  expect not is_allowed(state => {
    state.assemblies.put("second", state.assembly("first"))
    state.assembly_of.put("USED", "second")
  })
}

// Does all that a commit of FREE does, but saves this assembly.
fn assemble_free(edit state: State, design: Name, part: Part) {
  state.stock.remove("FREE")
  state.assembly_of.put("FREE", "second")
  state.assemblies.put("second", Assembly { design, picks: [Pick { serial: "FREE", part }] })
}

test "a new assembly has its parts' true measurements, and meets its design" {
  expect is_allowed(state => assemble_free(edit state, "singlet", state.part_in_stock("FREE")))
  expect not is_allowed(state => {
    var part = state.part_in_stock("FREE")
    part.deviations["thickness"] = 1
    assemble_free(edit state, "singlet", part)
  })

  expect not is_allowed(state => {
    var thick_singlet = singlet(2)
    thick_singlet.tolerances[0].low = 1
    state.add_design("thick", thick_singlet)
    assemble_free(edit state, each("thick", "missing"), state.part_in_stock("FREE"))
  })
}

test "a part can't be both in stock and in an assembly" {
  expect not is_allowed(state => state.stock.put("USED", state.part_in_stock("FREE")))
  expect not is_allowed(state => state.assembly_of.put("FREE", "first"))
}

test "a part can't change and keep its revision" {
  expect is_allowed(state => state.remeasure("FREE", perfect()))
  expect not is_allowed(state => {
    _ = state.stock.update("FREE", part => { part.deviations["thickness"] = 1 })
  })

  expect not is_allowed(state => { state.latest_revision = 0 })
}

test "a part can't lose a measurement, even with a new revision" {
  (deviations, is_whole) = each((perfect(), true), (Deviations(Map()), false))
  expect is_whole == is_allowed(state => {
    state.latest_revision += 1
    state.stock.put("FREE", Part { kind: "crown", deviations, revision: state.latest_revision })
  })
}

test "assemblies and designs can't be changed" {
  expect not is_allowed(state => state.assemblies.remove("first"))
  expect not is_allowed(state => state.assembly_of.remove("USED"))
  expect not is_allowed(state => state.designs.put("singlet", singlet(2)))
}

// ## Limits

test "there's room for 10,000 designs" {
  var state = State()
  for i in 0..10_000 { state.add_design("d{i}", singlet(1)) }

  expect state.add_design("one-more", singlet(1)) fails Rejection {
    reason: :too_many,
    subject: "designs",
  }

  expect state.design("one-more") fails Rejection { reason: :no_design, .. }
}

test "there's room for 250,000 parts and 5,000 of a kind, and a part that goes makes room" {
  set_time_limit(120s)
  var state = State()
  state.add_design("singlet", singlet(1))
  for i in 0..5_000 { state.add_part("C{i}", "crown", perfect()) }

  expect state.add_part("X", "crown", Map()) fails Rejection { reason: :too_many, subject: "crown" }
  for i in 5_000..250_000 { state.add_part("P{i}", "kind-{i / 5_000}", Map()) }

  expect state.add_part("X", "prism", Map()) fails Rejection { reason: :too_many, subject: "parts" }
  expect state.remeasure("C0", perfect()) succeeds

  state.remove_part("C1")
  expect state.add_part("X", "prism", Map()) succeeds
  commit_alone(edit state, "first", "C0")
  expect state.add_part("Y", "crown", Map()) succeeds
  expect state.add_part("Z", "crown", Map()) fails Rejection { reason: :too_many, subject: "parts" }
}
