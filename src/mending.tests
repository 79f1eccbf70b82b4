// Compares REPLACE with a plain model, as a small stock changes under a session's lot.
import random
import server/saved_state
import ./designs { Design }
import ./drawing { Shape, any_design, measurements }
import ./fake_store { FakeStock, FakeStore, Stock }
import ./names { Name, Serial }
import ./parts { Deviation, Deviations }
import ./problem { Range }
import ./session { Session }
import ./work { Budget }

with Stock = FakeStock(), saved_state.Store = FakeStore {}

data ModelPart { kind: Name, deviations: Deviations }

// `measured` has the parts that have been measured since the set was offered.
data ModelSet { serials: List<Serial>, measured: Set<Serial> = Set() }

data Model {
  design: Design,
  stock: Map<Serial, ModelPart> = Map(),
  assembled: Set<Serial> = Set(),
  lot: List<ModelSet> = [],
  taken_out: Set<Serial> = Set(),  // the parts that left the lot, and haven't been measured since
  draft_count: Int = 0,
}

fn Model.replace(edit self, named: Serial) -> Text {
  if @lot.is_empty() { return "ERR no_lot session" }
  at = @lot.find_where(set => set.serials.has(named)) else return "ERR not_in_lot {named}"
  set = copy @lot[at]
  for slot, other in set.serials {
    if other == named { continue }
    if @assembled.has(other) { return "ERR assembled {other}" }
    part = @stock.get(other) else return "ERR no_part {other}"
    if not @suits(part, slot) { return "ERR stale {other}" }
  }

  var choices = @stock.keys().sorted().filter(each => not @lot.any(it => it.serials.has(each)))
  choices.retain(each => not @taken_out.has(each))
  if set.measured.has(named) { choices.insert(0, named) }
  for choice in choices {
    serials = set.serials.map(each => if each == named { choice } else { each })
    words = @words_for(serials) else continue
    if choice != named { @taken_out.add(named) }
    @lot[at] = ModelSet { serials }
    @draft_count += 1
    return "SET {@draft_count} {words}"
  }

  "ERR no_match {named}"
}

fn Model.suits(self, part: ModelPart, slot: Int) -> Bool {
  terms = @design.tolerances.flat_map(tolerance => tolerance.terms)
  part.kind == @design.slots[slot].kind
    and terms.all(term => term.slot != slot or part.deviations.has(term.measurement))
}

// Returns none if the set isn't acceptable.
fn Model.words_for(self, serials: [Serial]) -> Text? {
  var words = List<Text>(), set = List<ModelPart>()
  for i, slot in @design.slots {
    set.push(try @stock.get(serials[i]))
    if set[i].kind != slot.kind { return none }
    words.push("{slot.name}={serials[i]}")
  }

  words.push("|")
  for tolerance in @design.tolerances {
    var error = 0
    for term in tolerance.terms {
      error += term.weight * try set[term.slot].deviations.get(term.measurement)
    }

    if error < tolerance.low or error > tolerance.high { return none }
    words.push("{tolerance.name}={error}")
  }

  words.join(" ")
}

const shape: Shape = Shape {
  max_tolerances: 2,
  skip_one_in: 3,
  weights: Range { low: -2, high: 2 },
  lows: Range { low: -5, high: 0 },
  max_width: 9,
}

fn any_kind(edit rng: random.Rng) -> Name { Name("k{rng.below(2)}") }

// These don't sort as their numbers do.
fn any_serial(edit rng: random.Rng) -> Serial { Serial("P{rng.below(24)}") }

// Remeasures a part, or adds it if it isn't in stock.
fn Model.measure(edit self, edit state: State, serial: Serial, edit rng: random.Rng) {
  if @assembled.has(serial) { return }
  var deviations = Map<Name, Deviation>()
  for name in measurements {
    if rng.below(20) > 0 { deviations[name] = rng.below(5) - 2 }
  }

  kind = @stock.get(serial)?.kind else any_kind(edit rng)
  if @stock.get(serial) is some(part) {
    if part.deviations.keys().first_where(name => not deviations.has(name)) is some(name) {
      expect state.remeasure(serial, deviations) fails Rejection { reason: :missing, subject: name }
      return
    }

    state.remeasure(serial, deviations)
  } else {
    state.add_part(serial, kind, deviations)
  }

  @stock[serial] = ModelPart { kind, deviations }
  @taken_out.swap_remove(serial)
  for edit set in @lot { set.measured.add(serial) }
}

fn Model.commit_if_possible(edit self, edit state: State, name: Name, draft: Draft) {
  state.commit(name, draft) catch _ { return }
  for stamp in draft.stamps {
    @stock.swap_remove(stamp.serial)
    @assembled.add(stamp.serial)
  }
}

fn sets_of(session: Session) -> List<List<Serial>> {
  session.lot.sets.map(draft => draft.stamps.map(stamp => stamp.serial))
}

fn Model.begin_lot(edit self, edit session: Session, state: State, edit rng: random.Rng) {
  Stock.set(copy state)
  _ = session.find_lot("d", 1 + rng.below(3), Budget(100))
  @lot = sets_of(session).map(serials => ModelSet { serials })
  @draft_count += @lot.size
  @taken_out.clear()
}

test "REPLACE agrees with a plain model, whatever happens to the stock" (seed: u64) {
  var rng = random.new(seed), state = State(), session = Session()
  slot_kinds = List.filled_by(1 + rng.below(4), _ => any_kind(edit rng))
  var model = Model { design: any_design(edit rng, slot_kinds, shape) }
  state.add_design("d", model.design)
  for _ in 0..30 { model.measure(edit state, any_serial(edit rng), edit rng) }

  model.begin_lot(edit session, state, edit rng)
  for step in 0..45 {
    if step == 30 { model.begin_lot(edit session, state, edit rng) }
    in_lot = sets_of(session).flatten()
    serial = if in_lot.is_empty() or rng.below(3) == 0 {
      any_serial(edit rng)
    } else {
      in_lot[rng.below(in_lot.size)]
    }

    match rng.below(20) {
      0..=5 => model.measure(edit state, serial, edit rng)
      6..=7 if model.stock.swap_remove(serial) is not none => state.remove_part(serial)
      8 if model.draft_count > 0 => {
        draft = session.drafts.get(1 + rng.below(model.draft_count))
        model.commit_if_possible(edit state, "job-{step}", draft)
      }
      else => {}
    }

    if rng.below(5) == 0 { continue }  // This lets several changes pile up.
    Stock.set(copy state)
    reply = session.replace_part(serial) catch e { "ERR {e.reason.name} {e.subject}" }
    expect reply == model.replace(serial)
    if reply.starts_with("SET") {
      expect state.check_stamps(session.drafts.get(model.draft_count).stamps) succeeds
    }

    expect sets_of(session) == model.lot.map(set => set.serials)
    expect Set.of(sets_of(session).flatten()).size == in_lot.size
  }
}
