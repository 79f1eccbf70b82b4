// Carries out a request, and words its reply. A write is answered only once it's on disk, and a
// read sees only what's on disk.
import server/rules
import server/saved_state
import ./designs { Design }
import ./names { Name, Serial }
import ./parts { Part }
import ./protocol { Request }
import ./rejection { Rejection }
import ./session { Session }
import ./state { database, State }

pub fn run(edit session: Session, request: Request) -> Text {
  // **Committing.** Only a COMMIT or a BUILD commits a draft. A COMMIT takes the one that has its
  // number, and a BUILD takes the session's lot.
  claim before State.commit(_, name, draft) {
    request is :build(_)
      or (request is :commit(number, asked_name)
        and name == asked_name
        and identical((old session).drafts.numbered(number), some(draft)))
  }

  claim before State.build(_, name, lot) {
    request == :build(name) and identical(lot, (old session).lot.sets)
  }

  // **All or none.** Whatever a request writes, it writes in one change to the store.
  claim saved_state.Database<State>.change.calls.size <= 1

  // A write is confirmed only if the store says that it was saved.
  claim if succeeds
      and request is :add(_, _, _)
        | :remeasure(_, _)
        | :remove(_)
        | :design(_, _)
        | :commit(_, _)
        | :build(_) {
    saved_state.Database<State>.change returned _
  }

  claim if succeeds and request is :commit(_, _) { State.commit returned _ }
  claim if succeeds and request is :build(_) { State.build returned _ }
  claim if succeeds and request is :add(serial, kind, deviations) {
    State.add_part(serial: serial, kind: kind, deviations: deviations) returned _
  }

  claim if succeeds and request is :remeasure(serial, deviations) {
    State.remeasure(serial: serial, deviations: deviations) returned _
  }

  claim if succeeds and request is :design(name, design) {
    State.add_design(name: name, design: design) returned _
  }

  // A search is for the design and the pins that were asked for, and NEXT replies with its answer.
  claim if succeeds and request is :search(design, pins) {
    any Session.search(_, name, asked) returned _ { name == design and asked == pins }
  }

  claim if succeeds and request is :next(_) { last Session.next returned reply and reply == result }

  // A LOT is for what was asked, and only that or a REPLACE touches the session's lot.
  claim before Session.find_lot(_, design, count, _) {
    request is :lot(name, wanted, _) and design == name and count == wanted
  }

  claim request is :lot(_, _, _) | :replace(_) or identical(session.lot, old session.lot)

  // A REPLACE is for the part that was named, and writes nothing.
  claim if succeeds and request is :replace(serial) {
    last Session.replace_part(_, named) returned reply and named == serial and reply == result
  }

  claim if request is :replace(_) { saved_state.Database<State>.change never called }

  match request {
    :add(serial, kind, deviations) => save(state => state.add_part(serial, kind, deviations))
    :remeasure(serial, deviations) => save(state => state.remeasure(serial, deviations))
    :remove(serial) => save(state => state.remove_part(serial))
    :part(serial) => "OK {describe_part(serial, database.state().part_in_stock(serial))}"
    :stock(kind) => {
      stock = database.state().stock_of_kind(kind)
      listing(stock.map(((serial, part)) => describe_part(serial, part)))
    }
    :design(name, design) => save(state => state.add_design(name, design))
    :show(name) => listing(describe_design(database.state().design(name)))
    :search(design, pins) => session.search(design, pins)
    :next(step_limit) => session.next(step_limit)
    :lot(design, count, budget) => listing(session.find_lot(design, count, budget))
    :replace(serial) => session.replace_part(serial)
    :check_draft(number) => {
      _ = database.state().check_stamps(session.drafts.get(number).stamps)
      "OK"
    }
    :commit(number, name) => {
      draft = session.drafts.get(number)
      save(state => state.commit(name, draft))
    }
    :build(name) => {
      if session.lot.sets.is_empty() { fail Rejection(:no_lot, "session") }
      save(state => state.build(name, session.lot.sets))
    }
    :assembly(name) => listing(describe_assembly(database.state(), name))
  }
}

fn save(make_change: pure fn(edit State) fails Rejection uses nothing) -> Text {
  database.change(rules.no_caller(), (state, _) => make_change(edit state))
  "OK"
}

// A reply of several lines begins with their number.
fn listing(lines: [Text]) -> Text {
  var text = "OK {lines.size}"
  for line in lines { text.add("\n{line}") }

  text
}

fn describe_part(serial: Serial, part: Part) -> Text {
  var text = "{serial} {part.kind}"
  for name, deviation in part.deviations { text.add(" {name}={deviation}") }

  text
}

fn describe_design(design: Design) -> List<Text> {
  var lines = design.slots.map(slot => "SLOT {slot.name} {slot.kind}")
  for tolerance in design.tolerances {
    terms = tolerance.terms.map(term => {
      "{design.slots[term.slot].name}.{term.measurement}={term.weight}"
    })

    lines.push("TOLERANCE {tolerance.name} {tolerance.low}..{tolerance.high} {terms.join(" ")}")
  }

  lines
}

fn describe_assembly(state: State, name: Name) -> List<Text> {
  assembly = state.assembly(name)
  design = state.design(assembly.design)
  var lines: List<Text> = ["DESIGN {assembly.design}"]
  for slot, pick in assembly.picks {
    lines.push("SLOT {design.slots[slot].name} {describe_part(pick.serial, pick.part)}")
  }

  lines
}
