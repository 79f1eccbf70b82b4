// A search takes no time in a scene, so nothing can happen there in the middle of a NEXT. These
// tests use a store whose stock changes between the turns of one request.
import server/saved_state
import ./designs { Design, Slot, Term, Tolerance }
import ./fake_store { FakeStock, FakeStore, Read, Stock }
import ./names { Serial }
import ./parts { Deviation, Deviations }
import ./state { State }

with Stock = FakeStock(), saved_state.Store = FakeStore {}

// What happens before a read. Another bench changes the lens C1 or adds a perfect one, and the
// reader may be canceled too.
type Change =
  | nothing
  | remeasure(Deviation)
  | remeasure_and_cancel(Deviation)
  | remove
  | add(Serial)

// Each read of the stock will come after the next of these changes to the thick lens's stock.
fn queue_changes(changes: [Change]) {
  var state = thick_lens()
  for change in changes {
    match change {
      :nothing => {}
      :remeasure(to) | :remeasure_and_cancel(to) => state.remeasure("C1", thickness(to))
      :remove => state.remove_part("C1")
      :add(serial) => state.add_part(serial, "crown", thickness(0))
    }

    Stock.queue(Read { state: copy state, is_canceled: change is :remeasure_and_cancel(_) })
  }
}

fn thickness(deviation: Deviation) -> Deviations { Map.of_pairs([(Name("thickness"), deviation)]) }

// Only a perfect lens is acceptable, and the only one in stock is too thick.
fn thick_lens() -> State {
  terms = [Term { slot: 0, measurement: "thickness", weight: 1 }]
  design = Design {
    slots: [Slot { name: "lens", kind: "crown" }],
    tolerances: [Tolerance { name: "focus", low: 0, high: 0, terms }],
  }

  var state = State()
  state.add_design("singlet", design)
  state.add_part("C1", "crown", thickness(9))
  state
}

// A NEXT reads the stock once for each of its turns.
fn session_with_turns(changes: [Change], pins: [Pin] = []) -> Session {
  Stock.set(thick_lens())
  var session = Session()
  expect session.search("singlet", pins) == "OK lens=1"
  queue_changes(changes)
  session
}

const perfect_set = "SET 1 lens=C1 | focus=0"

test "one NEXT starts over three times" {
  var session = session_with_turns([:remeasure(2), :remeasure(1), :remeasure(0)])
  expect session.next(100) == perfect_set
}

test "a NEXT that would start over a fourth time says LIMIT, and the next one carries on" {
  (last, reply) = each((Change.remeasure(0), perfect_set), (Change.remeasure(5), "NONE"))
  var session = session_with_turns([:remeasure(3), :remeasure(2), :remeasure(1), last])
  expect session.next(100) == "LIMIT"
  expect session.next(100) == reply
}

test "a NEXT is refused if a pinned part goes while it runs" {
  var session = session_with_turns([:remove], [Pin { slot: "lens", serial: "C1" }])
  expect session.next(100) fails Rejection { reason: :no_part, .. }
}

// A shutdown cancels the sessions that are still busy. test/run.py sends a real one.
test "a NEXT that's canceled as it starts over says LIMIT" {
  var session = session_with_turns([:remeasure_and_cancel(0)])
  expect session.next(100) == "LIMIT"
}

test "a NEXT that's canceled between turns says LIMIT" {
  var session = session_with_turns([:remeasure(0)])
  reply = tasks.cancel_when(
    () => {
      _ = tasks.sleep(1s)
      session.next(100)
    },
    () => {},
  )
  expect reply == "LIMIT"
  expect session.next(100) == perfect_set
}

// ## Lots

// A LOT reads the stock twice as it begins, and then each time that it has done its work.
fn lot_after(first: Change, meanwhile: [Change], count: Size = 9) -> Text {
  queue_changes([first, :nothing] + meanwhile)
  var session = Session()
  session.find_lot("singlet", count, Budget(1_000)).join("\n")
}

test "a lot shows no part that went, and no measurement that was replaced, while it ran" {
  expect lot_after(:remeasure(0), [each(Change.remove, :remeasure(1))], each(1, 9)) == "LOT 0 MOST"
}

test "a set whose part was measured again while a lot ran is judged again, and can be committed" {
  queue_changes([:remeasure(0), :nothing, :remeasure(0)])
  var session = Session()
  expect session.find_lot("singlet", 1, Budget(1_000)) == ["LOT 1 FULL", perfect_set]
  expect Stock.read().check_stamps(session.drafts.get(1).stamps) succeeds
}

test "MOST covers the parts that came while a lot ran" {
  expect lot_after(:nothing, [:add("C2")]) == "LOT 1 MOST\nSET 1 lens=C2 | focus=0"
}

test "a lot starts over three times, and then says LIMIT with the good sets that it has" {
  (last, first_line) = each(
    (Change.nothing, "LOT 4 MOST"),
    (Change.add("C5"), "LOT 4 LIMIT"),
    (Change.remove, "LOT 3 LIMIT"),
  )

  reply = lot_after(:remeasure(0), [:add("C2"), :add("C3"), :add("C4"), last])
  expect reply.lines()[0] == first_line and reply.contains("=C1 ") == (last is not :remove)
}

test "a lot that's canceled as it starts over says LIMIT with the good sets that it has" {
  expect lot_after(:add("C2"), [:remeasure_and_cancel(0)]) == "LOT 1 LIMIT\nSET 1 lens=C2 | focus=0"
}
