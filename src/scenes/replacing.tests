// Scenes of REPLACE.
import tasks
import server/scenarios { power_loss, start }
import ./fixtures { PairStock, send, stack, with_pairs }

with scenarios

// C1 goes with F1, C2 with F2, and C3 with F3.
const exact_pairs: PairStock = PairStock { crowns: [0, 10, 20], flints: [0, -10, -20] }

const lot_of_exact_pairs = """
  OK 4
  LOT 3 FULL
  SET 1 front=C1 rear=F1 | focus=0
  SET 2 front=C2 rear=F2 | focus=0
  SET 3 front=C3 rear=F3 | focus=0
  """

test "a lot is mended one part at a time, and each set is built under its old number" {
  with_pairs(exact_pairs, () => {
    expect send("ann", "REPLACE F2") == "ERR no_lot session"
    expect send("ann", "LOT pair 3") == lot_of_exact_pairs
    expect send("ann", "REPLACE") == "ERR usage REPLACE"
    expect send("ann", "REPLACE F9") == "ERR not_in_lot F9"
    expect send("ann", "REPLACE F2") == "ERR no_match F2"

    // A removed part gives way to the first that will do, and not to the best.
    for part in ["F6 flint t=-10", "F5 flint t=-8", "F4 flint t=-13"] {
      expect send("bo", "ADD {part}") == "OK"
    }

    expect send("bo", "REMOVE F2") == "OK"
    expect send("ann", "BUILD kit") == "ERR no_part F2"
    expect send("ann", "REPLACE f2") == "SET 4 front=C2 rear=F5 | focus=2"
    expect send("ann", "CHECK 4\nREPLACE F2") == "OK\nERR not_in_lot F2"

    // A remeasured part stays if it still suits.
    expect send("ann", "ADD C0 crown t=0\nREMEASURE C1 t=1") == "OK\nOK"
    expect send("ann", "REPLACE C1") == "SET 5 front=C1 rear=F1 | focus=1"
    expect send("ann", "CHECK 1") == "ERR stale C1"

    // One that's unchanged doesn't, but it's still in stock.
    expect send("ann", "ADD B7 crown t=19") == "OK"
    expect send("ann", "REPLACE C3") == "SET 6 front=B7 rear=F3 | focus=-1"
    expect send("ann", "PART C3\nCHECK 3") == "OK C3 crown t=20\nOK"

    // Nor does one that no longer suits.
    expect send("ann", "REMEASURE F1 t=7") == "OK"
    expect send("ann", "REPLACE C1\nREPLACE F1") == "ERR no_match C1\nERR no_match F1"
    expect send("ann", "ADD F7 flint t=-1") == "OK"
    expect send("ann", "REPLACE F1") == "SET 7 front=C1 rear=F7 | focus=0"

    expect send("ann", "BUILD kit\nREPLACE F7") == "OK\nERR assembled C1"
    power_loss()
    start([])
    expect send("cy", "ASSEMBLY kit-1")
      == "OK 3\nDESIGN pair\nSLOT front C1 crown t=1\nSLOT rear F7 flint t=-1"
    expect send("cy", "ASSEMBLY kit-2")
      == "OK 3\nDESIGN pair\nSLOT front C2 crown t=10\nSLOT rear F5 flint t=-8"
    expect send("cy", "ASSEMBLY kit-3")
      == "OK 3\nDESIGN pair\nSLOT front B7 crown t=19\nSLOT rear F3 flint t=-20"
  })
}

test "a part isn't taken from another set of the lot, until it's let go and remeasured" {
  with_pairs(exact_pairs, () => {
    expect send("ann", "LOT pair 3") == lot_of_exact_pairs
    expect send("bo", "REMEASURE F1 t=-10\nREMOVE F2") == "OK\nOK"
    expect send("ann", "REPLACE F2") == "ERR no_match F2"
    expect send("bo", "ADD F4 flint t=0") == "OK"
    expect send("ann", "REPLACE F1") == "SET 4 front=C1 rear=F4 | focus=0"
    expect send("ann", "REPLACE F2\nREMEASURE F1 t=-10") == "ERR no_match F2\nOK"
    expect send("ann", "REPLACE F2\nBUILD kit") == "SET 5 front=C2 rear=F1 | focus=0\nOK"
  })
}

test "a part that was removed and added again stays only if it suits" {
  (part, set) = each(
    ("flint t=-9", "rear=F2 | focus=1"),
    ("crown t=-9", "rear=F0 | focus=0"),
    ("flint r=-9", "rear=F0 | focus=0"),
  )

  with_pairs(exact_pairs, () => {
    expect send("ann", "LOT pair 3") == lot_of_exact_pairs
    expect send("bo", "ADD F0 flint t=-10\nREMOVE F2\nADD F2 {part}") == "OK\nOK\nOK"
    expect send("ann", "REPLACE F2") == "SET 4 front=C2 {set}"
  })
}

test "a replacement leaves the search as it was, and doesn't count as offered by it" {
  with_pairs(exact_pairs, () => {
    expect send("ann", "LOT pair 3") == lot_of_exact_pairs
    expect send("ann", "ADD F4 flint t=2\nSEARCH pair front=C1") == "OK\nOK front=1 rear=4"
    expect send("ann", "NEXT") == "SET 4 front=C1 rear=F1 | focus=0"
    expect send("ann", "REPLACE F1") == "SET 5 front=C1 rear=F4 | focus=2"
    expect send("ann", "NEXT\nNEXT") == "SET 6 front=C1 rear=F4 | focus=2\nDONE"
  })
}

test "a replacement reserves nothing, and a bench that loses the race for it can mend again" {
  with_pairs(exact_pairs, () => {
    expect send("ann", "LOT pair 3") == lot_of_exact_pairs
    expect send("bo", "ADD C4 crown t=10\nADD F4 flint t=-10\nADD F5 flint t=-9") == "OK\nOK\nOK"
    expect send("ann", "REPLACE F2") == "SET 4 front=C2 rear=F4 | focus=0"
    expect send("bo", "REMOVE F2\nSEARCH pair front=C4 rear=F4\nNEXT")
      .contains("\nSET 1 front=C4 rear=F4 ")

    replies = simulate(only: [], () => {
      tasks.all(() => send("ann", "BUILD kit"), () => send("bo", "COMMIT 1 job"))
    })

    if replies == ("OK", "ERR assembled F4") { return }
    expect replies == ("ERR assembled F4", "OK")
    expect send("ann", "REPLACE F4\nBUILD kit") == "SET 5 front=C2 rear=F5 | focus=1\nOK"
  })
}

test "a lot can be mended after 1,000 newer drafts, but not after a lot with no sets" {
  with_pairs(exact_pairs, () => {
    expect send("ann", "LOT pair 3") == lot_of_exact_pairs
    for n in 1..=33 { expect send("ann", "ADD H{n} shim t=0") == "OK" }

    expect send("ann", "ADD F4 flint t=1\n{stack}\nSEARCH stack").starts_with("OK\nOK\nOK")
    expect send("ann", "NEXT\n".repeat(1_000)).count("SET ") == 1_000
    expect send("ann", "CHECK 1\nREPLACE F1")
      == "ERR no_draft 1\nSET 1004 front=C1 rear=F4 | focus=1"
    expect send("ann", "DESIGN none\nSLOT a prism\nTOLERANCE t 0..0 a.t=1\nEND") == "OK"
    expect send("ann", "LOT none 1\nREPLACE F4") == "OK 1\nLOT 0 MOST\nERR no_lot session"
  })
}

// A flint that measures 0 or 1 suits either crown.
const close_pairs: PairStock = PairStock { crowns: [0, 2], flints: [1, -3], focus: "-2..3" }

// The lot has C1 with F1, and C2 with F2. Then F3 takes the place of F1.
fn chip_first_flint() {
  expect send("ann", "LOT pair 2")
    == "OK 3\nLOT 2 FULL\nSET 1 front=C1 rear=F1 | focus=1\nSET 2 front=C2 rear=F2 | focus=-1"
  expect send("ann", "ADD F3 flint t=0\nREPLACE F1") == "OK\nSET 3 front=C1 rear=F3 | focus=0"
}

// This leaves C1 with F3, and C2 with F1.
fn chip_and_remeasure_flints() {
  chip_first_flint()
  expect send("ann", "REPLACE F2\nREPLACE F3") == "ERR no_match F2\nERR no_match F3"
  expect send("ann", "PART F1\nCHECK 1") == "OK F1 flint t=1\nOK"
  expect send("ann", "ADD F4 flint t=0\nREPLACE F2") == "OK\nSET 4 front=C2 rear=F4 | focus=2"
  expect send("ann", "REMEASURE F1 t=1\nREPLACE F4") == "OK\nSET 5 front=C2 rear=F1 | focus=3"
}

test "a part that was taken out of a lot isn't put back until it has been remeasured" {
  with_pairs(close_pairs, chip_and_remeasure_flints)
}

test "a part that was taken out of a lot is ordinary stock to a new lot, in any session" {
  bench = each("ann", "bo")
  with_pairs(close_pairs, () => {
    chip_first_flint()
    expect send(bench, "REMOVE C2\nREMEASURE C1 t=2\nREMOVE F2") == "OK\nOK\nOK"
    expect send(bench, "LOT pair 1").ends_with(" front=C1 rear=F3 | focus=2")
    expect send(bench, "REPLACE F3").ends_with(" front=C1 rear=F1 | focus=3")
  })
}

test "a set's other parts are taken as they're measured now, unless they've gone or don't suit" {
  with_pairs(close_pairs, () => {
    chip_and_remeasure_flints()
    expect send("ann", "REMEASURE C1 t=1\nREMEASURE F3 t=1") == "OK\nOK"
    expect send("ann", "REPLACE C1") == "SET 6 front=C1 rear=F3 | focus=2"
    expect send("ann", "CHECK 6\nCHECK 3\nREPLACE F3") == "OK\nERR stale C1\nERR no_match F3"
    expect send("ann", "REMEASURE C2 t=3\nREMEASURE F1 t=9") == "OK\nOK"
    expect send("ann", "REPLACE C2\nREPLACE F1") == "ERR no_match C2\nERR no_match F1"
    expect send("ann", "ADD F5 flint t=-4\nREPLACE F1") == "OK\nSET 7 front=C2 rear=F5 | focus=-1"
    expect send("ann", "BUILD tray\nASSEMBLY tray-2")
      == "OK\nOK 3\nDESIGN pair\nSLOT front C2 crown t=3\nSLOT rear F5 flint t=-4"

    expect send("ann", "ADD C3 crown t=-2\nLOT pair 1")
      .ends_with("\nSET 8 front=C3 rear=F4 | focus=-2")
    expect send("ann", "REMOVE C3\nREPLACE F4") == "OK\nERR no_part C3"
    expect send("ann", "ADD C3 {each("prism t=5", "crown r=5")}\nREPLACE F4") == "OK\nERR stale C3"
    expect send("ann", "REMOVE C3\nADD C3 crown t=5") == "OK\nOK"
    expect send("ann", "REPLACE F4") == "SET 9 front=C3 rear=F2 | focus=2"

    // A remeasuring that's refused ends no draft.
    expect send("ann", "REMEASURE C3 tt=5\nCHECK 9") == "ERR missing t\nOK"
    expect send("ann", "REMEASURE C1 r=0") == "ERR assembled C1"
  })
}

// This leaves C1 with F2 as draft 5, and C2 with F4 as draft 4.
fn with_lot_mended_thrice(scene: fn()) {
  with_pairs(PairStock { crowns: [0, 10], flints: [0, -10] }, () => {
    expect send("ann", "LOT pair 2")
      == "OK 3\nLOT 2 FULL\nSET 1 front=C1 rear=F1 | focus=0\nSET 2 front=C2 rear=F2 | focus=0"
    expect send("ann", "ADD F3 flint t=1\nREMEASURE C1 t=1") == "OK\nOK"
    expect send("ann", "REPLACE F1") == "SET 3 front=C1 rear=F3 | focus=2"
    expect send("ann", "ADD F4 flint t=-9\nREMEASURE F2 t=-1") == "OK\nOK"
    expect send("ann", "REPLACE F2") == "SET 4 front=C2 rear=F4 | focus=1"
    expect send("ann", "REPLACE F3") == "ERR no_match F3"  // F1 and F2 would each suit.
    expect send("ann", "REMOVE F2\nADD F2 flint t=-1") == "OK\nOK"
    expect send("ann", "REPLACE F3") == "SET 5 front=C1 rear=F2 | focus=0"
    scene()
  })
}

test "a part has to be measured after it left the lot, and adding it again counts" {
  with_lot_mended_thrice(() => { expect send("ann", "CHECK 4\nCHECK 5") == "OK\nOK" })
}

test "once one set is committed alone, the lot can't be built, but its other sets can be committed" {
  with_lot_mended_thrice(() => {
    expect send("ann", "COMMIT 5 solo") == "OK"
    expect send("ann", "BUILD rest\nREPLACE C1") == "ERR assembled C1\nERR assembled F2"
    expect send("ann", "ASSEMBLY rest-2") == "ERR no_assembly rest-2"
    expect send("ann", "COMMIT 4 solo-2") == "OK"
  })
}
