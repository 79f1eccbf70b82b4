// Scenes of BUILD, with races and faults.
import tasks
import server/scenarios { power_loss, set_disk_fault, start }
import ./fixtures {
  crossed_pairs, load_shims, lot_of_pairs, send, sets_in, stack, with_many_lenses, with_pairs,
  with_server,
}

with scenarios

const assembly_of_c2 = """
  OK 3
  DESIGN pair
  SLOT front C2 crown t=2
  SLOT rear F1 flint t=0
  """

test "a lot is built as numbered assemblies, in the order listed" {
  with_pairs(crossed_pairs, () => {
    expect send("ann", "BUILD run") == "ERR no_lot session"
    expect send("ann", "LOT pair 2") == lot_of_pairs("FULL", 1)
    expect send("bo", "BUILD run") == "ERR no_lot session"
    expect send("ann", "LOT nosuch 2\nLOT pair 0") == "ERR no_design nosuch\nERR bad 0"
    expect send("ann", "BUILD batch\nBUILD batch") == "OK\nERR exists batch-1"

    power_loss()
    start([])
    expect send("cy", "PART C1") == "ERR assembled C1"
    expect send("cy", "ASSEMBLY batch-2") == assembly_of_c2
    expect send("cy", "LOT pair 3\nBUILD more") == "OK 1\nLOT 0 MOST\nERR no_lot session"
  })
}

test "with no lot, a malformed name is refused as such, but not one that leaves no room" {
  with_server(() => {
    expect send("ann", "BUILD a/b\nREPLACE T/1") == "ERR bad a/b\nERR bad T/1"
    expect send("ann", "BUILD {"n".repeat(40)}") == "ERR no_lot session"
  })
}

test "a lot with no sets replaces the one before it" {
  with_pairs(crossed_pairs, () => {
    expect send("ann", "{stack}\nLOT pair 2") == "OK\n{lot_of_pairs("FULL", 1)}"
    expect send("ann", "LOT stack 2\nBUILD run") == "OK 1\nLOT 0 MOST\nERR no_lot session"
  })
}

test "one stale set stops the whole lot from being built" {
  with_pairs(crossed_pairs, () => {
    expect send("ann", "LOT pair 3") == lot_of_pairs("MOST", 1)
    expect send("bo", "REMEASURE F1 t=0") == "OK"
    expect send("ann", "BUILD run\nCHECK 2\nCHECK 1") == "ERR stale F1\nERR stale F1\nOK"
    expect send("ann", "ASSEMBLY run-1") == "ERR no_assembly run-1"
  })
}

test "a build is refused for a long name, then for a taken one, and then for a set" {
  with_pairs(crossed_pairs, () => {
    load_shims()
    expect send("ann", "LOT pair 2") == lot_of_pairs("FULL", 1)
    first = sets_in(send("bo", "LOT stack 5"))[0][0]
    expect send("bo", "COMMIT 1 run-2") == "OK"
    expect send("bo", "BUILD stacks\nCHECK 2") == "ERR assembled {first}\nOK"
    expect send("bo", "BUILD run") == "ERR exists run-2"
    expect send("ann", "BUILD run") == "ERR exists run-2"
    expect send("ann", "BUILD {"n".repeat(39)}") == "ERR bad {"n".repeat(39)}"
    expect send("ann", "BUILD {"n".repeat(38)}") == "OK"
  })
}

test "a name has to leave room for the highest number, even if a lower one is taken" {
  name = "n".repeat(38)
  with_many_lenses(() => {
    expect send("ann", "DESIGN one\nSLOT a lens\nTOLERANCE t -99..99 a.t=1\nEND") == "OK"
    expect send("ann", "LOT one 10").starts_with("OK 11\n")
    expect send("ann", "COMMIT 1 {name}-1\nBUILD {name}") == "OK\nERR bad {name}"
  })
}

test "a lot outlasts a new search and 1,000 newer drafts" {
  with_pairs(crossed_pairs, () => {
    expect send("ann", "LOT pair 2") == lot_of_pairs("FULL", 1)
    for n in 1..=33 { expect send("ann", "ADD H{n} shim t=0") == "OK" }

    expect send("ann", "{stack}\nSEARCH stack").starts_with("OK\nOK")
    expect send("ann", "NEXT\n".repeat(1_000)).count("SET ") == 1_000
    expect send("ann", "CHECK 2\nBUILD batch") == "ERR no_draft 2\nOK"
    expect send("ann", "ASSEMBLY batch-2") == assembly_of_c2
  })
}

// Returns whether all of the lot of pairs was built with this name, and checks that otherwise none
// of it was.
fn is_built(name: Str) -> Bool {
  found = [1, 2].count(n => send("auditor", "ASSEMBLY {name}-{n}").starts_with("OK"))
  expect found != 1
  found == 2
}

fn pairs_assembled() -> Int {
  ["C1", "C2", "F1", "F2"].count(
    serial => send("auditor", "PART {serial}") == "ERR assembled {serial}"
  )
}

test "when benches race to build, commit or remeasure the same parts, one of them wins" {
  (rival, parts_taken) = each(("BUILD other", 4), ("COMMIT 2 other", 2), ("REMEASURE F1 t=0", 0))
  with_pairs(crossed_pairs, () => {
    for bench in ["ann", "bo"] { expect send(bench, "LOT pair 2") == lot_of_pairs("FULL", 1) }

    (mine, theirs) =
      simulate(only: [], () => tasks.all(() => send("ann", "BUILD batch"), () => send("bo", rival)))
    expect (mine == "OK") != (theirs == "OK")
    expect is_built("batch") == (mine == "OK")
    expect pairs_assembled() == if mine == "OK" { 4 } else { parts_taken }
  })
}

test "whatever fails, a build makes all of its assemblies or none, and a confirmed one is kept" {
  with_pairs(crossed_pairs, () => {
    expect send("ann", "LOT pair 2") == lot_of_pairs("FULL", 1)
    reply = simulate(() => send("ann", "BUILD batch"))
    if is_built("batch") {
      expect reply != "ERR not_saved change" and pairs_assembled() == 4
    } else {
      expect reply != "OK" and pairs_assembled() == 0
    }
  })
}

test "a build that can't be saved says so, and can be tried again" {
  with_pairs(crossed_pairs, () => {
    expect send("ann", "LOT pair 2") == lot_of_pairs("FULL", 1)
    set_disk_fault(:full)
    expect send("ann", "BUILD batch") == "ERR not_saved change"
    set_disk_fault(:ok)
    expect send("ann", "BUILD batch") == "OK"
  })
}
