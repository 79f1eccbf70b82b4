// Scenes of CHECK and COMMIT, with races and faults.
import tasks
import server/scenarios { kill, power_loss, set_disk_fault, start }
import ./fixtures { draft_c1, send, set_of_c2, with_workshop }

with scenarios

const assembly_of_c1 = """
  OK 4
  DESIGN doublet
  SLOT front C1 crown thickness=4 radius=1
  SLOT gap S1 spacer length=1
  SLOT rear F1 flint thickness=-6 radius=3
  """

test "committing takes the parts out of stock for good" {
  with_workshop(() => {
    draft_c1("ann")
    expect send("ann", "CHECK 1\nCOMMIT 1 job-1") == "OK\nOK"
    expect send("ann", "COMMIT 1 job-2") == "ERR assembled C1"

    power_loss()
    start([])
    expect send("bo", "ASSEMBLY job-1") == assembly_of_c1
    expect send("bo", "ASSEMBLY job-2") == "ERR no_assembly job-2"
    expect send("bo", "STOCK spacer") == "OK 1\nS2 spacer length=8"
    for request in ["ADD c1 crown", "REMEASURE C1 a=1", "REMOVE C1", "SEARCH doublet front=C1"] {
      expect send("bo", request) == "ERR assembled C1"
    }

    expect send("bo", "SEARCH doublet\nNEXT") == "OK front=1 gap=1 rear=1\nSET 1 {set_of_c2}"
    expect send("bo", "COMMIT 1 job-1\nCOMMIT 1 job-2") == "ERR exists job-1\nOK"
  })
}

test "remeasuring a part invalidates just the drafts that use it, even if nothing differs" {
  with_workshop(() => {
    draft_c1("ann")
    expect send("ann", "SEARCH doublet front=C2\nNEXT").ends_with("SET 2 {set_of_c2}")
    expect send("bo", "REMEASURE F1 thickness=-6 radius=3") == "OK"
    expect send("ann", "CHECK 1\nCOMMIT 1 job-1") == "ERR stale F1\nERR stale F1"
    expect send("ann", "PART C1") == "OK C1 crown thickness=4 radius=1"
    expect send("ann", "COMMIT 2 job-1") == "OK"
  })
}

test "a draft doesn't come back to life if its part is removed and added again" {
  with_workshop(() => {
    draft_c1("ann")
    expect send("bo", "REMOVE F1") == "OK"
    expect send("ann", "COMMIT 1 job-1") == "ERR no_part F1"
    expect send("bo", "ADD F1 flint thickness=90 radius=3") == "OK"
    expect send("ann", "COMMIT 1 job-1") == "ERR stale F1"
  })
}

test "a draft belongs to its session" {
  with_workshop(() => {
    draft_c1("ann")
    expect send("bo", "COMMIT 1 job-1") == "ERR no_draft 1"
    expect send("ann", "CHECK 0\nCHECK 2") == "ERR no_draft 0\nERR no_draft 2"
  })
}

test "when several sessions commit sets that share a part, only one succeeds" {
  with_workshop(() => {
    expect send("setup", "ADD C3 crown thickness=4 radius=1") == "OK"
    draft_c1("bench-0")
    draft_c1("bench-1")
    expect send("bench-2", "SEARCH doublet front=C3\nNEXT").contains("SET 1 front=C3 gap=S1")

    replies =
      simulate(only: [], () => tasks.map_index(3, i => send("bench-{i}", "COMMIT 1 job-{i}")))
    expect replies.count(reply => reply == "OK") == 1
    expect replies.count(reply => reply.starts_with("ERR assembled")) == 2
    expect send("setup", "STOCK crown").starts_with("OK 2\n")
  })
}

test "when a part is remeasured as it's committed, only one of those happens" {
  with_workshop(() => {
    draft_c1("ann")
    replies = simulate(only: [], () => {
      tasks.all(() => send("ann", "COMMIT 1 job-1"), () => send("bo", "REMEASURE S1 length=50"))
    })

    expect replies == ("OK", "ERR assembled S1") or replies == ("ERR stale S1", "OK")
  })
}

test "a commit whose sync fails says that it may have been saved, and can be tried again" {
  with_workshop(() => {
    draft_c1("ann")
    set_disk_fault(:error)
    expect send("ann", "COMMIT 1 job-1") == "ERR maybe_saved change"
    expect send("bo", "ASSEMBLY job-1") == "ERR no_assembly job-1"
    expect send("bo", "PART C1") == "OK C1 crown thickness=4 radius=1"

    set_disk_fault(:ok)
    expect send("ann", "COMMIT 1 job-1") == "OK"
    power_loss()
    start([])
    expect send("cy", "ASSEMBLY job-1") == assembly_of_c1
  })
}

// This runs many times, with a crash, a power loss or a disk fault at each write and sync in turn.
test "whatever fails, a commit takes all of its parts or none, and a confirmed one is kept" {
  with_workshop(() => {
    draft_c1("ann")
    reply = simulate(() => send("ann", "COMMIT 1 job-1"))

    parts = ["C1", "S1", "F1"].map(serial => send("bo", "PART {serial}"))
    if send("bo", "ASSEMBLY job-1") == assembly_of_c1 {
      expect reply != "ERR not_saved change"
        and parts.all(part => part.starts_with("ERR assembled"))
    } else {
      expect reply != "OK" and parts.all(part => part.starts_with("OK"))
    }
  })
}

test "whatever fails, what a look finds after a commit is still so after a restart" {
  is_power_lost = each(false, true)
  with_workshop(() => {
    draft_c1("ann")
    _ = simulate(() => send("ann", "COMMIT 1 job-1"))

    seen = send("bo", "ASSEMBLY job-1")
    if is_power_lost { power_loss() } else { kill() }
    start([])
    expect send("cy", "ASSEMBLY job-1") == seen
  })
}
