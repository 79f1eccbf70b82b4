// Scenes of keeping parts and designs.
import server/scenarios { power_loss, set_disk_fault, start }
import ./fixtures { doublet, send, with_server }

with scenarios

// ## Stock

test "a part that was added survives a power failure" {
  with_server(() => {
    expect send("ann", "ADD C1 crown thickness=+4 radius=-2") == "OK"
    power_loss()
    start([])
    expect send("bo", "PART C1") == "OK C1 crown thickness=4 radius=-2"
    expect send("bo", "PART C2") == "ERR no_part C2"
  })
}

test "a serial number can't be added twice, however it's capitalized" {
  with_server(() => {
    expect send("ann", "ADD c1 crown thickness=4") == "OK"
    expect send("ann", "ADD C1 flint thickness=5") == "ERR exists C1"
    expect send("ann", "PART c1") == "OK C1 crown thickness=4"
  })
}

test "remeasuring replaces a part's deviations, and removing takes it off its kind's list" {
  with_server(() => {
    for part in ["C2 crown a=1 b=2", "C1 crown a=3", "F1 flint a=4"] {
      expect send("ann", "ADD {part}") == "OK"
    }

    expect send("ann", "REMEASURE C2 b=5 a=6") == "OK"
    expect send("ann", "STOCK crown") == "OK 2\nC1 crown a=3\nC2 crown b=5 a=6"

    expect send("ann", "REMOVE C1") == "OK"
    expect send("ann", "STOCK crown") == "OK 1\nC2 crown b=5 a=6"
    expect send("ann", "REMOVE C1") == "ERR no_part C1"
    expect send("ann", "REMEASURE C1 a=1") == "ERR no_part C1"
    expect send("ann", "STOCK spacer") == "OK 0"
  })
}

test "a remeasuring that leaves out a measurement is refused, and one may add a measurement" {
  with_server(() => {
    expect send("ann", "ADD Z1 kz t=4 r=1 w=2") == "OK"
    expect send("ann", "REMEASURE Z1 t=3") == "ERR missing r"
    expect send("ann", "REMEASURE Z1 w=0") == "ERR missing t"
    expect send("ann", "REMEASURE Z1 t=x\nREMEASURE Z1 t=1 t=1") == "ERR bad x\nERR repeated t"
    expect send("ann", "PART Z1") == "OK Z1 kz t=4 r=1 w=2"
    expect send("ann", "REMEASURE Z1 t=3 r=1 w=2 c=7\nPART Z1") == "OK\nOK Z1 kz t=3 r=1 w=2 c=7"

    power_loss()
    start([])
    expect send("bo", "REMEASURE Z1 t=3 r=1") == "ERR missing w"
  })
}

test "a write that can't be saved says so, and isn't seen" {
  with_server(() => {
    set_disk_fault(:full)
    expect send("ann", "ADD C1 crown thickness=4") == "ERR not_saved change"
    expect send("ann", "PART C1") == "ERR no_part C1"

    set_disk_fault(:ok)
    expect send("ann", "ADD C1 crown thickness=4") == "OK"
  })
}

// ## Designs

test "a design is kept as it was loaded, and can't be replaced" {
  with_server(() => {
    expect send("ann", "DESIGN doublet\n{doublet}\nEND") == "OK"
    expect send("ann", "DESIGN doublet\nSLOT a crown\nTOLERANCE focus 0..0 a.t=1\nEND")
      == "ERR exists doublet"

    power_loss()
    start([])
    expect send("bo", "SHOW doublet") == "OK 5\n{doublet}"
    expect send("bo", "SHOW triplet") == "ERR no_design triplet"
  })
}

test "a faulty design gets one reply, and none of its lines is run as a command" {
  with_server(() => {
    expect send("ann", "DESIGN\nADD C1 crown\nEND") == "ERR usage DESIGN"
    expect send("ann", "PART C1") == "ERR no_part C1"
    expect send("ann", "DESIGN endless{"\nSLOT a b".repeat(101)}") == "ERR too_long request"
  })
}
