// Scenes of keeping parts and designs.
import server/scenarios { power_loss, set_disk_fault, start }
import ./fixtures { doublet, send, with_server }

with scenarios

// ## Stock

test "a part that was added survives a power failure" {
  with_server(() => {
    expect send("ann", "ADD C1 crown thickness=+4 radius=-2") == "OK"
    power_loss()
    start([])
    expect send("bo", "PART C1") == "OK C1 crown thickness=4 radius=-2"
    expect send("bo", "PART C2") == "ERR no_part C2"
  })
}

test "a serial number can't be added twice, however it's capitalized" {
  with_server(() => {
    expect send("ann", "ADD c1 crown thickness=4") == "OK"
    expect send("ann", "ADD C1 flint thickness=5") == "ERR exists C1"
    expect send("ann", "PART c1") == "OK C1 crown thickness=4"
  })
}

test "words may be split by tabs, a line may end in CRLF, and a number is shown plainly" {
  with_server(() => {
    expect send("ann", "ADD\tt1\tkt\tt=007\tr=-0\r") == "OK"
    expect send("ann", "PART t1") == "OK T1 kt t=7 r=0"
  })
}

test "case matters in every name but a serial number" {
  with_server(() => {
    expect send("ann", "ADD T2 kt T=1 t=2\nPART T2") == "OK\nOK T2 kt T=1 t=2"
    expect send("ann", "STOCK KT") == "OK 0"
    expect send("ann", "DESIGN late\nSLOT a kt\nTOLERANCE focus 0..0 a.t=1\nEND") == "OK"
    expect send("ann", "SHOW Late") == "ERR no_design Late"
  })
}

test "remeasuring replaces a part's deviations, and removing takes it off its kind's list" {
  with_server(() => {
    for part in ["C2 crown a=1 b=2", "C1 crown a=3", "F1 flint a=4"] {
      expect send("ann", "ADD {part}") == "OK"
    }

    expect send("ann", "REMEASURE C2 b=5 a=6") == "OK"
    expect send("ann", "STOCK crown") == "OK 2\nC1 crown a=3\nC2 crown b=5 a=6"

    expect send("ann", "REMOVE C1") == "OK"
    expect send("ann", "STOCK crown") == "OK 1\nC2 crown b=5 a=6"
    expect send("ann", "REMOVE C1") == "ERR no_part C1"
    expect send("ann", "REMEASURE C1 a=1") == "ERR no_part C1"
    expect send("ann", "STOCK spacer") == "OK 0"
  })
}

test "a remeasuring that leaves out a measurement is refused, and one may add a measurement" {
  with_server(() => {
    expect send("ann", "ADD Z1 kz t=4 r=1 w=2") == "OK"
    expect send("ann", "REMEASURE Z1 t=3") == "ERR missing r"
    expect send("ann", "REMEASURE Z1 w=0") == "ERR missing t"
    expect send("ann", "REMEASURE Z1 t=x\nREMEASURE Z1 t=1 t=1") == "ERR bad x\nERR repeated t"
    expect send("ann", "PART Z1") == "OK Z1 kz t=4 r=1 w=2"
    expect send("ann", "REMEASURE Z1 t=3 r=1 w=2 c=7\nPART Z1") == "OK\nOK Z1 kz t=3 r=1 w=2 c=7"

    power_loss()
    start([])
    expect send("bo", "REMEASURE Z1 t=3 r=1") == "ERR missing w"
  })
}

test "the measurement that's named as missing is the first in the order of the latest measuring" {
  with_server(() => {
    expect send("ann", "ADD T1 kt t=7 r=0\nREMEASURE T1 c=0") == "OK\nERR missing t"
    expect send("ann", "REMEASURE T1 r=1 t=2\nREMEASURE T1 c=0") == "OK\nERR missing r"
  })
}

test "a write that can't be saved says so, and isn't seen" {
  with_server(() => {
    set_disk_fault(:full)
    expect send("ann", "ADD C1 crown thickness=4") == "ERR not_saved change"
    expect send("ann", "PART C1") == "ERR no_part C1"

    set_disk_fault(:ok)
    expect send("ann", "ADD C1 crown thickness=4") == "OK"
  })
}

// ## Designs

test "a design is kept as it was loaded, and can't be replaced" {
  with_server(() => {
    expect send("ann", "DESIGN doublet\n{doublet}\nEND") == "OK"
    expect send("ann", "DESIGN doublet\nSLOT a crown\nTOLERANCE focus 0..0 a.t=1\nEND")
      == "ERR exists doublet"

    power_loss()
    start([])
    expect send("bo", "SHOW doublet") == "OK 5\n{doublet}"
    expect send("bo", "SHOW triplet") == "ERR no_design triplet"
  })
}

test "a slot may follow a tolerance, and a weight of 0 still needs its measurement" {
  with_server(() => {
    expect send("ann", "ADD T1 kt r=1 t=2\nADD T2 kt T=1 t=2") == "OK\nOK"
    expect send("ann", "DESIGN late\nSLOT a kt\nTOLERANCE focus -9..+9 a.t=1 a.r=0\nSLOT b kt\nEND")
      == "OK"
    expect send("ann", "SHOW late")
      == "OK 3\nSLOT a kt\nSLOT b kt\nTOLERANCE focus -9..9 a.t=1 a.r=0"
    expect send("ann", "SEARCH late\nNEXT") == "OK a=1 b=2\nSET 1 a=T1 b=T2 | focus=2"
    expect send("ann", "SEARCH late a=T2\nNEXT") == "ERR unmeasured T2\nDONE"
  })
}

test "a faulty design gets one reply, and none of its lines is run as a command" {
  with_server(() => {
    expect send("ann", "DESIGN\nADD C1 crown\nEND") == "ERR usage DESIGN"
    expect send("ann", "PART C1") == "ERR no_part C1"
    expect send("ann", "DESIGN endless{"\nSLOT a b".repeat(101)}") == "ERR too_long request"
  })
}
