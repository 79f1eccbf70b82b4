// These tests run the real main on a simulated network, disk and clock.
import tasks
import server/scenarios {
  checkpoint, kill, power_loss, send_sigterm, set_disk_fault, start, wait, write_bytes,
}

with scenarios

fn with_server(scene: fn()) {
  scenarios.run(main, settings: ["--listen", "127.0.0.1:8090"], scene)
}

// Sends a request on the named connection, which stays open. The reply is empty if none came.
fn send(connection: Str, request: Str) -> Text {
  write_bytes(connection, "{request}\n", 10s).bytes().utf8_lossy().trim_end()
}

// ## Stock

test "a part that was added survives a power failure" {
  with_server(() => {
    expect send("ann", "ADD C1 crown thickness=+4 radius=-2") == "OK"
    power_loss()
    start([])
    expect send("bo", "PART C1") == "OK C1 crown thickness=4 radius=-2"
    expect send("bo", "PART C2") == "ERR no_part C2"
  })
}

test "a serial number can't be added twice, however it's capitalized" {
  with_server(() => {
    expect send("ann", "ADD c1 crown thickness=4") == "OK"
    expect send("ann", "ADD C1 flint thickness=5") == "ERR exists C1"
    expect send("ann", "PART c1") == "OK C1 crown thickness=4"
  })
}

test "remeasuring replaces a part's deviations, and removing takes it off its kind's list" {
  with_server(() => {
    for part in ["C2 crown a=1 b=2", "C1 crown a=3", "F1 flint a=4"] {
      expect send("ann", "ADD {part}") == "OK"
    }

    expect send("ann", "REMEASURE C2 b=5 a=6") == "OK"
    expect send("ann", "STOCK crown") == "OK 2\nC1 crown a=3\nC2 crown b=5 a=6"

    expect send("ann", "REMOVE C1") == "OK"
    expect send("ann", "STOCK crown") == "OK 1\nC2 crown b=5 a=6"
    expect send("ann", "REMOVE C1") == "ERR no_part C1"
    expect send("ann", "REMEASURE C1 a=1") == "ERR no_part C1"
    expect send("ann", "STOCK spacer") == "OK 0"
  })
}

test "a remeasuring that leaves out a measurement is refused, and one may add a measurement" {
  with_server(() => {
    expect send("ann", "ADD Z1 kz t=4 r=1 w=2") == "OK"
    expect send("ann", "REMEASURE Z1 t=3") == "ERR missing r"
    expect send("ann", "REMEASURE Z1 w=0") == "ERR missing t"
    expect send("ann", "REMEASURE Z1 t=x\nREMEASURE Z1 t=1 t=1") == "ERR bad x\nERR repeated t"
    expect send("ann", "PART Z1") == "OK Z1 kz t=4 r=1 w=2"
    expect send("ann", "REMEASURE Z1 t=3 r=1 w=2 c=7\nPART Z1") == "OK\nOK Z1 kz t=3 r=1 w=2 c=7"

    power_loss()
    start([])
    expect send("bo", "REMEASURE Z1 t=3 r=1") == "ERR missing w"
  })
}

test "a write that can't be saved says so, and isn't seen" {
  with_server(() => {
    set_disk_fault(:full)
    expect send("ann", "ADD C1 crown thickness=4") == "ERR not_saved change"
    expect send("ann", "PART C1") == "ERR no_part C1"

    set_disk_fault(:ok)
    expect send("ann", "ADD C1 crown thickness=4") == "OK"
  })
}

// ## Designs

const doublet = """
  SLOT front crown
  SLOT gap spacer
  SLOT rear flint
  TOLERANCE focus -3..3 front.thickness=3 gap.length=1 rear.thickness=2
  TOLERANCE spherical -4..4 front.radius=2 rear.radius=-1
  """

test "a design is kept as it was loaded, and can't be replaced" {
  with_server(() => {
    expect send("ann", "DESIGN doublet\n{doublet}\nEND") == "OK"
    expect send("ann", "DESIGN doublet\nSLOT a crown\nTOLERANCE focus 0..0 a.t=1\nEND")
      == "ERR exists doublet"

    power_loss()
    start([])
    expect send("bo", "SHOW doublet") == "OK 5\n{doublet}"
    expect send("bo", "SHOW triplet") == "ERR no_design triplet"
  })
}

test "a faulty design gets one reply, and none of its lines is run as a command" {
  with_server(() => {
    expect send("ann", "DESIGN\nADD C1 crown\nEND") == "ERR usage DESIGN"
    expect send("ann", "PART C1") == "ERR no_part C1"
    expect send("ann", "DESIGN endless{"\nSLOT a b".repeat(101)}") == "ERR too_long request"
  })
}

// ## Searching

// Two sets are acceptable: C1, S1 and F1, or C2, S2 and F2.
fn with_workshop(scene: fn()) {
  with_server(() => {
    expect send("setup", "DESIGN doublet\n{doublet}\nEND") == "OK"
    stock = [
      "C1 crown thickness=4 radius=1",
      "C2 crown thickness=-6 radius=0",
      "S1 spacer length=1",
      "S2 spacer length=8",
      "F1 flint thickness=-6 radius=3",
      "F2 flint thickness=4 radius=-4",
    ]
    for part in stock { expect send("setup", "ADD {part}") == "OK" }

    scene()
  })
}

const set_of_c1 = "front=C1 gap=S1 rear=F1 | focus=1 spherical=-1"
const set_of_c2 = "front=C2 gap=S2 rear=F2 | focus=-2 spherical=4"

test "a search offers each acceptable set once, and then says that it's done" {
  with_workshop(() => {
    expect send("ann", "NEXT") == "ERR no_search session"
    expect send("ann", "SEARCH doublet") == "OK front=2 gap=2 rear=2"
    expect send("ann", "NEXT") == "SET 1 {set_of_c1}"
    expect send("ann", "SEARCH triplet") == "ERR no_design triplet"
    expect send("ann", "NEXT") == "SET 2 {set_of_c2}"
    expect send("ann", "NEXT\nNEXT") == "DONE\nDONE"
  })
}

test "a search that its work limit stops says so, and carries on from there" {
  with_workshop(() => {
    expect send("ann", "SEARCH doublet") == "OK front=2 gap=2 rear=2"
    expect send("ann", "NEXT 3") == "LIMIT"
    expect send("ann", "NEXT 1") == "SET 1 {set_of_c1}"
  })
}

test "a part that lacks a measurement isn't taken to be perfect" {
  with_workshop(() => {
    expect send("ann", "REMOVE C1\nADD C1 crown thickness=4\nREMOVE C2") == "OK\nOK\nOK"
    expect send("ann", "SEARCH doublet") == "OK front=0 gap=2 rear=2"
    expect send("ann", "NEXT") == "NONE"
  })
}

test "a part that goes during a search isn't offered" {
  with_workshop(() => {
    expect send("ann", "SEARCH doublet") == "OK front=2 gap=2 rear=2"
    expect send("bo", "REMOVE S1") == "OK"
    expect send("ann", "NEXT\nNEXT") == "SET 1 {set_of_c2}\nDONE"
  })
}

test "a search takes in new parts before it says that no set exists" {
  with_workshop(() => {
    expect send("bo", "REMOVE C1\nREMOVE C2") == "OK\nOK"
    expect send("ann", "SEARCH doublet\nNEXT") == "OK front=0 gap=2 rear=2\nNONE"
    expect send("bo", "ADD P1 prism angle=0") == "OK"
    expect send("ann", "NEXT") == "NONE"
    expect send("bo", "ADD C1 crown thickness=4 radius=1") == "OK"
    expect send("ann", "NEXT") == "SET 1 {set_of_c1}"

    expect send("bo", "ADD C2 crown thickness=-6 radius=0") == "OK"
    expect send("ann", "NEXT\nNEXT") == "SET 2 {set_of_c2}\nDONE"
  })
}

test "a search says at once that the spacers have run short, and finds a set when one is added" {
  // There are two spacers for three slots. A third with too much wedge is no help.
  var spacers: List<Text> = ["S1 spacer wedge=0", "S2 spacer wedge=1"]
  if each(false, true) { spacers.push("S3 spacer wedge=3") }

  lenses = List.filled_by(40, i => "L{i} lens thickness={i - 20}")
  lens_slots = List.filled_by(6, i => "SLOT l{i} lens\n").join("")
  lens_terms = List.filled_by(6, i => "l{i}.thickness=1").join(" ")
  gaps = List.filled_by(3, i => "SLOT g{i} spacer\nTOLERANCE w{i} -2..2 g{i}.wedge=1\n").join("")
  with_server(() => {
    expect send("ann", "DESIGN zoom\n{lens_slots}{gaps}TOLERANCE focus -5..5 {lens_terms}\nEND")
      == "OK"
    for part in lenses + spacers { expect send("ann", "ADD {part}") == "OK" }

    expect send("ann", "SEARCH zoom").starts_with("OK")
    expect send("ann", "NEXT") == "NONE"
    expect send("ann", "ADD S4 spacer wedge=-2") == "OK"
    expect send("ann", "NEXT").starts_with("SET 1 ")
  })
}

// ## Scarce parts

const six_lenses = "l1.t=7 l2.t=7 l3.t=7 l4.t=7 l5.t=7 l6.t=7"

// There are billions of ways to put these lenses in six slots, so no search can try them all.
fn with_many_lenses(scene: fn()) {
  with_server(() => {
    for n in 1..=41 { expect send("ann", "ADD L{n} lens t={n - 21}") == "OK" }
    for i, len in [0, 2, -2, 3, -3] { expect send("ann", "ADD S{i + 1} spacer len={len}") == "OK" }

    scene()
  })
}

// The design begins with slots for this many lenses, which are named l1, l2 and so on.
fn load_lens_design(name: Str, lens_count: Size, rest: [Str]) {
  lens_slots = List.filled_by(lens_count, i => "SLOT l{i + 1} lens\n").join("")
  expect send("ann", "DESIGN {name}\n{lens_slots}{rest.join("\n")}\nEND") == "OK"
}

test "the only spacer that suits a slot is left for it" {
  with_many_lenses(() => {
    load_lens_design("one", 6, [
      "SLOT front spacer",
      "SLOT back spacer",
      "TOLERANCE focus -10..10 {six_lenses} front.len=60 back.len=1",
      "TOLERANCE air -1..1 back.len=1",
    ])

    expect send("ann", "SEARCH one") == "OK l1=41 l2=41 l3=41 l4=41 l5=41 l6=41 front=5 back=5"
    reply = send("ann", "NEXT")
    expect reply.starts_with("SET 1 ") and reply.contains(" back=S1 ") and reply.ends_with(" air=0")
    expect send("ann", "SEARCH one front=S1\nNEXT").ends_with(" front=1 back=5\nNONE")
  })
}

test "two slots don't take both of the spacers that suit a third" {
  with_many_lenses(() => {
    expect send("ann", "ADD S6 spacer len=1") == "OK"
    load_lens_design("two", 6, [
      "SLOT front spacer",
      "SLOT mid spacer",
      "SLOT back spacer",
      "TOLERANCE focus -10..10 {six_lenses} front.len=60 mid.len=50 back.len=1",
      "TOLERANCE air -1..1 back.len=1",
    ])

    expect send("ann", "SEARCH two").ends_with(" front=6 mid=6 back=6")
    reply = send("ann", "NEXT")
    expect reply.starts_with("SET 1 ")
    expect reply.contains(" back=S1 ") or reply.contains(" back=S6 ")
  })
}

test "the lenses are chosen to cancel a spacer that its slot can really have" {
  // Either `front` or `mid` has to do without S1 and S6, which takes a lot of canceling.
  more_slots = List.filled_by(10, i => "SLOT m{i} lens").join("\n")
  more_lenses = List.filled_by(10, i => "m{i}.t=7").join(" ")
  with_many_lenses(() => {
    expect send("ann", "ADD S6 spacer len=0\nREMOVE S3\nREMOVE S5") == "OK\nOK\nOK"
    load_lens_design("long", 6, [
      more_slots,
      "SLOT front spacer",
      "SLOT mid spacer",
      "SLOT back spacer",
      "TOLERANCE focus -10..10 {six_lenses} {more_lenses} front.len=600 mid.len=500",
      "TOLERANCE air -1..1 back.len=1",
    ])

    expect send("ann", "SEARCH long{each("", " back=S1")}\nNEXT").contains("\nSET 1 ")
  })
}

// Each inner ring is at least 2 from each outer one.
fn load_mismatched_rings() {
  for n in 1..=4 {
    expect send("ann", "ADD A{n} inner d={4 * n}\nADD B{n} outer d={4 * n + 2}") == "OK\nOK"
  }

  load_lens_design("rings", 6, [
    "SLOT a inner",
    "SLOT b outer",
    "TOLERANCE focus -10..10 {six_lenses}",
    "TOLERANCE fit -1..1 a.d=1 b.d=-1",
  ])
}

test "a search says at once that no two rings fit, each time that it starts" {
  with_many_lenses(() => {
    load_mismatched_rings()
    expect send("ann", "SEARCH rings\nNEXT").ends_with(" a=4 b=4\nNONE")

    expect send("ann", "ADD B5 outer d=13") == "OK"
    reply = send("ann", "NEXT")
    expect reply.starts_with("SET 1 ")
      and reply.contains(" a=A3 b=B5 ")
      and reply.ends_with(" fit=-1")
    expect send("bo", "SEARCH rings a=A2\nNEXT").ends_with(" a=1 b=5\nNONE")
    expect send("ann", "COMMIT 1 job-1\nPART B5\nNEXT") == "OK\nERR assembled B5\nDONE"
  })
}

// ## Pins

test "every set has the pinned parts" {
  with_workshop(() => {
    expect send("ann", "SEARCH doublet rear=f2") == "OK front=2 gap=2 rear=1"
    expect send("ann", "NEXT\nNEXT") == "SET 1 {set_of_c2}\nDONE"
    expect send("ann", "SEARCH doublet rear=F2 front=C1\nNEXT") == "OK front=1 gap=2 rear=1\nNONE"
  })
}

test "a pin has to be a part in stock that suits its slot" {
  with_workshop(() => {
    expect send("ann", "ADD C3 crown thickness=0") == "OK"
    expect send("ann", "SEARCH doublet back=C1") == "ERR no_slot back"
    expect send("ann", "SEARCH doublet front=C9") == "ERR no_part C9"
    expect send("ann", "SEARCH doublet front=F1") == "ERR wrong_kind F1"
    expect send("ann", "SEARCH doublet front=C3") == "ERR unmeasured C3"
    expect send("ann", "SEARCH doublet front=C1 front=C2") == "ERR repeated front"
    expect send("ann", "SEARCH doublet front=C1 rear=C1") == "ERR repeated C1"
    expect send("ann", "SEARCH doublet front") == "ERR bad front"
  })
}

test "a search follows a pinned part's new measurements, and says if it can't be used" {
  with_workshop(() => {
    expect send("ann", "SEARCH doublet front=C1") == "OK front=1 gap=2 rear=2"
    expect send("bo", "REMEASURE C1 thickness=3 radius=1") == "OK"
    expect send("ann", "NEXT") == "SET 1 front=C1 gap=S1 rear=F1 | focus=-2 spherical=-1"
    expect send("bo", "REMOVE C1\nADD C1 crown thickness=3") == "OK\nOK"
    expect send("ann", "NEXT 1") == "ERR unmeasured C1"
    expect send("bo", "REMOVE C1") == "OK"
    expect send("ann", "NEXT 1") == "ERR no_part C1"
  })
}

// ## Committing

// Gives the connection a draft, numbered 1, of C1, S1 and F1.
fn draft_c1(connection: Str) {
  expect send(connection, "SEARCH doublet front=C1\nNEXT").ends_with("\nSET 1 {set_of_c1}")
}

const assembly_of_c1 = """
  OK 4
  DESIGN doublet
  SLOT front C1 crown thickness=4 radius=1
  SLOT gap S1 spacer length=1
  SLOT rear F1 flint thickness=-6 radius=3
  """

test "committing takes the parts out of stock for good" {
  with_workshop(() => {
    draft_c1("ann")
    expect send("ann", "CHECK 1\nCOMMIT 1 job-1") == "OK\nOK"
    expect send("ann", "COMMIT 1 job-2") == "ERR assembled C1"

    power_loss()
    start([])
    expect send("bo", "ASSEMBLY job-1") == assembly_of_c1
    expect send("bo", "ASSEMBLY job-2") == "ERR no_assembly job-2"
    expect send("bo", "STOCK spacer") == "OK 1\nS2 spacer length=8"
    for request in ["ADD c1 crown", "REMEASURE C1 a=1", "REMOVE C1", "SEARCH doublet front=C1"] {
      expect send("bo", request) == "ERR assembled C1"
    }

    expect send("bo", "SEARCH doublet\nNEXT") == "OK front=1 gap=1 rear=1\nSET 1 {set_of_c2}"
    expect send("bo", "COMMIT 1 job-1\nCOMMIT 1 job-2") == "ERR exists job-1\nOK"
  })
}

test "remeasuring a part invalidates just the drafts that use it, even if nothing differs" {
  with_workshop(() => {
    draft_c1("ann")
    expect send("ann", "SEARCH doublet front=C2\nNEXT").ends_with("SET 2 {set_of_c2}")
    expect send("bo", "REMEASURE F1 thickness=-6 radius=3") == "OK"
    expect send("ann", "CHECK 1\nCOMMIT 1 job-1") == "ERR stale F1\nERR stale F1"
    expect send("ann", "PART C1") == "OK C1 crown thickness=4 radius=1"
    expect send("ann", "COMMIT 2 job-1") == "OK"
  })
}

test "a draft doesn't come back to life if its part is removed and added again" {
  with_workshop(() => {
    draft_c1("ann")
    expect send("bo", "REMOVE F1") == "OK"
    expect send("ann", "COMMIT 1 job-1") == "ERR no_part F1"
    expect send("bo", "ADD F1 flint thickness=90 radius=3") == "OK"
    expect send("ann", "COMMIT 1 job-1") == "ERR stale F1"
  })
}

test "a draft belongs to its session" {
  with_workshop(() => {
    draft_c1("ann")
    expect send("bo", "COMMIT 1 job-1") == "ERR no_draft 1"
    expect send("ann", "CHECK 0\nCHECK 2") == "ERR no_draft 0\nERR no_draft 2"
  })
}

test "when several sessions commit sets that share a part, only one succeeds" {
  with_workshop(() => {
    expect send("setup", "ADD C3 crown thickness=4 radius=1") == "OK"
    draft_c1("bench-0")
    draft_c1("bench-1")
    expect send("bench-2", "SEARCH doublet front=C3\nNEXT").contains("SET 1 front=C3 gap=S1")

    replies =
      simulate(only: [], () => tasks.map_index(3, i => send("bench-{i}", "COMMIT 1 job-{i}")))
    expect replies.count(reply => reply == "OK") == 1
    expect replies.count(reply => reply.starts_with("ERR assembled")) == 2
    expect send("setup", "STOCK crown").starts_with("OK 2\n")
  })
}

test "when a part is remeasured as it's committed, only one of those happens" {
  with_workshop(() => {
    draft_c1("ann")
    replies = simulate(only: [], () => {
      tasks.all(() => send("ann", "COMMIT 1 job-1"), () => send("bo", "REMEASURE S1 length=50"))
    })

    expect replies == ("OK", "ERR assembled S1") or replies == ("ERR stale S1", "OK")
  })
}

test "a commit whose sync fails says that it may have been saved, and can be tried again" {
  with_workshop(() => {
    draft_c1("ann")
    set_disk_fault(:error)
    expect send("ann", "COMMIT 1 job-1") == "ERR maybe_saved change"
    expect send("bo", "ASSEMBLY job-1") == "ERR no_assembly job-1"
    expect send("bo", "PART C1") == "OK C1 crown thickness=4 radius=1"

    set_disk_fault(:ok)
    expect send("ann", "COMMIT 1 job-1") == "OK"
    power_loss()
    start([])
    expect send("cy", "ASSEMBLY job-1") == assembly_of_c1
  })
}

// This runs many times, with a crash, a power loss or a disk fault at each write and sync in turn.
test "whatever fails, a commit takes all of its parts or none, and a confirmed one is kept" {
  with_workshop(() => {
    draft_c1("ann")
    reply = simulate(() => send("ann", "COMMIT 1 job-1"))

    parts = ["C1", "S1", "F1"].map(serial => send("bo", "PART {serial}"))
    if send("bo", "ASSEMBLY job-1") == assembly_of_c1 {
      expect reply != "ERR not_saved change"
        and parts.all(part => part.starts_with("ERR assembled"))
    } else {
      expect reply != "OK" and parts.all(part => part.starts_with("OK"))
    }
  })
}

test "whatever fails, what a look finds after a commit is still so after a restart" {
  is_power_lost = each(false, true)
  with_workshop(() => {
    draft_c1("ann")
    _ = simulate(() => send("ann", "COMMIT 1 job-1"))

    seen = send("bo", "ASSEMBLY job-1")
    if is_power_lost { power_loss() } else { kill() }
    start([])
    expect send("cy", "ASSEMBLY job-1") == seen
  })
}

// ## Lots

test "a lot's sets are ordinary drafts, and reserve nothing" {
  with_workshop(() => {
    expect send("ann", "LOT doublet 2") == "OK 3\nLOT 2 FULL\nSET 1 {set_of_c1}\nSET 2 {set_of_c2}"
    expect send("ann", "LOT triplet 2") == "ERR no_design triplet"
    expect send("bo", "LOT doublet 2").starts_with("OK 3\nLOT 2 FULL\nSET 1 ")
    expect send("ann", "COMMIT 2 job-1\nCHECK 1") == "OK\nOK"
    expect send("bo", "CHECK 1\nCHECK 2") == "OK\nERR assembled C2"
  })
}

test "a lot is listed in the order of the stock, whichever sets are found first" {
  with_server(() => {
    expect send("ann", "DESIGN one\nSLOT a lens\nTOLERANCE t -9..9 a.t=1\nEND") == "OK"
    for t, serial in ["P2", "P_", "P10", "PA", "P1", "9", "P-"] {
      expect send("ann", "ADD {serial} lens t={t}") == "OK"
    }

    stock = send("ann", "STOCK lens").lines()[1..].map(line => "a={line.cut(' ').0}")
    lot = send("ann", "LOT one 7").lines()[2..].map(line => "{line.words().list()[2]}")
    expect lot == stock
  })
}

test "a lot is the most if a kind has too few parts for another set, or a slot too few that suit" {
  with_many_lenses(() => {
    load_lens_design("loose", 6, ["TOLERANCE focus -999..999 {six_lenses}"])
    expect send("ann", "LOT loose 7").starts_with("OK 7\nLOT 6 MOST\n")
    load_lens_design("aired", 6, ["SLOT back spacer", "TOLERANCE air -2..2 back.len=1"])
    expect send("ann", "LOT aired 7").starts_with("OK 4\nLOT 3 MOST\n")
  })
}

test "a lot says at once that there's no set, wherever a search would" {
  with_many_lenses(() => {
    load_mismatched_rings()
    expect send("ann", "LOT rings 3") == "OK 1\nLOT 0 MOST"
  })
}

const pair_sets = ["front=C1 rear=F2 | focus=2", "front=C2 rear=F1 | focus=2"]

// The thicknesses of C1, C2 and so on, and of F1, F2 and so on. A pair's focus error is their sum.
data PairStock { crowns: List<Int>, flints: List<Int>, focus: Text = "-2..2" }

fn with_pairs(stock: PairStock, scene: fn()) {
  with_server(() => {
    for n, t in stock.crowns { expect send("setup", "ADD C{n + 1} crown t={t}") == "OK" }
    for n, t in stock.flints { expect send("setup", "ADD F{n + 1} flint t={t}") == "OK" }

    tolerance = "TOLERANCE focus {stock.focus} front.t=1 rear.t=1"
    expect send("setup", "DESIGN pair\nSLOT front crown\nSLOT rear flint\n{tolerance}\nEND") == "OK"
    scene()
  })
}

// C1 and F1 make the best pair, but leave no other.
const crossed_pairs: PairStock = PairStock { crowns: [0, 2, 9], flints: [0, 2, 20] }

fn lot_of_pairs(verdict: Str, first_number: Int) -> Text {
  "OK 3\nLOT 2 {verdict}\nSET {first_number} {pair_sets[0]}\nSET {first_number + 1} {pair_sets[1]}"
}

test "a lot passes over a pair that would strand the rest, and leaves the search as it was" {
  with_pairs(crossed_pairs, () => {
    expect send("ann", "LOT pair 3") == lot_of_pairs("MOST", 1)
    expect send("ann", "SEARCH pair") == "OK front=3 rear=3"
    first = send("ann", "NEXT")
    expect send("ann", "LOT pair 2") == lot_of_pairs("FULL", 4)

    offers = [first, send("ann", "NEXT"), send("ann", "NEXT")]
    expect offers.map(offer => "{offer[..6]}") == ["SET 3 ", "SET 6 ", "SET 7 "]
    expect offers.map(offer => offer[6..]).sorted()
      == ["front=C1 rear=F1 | focus=0", pair_sets[0], pair_sets[1]]
    expect send("ann", "NEXT") == "DONE"
  })
}

// Adds this many parts of each kind, whose serial numbers begin with the kind's second letter.
fn add_drawn_parts(kinds: [Str], count: Size) {
  var x = 1
  for kind in kinds {
    for n in 1..=count {
      var request: Text = "ADD {kind[1..]}{n} {kind}"
      for measurement in ["t", "r"] {
        x = 75 * x % 65_537
        request.add(" {measurement}={x % 41 - 20}")
      }

      expect send("ann", request) == "OK"
    }
  }
}

const doublets = """
  DESIGN doublets
  SLOT p kp
  SLOT q kq
  TOLERANCE focus -18..18 p.t=3 q.t=2
  TOLERANCE sph -18..18 p.r=2 q.r=-3
  END
  """

test "100 pairs of lenses make 84 doublets, and no more" {
  with_server(() => {
    add_drawn_parts(["kp", "kq"], 100)
    expect send("ann", "PART P1\nPART Q100") == "OK P1 kp t=14 r=-12\nOK Q100 kq t=-9 r=6"
    expect send("ann", doublets) == "OK"
    expect send("ann", "LOT doublets 100").starts_with("OK 85\nLOT 84 MOST\n")
    expect send("ann", "LOT doublets 84").starts_with("OK 85\nLOT 84 FULL\n")
    expect send("ann", "LOT doublets 100 1").lines()[1].ends_with(" LIMIT")
  })
}

const stack = """
  DESIGN stack
  SLOT a shim
  SLOT b shim
  SLOT c shim
  TOLERANCE height 0..0 a.t=1 b.t=1 c.t=1
  END
  """

// H1, H2 and H3 make the best stack, but leave no other.
fn load_shims() {
  for n, t in [0, 1, -1, 5, -5, 6, -7] { expect send("setup", "ADD H{n + 1} shim t={t}") == "OK" }

  expect send("setup", stack) == "OK"
}

// The serial numbers in each of a lot's sets, in the order of their slots.
fn sets_in(reply: Str) -> List<List<Text>> {
  reply.lines()[2..].map(line => {
    line.cut('|').0.words().list()[2..].map(word => "{word.cut('=').1 else ""}")
  })
}

test "a lot trades parts between slots of the same kind" {
  with_server(() => {
    load_shims()
    reply = send("bo", "LOT stack 5")
    expect reply.starts_with("OK 3\nLOT 2 MOST\nSET 1 ") and reply.count(" | height=0") == 2
    expect sets_in(reply).map(set => set.sorted().join(" ")).sorted() == ["H1 H4 H5", "H2 H6 H7"]
  })
}

const triplets = """
  DESIGN triplets
  SLOT u ku
  SLOT v kv
  SLOT w kw
  SLOT g kg
  TOLERANCE focus -15..15 u.t=3 v.t=-4 w.t=2 g.t=5
  TOLERANCE sph -15..15 u.r=4 v.r=3 w.r=-5 g.r=1
  TOLERANCE coma -15..15 u.t=2 u.r=-3 v.t=1 w.r=2 w.t=3
  END
  """

test "trading makes at least 48 triplets, where one at a time makes 45" {
  set_time_limit(120s)
  with_server(() => {
    add_drawn_parts(["ku", "kv", "kw", "kg"], 50)
    expect send("ann", triplets) == "OK"
    expect sets_in(send("ann", "LOT triplets 50")).size >= 48
    expect send("ann", "BUILD order-9") == "OK"
    expect send("ann", "SEARCH triplets\nNEXT").ends_with("\nNONE")
  })
}

// ## Stray parts

const ten_lenses = "l1.t=-5 l2.t=-4 l3.t=-4 l4.t=1 l5.t=-3 l6.t=-1 l7.t=-1 l8.t=5 l9.t=-2 l10.t=5"

fn first_reply(search: Str) -> Text { send("ann", "SEARCH {search}\nNEXT").lines()[1] }

test "stray lenses hold no search up, and a set that has them is still offered" {
  with_many_lenses(() => {
    load_lens_design("ten", 10, ["TOLERANCE focus -10..10 {ten_lenses}"])
    expect send("ann", "ADD L42 lens t=1000") == "OK"
    expect first_reply("ten").starts_with("SET ")
    for t in [2000, -100_000, 1000] {
      expect send("ann", "REMEASURE L42 t={t}") == "OK"
      expect first_reply("ten").starts_with("SET ")
    }

    expect first_reply("ten l1=L42") == "NONE"
    expect send("ann", "ADD L43 lens t=1001") == "OK"
    expect first_reply("ten").starts_with("SET ")
    reply = first_reply("ten l1=L42")
    expect reply.starts_with("SET 6 l1=L42 ") and reply.contains("=L43 ")
  })
}

test "stray lenses that nothing can make up for don't keep a search from saying NONE" {
  with_many_lenses(() => {
    load_lens_design("far", 10, ["TOLERANCE focus 700..710 {ten_lenses}"])
    expect first_reply("far") == "NONE"
    for n, t in [100_000, -371_000] {
      expect send("ann", "ADD X{n} lens t={t}") == "OK"
      expect first_reply("far") == "NONE"
      expect send("ann", "LOT far 1") == "OK 1\nLOT 0 MOST"
    }

    expect send("ann", "ADD X2 lens t=-140") == "OK"
    expect first_reply("far").contains("=X2 ")
  })
}

test "a stray part of each kind holds no search up" {
  set_time_limit(120s)
  with_server(() => {
    add_drawn_parts(["ku", "kv", "kw", "kg"], 300)
    for kind in ["u", "v", "w", "g"] {
      expect send("ann", "ADD {kind}X k{kind} t=0 r=99999") == "OK"
    }

    expect send("ann", triplets) == "OK"
    expect send("ann", "SEARCH triplets\nNEXT").starts_with("OK u=301 v=301 w=301 g=301\nSET 1 ")
  })
}

// ## Building

const assembly_of_c2 = """
  OK 3
  DESIGN pair
  SLOT front C2 crown t=2
  SLOT rear F1 flint t=0
  """

test "a lot is built as numbered assemblies, in the order listed" {
  with_pairs(crossed_pairs, () => {
    expect send("ann", "BUILD run") == "ERR no_lot session"
    expect send("ann", "LOT pair 2") == lot_of_pairs("FULL", 1)
    expect send("bo", "BUILD run") == "ERR no_lot session"
    expect send("ann", "LOT nosuch 2\nLOT pair 0") == "ERR no_design nosuch\nERR bad 0"
    expect send("ann", "BUILD batch\nBUILD batch") == "OK\nERR exists batch-1"

    power_loss()
    start([])
    expect send("cy", "PART C1") == "ERR assembled C1"
    expect send("cy", "ASSEMBLY batch-2") == assembly_of_c2
    expect send("cy", "LOT pair 3\nBUILD more") == "OK 1\nLOT 0 MOST\nERR no_lot session"
  })
}

test "a lot with no sets replaces the one before it" {
  with_pairs(crossed_pairs, () => {
    expect send("ann", "{stack}\nLOT pair 2") == "OK\n{lot_of_pairs("FULL", 1)}"
    expect send("ann", "LOT stack 2\nBUILD run") == "OK 1\nLOT 0 MOST\nERR no_lot session"
  })
}

test "one stale set stops the whole lot from being built" {
  with_pairs(crossed_pairs, () => {
    expect send("ann", "LOT pair 3") == lot_of_pairs("MOST", 1)
    expect send("bo", "REMEASURE F1 t=0") == "OK"
    expect send("ann", "BUILD run\nCHECK 2\nCHECK 1") == "ERR stale F1\nERR stale F1\nOK"
    expect send("ann", "ASSEMBLY run-1") == "ERR no_assembly run-1"
  })
}

test "a build is refused for a long name, then for a taken one, and then for a set" {
  with_pairs(crossed_pairs, () => {
    load_shims()
    expect send("ann", "LOT pair 2") == lot_of_pairs("FULL", 1)
    first = sets_in(send("bo", "LOT stack 5"))[0][0]
    expect send("bo", "COMMIT 1 run-2") == "OK"
    expect send("bo", "BUILD stacks\nCHECK 2") == "ERR assembled {first}\nOK"
    expect send("bo", "BUILD run") == "ERR exists run-2"
    expect send("ann", "BUILD run") == "ERR exists run-2"
    expect send("ann", "BUILD {"n".repeat(39)}") == "ERR bad {"n".repeat(39)}"
    expect send("ann", "BUILD {"n".repeat(38)}") == "OK"
  })
}

test "a name has to leave room for the highest number, even if a lower one is taken" {
  name = "n".repeat(38)
  with_many_lenses(() => {
    expect send("ann", "DESIGN one\nSLOT a lens\nTOLERANCE t -99..99 a.t=1\nEND") == "OK"
    expect send("ann", "LOT one 10").starts_with("OK 11\n")
    expect send("ann", "COMMIT 1 {name}-1\nBUILD {name}") == "OK\nERR bad {name}"
  })
}

test "a lot outlasts a new search and 1,000 newer drafts" {
  with_pairs(crossed_pairs, () => {
    expect send("ann", "LOT pair 2") == lot_of_pairs("FULL", 1)
    for n in 1..=33 { expect send("ann", "ADD H{n} shim t=0") == "OK" }

    expect send("ann", "{stack}\nSEARCH stack").starts_with("OK\nOK")
    expect send("ann", "NEXT\n".repeat(1_000)).count("SET ") == 1_000
    expect send("ann", "CHECK 2\nBUILD batch") == "ERR no_draft 2\nOK"
    expect send("ann", "ASSEMBLY batch-2") == assembly_of_c2
  })
}

// Returns whether all of the lot of pairs was built with this name, and checks that otherwise none
// of it was.
fn is_built(name: Str) -> Bool {
  found = [1, 2].count(n => send("auditor", "ASSEMBLY {name}-{n}").starts_with("OK"))
  expect found != 1
  found == 2
}

fn pairs_assembled() -> Int {
  ["C1", "C2", "F1", "F2"].count(
    serial => send("auditor", "PART {serial}") == "ERR assembled {serial}"
  )
}

test "when benches race to build, commit or remeasure the same parts, one of them wins" {
  (rival, parts_taken) = each(("BUILD other", 4), ("COMMIT 2 other", 2), ("REMEASURE F1 t=0", 0))
  with_pairs(crossed_pairs, () => {
    for bench in ["ann", "bo"] { expect send(bench, "LOT pair 2") == lot_of_pairs("FULL", 1) }

    (mine, theirs) =
      simulate(only: [], () => tasks.all(() => send("ann", "BUILD batch"), () => send("bo", rival)))
    expect (mine == "OK") != (theirs == "OK")
    expect is_built("batch") == (mine == "OK")
    expect pairs_assembled() == if mine == "OK" { 4 } else { parts_taken }
  })
}

test "whatever fails, a build makes all of its assemblies or none, and a confirmed one is kept" {
  with_pairs(crossed_pairs, () => {
    expect send("ann", "LOT pair 2") == lot_of_pairs("FULL", 1)
    reply = simulate(() => send("ann", "BUILD batch"))
    if is_built("batch") {
      expect reply != "ERR not_saved change" and pairs_assembled() == 4
    } else {
      expect reply != "OK" and pairs_assembled() == 0
    }
  })
}

test "a build that can't be saved says so, and can be tried again" {
  with_pairs(crossed_pairs, () => {
    expect send("ann", "LOT pair 2") == lot_of_pairs("FULL", 1)
    set_disk_fault(:full)
    expect send("ann", "BUILD batch") == "ERR not_saved change"
    set_disk_fault(:ok)
    expect send("ann", "BUILD batch") == "OK"
  })
}

// ## Replacing

// C1 goes with F1, C2 with F2, and C3 with F3.
const exact_pairs: PairStock = PairStock { crowns: [0, 10, 20], flints: [0, -10, -20] }

const lot_of_exact_pairs = """
  OK 4
  LOT 3 FULL
  SET 1 front=C1 rear=F1 | focus=0
  SET 2 front=C2 rear=F2 | focus=0
  SET 3 front=C3 rear=F3 | focus=0
  """

test "a lot is mended one part at a time, and each set is built under its old number" {
  with_pairs(exact_pairs, () => {
    expect send("ann", "REPLACE F2") == "ERR no_lot session"
    expect send("ann", "LOT pair 3") == lot_of_exact_pairs
    expect send("ann", "REPLACE") == "ERR usage REPLACE"
    expect send("ann", "REPLACE F9") == "ERR not_in_lot F9"
    expect send("ann", "REPLACE F2") == "ERR no_match F2"

    // A removed part gives way to the first that will do, and not to the best.
    for part in ["F6 flint t=-10", "F5 flint t=-8", "F4 flint t=-13"] {
      expect send("bo", "ADD {part}") == "OK"
    }

    expect send("bo", "REMOVE F2") == "OK"
    expect send("ann", "BUILD kit") == "ERR no_part F2"
    expect send("ann", "REPLACE f2") == "SET 4 front=C2 rear=F5 | focus=2"
    expect send("ann", "CHECK 4\nREPLACE F2") == "OK\nERR not_in_lot F2"

    // A remeasured part stays if it still suits.
    expect send("ann", "ADD C0 crown t=0\nREMEASURE C1 t=1") == "OK\nOK"
    expect send("ann", "REPLACE C1") == "SET 5 front=C1 rear=F1 | focus=1"
    expect send("ann", "CHECK 1") == "ERR stale C1"

    // One that's unchanged doesn't, but it's still in stock.
    expect send("ann", "ADD B7 crown t=19") == "OK"
    expect send("ann", "REPLACE C3") == "SET 6 front=B7 rear=F3 | focus=-1"
    expect send("ann", "PART C3\nCHECK 3") == "OK C3 crown t=20\nOK"

    // Nor does one that no longer suits.
    expect send("ann", "REMEASURE F1 t=7") == "OK"
    expect send("ann", "REPLACE C1\nREPLACE F1") == "ERR no_match C1\nERR no_match F1"
    expect send("ann", "ADD F7 flint t=-1") == "OK"
    expect send("ann", "REPLACE F1") == "SET 7 front=C1 rear=F7 | focus=0"

    expect send("ann", "BUILD kit\nREPLACE F7") == "OK\nERR assembled C1"
    power_loss()
    start([])
    expect send("cy", "ASSEMBLY kit-1")
      == "OK 3\nDESIGN pair\nSLOT front C1 crown t=1\nSLOT rear F7 flint t=-1"
    expect send("cy", "ASSEMBLY kit-2")
      == "OK 3\nDESIGN pair\nSLOT front C2 crown t=10\nSLOT rear F5 flint t=-8"
    expect send("cy", "ASSEMBLY kit-3")
      == "OK 3\nDESIGN pair\nSLOT front B7 crown t=19\nSLOT rear F3 flint t=-20"
  })
}

test "a part isn't taken from another set of the lot, until it's let go and remeasured" {
  with_pairs(exact_pairs, () => {
    expect send("ann", "LOT pair 3") == lot_of_exact_pairs
    expect send("bo", "REMEASURE F1 t=-10\nREMOVE F2") == "OK\nOK"
    expect send("ann", "REPLACE F2") == "ERR no_match F2"
    expect send("bo", "ADD F4 flint t=0") == "OK"
    expect send("ann", "REPLACE F1") == "SET 4 front=C1 rear=F4 | focus=0"
    expect send("ann", "REPLACE F2\nREMEASURE F1 t=-10") == "ERR no_match F2\nOK"
    expect send("ann", "REPLACE F2\nBUILD kit") == "SET 5 front=C2 rear=F1 | focus=0\nOK"
  })
}

test "a part that was removed and added again stays only if it suits" {
  (part, set) = each(
    ("flint t=-9", "rear=F2 | focus=1"),
    ("crown t=-9", "rear=F0 | focus=0"),
    ("flint r=-9", "rear=F0 | focus=0"),
  )

  with_pairs(exact_pairs, () => {
    expect send("ann", "LOT pair 3") == lot_of_exact_pairs
    expect send("bo", "ADD F0 flint t=-10\nREMOVE F2\nADD F2 {part}") == "OK\nOK\nOK"
    expect send("ann", "REPLACE F2") == "SET 4 front=C2 {set}"
  })
}

test "a replacement leaves the search as it was, and doesn't count as offered by it" {
  with_pairs(exact_pairs, () => {
    expect send("ann", "LOT pair 3") == lot_of_exact_pairs
    expect send("ann", "ADD F4 flint t=2\nSEARCH pair front=C1") == "OK\nOK front=1 rear=4"
    expect send("ann", "NEXT") == "SET 4 front=C1 rear=F1 | focus=0"
    expect send("ann", "REPLACE F1") == "SET 5 front=C1 rear=F4 | focus=2"
    expect send("ann", "NEXT\nNEXT") == "SET 6 front=C1 rear=F4 | focus=2\nDONE"
  })
}

test "a replacement reserves nothing, and a bench that loses the race for it can mend again" {
  with_pairs(exact_pairs, () => {
    expect send("ann", "LOT pair 3") == lot_of_exact_pairs
    expect send("bo", "ADD C4 crown t=10\nADD F4 flint t=-10\nADD F5 flint t=-9") == "OK\nOK\nOK"
    expect send("ann", "REPLACE F2") == "SET 4 front=C2 rear=F4 | focus=0"
    expect send("bo", "REMOVE F2\nSEARCH pair front=C4 rear=F4\nNEXT")
      .contains("\nSET 1 front=C4 rear=F4 ")

    replies = simulate(only: [], () => {
      tasks.all(() => send("ann", "BUILD kit"), () => send("bo", "COMMIT 1 job"))
    })

    if replies == ("OK", "ERR assembled F4") { return }
    expect replies == ("ERR assembled F4", "OK")
    expect send("ann", "REPLACE F4\nBUILD kit") == "SET 5 front=C2 rear=F5 | focus=1\nOK"
  })
}

test "a lot can be mended after 1,000 newer drafts, but not after a lot with no sets" {
  with_pairs(exact_pairs, () => {
    expect send("ann", "LOT pair 3") == lot_of_exact_pairs
    for n in 1..=33 { expect send("ann", "ADD H{n} shim t=0") == "OK" }

    expect send("ann", "ADD F4 flint t=1\n{stack}\nSEARCH stack").starts_with("OK\nOK\nOK")
    expect send("ann", "NEXT\n".repeat(1_000)).count("SET ") == 1_000
    expect send("ann", "CHECK 1\nREPLACE F1")
      == "ERR no_draft 1\nSET 1004 front=C1 rear=F4 | focus=1"
    expect send("ann", "DESIGN none\nSLOT a prism\nTOLERANCE t 0..0 a.t=1\nEND") == "OK"
    expect send("ann", "LOT none 1\nREPLACE F4") == "OK 1\nLOT 0 MOST\nERR no_lot session"
  })
}

// A flint that measures 0 or 1 suits either crown.
const close_pairs: PairStock = PairStock { crowns: [0, 2], flints: [1, -3], focus: "-2..3" }

// The lot has C1 with F1, and C2 with F2. Then F3 takes the place of F1.
fn chip_first_flint() {
  expect send("ann", "LOT pair 2")
    == "OK 3\nLOT 2 FULL\nSET 1 front=C1 rear=F1 | focus=1\nSET 2 front=C2 rear=F2 | focus=-1"
  expect send("ann", "ADD F3 flint t=0\nREPLACE F1") == "OK\nSET 3 front=C1 rear=F3 | focus=0"
}

// This leaves C1 with F3, and C2 with F1.
fn chip_and_remeasure_flints() {
  chip_first_flint()
  expect send("ann", "REPLACE F2\nREPLACE F3") == "ERR no_match F2\nERR no_match F3"
  expect send("ann", "PART F1\nCHECK 1") == "OK F1 flint t=1\nOK"
  expect send("ann", "ADD F4 flint t=0\nREPLACE F2") == "OK\nSET 4 front=C2 rear=F4 | focus=2"
  expect send("ann", "REMEASURE F1 t=1\nREPLACE F4") == "OK\nSET 5 front=C2 rear=F1 | focus=3"
}

test "a part that was taken out of a lot isn't put back until it has been remeasured" {
  with_pairs(close_pairs, chip_and_remeasure_flints)
}

test "a part that was taken out of a lot is ordinary stock to a new lot, in any session" {
  bench = each("ann", "bo")
  with_pairs(close_pairs, () => {
    chip_first_flint()
    expect send(bench, "REMOVE C2\nREMEASURE C1 t=2\nREMOVE F2") == "OK\nOK\nOK"
    expect send(bench, "LOT pair 1").ends_with(" front=C1 rear=F3 | focus=2")
    expect send(bench, "REPLACE F3").ends_with(" front=C1 rear=F1 | focus=3")
  })
}

test "a set's other parts are taken as they're measured now, unless they've gone or don't suit" {
  with_pairs(close_pairs, () => {
    chip_and_remeasure_flints()
    expect send("ann", "REMEASURE C1 t=1\nREMEASURE F3 t=1") == "OK\nOK"
    expect send("ann", "REPLACE C1") == "SET 6 front=C1 rear=F3 | focus=2"
    expect send("ann", "CHECK 6\nCHECK 3\nREPLACE F3") == "OK\nERR stale C1\nERR no_match F3"
    expect send("ann", "REMEASURE C2 t=3\nREMEASURE F1 t=9") == "OK\nOK"
    expect send("ann", "REPLACE C2\nREPLACE F1") == "ERR no_match C2\nERR no_match F1"
    expect send("ann", "ADD F5 flint t=-4\nREPLACE F1") == "OK\nSET 7 front=C2 rear=F5 | focus=-1"
    expect send("ann", "BUILD tray\nASSEMBLY tray-2")
      == "OK\nOK 3\nDESIGN pair\nSLOT front C2 crown t=3\nSLOT rear F5 flint t=-4"

    expect send("ann", "ADD C3 crown t=-2\nLOT pair 1")
      .ends_with("\nSET 8 front=C3 rear=F4 | focus=-2")
    expect send("ann", "REMOVE C3\nREPLACE F4") == "OK\nERR no_part C3"
    expect send("ann", "ADD C3 {each("prism t=5", "crown r=5")}\nREPLACE F4") == "OK\nERR stale C3"
    expect send("ann", "REMOVE C3\nADD C3 crown t=5") == "OK\nOK"
    expect send("ann", "REPLACE F4") == "SET 9 front=C3 rear=F2 | focus=2"

    // A remeasuring that's refused ends no draft.
    expect send("ann", "REMEASURE C3 tt=5\nCHECK 9") == "ERR missing t\nOK"
    expect send("ann", "REMEASURE C1 r=0") == "ERR assembled C1"
  })
}

// ## Connections

test "a blank line gets no reply" {
  with_server(() => { expect send("ann", "\nPART C1") == "ERR no_part C1" })
}

test "a command in lower case costs neither the draft nor the search" {
  with_many_lenses(() => {
    load_mismatched_rings()
    expect send("ann", "ADD B5 outer d=13\nSEARCH rings\nNEXT").contains("\nSET 1 ")
    expect send("ann", "commit 1 job-1") == "ERR unknown command"
    expect send("ann", "COMMIT 1 job-1\nPART B5\nNEXT") == "OK\nERR assembled B5\nDONE"
  })
}

test "until a request has succeeded, an unknown command hangs up, and no later line is run" {
  (requests, replies) = each(
    ("stock lens\n", "ERR unknown command\n"),
    ("HELLO\nADD C1 crown\n", "ERR unknown command\n"),
    ("PART nosuch\nhello\nREMOVE S2\n", "ERR no_part NOSUCH\nERR unknown command\n"),
    (
      "\nSEARCH triplet\nNEXT\nhello\nREMOVE S2\n",
      "ERR no_design triplet\nERR no_search session\nERR unknown command\n",
    ),
  )

  with_many_lenses(() => {
    reply = write_bytes("stranger", requests, 1s)
    expect reply.bytes() == replies and reply.is_closed()
    expect send("ann", "PART S2\nPART C1") == "OK S2 spacer len=2\nERR no_part C1"
  })
}

test "after any reply but a refusal, an unknown command closes nothing, and a long line does" {
  with_workshop(() => {
    expect send("ann", each("PART C1", "STOCK prism", "ADD P1 prism", "SEARCH doublet"))
      .starts_with("OK")
    expect send("ann", "PART C9\nhello") == "ERR no_part C9\nERR unknown command"

    reply = write_bytes("ann", "PART {"1".repeat(70_000)}\n", 1s)
    expect reply.bytes() == "ERR too_long request\n" and reply.is_closed()
  })
}

// A line that isn't a command, which is made from the request that's due or from any bytes.
type Slip = lower_case | first_letter_lost | noise(List<u8>)
type Slips = List<Slip> where it.size <= 3

fn Slip.line(self, request: Str) -> List<u8> {
  match self {
    :lower_case => concat([request.lower_ascii(), "\n"])
    :first_letter_lost => concat([request[1..], "\n"])
    :noise(bytes) => concat(["?", bytes.filter(byte => byte != '\n'), "\n"])
  }
}

test "unknown commands change no other reply, wherever they come in a search" (slips: [Slips; 6]) {
  dialogue: List<(Text, Text)> = [
    ("NEXT 3", "LIMIT"),
    ("NEXT 1", "SET 1 {set_of_c1}"),
    ("CHECK 2", "ERR no_draft 2"),
    ("NEXT", "SET 2 {set_of_c2}"),
    ("COMMIT 1 job-1", "OK"),
    ("NEXT", "DONE"),
  ]

  with_workshop(() => {
    expect send("ann", "SEARCH doublet") == "OK front=2 gap=2 rear=2"
    for i, (request, reply) in dialogue {
      for slip in slips[i] {
        expect write_bytes("ann", slip.line(request), 1s).bytes() == "ERR unknown command\n"
      }

      expect send("ann", request) == reply
    }
  })
}

test "a line that's too long is refused" {
  with_server(() => {
    expect send("ann", "PART {"1".repeat(70_000)}") == "ERR too_long request"
  })
}

test "a design can be typed by hand, a line every two minutes" {
  with_workshop(() => {
    draft_c1("ann")
    for line in "DESIGN typed\n{doublet}".lines() {
      expect send("ann", line) == ""
      wait(2m, jumps: 2)
    }

    expect send("ann", "END\nCHECK 1") == "OK\nOK"
  })
}

type PieceSize = Size where 1 <= it <= 200
type PieceSizes = List<PieceSize> where it.size <= 3

test "a session ends only after eight hours of silence, wherever it pauses" (sizes: PieceSizes) {
  with_workshop(() => {
    draft_c1("ann")
    var unsent: Text = "CHECK 1\n\nDESIGN typed\n{doublet}\nEND\nCHECK 1\n", replies = List<u8>()
    for size in sizes {
      if size >= unsent.size { continue }
      replies.extend(write_bytes("ann", unsent[..size], 1s).bytes())
      unsent = unsent[size..]
      wait(8h - 1m, jumps: 2)
    }

    replies.extend(write_bytes("ann", unsent, 1s).bytes())
    expect replies == "OK\nOK\nOK\n"

    wait(8h + 1m, jumps: 2)
    expect write_bytes("ann", "", 1s).is_closed()
  })
}

test "a shutdown doesn't wait for an idle client" {
  with_server(() => {
    expect send("ann", "ADD C1 crown") == "OK"
    since = checkpoint()
    send_sigterm()
    expect since.exit_codes() == [0]
    expect checkpoint().at - since.at < 1000
  })
}
