// What the *scenes* share. A scene runs the real main on a simulated network, disk and clock.
import server/scenarios { write_bytes }
import ../main

with scenarios

// ## The server

pub fn with_server(scene: fn()) {
  scenarios.run(main.main, settings: ["--listen", "127.0.0.1:8090"], scene)
}

// Sends a request on the named connection, which stays open. The reply is empty if none came.
pub fn send(connection: Str, request: Str) -> Text {
  write_bytes(connection, "{request}\n", 10s).bytes().utf8_lossy().trim_end()
}

// The serial numbers in each of a lot's sets, in the order of their slots.
pub fn sets_in(reply: Str) -> List<List<Text>> {
  reply.lines()[2..].map(line => {
    line.cut('|').0.words().list()[2..].map(word => "{word.cut('=').1 else ""}")
  })
}

// ## A workshop of doublets

pub const doublet = """
  SLOT front crown
  SLOT gap spacer
  SLOT rear flint
  TOLERANCE focus -3..3 front.thickness=3 gap.length=1 rear.thickness=2
  TOLERANCE spherical -4..4 front.radius=2 rear.radius=-1
  """

// Two sets are acceptable: C1, S1 and F1, or C2, S2 and F2.
pub fn with_workshop(scene: fn()) {
  with_server(() => {
    expect send("setup", "DESIGN doublet\n{doublet}\nEND") == "OK"
    stock = [
      "C1 crown thickness=4 radius=1",
      "C2 crown thickness=-6 radius=0",
      "S1 spacer length=1",
      "S2 spacer length=8",
      "F1 flint thickness=-6 radius=3",
      "F2 flint thickness=4 radius=-4",
    ]
    for part in stock { expect send("setup", "ADD {part}") == "OK" }

    scene()
  })
}

pub const set_of_c1 = "front=C1 gap=S1 rear=F1 | focus=1 spherical=-1"
pub const set_of_c2 = "front=C2 gap=S2 rear=F2 | focus=-2 spherical=4"

// Gives the connection a draft, numbered 1, of C1, S1 and F1.
pub fn draft_c1(connection: Str) {
  expect send(connection, "SEARCH doublet front=C1\nNEXT").ends_with("\nSET 1 {set_of_c1}")
}

// ## Many lenses

pub const six_lenses = "l1.t=7 l2.t=7 l3.t=7 l4.t=7 l5.t=7 l6.t=7"

// There are billions of ways to put these lenses in six slots, so no search can try them all.
pub fn with_many_lenses(scene: fn()) {
  with_server(() => {
    for n in 1..=41 { expect send("ann", "ADD L{n} lens t={n - 21}") == "OK" }
    for i, len in [0, 2, -2, 3, -3] { expect send("ann", "ADD S{i + 1} spacer len={len}") == "OK" }

    scene()
  })
}

// The design begins with slots for this many lenses, which are named l1, l2 and so on.
pub fn load_lens_design(name: Str, lens_count: Size, rest: [Str]) {
  lens_slots = List.filled_by(lens_count, i => "SLOT l{i + 1} lens\n").join("")
  expect send("ann", "DESIGN {name}\n{lens_slots}{rest.join("\n")}\nEND") == "OK"
}

// Each inner ring is at least 2 from each outer one.
pub fn load_mismatched_rings() {
  for n in 1..=4 {
    expect send("ann", "ADD A{n} inner d={4 * n}\nADD B{n} outer d={4 * n + 2}") == "OK\nOK"
  }

  load_lens_design("rings", 6, [
    "SLOT a inner",
    "SLOT b outer",
    "TOLERANCE focus -10..10 {six_lenses}",
    "TOLERANCE fit -1..1 a.d=1 b.d=-1",
  ])
}

// ## Pairs

// The thicknesses of C1, C2 and so on, and of F1, F2 and so on. A pair's focus error is their sum.
pub data PairStock { crowns: List<Int>, flints: List<Int>, focus: Text = "-2..2" }

pub fn with_pairs(stock: PairStock, scene: fn()) {
  with_server(() => {
    for n, t in stock.crowns { expect send("setup", "ADD C{n + 1} crown t={t}") == "OK" }
    for n, t in stock.flints { expect send("setup", "ADD F{n + 1} flint t={t}") == "OK" }

    tolerance = "TOLERANCE focus {stock.focus} front.t=1 rear.t=1"
    expect send("setup", "DESIGN pair\nSLOT front crown\nSLOT rear flint\n{tolerance}\nEND") == "OK"
    scene()
  })
}

// C1 and F1 make the best pair, but leave no other.
pub const crossed_pairs: PairStock = PairStock { crowns: [0, 2, 9], flints: [0, 2, 20] }

pub const pair_sets = ["front=C1 rear=F2 | focus=2", "front=C2 rear=F1 | focus=2"]

pub fn lot_of_pairs(verdict: Str, first_number: Int) -> Text {
  "OK 3\nLOT 2 {verdict}\nSET {first_number} {pair_sets[0]}\nSET {first_number + 1} {pair_sets[1]}"
}

// ## Stacks of shims

pub const stack = """
  DESIGN stack
  SLOT a shim
  SLOT b shim
  SLOT c shim
  TOLERANCE height 0..0 a.t=1 b.t=1 c.t=1
  END
  """

// H1, H2 and H3 make the best stack, but leave no other.
pub fn load_shims() {
  for n, t in [0, 1, -1, 5, -5, 6, -7] { expect send("setup", "ADD H{n + 1} shim t={t}") == "OK" }

  expect send("setup", stack) == "OK"
}

// ## Drawn triplets

// Adds this many parts of each kind, whose serial numbers begin with the kind's second letter.
pub fn add_drawn_parts(kinds: [Str], count: Size) {
  var x = 1
  for kind in kinds {
    for n in 1..=count {
      var request: Text = "ADD {kind[1..]}{n} {kind}"
      for measurement in ["t", "r"] {
        x = 75 * x % 65_537
        request.add(" {measurement}={x % 41 - 20}")
      }

      expect send("ann", request) == "OK"
    }
  }
}

pub const triplets = """
  DESIGN triplets
  SLOT u ku
  SLOT v kv
  SLOT w kw
  SLOT g kg
  TOLERANCE focus -15..15 u.t=3 v.t=-4 w.t=2 g.t=5
  TOLERANCE sph -15..15 u.r=4 v.r=3 w.r=-5 g.r=1
  TOLERANCE coma -15..15 u.t=2 u.r=-3 v.t=1 w.r=2 w.t=3
  END
  """
