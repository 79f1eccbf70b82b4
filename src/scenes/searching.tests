// Scenes of SEARCH and NEXT.
import server/scenarios
import ./fixtures {
  add_drawn_parts, load_lens_design, load_mismatched_rings, send, set_of_c1, set_of_c2, six_lenses,
  triplets, with_many_lenses, with_server, with_workshop,
}

with scenarios

// ## Searching

test "a search offers each acceptable set once, and then says that it's done" {
  with_workshop(() => {
    expect send("ann", "NEXT") == "ERR no_search session"
    expect send("ann", "SEARCH doublet") == "OK front=2 gap=2 rear=2"
    expect send("ann", "NEXT") == "SET 1 {set_of_c1}"
    expect send("ann", "SEARCH triplet") == "ERR no_design triplet"
    expect send("ann", "NEXT") == "SET 2 {set_of_c2}"
    expect send("ann", "NEXT\nNEXT") == "DONE\nDONE"
  })
}

test "a search that its work limit stops says so, and carries on from there" {
  with_workshop(() => {
    expect send("ann", "SEARCH doublet") == "OK front=2 gap=2 rear=2"
    expect send("ann", "NEXT 3") == "LIMIT"
    expect send("ann", "NEXT 1") == "SET 1 {set_of_c1}"
  })
}

test "a part that lacks a measurement isn't taken to be perfect" {
  with_workshop(() => {
    expect send("ann", "REMOVE C1\nADD C1 crown thickness=4\nREMOVE C2") == "OK\nOK\nOK"
    expect send("ann", "SEARCH doublet") == "OK front=0 gap=2 rear=2"
    expect send("ann", "NEXT") == "NONE"
  })
}

test "a part that goes during a search isn't offered" {
  with_workshop(() => {
    expect send("ann", "SEARCH doublet") == "OK front=2 gap=2 rear=2"
    expect send("bo", "REMOVE S1") == "OK"
    expect send("ann", "NEXT\nNEXT") == "SET 1 {set_of_c2}\nDONE"
  })
}

test "a search takes in new parts before it says that no set exists" {
  with_workshop(() => {
    expect send("bo", "REMOVE C1\nREMOVE C2") == "OK\nOK"
    expect send("ann", "SEARCH doublet\nNEXT") == "OK front=0 gap=2 rear=2\nNONE"
    expect send("bo", "ADD P1 prism angle=0") == "OK"
    expect send("ann", "NEXT") == "NONE"
    expect send("bo", "ADD C1 crown thickness=4 radius=1") == "OK"
    expect send("ann", "NEXT") == "SET 1 {set_of_c1}"

    expect send("bo", "ADD C2 crown thickness=-6 radius=0") == "OK"
    expect send("ann", "NEXT\nNEXT") == "SET 2 {set_of_c2}\nDONE"
  })
}

test "a search says at once that the spacers have run short, and finds a set when one is added" {
  // There are two spacers for three slots. A third with too much wedge is no help.
  var spacers: List<Text> = ["S1 spacer wedge=0", "S2 spacer wedge=1"]
  if each(false, true) { spacers.push("S3 spacer wedge=3") }

  lenses = List.filled_by(40, i => "L{i} lens thickness={i - 20}")
  lens_slots = List.filled_by(6, i => "SLOT l{i} lens\n").join("")
  lens_terms = List.filled_by(6, i => "l{i}.thickness=1").join(" ")
  gaps = List.filled_by(3, i => "SLOT g{i} spacer\nTOLERANCE w{i} -2..2 g{i}.wedge=1\n").join("")
  with_server(() => {
    expect send("ann", "DESIGN zoom\n{lens_slots}{gaps}TOLERANCE focus -5..5 {lens_terms}\nEND")
      == "OK"
    for part in lenses + spacers { expect send("ann", "ADD {part}") == "OK" }

    expect send("ann", "SEARCH zoom").starts_with("OK")
    expect send("ann", "NEXT") == "NONE"
    expect send("ann", "ADD S4 spacer wedge=-2") == "OK"
    expect send("ann", "NEXT").starts_with("SET 1 ")
  })
}

// ## Scarce parts

test "the only spacer that suits a slot is left for it" {
  with_many_lenses(() => {
    load_lens_design("one", 6, [
      "SLOT front spacer",
      "SLOT back spacer",
      "TOLERANCE focus -10..10 {six_lenses} front.len=60 back.len=1",
      "TOLERANCE air -1..1 back.len=1",
    ])

    expect send("ann", "SEARCH one") == "OK l1=41 l2=41 l3=41 l4=41 l5=41 l6=41 front=5 back=5"
    reply = send("ann", "NEXT")
    expect reply.starts_with("SET 1 ") and reply.contains(" back=S1 ") and reply.ends_with(" air=0")
    expect send("ann", "SEARCH one front=S1\nNEXT").ends_with(" front=1 back=5\nNONE")
  })
}

test "two slots don't take both of the spacers that suit a third" {
  with_many_lenses(() => {
    expect send("ann", "ADD S6 spacer len=1") == "OK"
    load_lens_design("two", 6, [
      "SLOT front spacer",
      "SLOT mid spacer",
      "SLOT back spacer",
      "TOLERANCE focus -10..10 {six_lenses} front.len=60 mid.len=50 back.len=1",
      "TOLERANCE air -1..1 back.len=1",
    ])

    expect send("ann", "SEARCH two").ends_with(" front=6 mid=6 back=6")
    reply = send("ann", "NEXT")
    expect reply.starts_with("SET 1 ")
    expect reply.contains(" back=S1 ") or reply.contains(" back=S6 ")
  })
}

test "the lenses are chosen to cancel a spacer that its slot can really have" {
  // Either `front` or `mid` has to do without S1 and S6, which takes a lot of canceling.
  more_slots = List.filled_by(10, i => "SLOT m{i} lens").join("\n")
  more_lenses = List.filled_by(10, i => "m{i}.t=7").join(" ")
  with_many_lenses(() => {
    expect send("ann", "ADD S6 spacer len=0\nREMOVE S3\nREMOVE S5") == "OK\nOK\nOK"
    load_lens_design("long", 6, [
      more_slots,
      "SLOT front spacer",
      "SLOT mid spacer",
      "SLOT back spacer",
      "TOLERANCE focus -10..10 {six_lenses} {more_lenses} front.len=600 mid.len=500",
      "TOLERANCE air -1..1 back.len=1",
    ])

    expect send("ann", "SEARCH long{each("", " back=S1")}\nNEXT").contains("\nSET 1 ")
  })
}

test "a search says at once that no two rings fit, each time that it starts" {
  with_many_lenses(() => {
    load_mismatched_rings()
    expect send("ann", "SEARCH rings\nNEXT").ends_with(" a=4 b=4\nNONE")

    expect send("ann", "ADD B5 outer d=13") == "OK"
    reply = send("ann", "NEXT")
    expect reply.starts_with("SET 1 ")
      and reply.contains(" a=A3 b=B5 ")
      and reply.ends_with(" fit=-1")
    expect send("bo", "SEARCH rings a=A2\nNEXT").ends_with(" a=1 b=5\nNONE")
    expect send("ann", "COMMIT 1 job-1\nPART B5\nNEXT") == "OK\nERR assembled B5\nDONE"
  })
}

// ## Stray parts

const ten_lenses = "l1.t=-5 l2.t=-4 l3.t=-4 l4.t=1 l5.t=-3 l6.t=-1 l7.t=-1 l8.t=5 l9.t=-2 l10.t=5"

fn first_reply(search: Str) -> Text { send("ann", "SEARCH {search}\nNEXT").lines()[1] }

test "stray lenses hold no search up, and a set that has them is still offered" {
  with_many_lenses(() => {
    load_lens_design("ten", 10, ["TOLERANCE focus -10..10 {ten_lenses}"])
    expect send("ann", "ADD L42 lens t=1000") == "OK"
    expect first_reply("ten").starts_with("SET ")
    for t in [2000, -100_000, 1000] {
      expect send("ann", "REMEASURE L42 t={t}") == "OK"
      expect first_reply("ten").starts_with("SET ")
    }

    expect first_reply("ten l1=L42") == "NONE"
    expect send("ann", "ADD L43 lens t=1001") == "OK"
    expect first_reply("ten").starts_with("SET ")
    reply = first_reply("ten l1=L42")
    expect reply.starts_with("SET 6 l1=L42 ") and reply.contains("=L43 ")
  })
}

test "stray lenses that nothing can make up for don't keep a search from saying NONE" {
  with_many_lenses(() => {
    load_lens_design("far", 10, ["TOLERANCE focus 700..710 {ten_lenses}"])
    expect first_reply("far") == "NONE"
    for n, t in [100_000, -371_000] {
      expect send("ann", "ADD X{n} lens t={t}") == "OK"
      expect first_reply("far") == "NONE"
      expect send("ann", "LOT far 1") == "OK 1\nLOT 0 MOST"
    }

    expect send("ann", "ADD X2 lens t=-140") == "OK"
    expect first_reply("far").contains("=X2 ")
  })
}

test "a stray part of each kind holds no search up" {
  set_time_limit(120s)
  with_server(() => {
    add_drawn_parts(["ku", "kv", "kw", "kg"], 300)
    for kind in ["u", "v", "w", "g"] {
      expect send("ann", "ADD {kind}X k{kind} t=0 r=99999") == "OK"
    }

    expect send("ann", triplets) == "OK"
    expect send("ann", "SEARCH triplets\nNEXT").starts_with("OK u=301 v=301 w=301 g=301\nSET 1 ")
  })
}

// ## Pins

test "every set has the pinned parts" {
  with_workshop(() => {
    expect send("ann", "SEARCH doublet rear=f2") == "OK front=2 gap=2 rear=1"
    expect send("ann", "NEXT\nNEXT") == "SET 1 {set_of_c2}\nDONE"
    expect send("ann", "SEARCH doublet rear=F2 front=C1\nNEXT") == "OK front=1 gap=2 rear=1\nNONE"
  })
}

test "a pin has to be a part in stock that suits its slot" {
  with_workshop(() => {
    expect send("ann", "ADD C3 crown thickness=0") == "OK"
    expect send("ann", "SEARCH doublet back=C1") == "ERR no_slot back"
    expect send("ann", "SEARCH doublet front=C9") == "ERR no_part C9"
    expect send("ann", "SEARCH doublet front=F1") == "ERR wrong_kind F1"
    expect send("ann", "SEARCH doublet front=C3") == "ERR unmeasured C3"
    expect send("ann", "SEARCH doublet front=C1 front=C2") == "ERR repeated front"
    expect send("ann", "SEARCH doublet front=C1 rear=C1") == "ERR repeated C1"
    expect send("ann", "SEARCH doublet front") == "ERR bad front"
  })
}

test "a search follows a pinned part's new measurements, and says if it can't be used" {
  with_workshop(() => {
    expect send("ann", "SEARCH doublet front=C1") == "OK front=1 gap=2 rear=2"
    expect send("bo", "REMEASURE C1 thickness=3 radius=1") == "OK"
    expect send("ann", "NEXT") == "SET 1 front=C1 gap=S1 rear=F1 | focus=-2 spherical=-1"
    expect send("bo", "REMOVE C1\nADD C1 crown thickness=3") == "OK\nOK"
    expect send("ann", "NEXT 1") == "ERR unmeasured C1"
    expect send("bo", "REMOVE C1") == "OK"
    expect send("ann", "NEXT 1") == "ERR no_part C1"
  })
}
