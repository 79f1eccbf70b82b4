// Scenes of LOT.
import server/scenarios
import ./fixtures {
  add_drawn_parts, crossed_pairs, load_lens_design, load_mismatched_rings, load_shims, lot_of_pairs,
  pair_sets, send, set_of_c1, set_of_c2, sets_in, six_lenses, triplets, with_many_lenses,
  with_pairs, with_server, with_workshop,
}

with scenarios

test "a lot's sets are ordinary drafts, and reserve nothing" {
  with_workshop(() => {
    expect send("ann", "LOT doublet 2") == "OK 3\nLOT 2 FULL\nSET 1 {set_of_c1}\nSET 2 {set_of_c2}"
    expect send("ann", "LOT triplet 2") == "ERR no_design triplet"
    expect send("bo", "LOT doublet 2").starts_with("OK 3\nLOT 2 FULL\nSET 1 ")
    expect send("ann", "COMMIT 2 job-1\nCHECK 1") == "OK\nOK"
    expect send("bo", "CHECK 1\nCHECK 2") == "OK\nERR assembled C2"
  })
}

test "a lot is listed in the order of the stock, whichever sets are found first" {
  with_server(() => {
    expect send("ann", "DESIGN one\nSLOT a lens\nTOLERANCE t -9..9 a.t=1\nEND") == "OK"
    for t, serial in ["P2", "P_", "P10", "PA", "P1", "9", "P-"] {
      expect send("ann", "ADD {serial} lens t={t}") == "OK"
    }

    stock = send("ann", "STOCK lens").lines()[1..].map(line => "a={line.cut(' ').0}")
    lot = send("ann", "LOT one 7").lines()[2..].map(line => "{line.words().list()[2]}")
    expect lot == stock
  })
}

test "a lot is the most if a kind has too few parts for another set, or a slot too few that suit" {
  with_many_lenses(() => {
    load_lens_design("loose", 6, ["TOLERANCE focus -999..999 {six_lenses}"])
    expect send("ann", "LOT loose 7").starts_with("OK 7\nLOT 6 MOST\n")
    load_lens_design("aired", 6, ["SLOT back spacer", "TOLERANCE air -2..2 back.len=1"])
    expect send("ann", "LOT aired 7").starts_with("OK 4\nLOT 3 MOST\n")
  })
}

test "a lot says at once that there's no set, wherever a search would" {
  with_many_lenses(() => {
    load_mismatched_rings()
    expect send("ann", "LOT rings 3") == "OK 1\nLOT 0 MOST"
  })
}

test "a lot passes over a pair that would strand the rest, and leaves the search as it was" {
  with_pairs(crossed_pairs, () => {
    expect send("ann", "LOT pair 3") == lot_of_pairs("MOST", 1)
    expect send("ann", "SEARCH pair") == "OK front=3 rear=3"
    first = send("ann", "NEXT")
    expect send("ann", "LOT pair 2") == lot_of_pairs("FULL", 4)

    offers = [first, send("ann", "NEXT"), send("ann", "NEXT")]
    expect offers.map(offer => "{offer[..6]}") == ["SET 3 ", "SET 6 ", "SET 7 "]
    expect offers.map(offer => offer[6..]).sorted()
      == ["front=C1 rear=F1 | focus=0", pair_sets[0], pair_sets[1]]
    expect send("ann", "NEXT") == "DONE"
  })
}

const doublets = """
  DESIGN doublets
  SLOT p kp
  SLOT q kq
  TOLERANCE focus -18..18 p.t=3 q.t=2
  TOLERANCE sph -18..18 p.r=2 q.r=-3
  END
  """

test "100 pairs of lenses make 84 doublets, and no more" {
  with_server(() => {
    add_drawn_parts(["kp", "kq"], 100)
    expect send("ann", "PART P1\nPART Q100") == "OK P1 kp t=14 r=-12\nOK Q100 kq t=-9 r=6"
    expect send("ann", doublets) == "OK"
    expect send("ann", "LOT doublets 100").starts_with("OK 85\nLOT 84 MOST\n")
    expect send("ann", "LOT doublets 84").starts_with("OK 85\nLOT 84 FULL\n")
    expect send("ann", "LOT doublets 100 1").lines()[1].ends_with(" LIMIT")
  })
}

test "a lot trades parts between slots of the same kind" {
  with_server(() => {
    load_shims()
    reply = send("bo", "LOT stack 5")
    expect reply.starts_with("OK 3\nLOT 2 MOST\nSET 1 ") and reply.count(" | height=0") == 2
    expect sets_in(reply).map(set => set.sorted().join(" ")).sorted() == ["H1 H4 H5", "H2 H6 H7"]
  })
}

test "trading makes at least 48 triplets, where one at a time makes 45" {
  set_time_limit(120s)
  with_server(() => {
    add_drawn_parts(["ku", "kv", "kw", "kg"], 50)
    expect send("ann", triplets) == "OK"
    expect sets_in(send("ann", "LOT triplets 50")).size >= 48
    expect send("ann", "BUILD order-9") == "OK"
    expect send("ann", "SEARCH triplets\nNEXT").ends_with("\nNONE")
  })
}
