# Matched Lens Set Finder
This is a parts server for an optics workshop. No lens is made exactly to size, but one that's slightly thick can be rescued by a partner that's suitably thin. You tell the server how far each lens and spacer is from its nominal size, and how those deviations affect a design. It finds sets of parts whose errors cancel, one at a time or as a whole lot, and takes the ones that you choose out of stock.

## A first session
Build the server and start it. It keeps its data in the folder that you name.

    stet build
    tmp/main --listen 127.0.0.1:7400 --data data

In another terminal, connect with `nc 127.0.0.1 7400`. Type the lines that are marked `>` below, without the mark. The others are the server's replies.

### Finding one set
Load a design, which has a slot for each part, and tolerances that the parts have to meet together. Then add some measured parts, and search for a set that has the lens C1 in front.

    > DESIGN doublet
    > SLOT front crown
    > SLOT gap spacer
    > SLOT rear flint
    > TOLERANCE focus -3..3 front.thickness=3 gap.length=1 rear.thickness=2
    > TOLERANCE spherical -4..4 front.radius=2 rear.radius=-1
    > END
    OK
    > ADD C1 crown thickness=4 radius=1
    OK
    > ADD S1 spacer length=1
    OK
    > ADD F1 flint thickness=4 radius=-4
    OK
    > ADD F2 flint thickness=-6 radius=3
    OK
    > SEARCH doublet front=C1
    OK front=1 gap=1 rear=2
    > NEXT
    SET 1 front=C1 gap=S1 rear=F2 | focus=1 spherical=-1
    > NEXT
    DONE
    > COMMIT 1 job-17
    OK
    > PART F2
    ERR assembled F2

The thin F2 rescues the thick C1, since the focus error is 3×4 + 1×1 + 2×(−6) = 1. A set that's offered is only a *draft*. `COMMIT` makes draft 1 into the assembly `job-17`, and its parts leave the stock for good.

### Making a lot
To fill an order, ask for a *lot*, which is several sets that share no part. Carry on in the same session, with more parts.

    > ADD C2 crown thickness=-3 radius=-1
    OK
    > ADD C3 crown thickness=2 radius=0
    OK
    > ADD S2 spacer length=1
    OK
    > ADD S3 spacer length=0
    OK
    > ADD F3 flint thickness=-3 radius=1
    OK
    > LOT doublet 2
    OK 3
    LOT 2 FULL
    SET 2 front=C2 gap=S2 rear=F1 | focus=0 spherical=2
    SET 3 front=C3 gap=S3 rear=F3 | focus=0 spherical=-1

Suppose that F3 is chipped as you lay the sets out. Remove it, and add a spare. `REPLACE` mends the set that had it, and `BUILD` then commits the whole lot, as `order-1` and `order-2`.

    > REMOVE F3
    OK
    > ADD F4 flint thickness=-4 radius=2
    OK
    > REPLACE F3
    SET 4 front=C3 gap=S3 rear=F4 | focus=-2 spherical=-2
    > BUILD order
    OK
    > ASSEMBLY order-2
    OK 4
    DESIGN doublet
    SLOT front C3 crown thickness=2 radius=0
    SLOT gap S3 spacer length=0
    SLOT rear F4 flint thickness=-4 radius=2

## Before you rely on it
There's no sign-in, and whoever can reach the port can do everything. So listen only where every caller is trusted. Take care over these too:
- **A server that's started without its data folder begins empty,** and assembled serial numbers can then be added again. Once you have data, set `DATA_THERE=1`, and it will refuse to start without it.
- **Draft numbers begin again at 1 on each connection.** After you reconnect, an old number may name another set, and `COMMIT` would assemble that one.
- **A last line with no line ending isn't run,** and gets no reply. End each file that you pipe in with a newline.

## The protocol
A session is one TCP connection. A request is one line of words, apart from a design. Each gets one reply, and a listing is `OK n` followed by n lines. [NOTES.md](NOTES.md) has the finer rules that this page leaves out.

| Request | What it does |
|-|-|
| `ADD serial kind measurement=deviation …` | Puts a part in stock. |
| `REMEASURE serial measurement=deviation …` | Replaces a part's deviations, and invalidates the drafts that use it. It may add measurements, but one that's left out gets `ERR missing`. To drop one, `REMOVE` the part and `ADD` it again. |
| `REMOVE serial` | Takes a part out of stock, as when it's broken. |
| `PART serial`, `STOCK kind` | Shows a part, or lists the parts of a kind. |
| `DESIGN name`, its lines, `END` | Loads a design. Its lines are `SLOT name kind`, and then `TOLERANCE name low..high slot.measurement=weight …`. The error is the sum of each weight times its deviation, and both limits are included. |
| `SHOW design` | Lists a design's lines. |
| `SEARCH design slot=serial …` | Begins a search, with any parts pinned. The reply says how many parts can go in each slot. |
| `NEXT`, `NEXT steps` | Searches for another set, for up to a million steps or the number given. |
| `LOT design count`, `LOT design count steps` | Looks for up to `count` acceptable sets that share no part, for up to 20,000,000 steps or the number given. |
| `REPLACE serial` | Mends the set of the session's latest lot that has this part, with a part from stock for that slot. |
| `CHECK draft` | Says whether a draft can still be committed. |
| `COMMIT draft name` | Takes the draft's parts out of stock, as an assembly with that name. |
| `BUILD name` | Commits every set of the session's latest lot, or none, as assemblies `name-1` to `name-n` in the order that `LOT` listed them. A mended set keeps its place. |
| `ASSEMBLY name` | Lists an assembly's design, and its parts as they were measured. |

### Searches
| Reply to `NEXT` | What it means |
|-|-|
| `SET draft slot=serial … \| tolerance=error …` | This set is acceptable. The connection keeps it as a draft with that number. |
| `LIMIT` | The work limit stopped the search, and there may be more sets. `NEXT` carries on. A hard search may keep saying this, whether or not a set exists. Try pinning a scarce part, or send `SEARCH` again after adding parts. |
| `NONE` | The stock has no acceptable set. |
| `DONE` | The stock has no acceptable set besides those that this search has offered. |

A search leaves each slot a part that it can use. It ends at once if there are too few, or if a tolerance names just two slots and no two parts meet it. One that's hard for any other reason may still say `LIMIT`.

A few *strays*, such as a lens that was entered as 1000 for 10, don't hold up a search for sets of the other parts. `NEXT` also searches the stock without them, with as many steps again, and sets that have them are still offered. This has limits:
- A stray's effect on some tolerance, in some slot, is outside the rest by more than three times their whole spread.
- For each slot and tolerance, up to 10 parts count as strays, or a tenth of the parts if that's more, but always fewer than half.
- The search without them has room for 20,000 parts, shared equally among the slots. So with 4 slots it has them all, and with 32 the first 625 for each.
- Of the 16 farthest strays, a search sets aside those that it can quickly tell nothing will make up for, so they don't hold up `NONE` or `DONE` either.
- A set that needs strays, such as the partner of a pinned one, can still be slow to find or to rule out, and `NEXT` may say `LIMIT`. Pin the strays that you want.

### Lots
The reply to `LOT` is a listing. Its first line is `LOT n verdict`, and n `SET` lines follow, in the order of their first slot's serial number. Each is an ordinary draft, and nothing is reserved.

| Verdict | What it means |
|-|-|
| `FULL` | The lot has `count` sets. |
| `MOST` | The stock has no larger lot. |
| `LIMIT` | The sets are good, but a larger lot may exist. More steps may find one. If the stock was changing, ask again. |

How large a lot you get depends on the design. A *plain* `LOT` or `NEXT` is one that gives no number of steps.
- For two slots of different kinds, `LOT` finds the largest lot. With up to 500 parts of each, a plain one on an unchanging stock always says `FULL` or `MOST`.
- For other designs it trades parts between the sets to make as many as it can, and **more may exist.** It then says `MOST` only if there's no set at all, or if a slot or a kind has too few usable parts for another.
- With up to 8 slots and 500 parts of a kind, a plain one on an unchanging stock gets its count, or at least as many sets as a plain `NEXT` and a `COMMIT` in turn would.

A plain `LOT` answers within about ten seconds, at any size. A step of `LOT` is about the work of 25 steps of `NEXT`, or up to 80 when a lot falls short and is made again one set at a time.

### Replacing a part
`REPLACE` is for a part that's chipped or remeasured after its lot was laid out. The part may be in stock, removed or assembled. The slot is filled like this:
1. If the part has been remeasured since its set was offered, and still suits, it stays, with its new measurements.
2. Otherwise it's taken out, and the slot gets the first part in `STOCK`'s order that meets every tolerance. That's never a part that the lot already has. Nor is it one that an earlier `REPLACE` took out of this lot, until that's remeasured, or removed and added again.

The set's other parts are taken as they're measured now. So one `REPLACE` does for all that were remeasured, as long as it names one of those, and a second asks for another part.

The reply is one `SET` line with the next draft number. `REPLACE` has no work limit, and answers within a second. The new draft takes the old set's place in the lot, and the old one stays an ordinary draft.

Nothing is reserved, and a part that's taken out is still in stock. So `REMOVE` a chipped one, or a search, a new lot or another session may take it.

`REPLACE` is refused with the first of these that applies:
1. `no_lot` means that there's no lot, or that it has no sets.
2. `not_in_lot` means that no set has the part.
3. `no_part`, `assembled` or `stale` names the first of the set's other parts that can't be used, so a set that has lost two parts can't be mended. Here `stale` means that the part is now of the wrong kind, or lacks a measurement that the design weighs in its slot.
4. `no_match` means that no part will do.

### Building a lot
`BUILD` is refused with the first of these that applies:
1. `no_lot` means that there's no lot, or that it has no sets.
2. `bad` means that `name-n` is too long.
3. `exists` gives the lowest name that's taken.
4. Any other refusal is what `CHECK` would say of the first set that can't be committed.

### Refusals
A refusal is `ERR reason subject`, and changes nothing. [src/rejection.stet](src/rejection.stet) explains most of the reasons, and these need more care:
- `not_saved` means that the disk or memory failed a write.
- After `maybe_saved`, or no reply, a write may have happened, so look with `PART`, `SHOW` or `ASSEMBLY`.
- `too_long` closes the connection.
- `unknown` closes it if the connection has had no reply but `ERR`, and then no later line is run. After any other reply, `unknown` leaves it open, with its search and drafts.

### Limits
| Limit | |
|-|-|
| Names and serial numbers | 1 to 40 ASCII letters, digits, `-` and `_` |
| Numbers | Deviations and weights up to ±1,000,000, and tolerances up to ±10^15 |
| Stock | 250,000 parts, 5,000 of a kind, and 16 measurements each |
| Designs | 10,000, each with 32 slots and 16 tolerances of 512 terms |
| A request | 64 KB a line, 100 lines in a design, and 100,000,000 steps |
| A lot | 500 sets |
| A session | Its latest 1,000 drafts, its latest lot, and 100,000 sets from one search |

At the largest sizes, a search takes about a second to begin and holds up to 80 MB, a full stock holds 480 MB, and each design 0.7 MB. A `LOT` holds nearly as much as a search while it runs, and the largest `BUILD` makes other requests wait for about a second. Designs and assemblies stay in memory for good.

The server takes one connection for each 256 MB of the machine's memory, or of `STET_MEMORY` if that's set. Keep the saved data under a sixth of that memory, or the largest searches may have their connections reset.

## What's proved
The brief, [SPEC.md](SPEC.md), sets three rules. Each is proved, apart from [the gaps](#gaps-in-the-proofs) below.
1. **Every offered set meets all of the design's tolerances,** in whole units, whether it comes from `NEXT`, `LOT` or `REPLACE`. Its errors are the exact sums. For `LOT` and `REPLACE`, the proof rests on a check of each set, which is made on every call.
2. **No serial number goes into two assemblies,** whatever requests are sent.
3. **A search that its work limit stops says so, and never claims that no set exists.** It says `NONE` only if the stock has no acceptable set.

The rest of this part gives those in full, with all else that's proved.

### Of searches
- **Offers.** Every offered set has a different part of the right kind in each slot, has the pinned parts, and meets every tolerance, with its parts in stock and as they're measured at that time. Its errors are the exact sums. The search finds only such sets, and each is also checked again before it's offered.
- **Nothing is missed.** A search works on the design and the pins that were asked for, and on the parts' true effects. It leaves a part out of a slot only if no acceptable set has it there. `NONE` means that the stock has no acceptable set, and `DONE` that this search has offered each of them. That covers parts that were added or remeasured while it ran. A search that its work limit stops says neither.
- **No repeats.** A search never offers a set twice, even after it starts over, unless one of the parts has been measured again. The same parts in other slots count as another set.
- **Draft numbers.** A draft keeps its number until the session has 1,000 newer ones, and that number never names another. `COMMIT` takes the draft with the number that it's given. `NEXT` and `REPLACE` show the right number. That `LOT` does is only tested.

### Of lots
- **Lots.** A lot is for the design and the count that were asked for. When the `LOT` ends, each set meets every tolerance, with its parts in stock and as they're measured then. Each set is kept as the draft with the next number, and the search is left as it was. Only `LOT` and `REPLACE` change the session's lot, and its sets never share a part.
- **`MOST`.** It means that the stock has no larger lot, counting parts that were added or remeasured while the `LOT` ran. `FULL` is said exactly when there are `count` sets.
- **Replacing.** `REPLACE` changes only the set of the lot that has the named part, leaves its other slots their serial numbers, and saves nothing. The new set meets every tolerance of its design, with its parts in stock and as they're measured then, and its errors are the exact sums. It's kept as the draft with the next number, and the search is left as it was. A refusal leaves the session as it was.
- **Which part.** If a `REPLACE` succeeds, the named part stays exactly when it has been remeasured and still suits. Otherwise, of the spares that will do, the one with the first serial number is taken. A spare is a part that isn't in the lot, and that `REPLACE` hasn't taken out of it since it was last measured. The search for a part says `no_match`, `no_part` or `stale` only if there's none.

### Of the stock and connections
- **Commits.** Apart from a failure to save or the check below, a commit succeeds exactly when its name is free and each part is in stock and hasn't been remeasured since the offer. It then takes just those parts. The assembly has the draft's design, and each part in its slot with the very measurements that were judged.
- **Builds.** A `BUILD` is one change to the store. If it succeeds, each set of the session's lot has become a new assembly, from parts that were in stock and hadn't been remeasured, and no other part has left the stock. That the assemblies are named `name-1` to `name-n` is only tested.
- **Measuring.** `ADD` and `REMEASURE` save the deviations that they're given, and touch no other part. No request takes a measurement from a part that stays in stock. Remeasuring a part ends the drafts that use it, for good.
- **Assemblies.** No request can put a serial number in two assemblies, return a used part to stock, give a new assembly other measurements than its parts had, or change an assembly or a design.
- **Confirming.** A write gets `OK` only after the store has said that it's saved.
- **Slips.** Once a request has succeeded on a connection, only a failure ends it, such as `too_long`, silence, a shutdown or the client's leaving. That an unknown command causes no such failure is only tested.

### Gaps in the proofs
These gaps are shared by several of the rules:
- The proofs begin at a parsed request, and are about requests that get a reply.
- `NONE`, `DONE` and `MOST` are proved true only if the `SEARCH` or `LOT` began from the whole stock. That it does is only tested.
- The proofs take the store library's word for its tables and indexes, and assume that it never goes back to an earlier stock while the server runs. `NONE`, `DONE`, `MOST` and the measurements of a lot or a commit rest on that.
- No proof says that a `NEXT` or a `LOT` ever gets further than `LIMIT`.
- A `NEXT`, `LOT` or `REPLACE` is proved true of the stock at its last look. The code doesn't wait between that look and its reply, but that isn't proved.

## What's checked as it runs
- Each set is judged as it goes into a lot, and has to meet every tolerance and share no part with the others. It's proved that no lot has a set that doesn't, and that its errors are the exact sums. If a set failed, the connection would end with no reply.
- A mended set is judged once more, as a whole, before it's offered. It's proved that `REPLACE` offers no set that fails, but not that none ever gets that far. If one did, the connection would end with no reply.
- Each new assembly is judged against its design once more as it's saved. If it failed, nothing would be saved.

## What's only tested
Tests check each of the following, and no proof covers it.

### Of searches
- A search gets to its end, and starts over only if the stock has changed. These are compared with trying every set of a small, changing stock.
- A search ends at once if too few parts are left to fill the slots, counting only those that could meet the tolerances.
- It ends at once if no two parts meet a tolerance on two slots, and no slot holds it up by taking the parts that others need. Both are tried on drawn stocks, and the first with 5,000 parts of each kind.
- Strays don't hold a search up. On drawn stocks, adding up to ten doesn't delay its first set or stop later ones, and those that can't cancel each other don't hold up `NONE`.
- A `NEXT` says `LIMIT` at a fourth new start or a shutdown, and is refused once a pinned part has gone.

### Of lots
- How many sets a lot gets, and when it says `MOST` and not `LIMIT`, are compared with trying every lot of a small stock. That it leaves over no set that `NEXT` would find is also tried with 16 slots and 100 parts of a kind.
- A plain `LOT` does as well as one set at a time. test/yields.py compares the two on drawn stocks, on the built server.
- A `LOT` starts over when the stock changes, and says `LIMIT` with its good sets at a fourth new start or a shutdown.
- A `REPLACE` is refused only for the reasons above, and for the first that applies. Its replies are compared with a plain model's, as a small stock changes under a lot.

### Of the stock and connections
- A commit or a build is all or nothing, and a confirmed one is kept, through crashes, disk faults and races. Those tests cover `not_saved` and `maybe_saved` too.
- A valid request is accepted, including a `BUILD`, and a `COMMIT` on its way to the proved code. A `BUILD` gets the right refusal. `REMOVE` and `CHECK` act on what they're given, and `NEXT` and `LOT` keep to their numbers of steps.
- Requests are parsed and replies are worded as this page says. That includes the list of parts and errors after a `SET`'s number, a lot's `SET` lines and their order, and all that `SEARCH`, `PART`, `STOCK`, `SHOW` and `ASSEMBLY` show. The first session above is run as a test.
- An unknown command leaves a search and its drafts as they were, and closes a connection that has had only refusals.
- A session lasts until eight hours of silence.
- The limits in the table hold. Those on designs and on the whole stock are reached in a test of the saved state, and not through a connection.
- The largest design and search work, and a long search holds nobody up. test/run.py tries that on the built server. test/lots.py does the same for lots and builds, and times the largest `REPLACE`. test/memory.py tries the largest search and lot on as many connections as it takes.
