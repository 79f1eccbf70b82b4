# Reviews

## 2027-01-08, at a7f21aa
One bug was found. No bad set, false `NONE`, `DONE` or `MOST`, part used twice or panic was seen.

### Bug: with tight tolerances, asking `LOT` for more sets gets far fewer
**Input.** Draw the stock as in case 8 of the ticket for lots, but with 300 of each kind. x starts at 1, and for each deviation x becomes 75x mod 65,537, and the deviation is (x mod 41) − 20. Each part draws `t` and then `r`. Add U1 to U300 of kind `ku`, and then likewise V of `kv`, W of `kw` and G of `kg`. So U1 has `t=14 r=-12`, and G300 has `t=0 r=19`. Load this, and send `LOT triplets 150`.

    DESIGN triplets
    SLOT u ku
    SLOT v kv
    SLOT w kw
    SLOT g kg
    TOLERANCE focus 0..0 u.t=3 v.t=-4 w.t=2 g.t=5
    TOLERANCE sph 0..0 u.r=4 v.r=3 w.r=-5 g.r=1
    TOLERANCE coma 0..0 u.t=2 u.r=-3 v.t=1 w.r=2 w.t=3
    END

**The right answer** is `LOT 150 FULL`. `SEARCH triplets`, and then a plain `NEXT` and a `COMMIT` in turn, make 153 assemblies from this stock in 0.3 s. README.md says that `LOT` makes as many sets as it can, and the owner asked for it because one set at a time strands good glass. It needn't find the largest lot, but here it strands far more than the way that it replaced.

**What it did.** It said `LOT 91 LIMIT`, after 2 to 3 s. On the same unchanging stock, `LOT triplets 140` says `LOT 140 FULL`. So asking for ten more sets gets 49 fewer. `LOT triplets 150 100000000` does get all 150, in 11 s.

Two more stocks, drawn in the same way:

| Parts of a kind | Deviation | Each tolerance | Count, and the reply | One at a time |
|-|-|-|-|-|
| 200 | (x mod 41) − 20 | `0..0` | 200 gets `LOT 43 LIMIT`, but 100 gets `LOT 68 LIMIT` | 65 |
| 500 | (x mod 101) − 50 | `-1..1` | 350 gets `LOT 326 LIMIT` | 373 |

With up to 100 parts of a kind, `LOT` did at least as well as one at a time on each stock that was tried.

### For the owner to decide
Each of these was seen, and could hurt a user. All but the last follow from README.md or NOTES.md. The first three begin with a lot of J1 with K1 and J2 with K2, and spare parts that all fit.
1. **A chipped lens goes into the next tray.** `REPLACE K1` takes K3. `REPLACE K2` then takes K1, with no warning, unless K1 was removed. Should it pass over the parts that it has taken out?
2. **A set with two remeasured parts can't be mended,** even if both still suit. After J1 and K1 are remeasured with the same numbers, `REPLACE J1` gets `ERR stale K1`, and `REPLACE K1` gets `ERR stale J1`. The ticket asks for that, but `BUILD` then needs a new `LOT`, which can reshuffle the trays.
3. **Committing one set alone ends `BUILD` for the rest.** `BUILD` gets `ERR assembled J1`, and `REPLACE J1` gets `ERR assembled K1`. The other sets have to be committed one by one.
4. **A lot is lost with its connection,** as at a restart, though its trays are still laid out. Should it be saved? By NOTES.md, a night's silence ends it too.
5. **Two rings that share two tolerances can keep a search at `LIMIT`.** Take six lens slots with 41 lenses, inner rings with (`d`, `h`) of (0, 0) and (5, 5), and outer ones of (0, 5) and (5, 0). If both measurements have to match within 1, no pair fits, but `NEXT 100000000` says `LIMIT`. It still does after a ring that fits is added, until a new `SEARCH`.
6. **`end` for `END` gets no reply, and nor do the commands after it,** since they're read as lines of the design. After 100 lines, `too_long` closes the connection, and the drafts go with it.
7. **The store can lose a confirmed write if its files are tampered with.** When the data folder was swapped for a copy under a running server, an `ADD` just afterwards got `OK`, and was missing after a restart. Three seconds later, writes got `not_saved`. When the journal was cut short after a `kill -9`, the server started without the last `BUILD`. It logged both.

### What was tried
All of it was on the built server, over TCP.
- Over 6,000 drawn sessions of all the commands, against a separate model that tries every set and lot, with over 600 kills and restarts.
- 6,000 drawn stocks for the searches that have to end at once, and 12,000 with scarce spacers.
- About 40 stocks, of up to 32 slots and 5,000 parts of a kind, comparing `LOT` with one set at a time. No plain `LOT` took over 3 s.
- 250,000 parts with the longest names, and the largest design, search, lot and `REPLACE`. Kills during the largest `BUILD`, and a shutdown during eight long lots.
- Twelve benches racing with `LOT`, `REPLACE` and `BUILD`, and more connections than the server takes.
- Odd numbers and bytes, requests cut off partway, the longest line, and HTTP.
- A journal that was cut, emptied, altered or deleted, and a second server on the same folder, directly and through a link.

### What's called proved
Four slips were made in a scratch copy, and `stet prove` still passed: `SEARCH` began from a stock that lacked a part, so did `LOT`, a lot's `SET` lines showed the wrong draft numbers, and `BUILD` numbered its assemblies from 0. The program has none of these slips, but no claim rules them out.

## 2027-01-08, a second review, at 1a33ede
One new bug was found. The code is the same as above, and that review's bug is still there. No panic, lost write or part used twice was seen.

### Bug: one stray part in stock stops `NEXT` from finding any set of the good ones
**Input.** Add L1 to L41, of kind `lens`, where Ln has `t` equal to n − 21. Load this:

    DESIGN ten
    SLOT l1 lens
    … and so on, to SLOT l10 lens
    TOLERANCE focus -10..10 l1.t=-5 l2.t=-4 l3.t=-4 l4.t=1 l5.t=-3 l6.t=-1 l7.t=-1 l8.t=5 l9.t=-2 l10.t=5
    END

After `SEARCH ten`, `NEXT 30` gives a set. Now send `ADD L42 lens t=1000`, as if 10.00 had been typed without its point, and then `SEARCH ten` and `NEXT`.

**The right answer** is a `SET`, at once. Every set that was acceptable still is, and about one in 22 sets that are drawn blindly meets the tolerance. `LOT ten 1` finds one in under 0.01 s.

**What it did.** It said `LIMIT`, and so did 433 requests of `NEXT 100000000` in a row, which took three minutes. No reply points to L42. README.md's advice seldom helps: a new `SEARCH` does the same, no part is scarce, and with one good lens pinned, a plain `NEXT` says `LIMIT` for 313 of the 410 choices. After `REMOVE L42`, a plain `NEXT` still says `LIMIT`, and a new `SEARCH` finds a set at once.

`LIMIT` is true, and the owner allowed it for a hard search. It's counted because this search is an easy one, and one slip at the gauge stops it for every bench.

The table is for 100 such designs of each size, on the same stock, with weights drawn from ±1 to ±5. It has how many got `LIMIT` from a plain `NEXT`, and in brackets how many still did from `NEXT 100000000`.

| L42's `t` | 6 slots | 8 slots | 10 slots |
|-|-|-|-|
| No L42, 200 or 500 | 0 | 0 | 0 |
| 1000 | 6 (0) | 15 (8) | 25 (11) |
| 2000 | 20 (0) | 41 (16) | 59 (38) |

It can happen when each slot has its own kind, too. Take the first review's stock with 1,000 of each kind, and its design with each tolerance at `-15..15`. Add one part of each kind with `t=0 r=99999`. A plain `NEXT` then says `LIMIT`, while a `LOT` of 100 says `FULL` in 0.01 s.

### For the owner to decide
Each of these was seen, and is in addition to the seven above.
1. **A server that's started without its data folder begins empty.** It only logs a warning, and an assembled serial number can then be added again. The default folder, `data`, depends on where the server is started. With `DATA_THERE=1` it refuses to start, but README.md mentions neither that nor backups.
2. **An old draft number can commit another set.** Numbers begin at 1 on each connection. A bench was offered `SET 1 a=J1 b=K1`, reconnected, and was offered `SET 1 a=J2 b=K2`. A `COMMIT 1 job` that's meant for the first tray then assembles J2 and K2, for good. Its `OK` doesn't name the parts.
3. **`REMEASURE` drops the measurements that it isn't given.** For a part with `t` and `r`, `REMEASURE J1 t=1` gets `OK`, and `r` is lost. J1 then drops out of each design that weighs `r`, and `LOT` says `MOST` with one set fewer. Should it refuse, or keep the others?
4. **A `LOT` that's only a question ends the lot that's laid out,** even if it's for another design and finds no set. `BUILD` then gets `ERR no_lot session`. The ticket for lots asks for that.
5. **A last line with no line ending isn't run, and gets no `ERR`.** So a file of `ADD`s that's piped in can lose its last part, and the only sign is one `OK` too few.
6. **`NEXT` also gives up on some searches that a `LOT` does at once, on stocks of odd shapes.** On 12 of 300 that were drawn, one set at a time stopped at `LIMIT` while at least one set in 3,000 was acceptable, and on four of those `NEXT 100000000` did too. Should README.md suggest `LOT design 1` after a `LIMIT`?

### What was tried
All of it was on the built server, over TCP. The first review's model, races and damaged files weren't tried again.
- `NEXT` and `COMMIT` in turn on 450 drawn stocks, of 3 to 12 slots, with bell curves, two batches, graded spacers, biases, ties and stray parts. Where it stopped, it was compared with drawing sets blindly. On 300 of them it was compared with a `LOT` of up to 48, which never got fewer.
- Lots with a known answer: pairs of one kind, and doublets with a housing that no tolerance weighs. `LOT` got the largest on all 11. Stray parts cost it at most three sets.
- The same 200 designs in other units, with shifted limits and with one-sided ones. Units and shifts changed no lot's size, and a plain `NEXT` always found a set.
- Plain lots that can't succeed, with up to 32 slots of one kind and as few as 32 parts. The slowest took 6 s. Eight lots of the largest design at once, on 160,000 parts, took 7 s, and a `REPLACE` beside them 0.1 s.
- 99 stops, mostly by `kill -9`, while the journal was being rewritten and eight clients wrote. Each confirmed write was kept.
- A limit on the journal's size, in place of a full disk, which was then lifted. Memory that was filled with designs, and a restart with it full. Data that was saved by the build from before `LOT`.
- A client that closes its sending side before long requests, CRLF, tabs, a byte order mark, a Unicode minus, and `END` as every name.
