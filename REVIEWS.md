# Reviews

## 2027-01-08, at a7f21aa
One bug was found. No bad set, false `NONE`, `DONE` or `MOST`, part used twice or panic was seen.

### Bug: with tight tolerances, asking `LOT` for more sets gets far fewer
**Input.** Draw the stock as in case 8 of the ticket for lots, but with 300 of each kind. x starts at 1, and for each deviation x becomes 75x mod 65,537, and the deviation is (x mod 41) − 20. Each part draws `t` and then `r`. Add U1 to U300 of kind `ku`, and then likewise V of `kv`, W of `kw` and G of `kg`. So U1 has `t=14 r=-12`, and G300 has `t=0 r=19`. Load this, and send `LOT triplets 150`.

    DESIGN triplets
    SLOT u ku
    SLOT v kv
    SLOT w kw
    SLOT g kg
    TOLERANCE focus 0..0 u.t=3 v.t=-4 w.t=2 g.t=5
    TOLERANCE sph 0..0 u.r=4 v.r=3 w.r=-5 g.r=1
    TOLERANCE coma 0..0 u.t=2 u.r=-3 v.t=1 w.r=2 w.t=3
    END

**The right answer** is `LOT 150 FULL`. `SEARCH triplets`, and then a plain `NEXT` and a `COMMIT` in turn, make 153 assemblies from this stock in 0.3 s. README.md says that `LOT` makes as many sets as it can, and the owner asked for it because one set at a time strands good glass. It needn't find the largest lot, but here it strands far more than the way that it replaced.

**What it did.** It said `LOT 91 LIMIT`, after 2 to 3 s. On the same unchanging stock, `LOT triplets 140` says `LOT 140 FULL`. So asking for ten more sets gets 49 fewer. `LOT triplets 150 100000000` does get all 150, in 11 s.

Two more stocks, drawn in the same way:

| Parts of a kind | Deviation | Each tolerance | Count, and the reply | One at a time |
|-|-|-|-|-|
| 200 | (x mod 41) − 20 | `0..0` | 200 gets `LOT 43 LIMIT`, but 100 gets `LOT 68 LIMIT` | 65 |
| 500 | (x mod 101) − 50 | `-1..1` | 350 gets `LOT 326 LIMIT` | 373 |

With up to 100 parts of a kind, `LOT` did at least as well as one at a time on each stock that was tried.

### For the owner to decide
Each of these was seen, and could hurt a user. All but the last follow from README.md or NOTES.md. The first three begin with a lot of J1 with K1 and J2 with K2, and spare parts that all fit.
1. **A chipped lens goes into the next tray.** `REPLACE K1` takes K3. `REPLACE K2` then takes K1, with no warning, unless K1 was removed. Should it pass over the parts that it has taken out?
2. **A set with two remeasured parts can't be mended,** even if both still suit. After J1 and K1 are remeasured with the same numbers, `REPLACE J1` gets `ERR stale K1`, and `REPLACE K1` gets `ERR stale J1`. The ticket asks for that, but `BUILD` then needs a new `LOT`, which can reshuffle the trays.
3. **Committing one set alone ends `BUILD` for the rest.** `BUILD` gets `ERR assembled J1`, and `REPLACE J1` gets `ERR assembled K1`. The other sets have to be committed one by one.
4. **A lot is lost with its connection,** as at a restart, though its trays are still laid out. Should it be saved? By NOTES.md, a night's silence ends it too.
5. **Two rings that share two tolerances can keep a search at `LIMIT`.** Take six lens slots with 41 lenses, inner rings with (`d`, `h`) of (0, 0) and (5, 5), and outer ones of (0, 5) and (5, 0). If both measurements have to match within 1, no pair fits, but `NEXT 100000000` says `LIMIT`. It still does after a ring that fits is added, until a new `SEARCH`.
6. **`end` for `END` gets no reply, and nor do the commands after it,** since they're read as lines of the design. After 100 lines, `too_long` closes the connection, and the drafts go with it.
7. **The store can lose a confirmed write if its files are tampered with.** When the data folder was swapped for a copy under a running server, an `ADD` just afterwards got `OK`, and was missing after a restart. Three seconds later, writes got `not_saved`. When the journal was cut short after a `kill -9`, the server started without the last `BUILD`. It logged both.

### What was tried
All of it was on the built server, over TCP.
- Over 6,000 drawn sessions of all the commands, against a separate model that tries every set and lot, with over 600 kills and restarts.
- 6,000 drawn stocks for the searches that have to end at once, and 12,000 with scarce spacers.
- About 40 stocks, of up to 32 slots and 5,000 parts of a kind, comparing `LOT` with one set at a time. No plain `LOT` took over 3 s.
- 250,000 parts with the longest names, and the largest design, search, lot and `REPLACE`. Kills during the largest `BUILD`, and a shutdown during eight long lots.
- Twelve benches racing with `LOT`, `REPLACE` and `BUILD`, and more connections than the server takes.
- Odd numbers and bytes, requests cut off partway, the longest line, and HTTP.
- A journal that was cut, emptied, altered or deleted, and a second server on the same folder, directly and through a link.

### What's called proved
Four slips were made in a scratch copy, and `stet prove` still passed: `SEARCH` began from a stock that lacked a part, so did `LOT`, a lot's `SET` lines showed the wrong draft numbers, and `BUILD` numbered its assemblies from 0. The program has none of these slips, but no claim rules them out.
