# Notes

## Open questions about the spec
There are none.

## Rules that must always hold
1. Every set that I'm offered meets all of the design's tolerances, in whole units, and has the parts that I pinned.
2. No serial number goes into two assemblies.
3. A commit takes all of its parts out of stock or none of them, and one that was confirmed is never lost.
4. Once a part has been remeasured, no earlier draft that uses it can be committed.
5. I'm told that no set exists only if none does. A search that its work limit stopped says so.
6. A search skips no acceptable set, and offers none twice.
7. Once I have a search or a draft, an unknown command never costs me either.
8. Every set in a lot meets every tolerance, and no part is in two of them, even after a `REPLACE`.
9. I'm told `MOST` only if no larger lot exists.
10. `BUILD` makes all of its assemblies or none, even through a crash or a race with another bench.
11. The set that `REPLACE` gives me meets every tolerance, with all its parts as they're measured then.
12. `REPLACE` changes only that set, whose other slots keep their serial numbers, and never the stock.
13. `REMEASURE` never drops a measurement.
14. `REPLACE` never puts back a part that it took out of that lot, unless it has been measured since.

## Other rules
- Effects are linear: an error is a sum of whole weights times whole deviations.
- There's no sign-in, and whoever can reach the port can do everything.
- Pins and drafts reserve nothing. The first to commit gets the parts.
- Designs and assemblies are permanent. A revised design takes a new name.
- Serial numbers ignore case, and are shown in capitals. Commands and all other names have to match exactly.
- A part that lacks a measurement which the design weighs in a slot is left out of that slot, even if the weight is 0. It's never taken to be perfect.
- Remeasuring invalidates drafts even if the numbers are the same. A set with the remeasured part counts as a new set, and may be offered again.
- `ERR missing` names the first measurement that's left out, in `PART`'s order, which is that of the latest `ADD` or `REMEASURE`. It comes after the refusals for a malformed request and for a part that isn't in stock.
- A removed part's serial number can be added again, but an assembled part's can't.
- A session is one connection. Its drafts outlast a new `SEARCH`, and end when it closes, when the server restarts, or after eight hours of silence, whether between requests or in the middle of one.
- Sets come in no promised order. The first tend to be near the middle of the tolerances, but needn't be the best.
- A step of `NEXT` tries one part in one slot, backs out of one slot, or reports a result. Parts that are ruled out before the search begins take no steps. If the stock has strays, steps that find nothing are matched by as many in the search without them, and those don't count toward the limit.
- If it's plain at once that there's no set without the strays, the search without them keeps the nearest one, two or four. A pinned part is never left out.
- A search ends at once if the slots can't each have a part of their own. A part doesn't count for a slot if it breaks a tolerance there even with the most helpful parts in the others.
- A search also ends at once if a tolerance names just two slots, and no two different parts that count for them meet it. A part that's pinned in another slot doesn't count. Both of these apply again whenever the search starts over.
- A slot never takes a part if that would leave the others too few that count for them.
- A search starts over on the current stock when a part that it has chosen goes or is remeasured, or when it reaches its end and there are parts that it hasn't seen. However long it runs, it tries new parts only when it starts over, which a new `SEARCH` does at once.
- One `NEXT` starts over at most three times, and replies `LIMIT` if it would have to again, or if the server is shutting down and it hasn't finished in about three seconds.
- `NEXT` is refused if a pinned part has gone, or no longer suits its slot, even if that happens while it runs.
- A lot is true of the stock when its reply is given. One `LOT` starts over at most three times, keeping the sets that are still good. After that, or at a shutdown, it replies with the good sets that it has.
- On an unchanging stock, a plain `LOT` answers within about ten seconds at any size, and does this well:
  - For two slots of different kinds, with up to 500 parts of each, it says `FULL` or `MOST`.
  - It never says `LIMIT` if some kind has too few parts for a larger lot, and says `LOT 0 MOST` wherever a new search's first plain `NEXT` would say `NONE`.
  - With up to 16 slots and 100 parts of a kind, a lot that's short of its count leaves over no set that such a `NEXT` would find.
  - With up to 8 slots and 500 parts of a kind, it gets its count, or at least as many sets as a plain `NEXT` and a `COMMIT` in turn would make before the first reply that isn't a `SET`. So it does whenever there are up to 4,000 parts, counting each once for each slot of its kind.
- A `LOT` may say `LIMIT` with steps to spare, if trading parts has long gained nothing.
- A lot's sets are ordinary drafts. They reserve nothing, and the session's search doesn't count them as offered.
- A session keeps its latest lot until another `LOT` succeeds, even one with no sets. Neither `BUILD` nor newer drafts end it.
- `REPLACE` never takes a serial number that another set of the lot has, even if that set can no longer be built. It says `no_match` if only such parts would do.
- To `REPLACE`, as to `CHECK`, a part that was removed and added again has been remeasured. So it stays if it still suits.
- A part that `REPLACE` took out is passed over even if it left only because its new measurements didn't suit that set. It has to be measured again after it left. If only such parts would do, the reply is `no_match`.
- To keep a set's parts after remeasuring, `REPLACE` has to name one that was remeasured. If it names one that wasn't, that part is taken out.
- A set from `REPLACE` doesn't count as offered by the session's search, and pins don't apply to it.
- `REPLACE` has no work limit, and answers within a second at any size.
- A `BUILD` or a `REPLACE` whose name or serial number is malformed in itself gets `ERR bad`, as any malformed request does, even if there's no lot.
- Each connection is allowed memory for the largest search, so 4 GB takes 16. One that the server has no room for gets `ERR too_many connections`.
