# Notes

## Open questions about the spec
There are none.

## Rules that must always hold
1. Every set that I'm offered, by `NEXT`, `LOT` or `REPLACE`, meets all of the design's tolerances, in whole units, with its parts as they're measured then. A set from `NEXT` has the parts that I pinned.
2. No serial number goes into two assemblies, or is in two sets of a lot, even after a `REPLACE`.
3. A `COMMIT` or a `BUILD` takes all of its parts out of stock or none of them, even through a crash or a race with another bench. One that was confirmed is never lost.
4. Once a part has been remeasured, no earlier draft that uses it can be committed.
5. I'm told that no set exists only if none does, and `MOST` only if no larger lot exists. A search that its work limit stopped says so.
6. A search skips no acceptable set, and offers none twice.
7. Once I have a search or a draft, an unknown command never costs me either.
8. `REMEASURE` never drops a measurement.
9. `REPLACE` changes only one set, whose other slots keep their serial numbers, and never the stock.
10. `REPLACE` never puts back a part that it took out of that lot, unless it has been measured since.

## Other rules
### Parts and designs
- Serial numbers ignore case, and are shown in capitals. Commands and all other names have to match exactly.
- A part that lacks a measurement which the design weighs in a slot is left out of that slot, even if the weight is 0. It's never taken to be perfect.
- A part counts as remeasured even if its numbers are the same, and also if it was removed and added again.
- `ERR missing` names the first measurement that's left out, in `PART`'s order, which is that of the latest `ADD` or `REMEASURE`.
- A malformed request is refused as such before anything else is looked at, such as whether its part is in stock or the session has a lot.
- A revised design has to take a new name.

### Sessions
- Pins and drafts reserve nothing. The first to commit gets the parts.
- A session's drafts outlast a new `SEARCH`. Its lot outlasts `BUILD` and newer drafts too, and is kept until another `LOT` succeeds, even one with no sets.
- A session ends when its connection closes, when the server restarts, or after eight hours of silence, whether between requests or in the middle of one.
- A set from `LOT` or `REPLACE` doesn't count as offered by the session's search, and that search's pins don't apply to it.
- A connection that the server has no room for gets `ERR too_many connections`.

### Searches
- Sets come in no promised order. The first tend to be near the middle of the tolerances, but needn't be the best.
- A step of `NEXT` tries one part in one slot, backs out of one slot, or reports a result. Parts that are ruled out before the search begins take no steps.
- In telling whether a search can end at once, a part doesn't count for a slot if it's pinned in another, or if it breaks a tolerance there even with the most helpful parts in the others. This is worked out again whenever the search starts over.
- A pinned part is never left out as a stray. If it's plain at once that there's no set without the strays, the search without them keeps the nearest one, two or four.
- A search starts over on the current stock when a part that it has chosen goes or is remeasured, or when it reaches its end and there are parts that it hasn't seen. However long it runs, it tries new parts only when it starts over, which a new `SEARCH` does at once.
- One `NEXT` starts over at most three times, and replies `LIMIT` if it would have to again, or if the server is shutting down and it hasn't finished in about three seconds.
- `NEXT` is refused if a pinned part has gone, or no longer suits its slot, even if that happens while it runs.

### Lots
- One `LOT` starts over at most three times, keeping the sets that are still good. After that, or at a shutdown, it replies with the good sets that it has.
- On an unchanging stock, a plain `LOT` also does this well:
  - It never says `LIMIT` if some kind has too few parts for a larger lot, and says `LOT 0 MOST` wherever a new search's first plain `NEXT` would say `NONE`.
  - With up to 16 slots and 100 parts of a kind, a lot that's short of its count leaves over no set that such a `NEXT` would find.
  - It does as well as one set at a time whenever there are up to 4,000 parts, counting each once for each slot of its kind. One at a time stops at the first reply that isn't a `SET`.
- A `LOT` may say `LIMIT` with steps to spare, if trading parts has long gained nothing.
- `REPLACE` never takes a serial number that another set of the lot has, even if that set can no longer be built.
- A part that `REPLACE` took out is passed over even if it left only because its new measurements didn't suit that set. It has to be measured again after it left.
