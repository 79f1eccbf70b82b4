# Notes

## Open questions about the spec
- **Is every effect linear?** The spec speaks of a table and of whole units, so an error here is a sum of whole weights times whole deviations. A root sum of squares can't be written.
- **Who may connect?** The spec names no accounts, so there's no sign-in, and whoever can reach the port can do everything.
- **Does a pin or a draft reserve its parts?** Here it doesn't. The first to commit gets them.
- **Can a design be revised, or an assembly taken apart?** Here neither can. A revised design takes a new name.

## Rules that must always hold
1. Every set that I'm offered meets all of the design's tolerances, in whole units, and has the parts that I pinned.
2. No serial number goes into two assemblies.
3. A commit takes all of its parts out of stock or none of them, and one that was confirmed is never lost.
4. Once a part has been remeasured, no earlier draft that uses it can be committed.
5. I'm told that no set exists only if none does. A search that its work limit stopped says so.
6. A search skips no acceptable set, and offers none twice.
