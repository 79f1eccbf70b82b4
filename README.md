# Matched Lens Set Finder
A parts server that searches measured lenses and spacers for sets whose errors cancel. It hands out acceptable sets one at a time, and takes a chosen set out of stock atomically.

    stet build
    tmp/main --listen 127.0.0.1:7400 --data data

There's no sign-in, so listen only where every caller is trusted.

## A session
Connect over TCP, as with `nc 127.0.0.1 7400`. Here, lines marked `>` are sent, without the mark.

    > DESIGN doublet
    > SLOT front crown
    > SLOT gap spacer
    > SLOT rear flint
    > TOLERANCE focus -3..3 front.thickness=3 gap.length=1 rear.thickness=2
    > TOLERANCE spherical -4..4 front.radius=2 rear.radius=-1
    > END
    OK
    > ADD C1 crown thickness=4 radius=1
    OK
    > ADD S1 spacer length=1
    OK
    > ADD F1 flint thickness=4 radius=-4
    OK
    > ADD F2 flint thickness=-6 radius=3
    OK
    > SEARCH doublet front=C1
    OK front=1 gap=1 rear=2
    > NEXT
    SET 1 front=C1 gap=S1 rear=F2 | focus=1 spherical=-1
    > NEXT
    DONE
    > COMMIT 1 job-17
    OK
    > PART F2
    ERR assembled F2

The thin F2 rescues the thick C1, since the focus error is 3×4 + 1×1 + 2×(−6) = 1.

## The protocol
A request is one line of words, apart from a design. Each gets one reply, and a listing is `OK n` followed by n lines.

| Request | What it does |
|-|-|
| `ADD serial kind measurement=deviation …` | Puts a part in stock. |
| `REMEASURE serial measurement=deviation …` | Replaces all of a part's deviations, and invalidates the drafts that use it. |
| `REMOVE serial` | Takes a part out of stock, as when it's broken. |
| `PART serial`, `STOCK kind` | Shows a part, or lists the parts of a kind. |
| `DESIGN name`, its lines, `END` | Loads a design. Its lines are `SLOT name kind`, and then `TOLERANCE name low..high slot.measurement=weight …`. The error is the sum of each weight times its deviation, and both limits are included. |
| `SHOW design` | Lists a design's lines. |
| `SEARCH design slot=serial …` | Begins a search, with any parts pinned. The reply says how many parts can go in each slot. |
| `NEXT`, `NEXT steps` | Searches for another set, for up to a million steps or the number given. |
| `CHECK draft` | Says whether a draft can still be committed. |
| `COMMIT draft name` | Takes the draft's parts out of stock, as an assembly with that name. |
| `ASSEMBLY name` | Lists an assembly's design, and its parts as they were measured. |

| Reply to `NEXT` | What it means |
|-|-|
| `SET draft slot=serial … \| tolerance=error …` | This set is acceptable. The connection keeps it as a draft with that number. |
| `LIMIT` | The work limit stopped the search, and there may be more sets. `NEXT` carries on. |
| `NONE` | The stock has no acceptable set. |
| `DONE` | The stock has no acceptable set besides those that this search has offered. |

A refusal is `ERR reason subject`, and changes nothing. [src/rejection.stet](src/rejection.stet) explains the reasons, and there are three more. `not_saved` means that the disk or memory failed a write. `too_long` closes the connection, as `unknown` does. After `maybe_saved`, or no reply, a write may have happened, so look with `PART`, `SHOW` or `ASSEMBLY`.

| Limit | |
|-|-|
| Names and serial numbers | 1 to 40 ASCII letters, digits, `-` and `_` |
| Numbers | Deviations and weights up to ±1,000,000, and tolerances up to ±10^15 |
| Stock | 250,000 parts, 5,000 of a kind, and 16 measurements each |
| Designs | 10,000, each with 32 slots and 16 tolerances of 512 terms |
| A request | 64 KB a line, 100 lines in a design, and 100,000,000 steps |
| A session | Its latest 1,000 drafts, and 100,000 sets from one search |

At the largest sizes, a search takes about half a second to begin and holds 42 MB, and a full stock holds 480 MB.

## What's proved
- **Offers.** A set can become a draft exactly when it has a different part of the right kind in each slot and meets every tolerance, and the draft's errors are the exact sums. That check runs on every offer.
- **Assemblies.** No request can put a serial number in two assemblies, return a used part to stock, or change an assembly or a design.
- **Commits.** Apart from a failure to save, a commit succeeds exactly when its name is free and each part is in stock and hasn't been measured since. It then takes just those parts. Remeasuring a part ends the drafts that use it.
- **The search.** Given each candidate's effects as numbers, it finds only solutions, never finds one twice, and never prunes or skips one, wherever it's paused. It reports its end only when none is left, and `NONE` and `DONE` are only sent after it has.

The proofs take the store library's word for its tables.

## What's only tested
- Turning the design, the pins and the stock into those numbers, following changes to the stock, and that a search gets to its end. These are compared with trying every set of a small stock, and both pins and the full meaning of `NONE` and `DONE` depend on them.
- Parsing requests, wording replies, and finding a draft by its number.
- That a commit is all or nothing, and a confirmed one is kept, through crashes, disk faults and races.
- The largest design and search, and that a long search holds nobody up, which test/run.py tries on the built server.
