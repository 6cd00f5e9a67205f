# Reviews

## 2027-01-07, at d3395e2

One bug, of speed. No wrong answer, lost land or panic was found.

### Bug: editing along a road, in order, leaves it about ten times slower

**Input.** Widen a road by one unit, lot by lot.
- Lot k, for k from 0 to n-1, is (10k,0) (10k+10,0) (10k+10,10) (10k,10).
- The road, parcel -1, has the corners (10k,-10) and (10k,0), for each k from 0 to n.
- One batch has two edits for each k, from 0 upward. Split k from (10k,1) to (10k+10,1), making -2. Then merge -2 into -1.

**The right answer.** NOTES.md allows a split or a merge about 0.1 ms for each 40,000 corners of its parcel. The road has 2n+2 corners, and gains only two. So that's about 2 s for 20,000 lots, and 18 s for 60,000. Afterward, the road should be as quick to edit as the same road freshly loaded.

**What it did.** The map is right, but it takes minutes, and the road stays slow until the map is reloaded. README.md doesn't warn of that.

| `apply_all`, on four cores | n = 20,000 | n = 60,000 |
|-|-:|-:|
| The batch above | 26 s (15 s in another run) | 287 s |
| The same, with k going downward, which gives the same map | 3.4 s | 36 s |
| After the batch above, 1,000 more lots are widened to y = 2 | 1.5 s | 7.6 s |
| The same 1,000, on `Land.of(land.parcels())` | 0.15 s | 0.57 s |

Those 1,000 are the lots 7919i mod n, for i from 0 to 999.

It also happens with `apply`, and with edits that leave the map as it was. With n = 20,000, merging each lot into the road and cutting it off again, from (10k+10,0) to (10k,0), took 28 s, and 60 s the second time. In a random order it comes on more slowly: 2,000 such pairs took 0.7 s at first, and 4.8 s after 60,000 others.

### For the owner to decide

These follow the ticket or NOTES.md, but could hurt a user.
1. **One bend can get the next surveyed cut refused.** Parcel 1 is (0,-10) (32,-10) (32,18) (0,0), and 2 is (0,0) (32,18) (0,18). The points (10,5) and (13,8) are both rounded from their shared side. Splitting 1 from (13,8) to (13,-10) is committed. But after a split from (10,5) to (10,-10), it's "not on the boundary", since the side has moved. Of 3,000 random slanted sides, 70 to 420 m long, that were each cut into ten lots at points rounded to the millimeter, 43 had a cut refused. Should a surveyor have to work each end out from the side as last bent?
2. **A slanted side on the map's outline still can't take a rounded cut.** This is the open question in NOTES.md. With only parcel 1 of the ticket's case 1 loaded, that case's split is refused as "the map's outline would change".
3. **A corner far from a cut can block its bend.** Parcel 1 is (0,0) (100,0) (100,11) (0,10), and 2 is (0,10) (100,11) (100,20) (90,11) (0,20). Splitting 1 from (50,0) to (50,11) is refused as "a boundary would cross or touch another", while (50,10), which is just as near, is committed. The refusal doesn't say which end or corner is at fault.
4. **Merging a long row takes quadratic time,** as README.md says. It took 10 s for 40,000 lots, and 78 s for 120,000.

### What was tried

- An independent model in Rust, against a built caller. It made 1,240 random maps and about 42 million edits and steps: bends, deeds of up to 1,500 steps, roads, reused ids, and the extreme coordinates and ids. Each map ran one edit at a time, on 1, 2, 4 and 13 threads, and canceled and resumed. Every refusal and every map matched, and no edit lost twice.
- 100,000 small maps for `Land.of`, good and bad. It accepted just those that the model did.
- The ticket's cases 1 to 7, and README.md's examples in a project made by `stet add`.
- Four maps edited at once, 256 threads, loading in a task that's out of time, and a map's 2^32nd edit.
- Times for a corner that 40,000 parcels share, diagonal cuts of a lake with 40,000 corners, 39,000 bends of one side, a deed of 490,000 steps, and one id used 490,000 times in a batch. None took over 5 s.

## 2027-01-07, at 3114387

No new bug was found. The one above is still open, as no code has changed.

### For the owner to decide

These follow NOTES.md, or come close to it, but could hurt a user.
1. **A deed can pass its surveys, and then move far less land than it was drawn up to.** Parcel 1 is (0,0) (10,0) (10,10) (0,10), and 2 is (10,0) (20,0) (20,10) (10,10). A deed surveys both as loaded, and moves (10,0) to (16,0). Parcel 1's doubled area goes from 200 to 260. Now load them again, split 2 from (10,1) to (20,1), and merge it back. The same deed is still committed, but parcel 1 has 206. The surveys ignore the corner that's left at (10,1), while the move swings the side from it. Only an `areas` clause would catch that, and README.md doesn't say so. Should such a deed be refused?
2. **Bending a road's one long, slanted side can take minutes.** The road, parcel -1, has the corners (1000k, 1000k-5000) for each k from 0 to n, then (w,w+1) and (0,0), where w is 1000n. Parcel -2 is (0,0) (w,w+1) (w,w+50000) (0,50000). One batch splits -2 from (1000k, 1000k+50000) to (1000k,1000k), making k, for k from 1 to n-1. The times are below. README.md gives 2.6 s for 100,000 bends that take land from a road, and NOTES.md allows about 40 s. It isn't counted as a bug, since this machine took 2.6 times README.md's time on the project's own benchmark, which leaves it near that allowance, and few straight sides front so many lots.
3. **A time limit can be overrun by seconds.** With the road of the bug above and n = 100,000, a batch merges the lots 7919i mod n into the road. Given 100 ms, it failed with `Canceled` after 8.9 s, at the end of its first round. With n = 20,000, one deed that merges them all in order took 19 s, and was committed with no `Canceled`.

| `apply_all`, on four cores | n = 40,000 | n = 100,000 |
|-|-:|-:|
| The batch in item 2 | 18 to 25 s | 140 s |
| The same with (w,w-1) for (w,w+1), so that the road gains the slivers | 0.1 s | 0.25 s |
| The same road running due east, and still losing them | 0.9 s | 2.9 s |
| bench/bends.stet, rounding down | | 6.7 s |

### What was tried

- `Land.of` on 20,000 combs of 2,400 to 12,000 corners, each with a corner or two nudged, against a test of every pair of sides that could have changed. It judged all of them rightly. So it did a million shuffled parcels with a hole, a repeated id, a repeated parcel or the whole map twice, in about a second at most.
- One parcel halved until there were 33,554,432, which is past the real size of a strip. Every parcel was right.
- The same steps as plain edits, as deeds and as refused deeds, on one and four threads and by `apply`: moves and cuts along a road, fields of 3,000 lots, and 40,000 parcels that are all long, with up to 120,000 steps in a deed. The maps agreed, and refused deeds left nothing.
- 200 batches of mostly refused or reversed edits with fresh ids, on one map. Neither time nor memory grew.
- 100 time limits on one batch, with the map read while still out of time, and a batch in `tasks.isolated`. Each map matched its report.
- `made_up.edits` on the smallest and largest parcels and on a road, and diagonal cuts and merges of a tract with 200,000 corners.
- `stet run`, `stet test` and `stet release` in a project that adds the package.
