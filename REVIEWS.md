# Reviews

## 2027-01-07, at d3395e2

One bug, of speed. No wrong answer, lost land or panic was found.

### Bug: editing along a road, in order, leaves it about ten times slower

**Input.** Widen a road by one unit, lot by lot.
- Lot k, for k from 0 to n-1, is (10k,0) (10k+10,0) (10k+10,10) (10k,10).
- The road, parcel -1, has the corners (10k,-10) and (10k,0), for each k from 0 to n.
- One batch has two edits for each k, from 0 upward. Split k from (10k,1) to (10k+10,1), making -2. Then merge -2 into -1.

**The right answer.** NOTES.md allows a split or a merge about 0.1 ms for each 40,000 corners of its parcel. The road has 2n+2 corners, and gains only two. So that's about 2 s for 20,000 lots, and 18 s for 60,000. Afterward, the road should be as quick to edit as the same road freshly loaded.

**What it did.** The map is right, but it takes minutes, and the road stays slow until the map is reloaded. README.md doesn't warn of that.

| `apply_all`, on four cores | n = 20,000 | n = 60,000 |
|-|-:|-:|
| The batch above | 26 s (15 s in another run) | 287 s |
| The same, with k going downward, which gives the same map | 3.4 s | 36 s |
| After the batch above, 1,000 more lots are widened to y = 2 | 1.5 s | 7.6 s |
| The same 1,000, on `Land.of(land.parcels())` | 0.15 s | 0.57 s |

Those 1,000 are the lots 7919i mod n, for i from 0 to 999.

It also happens with `apply`, and with edits that leave the map as it was. With n = 20,000, merging each lot into the road and cutting it off again, from (10k+10,0) to (10k,0), took 28 s, and 60 s the second time. In a random order it comes on more slowly: 2,000 such pairs took 0.7 s at first, and 4.8 s after 60,000 others.

### For the owner to decide

These follow the ticket or NOTES.md, but could hurt a user.
1. **One bend can get the next surveyed cut refused.** Parcel 1 is (0,-10) (32,-10) (32,18) (0,0), and 2 is (0,0) (32,18) (0,18). The points (10,5) and (13,8) are both rounded from their shared side. Splitting 1 from (13,8) to (13,-10) is committed. But after a split from (10,5) to (10,-10), it's "not on the boundary", since the side has moved. Of 3,000 random slanted sides, 70 to 420 m long, that were each cut into ten lots at points rounded to the millimeter, 43 had a cut refused. Should a surveyor have to work each end out from the side as last bent?
2. **A slanted side on the map's outline still can't take a rounded cut.** This is the open question in NOTES.md. With only parcel 1 of the ticket's case 1 loaded, that case's split is refused as "the map's outline would change".
3. **A corner far from a cut can block its bend.** Parcel 1 is (0,0) (100,0) (100,11) (0,10), and 2 is (0,10) (100,11) (100,20) (90,11) (0,20). Splitting 1 from (50,0) to (50,11) is refused as "a boundary would cross or touch another", while (50,10), which is just as near, is committed. The refusal doesn't say which end or corner is at fault.
4. **Merging a long row takes quadratic time,** as README.md says. It took 10 s for 40,000 lots, and 78 s for 120,000.

### What was tried

- An independent model in Rust, against a built caller. It made 1,240 random maps and about 42 million edits and steps: bends, deeds of up to 1,500 steps, roads, reused ids, and the extreme coordinates and ids. Each map ran one edit at a time, on 1, 2, 4 and 13 threads, and canceled and resumed. Every refusal and every map matched, and no edit lost twice.
- 100,000 small maps for `Land.of`, good and bad. It accepted just those that the model did.
- The ticket's cases 1 to 7, and README.md's examples in a project made by `stet add`.
- Four maps edited at once, 256 threads, loading in a task that's out of time, and a map's 2^32nd edit.
- Times for a corner that 40,000 parcels share, diagonal cuts of a lake with 40,000 corners, 39,000 bends of one side, a deed of 490,000 steps, and one id used 490,000 times in a batch. None took over 5 s.
