# Notes

## Open questions
- **Should a map that has grown from a few parcels be shared among threads as well as a reloaded one?** The workers' bands are fixed when a map is loaded, so a batch on such a map may use fewer threads, along a road or anywhere else. We take it that the rule on a road's speed is about the road, and have left the bands alone.

## Rules that must always hold
1. Replaying the committed edits one at a time, in the commit order, gives exactly the same map. That's the order of the batch's list.
2. No land is gained or lost, and no two parcels overlap.
3. The older edit always wins a collision, and a retried edit keeps its age.
4. An edit that backs off, is refused or is canceled leaves nothing behind: no corner, parcel or id.
5. Every edit of a batch that isn't canceled is committed or refused, exactly once. None waits forever.
6. A deed is made whole or not at all, and no other edit's outcome ever depends on part of one.
7. On any number of threads, a batch gives the same map and refusals as its edits would one at a time, deeds included.
8. Neither a parcel nor the map may have a hole. Each is one simple polygon, so a lake has to be a parcel too.
9. A split with both ends exactly on the boundary bends nothing, and its answer doesn't depend on the rules for bends.
10. A cut ends at exactly the two points given, and whether each is near a side is judged exactly, at any coordinates.
11. A deed with a move is only committed if each parcel that it surveys had exactly the corners listed.

## Other rules
- A claim that's made on discovery and held until commit is lock enough. No thread waits on a lock, and batches commit in the list's order.
- A split or a merge may cost about 0.1 ms for each 40,000 corners of its parcel. So may a bend, for each 40,000 of the neighbor that it takes land from. So merging a long row of lots may take quadratic time.
- Bending a slanted road's long side takes at most about three times as long as if the road ran due east.
- Whatever was done to it before, a road takes at most about twice as long to edit as the same road freshly loaded.
- A deed is refused at its first failure, taking surveys, then steps, then areas, each in order. The refusal has the list, the position from 0 and the reason, and is the same alone as in a batch.
- A survey holds if it has the parcel's corners in order, from any corner and in either direction. On both lists, a corner that's strictly between its two neighbors in that list, on a straight line, is ignored, unless the deed has a move among its steps, even one that goes nowhere or is never reached. A list that repeats a corner never holds, even if it only ends where it began.
- An area's bounds are doubled areas, and both are included. If the least is above the most it never holds, but a missing parcel is still "no such parcel".
- In a batch, a deed is one edit, with one age and one entry in the report. It wins or backs off as a whole.
- Deeds that lie apart are made at the same time, and take about as long as their steps would as plain edits. Refusing one costs about what its steps did, on a map of any size.
- A deed that splits, merges or checks a road needn't be as quick as its steps.
- A collision is an edit being undone because an older one needs a piece that it holds, or that it built on. An edit that only reaches past its worker's band is tried again too, but isn't listed. The list depends on the number of threads, and nothing else in the report does.
- Reading a piece claims it too, so two edits can collide over a parcel that neither changes. A survey or an area reads all of its parcel.
- An edit that backs off starts again once every older edit has finished, so it loses at most once.
- A refusal is final once every older edit has finished. Its `commits_before` says which state of the map refused it.
- A batch gets at most one thread for each 250 edits, and one more. For that, a deed counts as its surveys, steps and areas, and at least as one. A `max_threads` of 0 is the caller's mistake, and panics. `Land.of` and `parcels()` may use every core.
- A split that ends partway along a side adds a corner there, for the neighbor too.
- An end of a cut that isn't on the boundary has to be near exactly one of the parcel's sides, inside or outside, or it's "not on the boundary". README.md says what near means. That side, from one corner to the next, bends to meet it. Both ends are measured against the parcel as it was before the split, and the cut is made in the parcel as bent.
- A bend is a real corner, for the neighbor too. The parcels' areas change by the sliver, and a survey without it no longer matches.
- A cut may not bend the map's outline, and is refused as "the map's outline would change". Loading the land beyond it as a parcel gets around that.
- A bend that would make a boundary cross or touch another, or pass over a thin neighbor, is refused as "a boundary would cross or touch another". That goes for touching a corner too, however far it is from the cut.
- A split has the first of these reasons that fits: its ids; an end that's not on the boundary; both ends partway along the same side, on it or just off it, which is a cut that doesn't stay inside; the bend at `from`; the bend at `to`; and the cut itself.
- A merge removes the corners inside the shared boundary, and keeps the two at its ends, even where the side is now straight. The absorbed parcel's id can be used again.
- A corner on the map's outline may only slide along a straight stretch of it.
- Coordinates are any 32-bit integers, and a parcel's id is any Int. A batch has at most 2^32 edits. A map has room for about four billion pieces, however few parcels it was loaded with.
- If a batch's task is canceled or runs out of time, `apply_all` fails with `Canceled`. It stops within about half a second, though it may first finish the deed that each thread has begun. The edits in its report stay done, and the rest aren't named even in its collisions.
