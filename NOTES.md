# Notes

## Open questions
- **Must each claim take a lock?** SPEC.md says that threads lock pieces as they discover them. We take it that edits have to claim pieces as they go, keep undo logs and back off by age, and they do. But no thread waits on a lock: each is lent its own band of the map for a round, and collisions are settled on the calling thread. This toolchain has no atomics, and its locks need threads that take 0.3 ms a batch just to start and stop.
- **May a parcel have a hole?** SPEC.md doesn't say. Here a parcel is one simple polygon, and so is the whole map, so a lake has to be a parcel too.
- **Will one parcel with tens of thousands of corners be edited thousands of times?** SPEC.md gives no sizes, and we take it that it won't. A split or a merge costs about 0.1 ms for each 40,000 corners of its parcel, and a move much less. A tree of boxes for each long parcel would avoid that, at the cost of reworking how they're stored.

## Rules that must always hold
1. Replaying the committed edits one at a time, in the commit order, gives exactly the same map. That's the order of the batch's list.
2. No land is gained or lost, and no two parcels overlap.
3. The older edit always wins a collision, and a retried edit keeps its age.
4. An edit that backs off, is refused or is canceled leaves nothing behind.
5. Every edit of a batch that isn't canceled is committed or refused, exactly once. None waits forever.

## Other rules
- A collision is an edit being undone because an older one needs a piece that it holds, or that it built on. An edit that only reaches past its worker's band is tried again too, but isn't listed. The list depends on the number of threads, and nothing else in the report does.
- Reading a piece claims it too, so two edits can collide over a parcel that neither changes.
- An edit that backs off starts again once every older edit has finished, so it loses at most once.
- A refusal is final once every older edit has finished. Its `commits_before` says which state of the map refused it.
- A batch gets at most one thread for each 250 edits, and one more. A `max_threads` of 0 is the caller's mistake, and panics. `Land.of` and `parcels()` may use every core.
- A split that ends partway along a side adds a corner there, for the neighbor too. That has to be a whole-number point exactly on the side.
- A merge removes the corners inside the shared boundary, and keeps the two at its ends, even where the side is now straight. The absorbed parcel's id can be used again.
- A corner on the map's outline may only slide along a straight stretch of it.
- Coordinates are any 32-bit integers, and a parcel's id is any Int. A batch has at most 2^32 edits. A map has room for about four billion pieces, however few parcels it was loaded with.
- If a batch's task is canceled or runs out of time, `apply_all` fails with `Canceled`. It notices that between rounds, and the edits in its report stay done.
