# Notes

## Open questions
- **Must a batch commit in the order of its list?** SPEC.md has the output include the commit order, so we take it that it needn't. An edit that depends on another one in its batch may run first, and be refused. Put it in a later batch.
- **May a parcel have a hole?** SPEC.md doesn't say. Here a parcel is one simple polygon, and so is the whole map, so a lake has to be a parcel too.

## Rules that must always hold
1. Replaying the committed edits one at a time, in the commit order, gives exactly the same map.
2. No land is gained or lost, and no two parcels overlap.
3. The older edit always wins a collision, and a retried edit keeps its age.
4. An edit that backs off, is refused or is canceled leaves nothing behind.
5. Every edit of a batch that isn't canceled is committed or refused, exactly once. None waits forever.

## Other rules
- A collision lasts until the holder commits. An older edit that arrives after that only waits for the claims to be released, so a younger edit can come first in the commit order.
- Reading an element claims it too, so two edits can collide over a corner that neither changes.
- An edit that backs off starts again once its winner has finished, so it loses to each older edit at most once.
- A refused edit isn't retried. Its `commits_before` says which state of the map refused it.
- A split that ends partway along a side adds a corner there, for the neighbor too. That has to be a whole-number point exactly on the side.
- A merge removes the corners inside the shared boundary, and keeps the two at its ends, even where the side is now straight. The absorbed parcel's id can be used again.
- A corner on the map's outline may only slide along a straight stretch of it.
- Coordinates are any 32-bit integers, and a parcel's id is any Int. A batch has at most 2^32 edits.
- If a batch's task is canceled or runs out of time, `apply_all` fails with `Canceled`. The edits in its report stay done.
