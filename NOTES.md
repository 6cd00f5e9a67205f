# Notes

## Rules that must always hold
1. On any number of threads, a batch gives the same map and refusals as its edits would one at a time, in the order of its list, deeds included. That's the commit order, so replaying the committed edits gives exactly the same map.
2. No land is gained or lost, and no two parcels overlap.
3. Neither a parcel nor the map may have a hole. Each is one simple polygon, so a lake has to be a parcel too.
4. The older edit always wins a collision, and a retried edit keeps its age.
5. An edit that backs off, is refused or is canceled leaves nothing behind: no corner, parcel or id. So a deed is made whole or not at all, and no other edit's outcome ever depends on part of one.
6. Every edit of a batch that isn't canceled is committed or refused, exactly once. None waits forever.
7. A cut ends at exactly the two points given, and whether each is near a side is judged exactly, at any coordinates.
8. A deed with a move is only committed if each parcel that it surveys had exactly the corners listed.

## Other rules

### Edits
- A split that ends partway along a side adds a corner there, for the neighbor too.
- What bends is one side, from a corner to the next, and the cut is made in the parcel as bent.
- A split has the first of these reasons that fits: no such parcel; its new id is in use; an end that's not on the boundary; both ends partway along the same side, on it or just off it, which is a cut that doesn't stay inside; the bend at `from`; the bend at `to`; and the cut itself.
- A merge removes the corners inside the shared boundary, and keeps the two at its ends, even where the side is now straight. The absorbed parcel's id can be used again.
- A corner on the map's outline may only slide along a straight part of it.

### Deeds
- A deed is refused at its first failure, taking surveys, then steps, then areas, each in order.
- A corner that a survey ignores is one that's strictly between its two neighbors on a straight line, in the survey's list or in the parcel's. A move stops that even if it goes nowhere or is never reached.
- A survey that repeats a corner never holds, even if it only ends where it began.
- An area whose least is above its most never holds, but a missing parcel is still "no such parcel".

### Batches
- A claim that's made on discovery and held until commit is lock enough. No thread waits on a lock.
- Reading a piece claims it too, so two edits can collide over a parcel that neither changes. A survey or an area reads all of its parcel.
- An edit that only reaches past its worker's band isn't listed as a collision. That list depends on the number of threads, and nothing else in the report does. A canceled batch's list names none of its unfinished edits.
- An edit that backs off starts again once every older edit has finished, so it loses at most once.
- A refusal is final once every older edit has finished.
- A batch gets at most one thread for each 250 edits, and one more. For that, a deed counts as its surveys, steps and areas, and at least as one. A `max_threads` of 0 is the caller's mistake, and panics. `Land.of` and `parcels()` may use every core.

### Limits and speed
- Coordinates are any 32-bit integers, and a parcel's id is any Int. A batch has at most 2^32 edits. A map has room for about four billion pieces, however few parcels it was loaded with.
- A split or a merge may cost about 0.1 ms for each 40,000 corners of its parcel. So may a bend, for each 40,000 of the neighbor that it takes land from.
- Bending a slanted road's long side takes at most about three times as long as if the road ran due east.
- Whatever was done to it before, a road takes at most about twice as long to edit as the same road freshly loaded.
- Deeds that lie apart are made at the same time, and take about as long as their steps would as plain edits, unless they split, merge or check a road. Refusing one costs about what its steps did, on a map of any size.
