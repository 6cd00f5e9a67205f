# Notes

## Open questions
- **Must a batch commit in the order of its list?** SPEC.md has the output include the commit order, so we take it that it needn't. An edit that depends on another one in its batch may run first, and be refused. Put it in a later batch.
- **May a parcel have a hole?** SPEC.md doesn't say. Here a parcel is one simple polygon, and so is the whole map, so a lake has to be a parcel too.

## Rules that must always hold
1. Replaying the committed edits one at a time, in the commit order, gives exactly the same map.
2. No land is gained or lost, and no two parcels overlap.
3. The older edit always wins a collision, and a retried edit keeps its age.
4. An edit that backs off, is refused or is canceled leaves nothing behind.
5. Every edit of a batch that isn't canceled is committed or refused, exactly once. None waits forever.
