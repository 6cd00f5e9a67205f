# parcels

A Stet package that splits, merges and adjusts the parcels of one land map on several threads at once. Each edit claims corners, edges and parcels as it finds them, and keeps an undo log. When two want the same one, the younger backs off and tries again. You get the commit order back, and replaying it gives exactly the same map.

## Using it

    stet add PATH/TO/THIS/FOLDER registry/parcels

Then write `trusted` at the end of its line in your package.stet, since only a trusted package may start threads.

```stet
import registry/parcels { Edit, Land, Merge, Move, Parcel, Point, Split }

fn at(x: i32, y: i32) -> Point { Point { x, y } }

fn main() {
  var land = Land.of([
    Parcel { id: 1, corners: [at(0, 0), at(10, 0), at(10, 10), at(0, 10)] },
    Parcel { id: 2, corners: [at(10, 0), at(20, 0), at(20, 10), at(10, 10)] },
  ])

  edits: List<Edit> = [
    :split(Split { parcel: 1, from: at(0, 5), to: at(5, 10), new_parcel: 3 }),
    :move_corner(Move { parcel: 2, from: at(10, 0), to: at(12, 0) }),
    :merge(Merge { parcel: 2, absorbed: 9 }),
  ]

  report = land.apply_all(edits)
  Console.print("commit order: {report.commit_order}")  // [0, 1] or [1, 0]
  for refused in report.refused { Console.print("edit {refused.index}: {refused.reason}") }
  for parcel in land.parcels() { Console.print("{parcel.id}: {parcel.doubled_area()} / 2") }
}
```

| Call | What it does |
|-|-|
| `Land.of(parcels)` | Links simple polygons into a map. They have to fit corner to corner, with no gap or overlap. |
| `land.apply_all(edits)` | Runs a batch on every core, or on `max_threads`. Its report has the commit order, the refusals and the collisions. |
| `land.apply(change)` | Applies one edit on this thread, or fails with the reason. A replay is a loop over this. |
| `land.parcel(id)`, `land.parcels()`, `land.doubled_area()` | Read the map. Compare two maps by their `parcels()`. |
| `made_up.land(…)`, `made_up.edits(…)` | Make up a map and edits from a seed. They're in `registry/parcels/made_up`. |

| Edit | What it does | Refused if |
|-|-|-|
| `:split` | Cuts straight between two points of a parcel's boundary. The right side gets the new id. | the cut isn't strictly inside, or the id is in use |
| `:merge` | Adds one parcel to its neighbor. | they share no side, or together would surround a parcel |
| `:move_corner` | Moves a corner for every parcel that shares it. | boundaries would cross or touch, or the map's outline would change |

An edit's age is its place in the list, and the first is the oldest. **A batch isn't always committed in the list's order,** so an edit that needs another's result belongs in a later batch.

## The demo, and speed

    stet build demo/main.stet -o tmp/demo && tmp/demo
    stet build bench/main.stet -o tmp/bench && tmp/bench 100 5000 1

Checking for a conflict is one comparison with an age that's stored beside the element. The map is in 128 shards, each a compact region with its own lock, and one call usually claims a parcel's whole boundary. These times are from a noisy machine with four cores:

| Parcels | Edits in the batch | `apply_all` | `apply`, one at a time |
|-:|-:|-:|-:|
| 16 | 30 | 0.25 ms | 0.04 ms |
| 10,000 | 5,000 | 7 ms | 4 to 9 ms |
| 1,000,000 | 1,000,000 | 1.3 s | 2.4 s |

So the threads only pay on a large map. An edit takes about a microsecond by itself, and its locks cost at least as much again.

## What's proved, and what's tested

**Proved,** of the referee that settles collisions (referee.stet):
- Only an older edit ever makes another back off.
- When a running edit needs an element that an unfinished edit holds, the younger of the two is told to back off, and the older isn't.
- An edit that's been told to back off can't commit. It may start again exactly when its winner has finished, and it keeps its age.

That the workers ask the referee, and do as it says, is only tested.

**Tested,** against a plain model of polygons, in simulated races, and on real threads (test/threads.sh):
- Replaying the commit order gives the same map, and the same refusals.
- The total area never changes, and parcels never overlap.
- An edit that backs off, is refused or is canceled leaves no change, claim or spare element behind.
- Every edit is committed or refused exactly once, and none waits forever.

**Checked on every write:** a worker only changes an element that its edit has claimed.
