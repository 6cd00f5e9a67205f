# parcels

A Stet package that splits, merges and adjusts the parcels of one land map on several threads at once. Each edit claims pieces of the map as it finds them, and keeps an undo log. When two want the same one, the younger backs off and tries again. You get the commit order back, and replaying it gives exactly the same map.

## Using it

    stet add PATH/TO/THIS/FOLDER registry/parcels

Then write `trusted` at the end of its line in your package.stet, since only a trusted package may ask how many cores there are.

```stet
import registry/parcels { Edit, Land, Merge, Move, Parcel, Point, Split }

fn at(x: i32, y: i32) -> Point { Point { x, y } }

fn main() {
  var land = Land.of([
    Parcel { id: 1, corners: [at(0, 0), at(10, 0), at(10, 10), at(0, 10)] },
    Parcel { id: 2, corners: [at(10, 0), at(20, 0), at(20, 10), at(10, 10)] },
  ])

  edits: List<Edit> = [
    :split(Split { parcel: 1, from: at(0, 5), to: at(5, 10), new_parcel: 3 }),
    :move_corner(Move { parcel: 2, from: at(10, 0), to: at(12, 0) }),
    :merge(Merge { parcel: 2, absorbed: 9 }),
  ]

  report = land.apply_all(edits)
  Console.print("commit order: {report.commit_order}")  // [0, 1]
  for refused in report.refused { Console.print("edit {refused.index}: {refused.reason}") }
  for parcel in land.parcels() { Console.print("{parcel.id}: {parcel.doubled_area()} / 2") }
}
```

| Call | What it does |
|-|-|
| `Land.of(parcels)` | Links simple polygons into a map. They have to fit corner to corner, with no gap or overlap. |
| `land.apply_all(edits)` | Runs a batch on every core, or on `max_threads`. Its report has the commit order, the refusals and the collisions. |
| `land.apply(change)` | Applies one edit on this thread, or fails with the reason. A replay is a loop over this. |
| `land.parcel(id)`, `land.parcels()`, `land.doubled_area()` | Read the map. Compare two maps by their `parcels()`. |
| `made_up.land(…)`, `made_up.edits(…)` | Make up a map and edits from a seed. They're in `registry/parcels/made_up`. |

| Edit | What it does | Refused if |
|-|-|-|
| `:split` | Cuts straight between two points of a parcel's boundary. The right side gets the new id. | the cut isn't strictly inside, or the id is in use |
| `:merge` | Adds one parcel to its neighbor. | they share no side, or together would surround a parcel |
| `:move_corner` | Moves a corner for every parcel that shares it. | boundaries would cross or touch, or the map's outline would change |

An edit's age is its place in the list, and the first is the oldest. A batch is committed in that order, on any number of threads, so an edit may build on an earlier one.

## How it works

A *piece* is a parcel's corners side by side in memory, with a link from each edge to the piece across it. A long parcel, such as a road, is a chain of short pieces, and an edit only reads those near it. Each piece has the age of the last edit to claim it, so checking for a conflict is one comparison.

A batch goes in rounds of up to 8,192 edits (batch.stet):
1. Each worker is lent a band of the map, and makes the edits that start there, in place. They keep their claims and their undo logs.
2. An edit that turns out to need more than its band, or to reshape a long parcel, is undone.
3. The calling thread commits the edits in order of age, and tries each undone one again on the whole map. If that needs a piece which a younger edit holds, the younger backs off, along with any that built on it. Those are the report's collisions.

## The demo, and speed

    stet build demo/main.stet -o tmp/demo && tmp/demo
    stet build bench/main.stet -o tmp/bench && tmp/bench 100 5000 1
    sh test/whole_county.sh

These times are from a machine with four cores, and up to double when it's busy. The county has 250,000 parcels, 100 of them roads with 200 to 2,000 corners. Half of each batch is bunched in five neighborhoods, and one edit in twenty is refused.

| The county | Four cores | One core |
|-|-:|-:|
| `Land.of` | 30 ms | 64 ms |
| `apply_all`, for 400 batches of 5,000 edits | 380 ms | 900 ms |
| `parcels()` | 25 ms | 34 ms |
| Peak memory, with the caller's own lists | 99 MB | 90 MB |

| Parcels | Edits in the batch | `apply_all` | `apply`, one at a time |
|-:|-:|-:|-:|
| 16 | 30 | 0.016 ms | 0.011 ms |
| 10,000 | 5,000 | 2.2 ms | 2.0 ms |
| 1,000,000 | 1,000,000 | 0.18 s | 1.4 s |

Threads pay when few edits have to be tried again, since one thread does that. So they gain little on a small map, or if many edits split or merge roads, or if one batch uses the same new id in places far apart. The bands are fixed by the parcels that are loaded, so reload a map that has grown from just a few.

## What's proved, and what's tested

**Proved,** of the referee that writes the report (referee.stet):
- In each collision that it records, the winner is older than the loser, and the loser then stands as undone.
- It only commits an edit that stands as made, and stops at the first that stands as undone, which it hands back under the same age.
- The commits are in order of age, so none is there twice. The commits and refusals add up to the number of edits that it has finished.

That an edit's standing matches what was done to the map is only tested.

**Tested,** against a plain model of polygons, against one edit at a time, and on real threads (test/):
- A batch gives the same map and the same refusals as its edits would one at a time, on any number of workers.
- The total area never changes, and parcels never overlap.
- An edit that backs off, is refused or is canceled leaves no change or spare piece behind.
- Every edit is committed or refused exactly once.

**Checked on every call:** an edit only changes a piece that it has claimed, and only a younger edit is made to back off.
