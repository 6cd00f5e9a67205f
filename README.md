# parcels

A Stet package that splits, merges and adjusts the parcels of one land map on several threads at once. Each edit claims pieces of the map as it finds them, and keeps an undo log. When two want the same one, the younger backs off and tries again. You get the commit order back, and replaying it gives exactly the same map. A deed is an edit of several steps, which stand or fall together.

## Using it

    stet add PATH/TO/THIS/FOLDER registry/parcels

Then write `trusted` at the end of its line in your package.stet, since only a trusted package may ask how many cores there are.

```stet
import registry/parcels { Edit, Land, Merge, Move, Parcel, Point, Split }

fn at(x: i32, y: i32) -> Point { Point { x, y } }

fn main() {
  var land = Land.of([
    Parcel { id: 1, corners: [at(0, 0), at(10, 0), at(10, 10), at(0, 10)] },
    Parcel { id: 2, corners: [at(10, 0), at(20, 0), at(20, 10), at(10, 10)] },
  ])

  edits: List<Edit> = [
    :split(Split { parcel: 1, from: at(0, 5), to: at(5, 10), new_parcel: 3 }),
    :move_corner(Move { parcel: 2, from: at(10, 0), to: at(12, 0) }),
    :merge(Merge { parcel: 2, absorbed: 9 }),
  ]

  report = land.apply_all(edits)
  Console.print("commit order: {report.commit_order}")  // [0, 1]
  for refused in report.refused { Console.print("edit {refused.index}: {refused.reason}") }
  for parcel in land.parcels() { Console.print("{parcel.id}: {parcel.doubled_area()} / 2") }
}
```

| Call | What it does |
|-|-|
| `Land.of(parcels)` | Links simple polygons into a map. They have to fit corner to corner, with no gap or overlap. |
| `land.apply_all(edits)` | Runs a batch on every core, or on `max_threads`. Its report has the commit order, the refusals and the collisions. |
| `land.apply(change)` | Applies one edit or deed on this thread, or fails with the reason. A replay is a loop over this. |
| `land.parcel(id)`, `land.parcels()`, `land.doubled_area()` | Read the map. Compare two maps by their `parcels()`. |
| `made_up.land(…)`, `made_up.edits(…)` | Make up a map and edits from a seed. They're in `registry/parcels/made_up`. |

| Edit | What it does | Refused if |
|-|-|-|
| `:split` | Cuts straight between two points of a parcel's boundary, or just off it. The right side gets the new id. | the cut isn't strictly inside, the id is in use, or a side can't bend |
| `:merge` | Adds one parcel to its neighbor. | they share no side, or together would surround a parcel |
| `:move_corner` | Moves a corner for every parcel that shares it. | boundaries would cross or touch, or the map's outline would change |
| `:deed` | Checks its surveys, makes its steps, and checks its areas. | any one of those fails, and then nothing is changed |

An edit's age is its place in the list, and the first is the oldest. A batch is committed in that order, on any number of threads, so an edit may build on an earlier one.

If a batch's task is canceled or runs out of time, `apply_all` fails with `Canceled` within about half a second. **A deed that has begun may still be finished first,** however long it is, and each thread may have begun one. The failure's report has the oldest edits, which stay done, and the rest leave nothing behind.

### Ending a cut just off a side

Most slanted sides have no whole-number point between their corners. So an end of a cut may be *near* a side, inside the parcel or outside it. That means that some point of the side, whole-number or not, differs from it by less than one unit in x and also by less than one unit in y. The side *bends* to meet it: the point becomes a real corner, for the neighbor too, and their areas change by the sliver. Both ends are measured against the parcel as it was, and one that's exactly on the boundary bends nothing. Nor does a split that's refused.

**An end is measured against the side as last bent.** That leaves room for any number of ends that are rounded to the nearest whole numbers from one side as surveyed, with halves all going the same way. An end that's rounded further than that may be refused once an earlier cut has bent the side.

| If | The refusal |
|-|-|
| An end off the boundary is near no side of the parcel, or near two or more | `:not_on_boundary` |
| The cut would run along the bent side, as it does if both ends are near the same one | `:cut_not_inside` |
| The side is on the map's outline, so the map would gain or lose land | `:changes_outline` |
| The bend would cross or touch another boundary, however far from the cut, or pass over a thin neighbor | `:would_overlap` |

### Deeds

```stet
deed = Deed {
  surveys: [Survey { parcel: 1, corners: [at(0, 0), at(10, 0), at(10, 10), at(0, 10)] }],
  steps: [
    :split(Split { parcel: 1, from: at(3, 0), to: at(3, 10), new_parcel: 3 }),
    :split(Split { parcel: 3, from: at(6, 0), to: at(6, 10), new_parcel: 4 }),
  ],
  areas: [Area { parcel: 4, least: 90, most: 100 }],
}

land.apply(:deed(Box.of(deed))) catch refusal {
  Console.print("{refusal}")  // area 0: area out of bounds
}
```

Each list may have any length, or be left out. In a batch, a deed is one edit.

| List | Each item | The refusal |
|-|-|-|
| `surveys` | Has a parcel's corners before the first step, from any corner and in either direction. Corners along a straight side are ignored, unless the deed has a move among its steps. | `:at_survey(position, cause)`, with `:not_as_surveyed` or `:no_such_parcel` |
| `steps` | Is a split, a merge or a move, anywhere on the map, which sees the steps before it. | `:at_step(position, cause)`, with the cause that a plain edit would have |
| `areas` | Has the least and the most doubled area of a parcel after the last step, both included. | `:at_area(position, cause)`, with `:area_out_of_bounds` or `:no_such_parcel` |

**A deed only guards the parcels that it surveys.** A move changes every parcel that shares its corner, and swings each side from the next corner along. So survey all of those, or bound their areas.

A plain edit's refusal is a bare case, such as `:no_such_parcel`. For either kind, `refusal.cause()` gives a `Cause`, which has a `name`, a `description` and a number.

## How it works

A *piece* is a parcel's corners side by side in memory, with a link from each edge to the piece across it. A parcel that has or gains many corners, such as a road, is a chain of short pieces. An edit only claims those near it. Each piece has the age of the last edit to claim it, so checking for a conflict is one comparison.

A batch goes in rounds of about 8,192 edits, where a deed counts as its surveys, steps and areas, and is never cut in two (batch.stet):
1. Each worker is lent a band of the map, and makes the edits that start there, in place. They keep their claims and their undo logs.
2. An edit that turns out to need more than its band, or to reshape a long parcel, is undone.
3. The calling thread commits the edits in order of age, and tries each undone one again on the whole map. If that needs a piece which a younger edit holds, the younger backs off, along with any that built on it. Those are the report's collisions.

It looks for a cancel before each of those retries, and whenever the workers have read about a million sides each. If there is one, it undoes the edits that aren't committed yet.

A deed's steps share one age and one undo log, so a worker makes and undoes it like any other edit. On the whole map, a journal also keeps what the steps do to ids and long parcels (journal.stet).

## The demo, and speed

    stet build demo/main.stet -o tmp/demo && tmp/demo
    stet build bench/main.stet -o tmp/bench && tmp/bench 100 5000 1
    stet build bench/deeds.stet -o tmp/deeds && tmp/deeds 100 6 shuffled 4
    stet build bench/bends.stet -o tmp/bends && tmp/bends 1000 up 4
    stet build bench/roads.stet -o tmp/roads && tmp/roads widen 20000
    sh test/whole_county.sh

These times are from a machine with four cores, and up to double when it's busy. The county has 250,000 parcels, 100 of them roads with 200 to 2,000 corners. Half of each batch is bunched in five neighborhoods, and one edit in twenty is refused. Since these were timed, batches have become about 8% slower, loading about 10% slower, and the memory 4 MB larger.

| The county | Four cores | One core |
|-|-:|-:|
| `Land.of` | 30 ms | 64 ms |
| `apply_all`, for 400 batches of 5,000 edits | 380 ms | 900 ms |
| `parcels()` | 25 ms | 34 ms |
| Peak memory, with the caller's own lists | 99 MB | 90 MB |

| Parcels | Edits in the batch | `apply_all` | `apply`, one at a time |
|-:|-:|-:|-:|
| 16 | 30 | 0.016 ms | 0.011 ms |
| 10,000 | 5,000 | 2.2 ms | 2.0 ms |
| 1,000,000 | 1,000,000 | 0.18 s | 1.4 s |

Threads pay when few edits have to be tried again, since one thread does that. So they gain little on a small map, or if many edits split or merge roads, or if one batch uses the same new id in places far apart. Nor do they gain if a batch sweeps across the map in order, each edit building on its neighbor's, since one retry then undoes many. The bands are fixed by the parcels that are loaded, so reload a map that has grown from just a few.

A batch of deeds that each keep to one neighborhood takes about 1.0 to 1.3 times as long as their steps do as plain edits, and up to 1.6 times if they have only a step or two. Refusing a deed of two steps takes about 1 µs, on a map of a hundred parcels or a million. A survey or an area of a road reads all of it, so it collides with the younger edits along it.

An edit of a long parcel still glances at each of its pieces, so it takes longer the more corners the parcel has. Merging a row of 40,000 lots into one parcel, one by one, takes about 3 s, and twice as many take four times as long. Splitting 1,000 lots along a road takes about 1 ms, and 100,000 take 0.1 s, or 1.7 s if each bend takes land from the road.

Whatever was done to a road before, it's about as quick to edit as the same road freshly loaded. Cutting 40,000 lots along a road's one long side takes 0.75 s if it's slanted, and 0.5 s if it runs due east. While a parcel has such a long slanted side, threads gain little on moves of its other corners. `sh slow/road_times.sh` checks the times of roads and of cancels.

## What's proved, and what's tested

The proofs cover a batch's report, who wins a collision, undoing, and the total area. **That an edit makes the right parcels, that parcels never overlap, and that a replay gives the same map are only tested.** So is the reason for a refusal, except where it says otherwise below. The proofs are about calls that return, so they don't rule out a panic, or an edit that never ends.

A *long* parcel is, roughly, one with more than 48 corners. Its pieces are called *stretches*, and each has a *box* around it, by which an edit skips those that are far away. If the parcel has a long slanted side, each also has a tighter *lane*, which runs the way that it does.

### Proved

**The report** (referee.stet, batch.stet, worker.stet)
- The report of `apply_all` has each edit exactly once, as committed or refused, in the list's order. A canceled batch's report has the oldest edits in that way. `commits_before` is the number of older commits.
- An edit is only committed if its latest try succeeded, and it hasn't backed off since. One that a worker has made is only tried again if it backs off.
- An edit that starts in a band of the map goes to exactly one worker. Finding where it starts is only tested.

**The older edit wins** (store.stet, batch.stet)
- An edit gets any piece that it claims, whoever holds it, as long as that's in its worker's band or it's being tried on the whole map. Only younger edits are made to back off.
- Each edit that backs off is listed as a collision, and has to be tried again, unless a cancel comes before it's finished. A retry touches no piece that a younger edit holds, unless that edit backs off.
- A retried edit keeps its age, and a round has no more retries than edits.

**Undoing** (store.stet, undo_log.stet, mesh.stet)
- An edit that's refused, or reaches past its worker's band, leaves every piece's corners and links as it found them, apart from undoing the younger edits that it beat. That it leaves no id or spare piece behind is only tested.
- When an edit backs off, each of its pieces is restored, provided that any later edit's changes to that piece have been undone first. That they always have been is only tested.

**Deeds** (editor.stet, edits/deeds.stet, edits/checking.stet, long.stet)
- What's said above of an edit holds for a whole deed. One that's refused also leaves each long parcel's stretches, boxes and lanes as it found them.
- A deed's surveys are checked first, then each step is tried once and in order, and then its areas are checked. It only succeeds if all of those do. A refusal at a step has the position of the last step that was tried.
- The surveys of a deed with a move only pass if each parcel that isn't long has exactly the corners listed.
- The areas only pass if each parcel that isn't long is within its bounds. If such a parcel is named in the refusal, it's the first of them that's missing or out of bounds. Finding a parcel by its id, the area or the survey of a long parcel, the surveys of a deed with no move, and that a right survey passes are only tested.

**Area and geometry** (edits/, proofs/, ring.stet)
- A move keeps the total area, which is what `land.doubled_area()` returns. So does a split, a merge or a deed, with or without bends, unless it splits, merges or makes a long parcel. There the area is checked on every call instead. The proof takes one edit at a time, and leaves out the undoing of those that it beats. It relies on the check below that neighbors agree.
- `parcel.doubled_area()` is exact, at any coordinates.
- Whether a point is near a side is judged exactly, at any coordinates.
- Given some sides and an end of a cut, the search picks a side that the end is exactly on. Failing that, it picks the only one that's near, or none if there are none or several. The rest of a bend is only tested, for a parcel of any size: that the search gets all the sides that matter, as they were before the split, that the side it picks is the one that bends, and that the cut ends at the points given.
- The test of whether two sides meet never misses a crossing or a touch, and a stretch's new box and lane hold all of its corners. That the right sides are put to that test is only tested.

### Checked on every call

The package panics if one of these is false.
- An edit only reads, changes or undoes a piece that it holds. Two reads are let off: the first corner of a far stretch, and which parcel a neighboring stretch belongs to. The compiler checks that there are no others, apart from prefetching.
- Where an edit adds a corner, moves one or joins two parcels, the neighbors agree on the corners of the sides that change.
- When a long parcel is split, merged, made or stored in new stretches, the new pieces have the area of the old ones.

### Only tested

The tests compare the package with a plain model of polygons, and with one edit at a time. The scripts in test/ do the latter on real threads.
- A batch gives the same map and the same refusals as its edits would one at a time, on any number of workers. That's a `tested claim` of `Crew.run`. Reserved ids, boxes, lanes and far stretches have tests of their own in batch.tests and bends.tests, since claims on pieces don't cover them.
- A deed that isn't made leaves no id behind, and no other edit sees part of it. Shortening a long deed's undo log changes no piece.
- Each edit or deed gives the right parcels, or is refused for the right reason, and parcels never overlap, even after a bend.
- The total area is unchanged by a whole batch, and is the sum of the parcels' areas.
- No edit loses twice, and a batch only stops short if it's canceled. It asks often whether it has been, and edits that it didn't finish leave nothing behind.
- `Land.of` accepts just the valid maps, and `parcels()` reads them back.
- No piece grows large, no stretch is left short or in a loose box or lane, a map can outgrow the strips that it was loaded with, a winding boundary is checked promptly, and a bend of a slanted road reads little more than one of a road that runs due east.
