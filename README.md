# parcels

This Stet package keeps a map of land parcels, and changes their boundaries. It's for programs such as a land registry's, which have thousands of changes to apply and can't tell beforehand which neighbors each will touch. You give it a list of changes, and it makes them on several threads at once. The result is the same as if they had been made one at a time, in your order. A change that would leave a gap or an overlap is refused, with its reason.

A *parcel* is a polygon with an id. Its *corners* have whole-number coordinates, and a *side* runs from one corner to the next. An *edit* is one change, such as splitting a parcel, merging two or moving a corner. A *batch* is a list of edits. Each edit is either *committed*, which makes it part of the map, or *refused*, which changes nothing. Every area is given as a *doubled area*, since twice a parcel's area is always a whole number.

## Applying a batch

Add the package to your project:

    stet add PATH/TO/THIS/FOLDER registry/parcels

That says that the package isn't trusted yet. Write `trusted` at the end of its line in your package.stet, since only a trusted package may ask how many cores there are. Then put this in src/main.stet:

```stet
import registry/parcels { Edit, Land, Merge, Move, Parcel, Point, Split }

fn at(x: i32, y: i32) -> Point { Point { x, y } }

fn main() {
  var land = Land.of([
    Parcel { id: 1, corners: [at(0, 0), at(10, 0), at(10, 10), at(0, 10)] },
    Parcel { id: 2, corners: [at(10, 0), at(20, 0), at(20, 10), at(10, 10)] },
  ])

  edits: List<Edit> = [
    :split(Split { parcel: 1, from: at(0, 5), to: at(5, 10), new_parcel: 3 }),
    :move_corner(Move { parcel: 2, from: at(10, 0), to: at(12, 0) }),
    :merge(Merge { parcel: 2, absorbed: 9 }),
  ]

  report = land.apply_all(edits)
  Console.print("committed: {report.commit_order}")
  for refused in report.refused { Console.print("refused {refused.index}: {refused.reason}") }
  for parcel in land.parcels() {
    Console.print("parcel {parcel.id} has doubled area {parcel.doubled_area()}")
  }
}
```

`stet run` prints:

```text
committed: [0, 1]
refused 2: there is no such parcel
parcel 1 has doubled area 25
parcel 2 has doubled area 180
parcel 3 has doubled area 195
```

| Call | What it does |
|-|-|
| `Land.of(parcels)` | Makes a map. No parcel may cross or touch itself, and they have to fit corner to corner, with no gap or overlap. |
| `land.apply_all(edits)` | Runs a batch on every core, or on `max_threads`, and returns a report. |
| `land.apply(change)` | Applies one edit on this thread, or fails with the reason. |
| `land.parcel(id)`, `land.parcels()`, `land.doubled_area()` | Read the map. Compare two maps by their `parcels()`. |
| `made_up.land(…)`, `made_up.edits(…)` | Make up a map and edits from a seed. They're in `registry/parcels/made_up`. |

| Edit | What it does | Refused if |
|-|-|-|
| `:split` | Makes a straight *cut* between two points of a parcel's boundary. The part on the right gets the new id. | the cut isn't strictly inside, or the id is in use |
| `:merge` | Adds one parcel to its neighbor. | they share no side, or together would surround a parcel |
| `:move_corner` | Moves a corner for every parcel that shares it. | boundaries would cross or touch, or the map's outer boundary, its *outline*, would change |

The report names each edit by its place in the list, from 0. That place is also its *age*, so the first edit is the oldest, and an edit may build on older ones.
- `commit_order` lists the committed edits, oldest first. Calling `apply` for each of them is a *replay*, which gives the same map.
- `refused` has the others. Each has its `reason`, and `commits_before`, the number of older edits that were committed.
- `collisions` lists each time that two edits wanted the same part of the map. The younger one *backs off*, which means that it's undone and tried again later. That only costs time.

If a batch's task is canceled or runs out of time, `apply_all` fails with `Canceled` within about half a second. The failure's report has the oldest edits, which stay done, and the rest leave nothing behind.

For a larger example, run `stet run demo/main.stet` in this folder. It applies 5,000 made-up edits, and replays them.

## Ending a cut just off a side

Most slanted sides have no whole-number point between their corners. So an end of a cut may be *near* a side, inside the parcel or outside it. That means that some point of the side, whole-number or not, differs from it by less than one unit in x and also by less than one unit in y. The side *bends* to meet it: the point becomes a real corner, for the neighbor too, and their areas change by the sliver. Both ends are measured against the parcel as it was, and one that's exactly on the boundary bends nothing. Nor does a split that's refused.

**An end is measured against the side as last bent.** That leaves room for any number of ends that are rounded to the nearest whole numbers from one side as surveyed, with halves all going the same way. An end that's rounded further than that may be refused once an earlier cut has bent the side.

| If | The refusal |
|-|-|
| An end off the boundary is near no side of the parcel, or near two or more | `:not_on_boundary` |
| The cut would run along the bent side, as it does if both ends are near the same one | `:cut_not_inside` |
| The side is on the map's outline, so the map would gain or lose land | `:changes_outline` |
| The bend would cross or touch another boundary, however far from the cut, or pass over a thin neighbor | `:would_overlap` |

To bend a side that's on the outline, load the land beyond it as a parcel too.

## Making several changes as one

A *deed* is an edit with several *steps*, which are all committed or all refused. Each step is a split, a merge or a move. A deed may also have *surveys*, which say what corners a parcel must have beforehand, and *areas*, which say how large one must be afterward. An edit that isn't a deed is a *plain* edit.

This program cuts a field into three lots, as long as the last is large enough.

```stet
import registry/parcels { Area, Deed, Land, Parcel, Point, Split, Survey }

fn at(x: i32, y: i32) -> Point { Point { x, y } }

fn main() {
  field = Parcel { id: 1, corners: [at(0, 0), at(10, 0), at(10, 10), at(0, 10)] }
  var land = Land.of([field])

  for least in [90, 80] {
    deed = Deed {
      surveys: [Survey { parcel: 1, corners: field.corners }],
      steps: [
        :split(Split { parcel: 1, from: at(3, 0), to: at(3, 10), new_parcel: 2 }),
        :split(Split { parcel: 2, from: at(6, 0), to: at(6, 10), new_parcel: 3 }),
      ],
      areas: [Area { parcel: 3, least, most: 100 }],
    }

    Console.print("asking for at least {least}")
    land.apply(:deed(Box.of(deed))) catch refusal { Console.print("refused at {refusal}") }
    Console.print("doubled areas: {land.parcels().map(parcel => parcel.doubled_area())}")
  }
}
```

It prints:

```text
asking for at least 90
refused at area 0: area out of bounds
doubled areas: [200]
asking for at least 80
doubled areas: [60, 60, 80]
```

Each list may have any length, or be left out. In a batch, a deed is one edit. **If the batch is canceled, a deed that has begun may still be finished first,** however long it is, and each thread may have begun one.

| List | Each item | The refusal |
|-|-|-|
| `surveys` | Has a parcel's corners before the first step, from any corner and in either direction. Corners along a straight side are ignored, unless the deed has a move among its steps. | `:at_survey(position, cause)`, with `:not_as_surveyed` or `:no_such_parcel` |
| `steps` | Is a split, a merge or a move, anywhere on the map, which sees the steps before it. | `:at_step(position, cause)`, with the cause that a plain edit would have |
| `areas` | Has the least and the most doubled area of a parcel after the last step, both included. | `:at_area(position, cause)`, with `:area_out_of_bounds` or `:no_such_parcel` |

**A deed only guards the parcels that it surveys.** A move changes every parcel that shares its corner, and swings each side from the next corner along. So survey all of those, or bound their areas.

A position counts from 0 in its own list. A plain edit's refusal is a bare case, such as `:no_such_parcel`. For either kind, `refusal.cause()` gives a `Cause`, which has a `name`, a `description` and a number.

## Speed

`sh test/whole_county.sh` times a made-up county of 250,000 parcels, 100 of them roads with 200 to 2,000 corners. These times are the medians of 21 runs on a shared machine with four cores, in January 2027. One run can differ by a third or more.

| The county | Four cores | One core |
|-|-:|-:|
| `Land.of` | 50 ms | 125 ms |
| `apply_all`, for 400 batches of 5,000 edits | 680 ms | 1,500 ms |
| `parcels()` | 36 ms | 55 ms |
| Peak memory, with the caller's own lists | 102 MB | 96 MB |

The same edits take 2.7 s by `apply`. Deeds that each keep to one neighborhood take about as long as their steps would as plain edits.

Threads gain little when many edits have to be tried again, since one thread does that. That happens on a small map, and in a batch that splits or merges many roads, moves the corners of a road that has a long slanted side, uses the same new id in places far apart, or sweeps across the map with each edit building on the last. How a map can be shared among threads is fixed when it's loaded, so reload one that has grown from just a few parcels.

An edit takes longer the more corners its parcel has. So if you merge a long row of lots one by one, twice as many take four times as long. The programs in bench/ time roads, bends and deeds, and each says at its top how to run it. `sh slow/road_times.sh` checks the times of roads and of cancels.

## How it works

The map is stored in *pieces*. A piece has a parcel's corners side by side in memory, with a link from each side to the piece across it. The pieces are grouped in parallel *strips* of the map.

A *long* parcel, such as a road, is roughly one with more than 48 corners. It's stored as a chain of short pieces, which are its *stretches*. Each stretch lies inside an *envelope*, by which an edit skips those that are far away. The envelope is a *box* that's square to the axes. If the parcel has a long slanted side, it's narrowed by a *lane*, which runs the way that the stretch does.

An edit *claims* each piece as it comes to it, by marking it with its age, and then *holds* it. So checking for a collision takes one comparison. The edit changes the piece in place, and keeps what was there in an *undo log*.

A batch goes in *rounds* of about 8,192 edits (batch.stet). For that, a deed counts as its surveys, steps and areas, but is never cut in two.
1. Each thread, or *worker*, is lent a run of strips, which is its *band*. It makes the edits that start there, and they keep their claims and their undo logs.
2. An edit that turns out to need more than its band, or to reshape a long parcel, is undone.
3. The calling thread commits the edits in order of age, and *retries* each undone one on the whole map. If that needs a piece which a younger edit holds, the younger backs off, along with any that built on it.

The calling thread looks for a cancel before each retry, and whenever the workers have read about a million sides each. If there is one, it undoes the edits that aren't committed yet.

A deed's steps share one age and one undo log, so a worker makes and undoes it like any other edit. On the whole map, a second log keeps what the steps do to ids and long parcels (journal.stet).

## What's proved, and what's tested

The proofs cover a batch's report, who wins a collision, undoing, and the total area. **That an edit makes the right parcels, that parcels never overlap, and that a replay gives the same map are only tested.** So is the reason for a refusal, except where it says otherwise below. The proofs are about calls that return, so they don't rule out a panic, or an edit that never ends.

`stet prove` checks the proofs, and `stet test --scripts` runs the tests.

### Proved

**The report** (referee.stet, batch.stet, worker.stet)
- The report of `apply_all` has each edit exactly once, as committed or refused, in the list's order. A canceled batch's report has the oldest edits in that way. `commits_before` is the number of older commits.
- An edit is only committed if its latest try succeeded, and it hasn't backed off since. One that a worker has made is only tried again if it backs off.
- An edit that starts in a band of the map goes to exactly one worker. Finding where it starts is only tested.

**The older edit wins** (store.stet, batch.stet)
- An edit gets any piece that it claims, whoever holds it, as long as that's in its worker's band or it's being tried on the whole map. Only younger edits are made to back off.
- Each edit that backs off is listed as a collision, and has to be tried again, unless a cancel comes before it's finished. A retry touches no piece that a younger edit holds, unless that edit backs off.
- A retried edit keeps its age, and a round has no more retries than edits.

**Undoing** (store.stet, undo_log.stet, mesh.stet)
- An edit that's refused, or reaches past its worker's band, leaves every piece's corners and links as it found them, apart from undoing the younger edits that it beat. That it leaves no id or spare piece behind is only tested.
- When an edit backs off, each of its pieces is restored, provided that any later edit's changes to that piece have been undone first. That they always have been is only tested.

**Deeds** (edits/carrying_out.stet, edits/deeds.stet, edits/checking.stet, long.stet)
- What's said above of an edit holds for a whole deed. One that's refused also leaves each long parcel's stretches and envelopes as it found them.
- A deed's surveys are checked first, then each step is tried once and in order, and then its areas are checked. It only succeeds if all of those do. A refusal at a step has the position of the last step that was tried.
- The surveys of a deed with a move only pass if each parcel that isn't long has exactly the corners listed.
- The areas only pass if each parcel that isn't long is within its bounds. If such a parcel is named in the refusal, it's the first of them that's missing or out of bounds. Finding a parcel by its id, the area or the survey of a long parcel, the surveys of a deed with no move, and that a right survey passes are only tested.

**Area and geometry** (edits/, proofs/, ring.stet)
- A move keeps the total area, which is what `land.doubled_area()` returns. So does a split, a merge or a deed, with or without bends, unless it splits, merges or makes a long parcel. There the area is checked on every call instead. The proof takes one edit at a time, and leaves out the undoing of those that it beats. It relies on the check below that neighbors agree.
- `parcel.doubled_area()` is exact, at any coordinates.
- Whether a point is near a side is judged exactly, at any coordinates.
- Given some sides and an end of a cut, the search picks a side that the end is exactly on. Failing that, it picks the only one that's near, or none if there are none or several. The rest of a bend is only tested, for a parcel of any size: that the search gets all the sides that matter, as they were before the split, that the side it picks is the one that bends, and that the cut ends at the points given.
- The test of whether two sides meet never misses a crossing or a touch, and a stretch's new box and lane hold all of its corners. That the right sides are put to that test is only tested.

### Checked on every call

The package panics if one of these is false.
- An edit only reads, changes or undoes a piece that it holds. Two reads are let off: the first corner of a far stretch, and which parcel a neighboring stretch belongs to. The compiler checks that there are no others, apart from prefetching.
- Where an edit adds a corner, moves one or joins two parcels, the neighbors agree on the corners of the sides that change.
- When a long parcel is split, merged, made or stored in new stretches, the new pieces have the area of the old ones.

### Only tested

The tests compare the package with a slow, simple model of polygons (model.tests), and with one edit at a time. The scripts in test/ do the latter on real threads, and run the two programs above.
- A batch gives the same map and the same refusals as its edits would one at a time, on any number of workers. That's a `tested claim` of `Crew.run`. New ids, envelopes and far stretches have tests of their own in batch.tests and bends.tests, since claims on pieces don't cover them.
- A deed that isn't made leaves no id behind, and no other edit sees part of it. Shortening a long deed's undo log changes no piece.
- Each edit or deed gives the right parcels, or is refused for the right reason, and parcels never overlap, even after a bend.
- The total area is unchanged by a whole batch, and is the sum of the parcels' areas.
- No edit loses twice, and a batch only stops short if it's canceled. It asks often whether it has been, and edits that it didn't finish leave nothing behind.
- `Land.of` accepts just the valid maps, and `parcels()` reads them back.
- No piece grows large, no stretch is left short or in a loose box or lane, a map can outgrow the strips that it was loaded with, a winding boundary is checked promptly, and a bend of a slanted road reads little more than one of a road that runs due east.
