// Times edits along a road, in pairs that should take about as long as each other.
//
//     roads widen|rejoin|cancel|slant LOTS
//
// `widen` adds a strip of each lot to the road, in batches. `rejoin` merges each lot into the road
// and cuts it off again, one edit at a time. `cancel` gives slow batches a time limit. `slant`
// bends a road's one long side at every lot, for roads of several slopes.
import parcels { Area, Deed, Edit, Land, Merge, Move, Parcel, Point, Split, Step }
import random
import ./harness { Limits, at }

const road = -1

fn main() -> u8 {
  [job, count] = Env.args() else return usage()
  lots = Size.of(count.to_int() else return usage()) else return usage()
  if job == "widen" {
    time_widening(lots)
  } else if job == "rejoin" {
    time_rejoining(lots)
  } else if job == "cancel" {
    time_canceling(lots)
  } else if job == "slant" {
    time_slants(lots)
  } else {
    return usage()
  }

  0
}

fn usage() -> u8 {
  Log.line("usage: roads widen|rejoin|cancel|slant LOTS")
  2
}

fn time_widening(lots: Size) {
  var land = street(lots), other = street(lots)
  upward = List.filled_by(lots, k => k)
  compare(
    "upward, against downward",
    batch_time(edit land, widening(upward, 1)),
    batch_time(edit other, widening(upward.reversed(), 1)),
  )

  if other.parcels() != land.parcels() { panic("the two orders gave different maps") }
  describe_road(land)

  var reloaded = Land.of(land.parcels())
  more = widening(scattered(lots / 20, lots), 2)
  compare(
    "afterward, against reloaded",
    batch_time(edit land, more),
    batch_time(edit reloaded, more),
  )
  describe_road(land)
}

fn time_rejoining(lots: Size) {
  var land = street(lots), rng = random.new(1)
  upward = rejoining(List.filled_by(lots, k => k))
  first = plain_time(edit land, upward)
  compare("a second pass, against the first", plain_time(edit land, upward), first)

  land = street(lots)
  few = rejoining(List.filled_by(lots / 10, _ => rng.below(lots)))
  fresh = plain_time(edit land, few)
  _ = plain_time(edit land, rejoining(List.filled_by(3 * lots, _ => rng.below(lots))))
  compare("after random ones, against before", plain_time(edit land, few), fresh)
  if land.parcels() != street(lots).parcels() { panic("the map has changed") }
}

fn time_canceling(lots: Size) {
  order = scattered(lots, lots)
  run_out_of_time("merges", street(lots), order.map(k => pave(k)))

  any_area = Area { parcel: road, least: 0, most: 200 * lots }
  run_out_of_time("areas", street(lots), List.filled(lots, deed(Deed { areas: [any_area] })))

  // Each of these takes about a tenth of a second, and a worker can make it.
  (corner, aside) = (at(50, 0), at(50, 1))
  there_and_back = List.filled_by(
    10_000,
    i => Step.move_corner(
      if i % 2 == 0 {
        Move { parcel: 5, from: corner, to: aside }
      } else {
        Move { parcel: 5, from: aside, to: corner }
      }
    ),
  )
  run_out_of_time("deeds", street(lots), List.filled(100, deed(Deed { steps: there_and_back })))

  // The first cuts fill each stretch of the curb, so one round of the others crowds thousands.
  var filled = street(lots)
  _ = batch_time(edit filled, order.filter(k => k % 16 != 0).map(k => across_lot(k, 1, lots + k)))
  run_out_of_time("cuts", filled, order.map(k => across_lot(k, 2, 2 * lots + k)))
}

// Gives a batch 100 ms, and checks that the map is just what the edits in its report give.
fn run_out_of_time(title: Str, take land: Land, edits: [Edit]) {
  (batch, _) = harness.time_and_check(edit land, edits, Limits { time: 100ms })
  if not batch.report.refused.is_empty() { panic("an edit was refused") }
  Console.print("{title}: {batch.report.commit_order.size} of {edits.size} committed")
  compare("{title}, against the limit", batch.time, 100ms)
}

fn time_slants(lots: Size) {
  due_east = bending_time(lots, 0)
  for rise in [1000, 3, -430, 20_000] {
    compare("rising {rise} in 1000, against due east", bending_time(lots, rise), due_east)
  }
}

// The road rises this much past each lot. Its south side has a corner at each, and its north side
// has none until the lots are cut.
fn bending_time(lots: Size, rise: Int) -> Duration {
  (start, end) = (on_slant(0, 0, rise), on_slant(lots, 1, rise))
  var land = Land.of([
    Parcel {
      id: road,
      corners: List.filled_by(lots + 1, k => on_slant(k, -5000, rise)) + [end, start],
    },
    Parcel {
      id: -2,
      corners: [start, end, on_slant(lots, 50_000, rise), on_slant(0, 50_000, rise)],
    },
  ])

  cuts = List.filled_by(
    lots - 1,
    k => split(-2, on_slant(k + 1, 50_000, rise), on_slant(k + 1, 0, rise), k + 1),
  )
  time = batch_time(edit land, cuts)
  describe_road(land)
  time
}

fn on_slant(k: Int, north: Int, rise: Int) -> Point { at(1000 * k, rise * k + north) }

// Returns a road that runs due east, with a row of square lots to the north of it.
fn street(lots: Size) -> Land {
  curb = List.filled_by(lots + 1, k => at(10 * k, 0))
  paved = Parcel { id: road, corners: curb.map(corner => at(corner.x, -10)) + curb.reversed() }
  Land.of(
    [paved] + List.filled_by(lots, k => {
      Parcel { id: k, corners: [curb[k], curb[k + 1], at(10 * k + 10, 10), at(10 * k, 10)] }
    })
  )
}

fn scattered(count: Size, lots: Size) -> List<Int> { List.filled_by(count, i => 7919 * i % lots) }

fn split(parcel: Int, from: Point, to: Point, new_parcel: Int) -> Edit {
  :split(Split { parcel, from, to, new_parcel })
}

// Cuts the west side off a lot.
fn across_lot(k: Int, x: Int, new_parcel: Int) -> Edit {
  split(k, at(10 * k + x, 10), at(10 * k + x, 0), new_parcel)
}

fn deed(take clauses: Deed) -> Edit { :deed(Box.of(clauses)) }

fn pave(absorbed: Int) -> Edit { :merge(Merge { parcel: road, absorbed }) }

fn widening(lots: [Int], y: Int) -> List<Edit> {
  lots.flat_map(k => [split(k, at(10 * k, y), at(10 * k + 10, y), -2), pave(-2)].list())
}

fn rejoining(lots: [Int]) -> List<Edit> {
  lots.flat_map(k => [pave(k), split(road, at(10 * k + 10, 0), at(10 * k, 0), k)].list())
}

fn batch_time(edit land: Land, edits: [Edit]) -> Duration {
  batch = harness.time_batch(edit land, edits)
  if batch.report.commit_order.size != edits.size { panic("an edit wasn't committed") }
  batch.time
}

fn plain_time(edit land: Land, edits: [Edit]) -> Duration {
  began = Clock.monotonic()
  for change in edits { land.apply(change) }
  Clock.monotonic() - began
}

fn compare(title: Str, time: Duration, other: Duration) {
  ratio = time.float_seconds() / other.float_seconds()
  Console.print("{title}: {time.ms()} ms and {other.ms()} ms, a ratio of {ratio.to_fixed(2)}")
}

fn describe_road(land: Land) {
  paved = land.parcel(road) else panic("the road is still there")
  Console.print("the road has {paved.corners.size} corners and area {paved.doubled_area()}")
}
