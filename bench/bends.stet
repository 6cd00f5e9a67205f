// Times a batch that splits each lot along a slanted road, and so bends the road at every one.
//
//     bends LOTS WAY THREADS
//
// WAY is `up` or `down`, for how the cuts' ends are rounded. The road gains the slivers, or loses
// them. The batch is checked against a replay.
import parcels { Edit, Land, Parcel, Point, Split }
import ./harness { Limits, at }

fn main() -> u8 {
  (lots, is_up, threads) = read_arguments() else {
    Log.line("usage: bends LOTS up|down THREADS")
    return 2
  }

  top = lots + 1000
  var land = Land.of([road(lots)] + List.filled_by(lots, k => lot(k + 1, top)))
  cuts: List<Edit> = List.filled_by(lots, k => :split(Split {
    parcel: k + 1,
    from: at(100 * k + 50, 100 + k + Int(is_up)),
    to: at(100 * k + 50, top),
    new_parcel: lots + k + 1,
  }))

  (batch, _) = harness.time_and_check(edit land, cuts, Limits { threads })
  bent = land.parcel(0) else panic("the road is still there")
  Console.print("{batch.report.commit_order.size} committed, {land.parcels().size} parcels")
  Console.print("the road has {bent.corners.size} corners and area {bent.doubled_area()}")
  Console.print("apply_all: {batch.time}")
  0
}

fn read_arguments() -> (Size, Bool, Size)? {
  [lots, way, threads] = Env.args() else return none
  if way != "up" and way != "down" { return none }
  (try Size.of(try lots.to_int()), way == "up", try Size.of(try threads.to_int()))
}

// Returns the corner of the road that has k lots to the west of it.
fn curb(k: Int) -> Point { at(100 * k, 100 + k) }

fn road(lots: Size) -> Parcel {
  Parcel { id: 0, corners: [at(100 * lots, 0), at(0, 0)] + List.filled_by(lots + 1, k => curb(k)) }
}

fn lot(id: Int, top: Int) -> Parcel {
  Parcel { id, corners: [curb(id - 1), curb(id), at(100 * id, top), at(100 * id - 100, top)] }
}
