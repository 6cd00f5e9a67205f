// Times a batch that splits each lot along a slanted road, and so bends the road at every one.
//
//     bends LOTS WAY THREADS
//
// WAY is `up` or `down`, for how the cuts' ends are rounded. The road gains the slivers, or loses
// them. The batch is checked against a replay.
import parcels { Edit, Land, Parcel, Point, Split }

fn main() -> u8 {
  (lots, is_up, threads) = read_arguments() else {
    Log.line("usage: bends LOTS up|down THREADS")
    return 2
  }

  top = lots + 1000
  var land = Land.of([road(lots)] + List.filled_by(lots, k => lot(k + 1, top)))
  var replayed = copy land
  cuts: List<Edit> = List.filled_by(lots, k => :split(Split {
    parcel: k + 1,
    from: at(100 * k + 50, 100 + k + Int(is_up)),
    to: at(100 * k + 50, top),
    new_parcel: lots + k + 1,
  }))

  began = Clock.monotonic()
  report = land.apply_all(cuts, threads)
  time = Clock.monotonic() - began

  if land.doubled_area() != replayed.doubled_area() { panic("the total area changed") }
  for index in report.commit_order { replayed.apply(cuts[index]) }
  if replayed.parcels() != land.parcels() { panic("the replay gave another map") }
  _ = Land.of(land.parcels())

  bent = land.parcel(0) else panic("the road is still there")
  Console.print("{report.commit_order.size} committed, {land.parcels().size} parcels")
  Console.print("the road has {bent.corners.size} corners and area {bent.doubled_area()}")
  Console.print("apply_all: {time}")
  0
}

fn read_arguments() -> (Size, Bool, Size)? {
  [lots, way, threads] = Env.args() else return none
  if way != "up" and way != "down" { return none }
  (try Size.of(try lots.to_int()), way == "up", try Size.of(try threads.to_int()))
}

fn at(x: Int, y: Int) -> Point { Point { x: i32(x), y: i32(y) } }

// Returns the corner of the road that has k lots to the west of it.
fn curb(k: Int) -> Point { at(100 * k, 100 + k) }

fn road(lots: Size) -> Parcel {
  Parcel { id: 0, corners: [at(100 * lots, 0), at(0, 0)] + List.filled_by(lots + 1, k => curb(k)) }
}

fn lot(id: Int, top: Int) -> Parcel {
  Parcel { id, corners: [curb(id - 1), curb(id), at(100 * id, top), at(100 * id - 100, top)] }
}
