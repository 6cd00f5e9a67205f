// Times batches of deeds on real threads, beside the same steps as plain edits.
//
//     deeds SIDE LOTS ORDER THREADS
//
// The map is SIDE fields square, and a deed cuts each field into LOTS lots. Every tenth deed asks
// for too large an area. ORDER is `rows` or `shuffled`. The batch is checked against a replay.
import parcels { Area, Deed, Edit, Land, Parcel, Point, Split, Step }
import random
import ./harness { Limits }

const lot_width = 100

data Fields { side: Size, lots: Size }

fn main() -> u8 {
  (fields, is_shuffled, threads) = read_arguments() else {
    Log.line("usage: deeds SIDE LOTS rows|shuffled THREADS")
    return 2
  }

  var ids = List.filled_by(fields.side * fields.side, id => id), rng = random.new(1)
  start = Land.of(ids.map(id => fields.parcel(id)))
  if is_shuffled { rng.shuffle(edit ids) }
  deeds: List<Edit> = ids.map(id => :deed(Box.of(fields.deed(id))))
  steps: List<Edit> = ids.flat_map(id => fields.cuts(id)).map(cut => :split(cut))

  var land = copy start
  (batch, _) = harness.time_and_check(edit land, deeds, Limits { threads })
  report = batch.report
  for each in report.refused {
    if ids[each.index] % 10 != 0 or each.reason != :at_area(0, :area_out_of_bounds) {
      panic("deed {each.index} was refused at {each.reason}")
    }
  }

  Console.print(
    "{report.commit_order.size} committed, {report.refused.size} refused, {land.parcels().size} parcels"
  )
  Console.print("as deeds: {best_time(start, deeds, threads)}")
  Console.print("as plain edits: {best_time(start, steps, threads)}")
  0
}

fn read_arguments() -> (Fields, Bool, Size)? {
  [side, lots, order, threads] = Env.args() else return none
  fields = Fields { side: try Size.of(try side.to_int()), lots: try Size.of(try lots.to_int()) }
  if order != "rows" and order != "shuffled" { return none }
  (fields, order == "shuffled", try Size.of(try threads.to_int()))
}

fn best_time(start: Land, edits: [Edit], threads: Size) -> Duration {
  var best = 1h
  for _ in 0..5 {
    var land = copy start
    best = min(best, harness.time_batch(edit land, edits, Limits { threads }).time)
  }

  best
}

fn Fields.width(self) -> Int { @lots * lot_width }

// Returns the point that's this far from a field's southwest corner.
fn Fields.at(self, id: Int, x: Int, y: Int) -> Point {
  Point { x: i32(id % @side * @width() + x), y: i32(id / @side * @width() + y) }
}

fn Fields.parcel(self, id: Int) -> Parcel {
  corners = [(0, 0), (@width(), 0), (@width(), @width()), (0, @width())]
  Parcel { id, corners: corners.map(((x, y)) => @at(id, x, y)) }
}

// Each cut takes one lot off the left of the parcel that the one before it made.
fn Fields.cuts(self, id: Int) -> List<Split> {
  List.filled_by(@lots - 1, k => Split {
    parcel: k * @side * @side + id,
    from: @at(id, (k + 1) * lot_width, 0),
    to: @at(id, (k + 1) * lot_width, @width()),
    new_parcel: (k + 1) * @side * @side + id,
  })
}

fn Fields.deed(self, id: Int) -> Deed {
  lot_area = 2 * lot_width * @width()
  Deed {
    steps: @cuts(id).map(cut => Step.split(cut)),
    areas: [Area { parcel: id, least: lot_area + Int(id % 10 == 0), most: lot_area * @lots }],
  }
}
