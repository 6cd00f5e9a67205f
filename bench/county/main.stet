// Times a county's work: its map is loaded once, given batches of edits, and read back whole.
//
//     county make FOLDER SIDE BATCHES
//     county run FOLDER
//     county replay FOLDER
//
// `make` writes a load, and `run` times it on all cores. `replay` applies the same edits one at a
// time. Both print what became of the edits and the map, and log how long the package's calls took.
import io
import parcels { Edit, Land, Parcel, Refused, Report }
import random
import ./clerk { Clerk }
import ./files
import ./survey

const batch_size = 5000

fn main() -> u8 {
  match Env.args() {
    ["make", folder, side, batches] if side.to_int() is some(cells) and 30 <= cells <= 10_000 =>
      make("{folder}", cells, batches.to_int() else return usage())
    ["run", folder] => run("{folder}", (edit land, edits) => land.apply_all(edits))
    ["replay", folder] => run("{folder}", apply_each)
    else => return usage()
  }

  0
}

fn usage() -> u8 {
  Log.line("usage: county make FOLDER SIDE BATCHES | run FOLDER | replay FOLDER")
  2
}

fn make(folder: Path, side: Int, batch_count: Int) {
  var rng = random.new(1)
  map = survey.county(side, edit rng)
  io.make_folders(folder)
  io.save("{folder}/map", files.encode_map(map), durable: false)

  var clerk = Clerk(map, rng)
  for k in 0..batch_count {
    io.save("{folder}/batch-{k}", files.encode_batch(clerk.next_batch(batch_size)), durable: false)
  }

  Console.print(describe(map))
}

fn run<E>(folder: Path, apply: fn(edit Land, [Edit]) -> Report fails E) {
  var land = load(folder)
  var batches = 0, committed = 0, refused = 0, collisions = 0, digest = Digest {}, edit_time = 0s
  while io.exists("{folder}/batch-{batches}") {
    edits = files.decode_batch(io.read("{folder}/batch-{batches}"))
    start = Clock.monotonic()
    report = apply(edit land, edits)
    edit_time += Clock.monotonic() - start

    batches += 1
    committed += report.commit_order.size
    refused += report.refused.size
    collisions += report.collisions.size
    for each in report.refused {
      digest.add([each.index, Int(each.reason.cause()), each.commits_before])
    }
  }

  start = Clock.monotonic()
  map = land.parcels()
  Log.line("edit {edit_time.ms()} ms, with {collisions} collisions")
  Log.line("read {(Clock.monotonic() - start).ms()} ms")

  for parcel in map {
    digest.add([parcel.id])
    for corner in parcel.corners { digest.add([corner.x, corner.y]) }
  }

  Console.print("{committed} committed, {refused} refused, digest {digest.value}")
  Console.print(describe(map))
}

fn load(folder: Path) -> Land {
  map = files.decode_map(io.read("{folder}/map"))
  start = Clock.monotonic()
  land = Land.of(map)
  Log.line("load {(Clock.monotonic() - start).ms()} ms")
  land
}

fn apply_each(edit land: Land, edits: [Edit]) -> Report {
  var report = Report {}
  for k, change in edits {
    land.apply(change) catch reason {
      report.refused.push(Refused {
        index: u32(k),
        reason,
        commits_before: report.commit_order.size,
      })

      continue
    }

    report.commit_order.push(u32(k))
  }

  report
}

data Digest { value: u64 = 0 }

fn Digest.add(edit self, numbers: [Int]) {
  for number in numbers {
    @value = (@value.rotate_left(5) ^ u64.wrap(number)) *% 0x0100_0000_01b3
  }
}

fn describe(map: [Parcel]) -> Text {
  lots = map.count(parcel => 4 <= parcel.corners.size <= 12)
  roads = map.count(parcel => parcel.corners.size >= 200)
  corners = map.sum(parcel => parcel.corners.size)
  "{map.size} parcels list {corners} corners: {lots} have 4 to 12, and {roads} have 200 or more"
}
