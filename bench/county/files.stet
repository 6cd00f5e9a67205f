// Writes a map or a batch as a row of numbers, and reads it back.
import parcels { Edit, Merge, Move, Parcel, Point, Split }

pub fn encode_map(map: [Parcel]) -> List<u8> {
  var out = List<u8>()
  for parcel in map {
    put(edit out, [parcel.id, parcel.corners.size])
    for corner in parcel.corners { put(edit out, [corner.x, corner.y]) }
  }

  out
}

pub fn encode_batch(edits: [Edit]) -> List<u8> {
  var out = List<u8>()
  for change in edits {
    match change {
      :split(Split { parcel, from, to, new_parcel }) =>
        put(edit out, [0, parcel, from.x, from.y, to.x, to.y, new_parcel])
      :merge(Merge { parcel, absorbed }) => put(edit out, [1, parcel, absorbed])
      :move_corner(Move { parcel, from, to }) =>
        put(edit out, [2, parcel, from.x, from.y, to.x, to.y])
      :deed(_) => panic("the clerk only files plain edits")
    }
  }

  out
}

fn put(edit out: List<u8>, numbers: [Int]) {
  for number in numbers { out.put_le32(u32.wrap(i32(number))) }
}

type Reader { bytes: [u8], at: Size = 0 }

fn Reader.number(edit self) -> i32 {
  @at += 4
  i32.wrap(@bytes.load_le32(@at - 4))
}

fn Reader.point(edit self) -> Point { Point { x: @number(), y: @number() } }

pub fn decode_map(bytes: [u8]) -> List<Parcel> {
  var reader = Reader { bytes }, map = List<Parcel>()
  while reader.at < bytes.size {
    (id, size) = (reader.number(), reader.number())
    map.push(Parcel { id, corners: List.filled_by(size, _ => reader.point()) })
  }

  map
}

pub fn decode_batch(bytes: [u8]) -> List<Edit> {
  var reader = Reader { bytes }, edits = List<Edit>()
  while reader.at < bytes.size {
    (kind, parcel) = (reader.number(), reader.number())
    edits.push(match kind {
      0 => :split(Split {
        parcel,
        from: reader.point(),
        to: reader.point(),
        new_parcel: reader.number(),
      })
      1 => :merge(Merge { parcel, absorbed: reader.number() })
      else => :move_corner(Move { parcel, from: reader.point(), to: reader.point() })
    })
  }

  edits
}
