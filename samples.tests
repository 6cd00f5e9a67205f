// Small maps and edits that the tests share.
import ./editor { Edit, Merge, Move, Split }
import ./geometry { Point }
import ./mesh { Parcel }

pub fn at(x: i32, y: i32) -> Point { Point { x, y } }

pub fn shape(id: Int, corners: [(i32, i32)]) -> Parcel {
  Parcel { id, corners: corners.map(((x, y)) => at(x, y)) }
}

pub fn square(id: Int, x: i32, y: i32, side: i32 = 4) -> Parcel {
  shape(id, [(x, y), (x + side, y), (x + side, y + side), (x, y + side)])
}

// Squares that are 4 wide, numbered from 1 in rows from the southwest.
pub fn squares(columns: Size, rows: Size) -> List<Parcel> {
  List.filled_by(columns * rows, k => square(k + 1, i32(k % columns * 4), i32(k / columns * 4)))
}

pub fn move(parcel: Int, from: Point, to: Point) -> Edit { :move_corner(Move { parcel, from, to }) }

pub fn split(parcel: Int, from: Point, to: Point, new_parcel: Int) -> Edit {
  :split(Split { parcel, from, to, new_parcel })
}

pub fn merge(parcel: Int, absorbed: Int) -> Edit { :merge(Merge { parcel, absorbed }) }
