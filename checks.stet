// What a deed can ask of a parcel, before its steps and after them.
import ./directory { ParcelId }
import ./geometry { Point, after, before }
import ./ring { Cornered }

// Asks that `parcel` has these corners, in order, from any of them and in either direction. A
// corner that's strictly between its two neighbors on a straight line is ignored, here and on the
// map.
pub data Survey { parcel: ParcelId, corners: List<Point> }

// Asks that twice the area of `parcel` is from `least` to `most`, both included.
pub data Area { parcel: ParcelId, least: i128, most: i128 }

pub fn allows(area: Area, doubled_area: i128) -> Bool { area.least <= doubled_area <= area.most }

// Whether a survey fits a parcel's boundary. One that repeats a corner can't, since the boundary
// repeats none, and a corner is only ignored on the way from one bend to the next.
pub fn fits<T: Cornered>(survey: Survey, boundary: [T]) -> Bool {
  (surveyed, actual) = (bends(survey.corners), bends(boundary))
  if surveyed.size != actual.size { return false }
  first = actual.find(surveyed.first() else return false) else return false

  var forward = first, backward = first, fits_forward = true, fits_backward = true
  for corner in surveyed {
    fits_forward &= actual[forward] == corner
    fits_backward &= actual[backward] == corner
    (forward, backward) = (after(forward, actual.size), before(backward, actual.size))
  }

  fits_forward or fits_backward
}

// Returns the corners that aren't strictly between their neighbors on a straight line.
fn bends<T: Cornered>(corners: [T]) -> List<Point> {
  var kept = List<Point>()
  kept.reserve_exact(corners.size)
  for k, each in corners {
    (previous, corner) = (corners[before(k, corners.size)].corner(), each.corner())
    next = corners[after(k, corners.size)].corner()
    if corner == previous or corner == next or not geometry.is_on_segment(corner, previous, next) {
      kept.push(corner)
    }
  }

  kept
}
