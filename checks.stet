// What a deed can ask of a parcel, before its steps and after them.
import ./directory { ParcelId }
import ./geometry { Point, after, before }
import ./ring { Cornered }

// Asks that `parcel` has these corners, in order, from any of them and in either direction. A
// corner that's strictly between its two neighbors on a straight line is ignored, here and on the
// map, unless the deed has a move among its steps.
pub data Survey { parcel: ParcelId, corners: List<Point> }

// Asks that twice the area of `parcel` is from `least` to `most`, both included.
pub data Area { parcel: ParcelId, least: i128, most: i128 }

pub fn allows(area: Area, doubled_area: i128) -> Bool { area.least <= doubled_area <= area.most }

// Whether a survey fits a parcel's boundary. One that repeats a corner can't, since the boundary
// repeats none, and a corner is only ignored on the way from one turn to the next.
pub fn fits<T: Cornered>(survey: Survey, boundary: [T], is_exact: Bool) -> Bool {
  claim if is_exact and result { lists_exactly(survey.corners, boundary) }

  if is_exact { return is_same_ring(survey.corners, boundary) }
  is_same_ring(turning_corners(survey.corners), turning_corners(boundary))
}

// Whether these are all of the boundary's corners and no others, in order or in reverse.
pub spec fn lists_exactly<T: Cornered>(corners: [Point], boundary: [T]) -> Bool {
  corners.size == boundary.size and any first in 0..boundary.size {
    follows(corners, boundary, first, 1) or follows(corners, boundary, first, -1)
  }
}

// Whether these are the corners that are met by going around from `first`, one way or the other.
spec fn follows<T: Cornered>(corners: [Point], boundary: [T], first: Int, way: Int) -> Bool {
  every k, corner in corners {
    boundary.get(around(first + way * k, boundary.size))?.corner() == corner
  }
}

spec fn around(k: Int, size: Int) -> Int {
  if k < 0 { k + size } else if k >= size { k - size } else { k }
}

fn is_same_ring<T: Cornered>(surveyed: [Point], actual: [T]) -> Bool {
  claim if result { lists_exactly(surveyed, actual) }

  if surveyed.size != actual.size { return false }
  first = ring.find_corner(actual, surveyed.first() else return false) else return false

  var forward = first, backward = first, fits_forward = true, fits_backward = true
  for k, corner in surveyed {
    invariant forward == around(first + k, actual.size)
      and backward == around(first - k, actual.size)
    invariant if fits_forward { follows(surveyed[..k], actual, first, 1) }
    invariant if fits_backward { follows(surveyed[..k], actual, first, -1) }

    fits_forward &= actual[forward].corner() == corner
    fits_backward &= actual[backward].corner() == corner
    (forward, backward) = (after(forward, actual.size), before(backward, actual.size))
  }

  fits_forward or fits_backward
}

// Returns the corners that aren't strictly between their neighbors on a straight line.
fn turning_corners<T: Cornered>(corners: [T]) -> List<Point> {
  var kept = List<Point>()
  kept.reserve_exact(corners.size)
  for k, each in corners {
    (previous, corner) = (corners[before(k, corners.size)].corner(), each.corner())
    next = corners[after(k, corners.size)].corner()
    if corner == previous or corner == next or not geometry.is_on_segment(corner, previous, next) {
      kept.push(corner)
    }
  }

  kept
}
