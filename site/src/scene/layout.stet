// Where everything stands in the picture of the ground.
import ../rules/patches { Patch, Place, patch_at, patch_count }
import ./geometry { Point }

pub const width = 1200.0
pub const height = 780.0
pub const horizon = 215.0

// The ground is seen at a slant, so a circle on it is this much shorter than it's wide.
pub const slant = 0.46

pub table center_of(patch: Patch) -> Point {
  :mound     => Point(600.0, 352.0)
  :west_ring => Point(372.0, 512.0)
  :east_ring => Point(828.0, 512.0)
  :west_nook => Point(190.0, 332.0)
  :east_nook => Point(1010.0, 332.0)
}

pub table radius_of(patch: Patch) -> F64 {
  :west_nook or :east_nook => 118.0
  else                     => 142.0
}

// Where a male's feet are before the dancing starts.
pub fn male_spot(place: Place) -> Point {
  if patch_at(place) is some(patch) { return center_of(patch) + Point(8.0, 8.0) }
  [Point(395.0, 258.0), Point(770.0, 250.0), Point(862.0, 262.0)][place - patch_count]
}

pub fn female_spot(place: Place) -> Point {
  x = [84.0, 210.0, 336.0, 536.0, 664.0, 864.0, 990.0, 1116.0][place]
  Point(x, 700.0)
}

// Things look smaller the further back they are.
pub fn scale_at(spot: Point) -> F64 { (0.52 + (spot.y - 250.0) / 230.0).clamp(0.52, 1.0) }
