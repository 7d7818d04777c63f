// Where everything stands in the picture of the ground.
import math { pi, tau }
import ../rules/animals { Sex, Who }
import ../rules/patches { Patch, Place, patch_at, patch_count, watched_from }
import ./geometry { Point }

pub const width = 1200.0
pub const height = 780.0
pub const horizon = 215.0

// The ground is seen at a slant, so a circle on it is this much shorter than it's wide.
pub const slant = 0.46

pub table center_of(patch: Patch) -> Point {
  :mound     => Point(600.0, 352.0)
  :west_ring => Point(372.0, 512.0)
  :east_ring => Point(828.0, 512.0)
  :west_nook => Point(190.0, 332.0)
  :east_nook => Point(1010.0, 332.0)
}

pub table radius_of(patch: Patch) -> F64 {
  :west_nook or :east_nook => 118.0
  else                     => 142.0
}

// Where a male's feet are before the dancing starts.
pub fn male_spot(place: Place) -> Point {
  if patch_at(place) is some(patch) { return center_of(patch) + Point(8.0, 8.0) }
  [Point(395.0, 258.0), Point(770.0, 250.0), Point(862.0, 262.0)][place - patch_count]
}

pub fn female_spot(place: Place) -> Point {
  x = [84.0, 210.0, 336.0, 536.0, 664.0, 864.0, 990.0, 1116.0][place]
  Point(x, 700.0)
}

// The pair wait at either edge, between a nook's name and the females' heads.
pub table waiting_spot(sex: Sex) -> Point {
  :male   => Point(118.0, 542.0)
  :female => Point(1090.0, 542.0)
}

// Whether the middle of one patch is nearer than another's to the female in this place.
pub spec fn is_nearer(place: Place, one: Patch, other: Patch) -> Bool {
  (near, far) = (center_of(one) - female_spot(place), center_of(other) - female_spot(place))
  near.x * near.x + near.y * near.y < far.x * far.x + far.y * far.y
}

pub proof fn watched_nearest_first(place: Place) {
  spec watched = watched_from(place)
  claim is_nearer(place, watched[0], watched[1]) and is_nearer(place, watched[1], watched[2])
}

pub fn tag_spot(who: Who) -> Point {
  match who {
    :female(place) => female_spot(place) + Point(0.0, 28.0)
    :male(place) => match patch_at(place) {
      some(patch) => on_patch(patch, Point(0.0, 1.0)) + Point(0.0, 14.0)
      none => male_spot(place) + Point(0.0, 18.0)
    }
  }
}

// Things look smaller the further back they are.
pub fn scale_at(spot: Point) -> F64 { (0.52 + (spot.y - 250.0) / 230.0).clamp(0.52, 1.0) }

// A female shrinks all the way back from her lookout, which leaves room for eight around one patch.
pub fn female_scale_at(spot: Point) -> F64 { 0.8 - (700.0 - spot.y) / 1400.0 }

// A track winds outward from the middle of a circle of radius 1, with its steps evenly spaced. Step
// 0 is the first, and a fraction lies between two steps.
pub fn spiral(step: F64) -> Point {
  radius = (0.06 + 0.0146 * step).sqrt()
  turn = pi * 0.7 - tau * (radius - 0.245) / 0.22
  Point(turn.cos(), turn.sin()) * radius
}

pub fn mark_spot(patch: Patch, step: F64) -> Point { on_patch(patch, spiral(step)) }

fn on_patch(patch: Patch, offset: Point) -> Point {
  center_of(patch) + Point(offset.x, offset.y * slant) * radius_of(patch)
}
