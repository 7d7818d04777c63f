// What's under the pointer while the flock is waiting.
import ../rules/animals { Who }
import ../rules/patches { Patch, Place, flock_size }
import ./geometry { Point }
import ./layout

pub type Target = animal(Who) | floor(Patch)

pub fn target_at(point: Point) -> Target? {
  for place in 0..flock_size {
    if is_on_body(point, layout.male_spot(place), 6.0) { return Target.animal(:male(place)) }
    if is_on_body(point, layout.female_spot(place), 70.0) { return Target.animal(:female(place)) }
  }

  Target.floor(try Patch.all.first_where(patch => is_on_floor(point, patch)))
}

// The place that a male takes if he's put down here.
pub fn landing_at(point: Point) -> Place? {
  match try target_at(point) {
    :animal(:male(place)) => place
    :animal(:female(_)) => none
    :floor(patch) => Int(patch)
  }
}

fn is_on_body(point: Point, feet: Point, reach_below: F64) -> Bool {
  offset = (point - feet) / layout.scale_at(feet)
  offset.x.abs() < 56.0 and -100.0 < offset.y < reach_below
}

fn is_on_floor(point: Point, patch: Patch) -> Bool {
  offset = point - layout.center_of(patch)
  offset.x.hypot(offset.y / layout.slant) < layout.radius_of(patch) + 8.0
}
