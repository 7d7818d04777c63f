// What's under the pointer while the flock is waiting.
import ../rules/animals { Sex, Who }
import ../rules/ground { Ground }
import ../rules/patches { Patch, Place, flock_size }
import ../rules/wanderers { Pair }
import ./geometry { Point }
import ./layout
import ./poses { Pose, resting_tail }
import ./scene { Actor, waiting_scene }

pub type Target = animal(Who) | waiting(Sex) | floor(Patch)

pub fn target_at(point: Point, ground: Ground, pair: Pair? = none) -> Target? {
  actors = waiting_scene(ground, 0.0, pair: pair).actors
  for actor in actors {
    if actor.role is :waiting(sex)
        and (is_on_head_or_tail(point, actor) or is_on_body(point, actor.spot, 56.0)) {
      return Target.waiting(sex)
    }
  }

  // A long tail may reach behind a neighbor's head.
  touched = actors.filter(actor => is_on_head_or_tail(point, actor))
  if touched.max_by(actor => actor.spot.y)?.role is some(:member(who)) { return Target.animal(who) }

  for place in 0..flock_size {
    if is_on_body(point, layout.male_spot(place), 6.0) { return Target.animal(:male(place)) }
    if is_on_body(point, layout.female_spot(place), 70.0) { return Target.animal(:female(place)) }
  }

  Target.floor(try Patch.all.first_where(patch => is_on_floor(point, patch)))
}

// The place that an animal of this sex takes if it's put down here.
pub fn landing_at(point: Point, ground: Ground, sex: Sex) -> Place? {
  match try target_at(point, ground) {
    :animal(:male(place)) if sex == :male => place
    :animal(:female(place)) if sex == :female => place
    :floor(patch) if sex == :male => Int(patch)
    else => none
  }
}

// Both are measured from the feet of a full-sized animal who faces right, with room to sway.
fn is_on_head_or_tail(point: Point, actor: Actor) -> Bool {
  (head, root_of_fan) = (Point(32.0, -95.0), Point(-50.0, -66.0))
  var offset = (point - actor.spot) / actor.scale()
  if actor.faces_left { offset.x = -offset.x }
  if offset.distance(head) < 34.0 { return true }

  resting = Actor { ..actor, pose: Pose { tail: resting_tail } }
  (fan, outward) = (resting.fan(), offset - root_of_fan)
  off_middle = outward.y.atan2(outward.x) - resting.pose.tail_turn() - fan.middle
  offset.distance(root_of_fan) < fan.length + 10.0
    and off_middle.cos() > (fan.spread / 2.0 + 0.3).cos()
}

fn is_on_body(point: Point, feet: Point, reach_below: F64) -> Bool {
  offset = (point - feet) / layout.scale_at(feet)
  offset.x.abs() < 56.0 and -100.0 < offset.y < reach_below
}

fn is_on_floor(point: Point, patch: Patch) -> Bool {
  offset = point - layout.center_of(patch)
  offset.x.hypot(offset.y / layout.slant) < layout.radius_of(patch) + 8.0
}
