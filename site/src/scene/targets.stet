// What's under the pointer while the flock is waiting.
import ../rules/animals { Sex }
import ../rules/ground { Ground }
import ../rules/patches { Patch, Place }
import ../rules/wanderers { Pair }
import ./geometry { Point }
import ./layout
import ./poses { Pose, resting_tail }
import ./scene { Actor, Role, waiting_scene }

pub type Target = animal(Role) | floor(Patch)

pub fn target_at(point: Point, ground: Ground, pair: Pair? = none) -> Target? {
  actors = waiting_scene(ground, 0.0, pair: pair).actors
  touched = actors.filter(actor => is_on_body(point, actor) or is_on_head_or_tail(point, actor))
  if touched.max_by(actor => precedence(point, actor)) is some(actor) {
    return Target.animal(actor.role)
  }

  Target.floor(try Patch.all.first_where(patch => is_on_floor(point, patch)))
}

// Settles who has a point that's on two animals. One who's waiting comes first, since its beads
// hang into the room that's left around a female's head. A head or a tail comes before the rough
// box around a body. Then the one in front wins, since a tail may reach behind a neighbor's head.
fn precedence(point: Point, actor: Actor) -> (Bool, Bool, F64) {
  (actor.role is :waiting(_), is_on_head_or_tail(point, actor), actor.spot.y)
}

// The place that an animal of this sex takes if it's put down here.
pub fn landing_at(point: Point, ground: Ground, sex: Sex) -> Place? {
  match try target_at(point, ground) {
    :animal(:member(:male(place))) if sex == :male => place
    :animal(:member(:female(place))) if sex == :female => place
    :floor(patch) if sex == :male => Int(patch)
    else => none
  }
}

// Both are measured from the feet of a full-sized animal who faces right, with room to sway.
fn is_on_head_or_tail(point: Point, actor: Actor) -> Bool {
  (head, root_of_fan) = (Point(32.0, -95.0), Point(-50.0, -66.0))
  var offset = (point - actor.spot) / actor.scale()
  if actor.faces_left { offset.x = -offset.x }
  if offset.distance(head) < 34.0 { return true }

  resting = Actor { ..actor, pose: Pose { tail: resting_tail } }
  (fan, outward) = (resting.fan(), offset - root_of_fan)
  off_middle = outward.y.atan2(outward.x) - resting.pose.tail_turn() - fan.middle
  offset.distance(root_of_fan) < fan.length + 10.0
    and off_middle.cos() > (fan.spread / 2.0 + 0.3).cos()
}

fn is_on_body(point: Point, actor: Actor) -> Bool {
  offset = (point - actor.spot) / layout.scale_at(actor.spot)
  offset.x.abs() < 56.0 and -100.0 < offset.y < reach_below_feet(actor.role)
}

table reach_below_feet(role: Role) -> F64 {
  :member(:male(_))   => 6.0   // Just his toes, since a press on the patch under him resurfaces it.
  :member(:female(_)) => 70.0  // Her name and her phrases count as a part of her.
  :waiting(_)         => 56.0  // So do a waiting wanderer's name and beads, which hang higher.
}

fn is_on_floor(point: Point, patch: Patch) -> Bool {
  offset = point - layout.center_of(patch)
  offset.x.hypot(offset.y / layout.slant) < layout.radius_of(patch) + 8.0
}
