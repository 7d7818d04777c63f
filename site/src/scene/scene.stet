// A description of one frame, which the painters draw without knowing the rules.
import math { pi }
import ../rules/animals { Female, Male, Sex, Who }
import ../rules/ground { Ground }
import ../rules/patches { Patch, flock_size, lookout_at, patch_count }
import ../rules/steps { Step, Surface }
import ../rules/taste { Taste }
import ../rules/wanderers { Pair }
import ./geometry { Point }
import ./layout
import ./poses { Pose }

// A wanderer who has been welcomed is a member of the flock.
pub type Role = member(Who) | waiting(Sex)

pub fn Role.sex(self) -> Sex {
  match self {
    :member(who) => who.sex()
    :waiting(sex) => sex
  }
}

// Where its feet are before the dancing starts.
fn Role.home(self) -> Point {
  match self {
    :member(:male(place)) => layout.male_spot(place)
    :member(:female(place)) => layout.female_spot(place)
    :waiting(sex) => layout.waiting_spot(sex)
  }
}

pub fn Role.tag_spot(self) -> Point {
  match self {
    :member(who) => layout.tag_spot(who)
    :waiting(sex) => layout.waiting_spot(sex) + Point(0.0, 18.0)
  }
}

pub data Actor {
  role: Role,
  name: Text,
  plumes: List<Step>,  // A tail has a feather for each step of his dance, or of her phrases.
  is_wanderer: Bool,
  spot: Point,
  faces_left: Bool,
  pose: Pose,
  is_in_front: Bool = false,  // Admirers are drawn last, so that no tail can hide one.
}

pub data Heart { spot: Point, size: F64 }

pub data Tag {
  spot: Point,
  name: Text,
  is_wanderer: Bool,
  berries: Int = 0,
  taste: Taste? = none,
  dance: List<Step> = [],
  energy_share: F64? = none,
  party: Patch? = none,  // A chosen male and his admirers all wear the color of his patch.
}

pub data Scene {
  surfaces: List<Surface>,
  actors: List<Actor> = [],
  tags: List<Tag> = [],
  tracks: List<List<Step>> = List.filled(patch_count, List<Step>()),
  hearts: List<Heart> = [],
  nests: List<Point> = [],
  sight_lines: List<(Point, Point)> = [],
}

// Every actor starts as this, standing at home.
pub fn standing(
  role: Role,
  name: Str,
  take plumes: List<Step>,
  is_wanderer: Bool,
  time: F64,
) -> Actor {
  // Each animal's clock is offset by where it stands, so that they don't all blink at once.
  spot = role.home()
  pose = poses.idle(time + spot.x)
  Actor { role, name, plumes, is_wanderer, spot, faces_left: spot.x > 630.0, pose }
}

pub fn plumes_of(taste: Taste) -> List<Step> { taste.from_mother + taste.from_father }

pub fn Actor.name_tag(self) -> Tag {
  Tag { spot: @role.tag_spot(), name: @name, is_wanderer: @is_wanderer }
}

pub fn Actor.scale(self) -> F64 {
  if @role.sex() == :female { layout.female_scale_at(@spot) } else { layout.scale_at(@spot) }
}

// The feathers at the end of a tail. Its middle and its spread are angles.
pub data Fan { middle: F64, spread: F64, length: F64 }

// A longer dance makes a wider and taller fan, so that a fashion can be seen to get out of hand.
pub fn Actor.fan(self) -> Fan {
  count = F64(@plumes.size)
  spread = min(0.3 * count, 2.2 + 0.035 * count) * (0.25 + 0.75 * @pose.tail)
  length = if @role.sex() == :male { 32.0 + 1.25 * count } else { 25.0 }
  Fan { middle: pi + 0.22 * spread, spread, length }
}

// The flock as it waits for the dancing to begin, and any of the pair who are still at the edge.
pub fn waiting_scene(ground: Ground, time: F64, pair: Pair? = none) -> Scene {
  var scene = Scene { surfaces: ground.surfaces }
  for place, male in ground.males { scene.add_male(:member(:male(place)), male, time) }
  for place, female in ground.females { scene.add_female(:member(:female(place)), female, time) }
  if pair is some(visitors) {
    if not ground.has_welcomed(:male) { scene.add_male(:waiting(:male), visitors.male(), time) }
    if not ground.has_welcomed(:female) {
      scene.add_female(:waiting(:female), visitors.female(), time)
    }
  }

  scene
}

fn Scene.add_male(edit self, role: Role, male: Male, time: F64) {
  actor = standing(role, male.name, male.genes.dance, male.is_wanderer(), time)

  // The flock's dances are listed beside the ground, so only one who's waiting wears his.
  dance: List<Step> = if role is :waiting(_) { male.genes.dance } else { [] }
  @tags.push(Tag { ..actor.name_tag(), berries: male.berries, dance })
  @actors.push(actor)
}

fn Scene.add_female(edit self, role: Role, female: Female, time: F64) {
  taste = female.genes.taste
  actor = standing(role, female.name, plumes_of(taste), female.is_wanderer(), time)
  @tags.push(Tag { ..actor.name_tag(), berries: female.berries, taste })
  @actors.push(actor)
}

pub fn Scene.set_eating(edit self, who: Who, time: F64) {
  if edit @actors.first_where(actor => actor.role == :member(who)) is some(eater) {
    eater.pose = poses.pecking(time)
  }
}

pub fn Scene.set_carried(edit self, role: Role, hand: Point, time: F64) {
  if edit @actors.first_where(actor => actor.role == role) is some(animal) {
    animal.spot = hand + Point(0.0, 60.0)
    animal.pose = poses.flailing(time)
  }
}

// Shows what a female will watch, or who will watch a male.
pub fn Scene.show_sight_lines(edit self, who: Who) {
  for place in 0..flock_size {
    for patch in lookout_at(place).view() {
      if who != :female(place) and who != :male(Int(patch)) { continue }
      @sight_lines.push((layout.female_spot(place) - Point(0.0, 60.0), layout.center_of(patch)))
    }
  }
}
