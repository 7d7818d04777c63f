// A description of one frame, which the painters draw without knowing the rules.
import math { pi }
import ../rules/animals { Sex, Who }
import ../rules/ground { Ground }
import ../rules/patches { Patch, Place, flock_size, lookout_at, patch_count }
import ../rules/steps { Step, Surface }
import ../rules/taste { Taste }
import ../rules/wanderers { Pair }
import ./geometry { Point }
import ./layout
import ./poses { Pose }

// A wanderer who has been welcomed is a member of the flock.
pub type Role = member(Who) | waiting(Sex)

pub fn Role.sex(self) -> Sex {
  match self {
    :member(who) => who.sex()
    :waiting(sex) => sex
  }
}

pub fn Role.tag_spot(self) -> Point {
  match self {
    :member(who) => layout.tag_spot(who)
    :waiting(sex) => layout.waiting_spot(sex) + Point(0.0, 18.0)
  }
}

pub data Actor {
  role: Role,
  name: Text,
  plumes: List<Step>,  // A tail has a feather for each step of his dance, or of her phrases.
  spot: Point,
  faces_left: Bool,
  pose: Pose,
  is_in_front: Bool = false,  // Admirers are drawn last, so that no tail can hide one.
  is_wanderer: Bool = false,
}

pub data Heart { spot: Point, size: F64 }

pub data Tag {
  spot: Point,
  name: Text,
  berries: Int = 0,
  taste: Taste? = none,
  dance: List<Step> = [],
  is_wanderer: Bool = false,
  energy_share: F64? = none,
  party: Patch? = none,  // A chosen male and his admirers all wear the color of his patch.
}

pub data Scene {
  surfaces: List<Surface>,
  actors: List<Actor>,
  tags: List<Tag>,
  tracks: List<List<Step>> = List.filled(patch_count, List<Step>()),
  hearts: List<Heart> = [],
  nests: List<Point> = [],
  sight_lines: List<(Point, Point)> = [],
}

pub fn Actor.marked(take self, is_wanderer: Bool) -> Actor { Actor { ..self, is_wanderer } }

pub fn Actor.scale(self) -> F64 {
  if @role.sex() == :female { layout.female_scale_at(@spot) } else { layout.scale_at(@spot) }
}

// The feathers at the end of a tail. Its middle and its spread are angles.
pub data Fan { middle: F64, spread: F64, length: F64 }

// A longer dance makes a wider and taller fan, so that a fashion can be seen to get out of hand.
pub fn Actor.fan(self) -> Fan {
  count = F64(@plumes.size)
  spread = min(0.3 * count, 2.2 + 0.035 * count) * (0.25 + 0.75 * @pose.tail)
  length = if @role.sex() == :male { 32.0 + 1.25 * count } else { 25.0 }
  Fan { middle: pi + 0.22 * spread, spread, length }
}

// The flock as it waits for the dancing to begin, and any of the pair who are still at the edge.
pub fn waiting_scene(ground: Ground, time: F64, pair: Pair? = none) -> Scene {
  males = List.filled_by(flock_size, place => {
    male = ground.males[place]
    standing_male(place, male.name, male.genes.dance, time).marked(male.is_wanderer())
  })

  females = List.filled_by(flock_size, place => {
    female = ground.females[place]
    standing_female(place, female.name, female.genes.taste, time).marked(female.is_wanderer())
  })

  var scene = Scene { surfaces: ground.surfaces, actors: males + females, tags: tags_of(ground) }
  for sex in Sex.all {
    if pair is some(visitors) and not ground.has_welcomed(sex) {
      scene.add_waiting(visitors, sex, time)
    }
  }

  scene
}

fn Scene.add_waiting(edit self, pair: Pair, sex: Sex, time: F64) {
  (role, name, genes) = (Role.waiting(sex), pair.name(sex), pair.genes())
  plumes = if sex == :male {
    genes.dance
  } else {
    genes.taste.from_mother + genes.taste.from_father
  }

  @actors.push(standing(role, name, plumes, layout.waiting_spot(sex), time).marked(true))

  tag = Tag { spot: role.tag_spot(), name, is_wanderer: true }
  @tags.push(
    if sex == :male { Tag { ..tag, dance: genes.dance } } else { Tag { ..tag, taste: genes.taste } }
  )
}

fn tags_of(ground: Ground) -> List<Tag> {
  var tags = List<Tag>()
  for place, male in ground.males {
    tags.push(Tag {
      spot: layout.tag_spot(:male(place)),
      name: male.name,
      berries: male.berries,
      is_wanderer: male.is_wanderer(),
    })
  }

  for place, female in ground.females {
    spot = layout.tag_spot(:female(place))
    tags.push(Tag {
      spot,
      name: female.name,
      berries: female.berries,
      taste: female.genes.taste,
      is_wanderer: female.is_wanderer(),
    })
  }

  tags
}

pub fn standing_male(place: Place, name: Str, dance: [Step], time: F64) -> Actor {
  standing(:member(:male(place)), name, dance, layout.male_spot(place), time)
}

pub fn standing_female(place: Place, name: Str, taste: Taste, time: F64) -> Actor {
  standing(
    :member(:female(place)),
    name,
    taste.from_mother + taste.from_father,
    layout.female_spot(place),
    time,
  )
}

fn standing(role: Role, name: Str, plumes: [Step], spot: Point, time: F64) -> Actor {
  // Each animal's clock is offset by where it stands, so that they don't all blink at once.
  Actor { role, name, plumes, spot, faces_left: spot.x > 630.0, pose: poses.idle(time + spot.x) }
}

pub fn Scene.set_eating(edit self, who: Who, time: F64) {
  if edit @actors.first_where(actor => actor.role == :member(who)) is some(eater) {
    eater.pose = poses.pecking(time)
  }
}

pub fn Scene.set_carried(edit self, role: Role, hand: Point, time: F64) {
  if edit @actors.first_where(actor => actor.role == role) is some(animal) {
    animal.spot = hand + Point(0.0, 60.0)
    animal.pose = poses.flailing(time)
  }
}

// Shows what a female will watch, or who will watch a male.
pub fn Scene.show_sight_lines(edit self, who: Who) {
  for place in 0..flock_size {
    for patch in lookout_at(place).view() {
      if who != :female(place) and who != :male(Int(patch)) { continue }
      @sight_lines.push((layout.female_spot(place) - Point(0.0, 60.0), layout.center_of(patch)))
    }
  }
}
