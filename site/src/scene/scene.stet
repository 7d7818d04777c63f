// A description of one frame, which the painters draw without knowing the rules.
import math { pi }
import ../rules/animals { Who }
import ../rules/ground { Ground }
import ../rules/patches { Patch, Place, flock_size, lookout_at, patch_count }
import ../rules/steps { Step, Surface }
import ../rules/taste { Taste }
import ./geometry { Point }
import ./layout
import ./poses { Pose }

pub data Actor {
  who: Who,
  name: Text,
  plumes: List<Step>,  // A tail has a feather for each step of his dance, or of her phrases.
  spot: Point,
  faces_left: Bool,
  pose: Pose,
  is_in_front: Bool = false,  // Admirers are drawn last, so that no tail can hide one.
}

pub data Heart { spot: Point, size: F64 }

pub data Tag {
  spot: Point,
  name: Text,
  berries: Int = 0,
  taste: Taste? = none,
  energy_share: F64? = none,
  party: Patch? = none,  // A chosen male and his admirers all wear the color of his patch.
}

pub data Scene {
  surfaces: List<Surface>,
  actors: List<Actor>,
  tags: List<Tag>,
  tracks: List<List<Step>> = List.filled(patch_count, List<Step>()),
  hearts: List<Heart> = [],
  nests: List<Point> = [],
  sight_lines: List<(Point, Point)> = [],
}

pub fn Actor.scale(self) -> F64 {
  if @who is :female(_) { layout.female_scale_at(@spot) } else { layout.scale_at(@spot) }
}

// The feathers at the end of a tail. Its middle and its spread are angles.
pub data Fan { middle: F64, spread: F64, length: F64 }

// A longer dance makes a wider and taller fan, so that a fashion can be seen to get out of hand.
pub fn Actor.fan(self) -> Fan {
  count = F64(@plumes.size)
  spread = min(0.3 * count, 2.2 + 0.035 * count) * (0.25 + 0.75 * @pose.tail)
  length = if @who is :male(_) { 32.0 + 1.25 * count } else { 25.0 }
  Fan { middle: pi + 0.22 * spread, spread, length }
}

// The flock as it waits for the dancing to begin.
pub fn waiting_scene(ground: Ground, time: F64) -> Scene {
  males = List.filled_by(flock_size, place => {
    standing_male(place, ground.males[place].name, ground.males[place].genes.dance, time)
  })

  females = List.filled_by(flock_size, place => {
    standing_female(place, ground.females[place].name, ground.females[place].genes.taste, time)
  })

  Scene { surfaces: ground.surfaces, actors: males + females, tags: tags_of(ground) }
}

fn tags_of(ground: Ground) -> List<Tag> {
  var tags = List<Tag>()
  for place, male in ground.males {
    tags.push(Tag { spot: layout.tag_spot(:male(place)), name: male.name, berries: male.berries })
  }

  for place, female in ground.females {
    spot = layout.tag_spot(:female(place))
    tags.push(Tag { spot, name: female.name, berries: female.berries, taste: female.genes.taste })
  }

  tags
}

pub fn standing_male(place: Place, name: Str, dance: [Step], time: F64) -> Actor {
  standing(:male(place), name, dance, layout.male_spot(place), time)
}

pub fn standing_female(place: Place, name: Str, taste: Taste, time: F64) -> Actor {
  standing(
    :female(place),
    name,
    taste.from_mother + taste.from_father,
    layout.female_spot(place),
    time,
  )
}

fn standing(who: Who, name: Str, plumes: [Step], spot: Point, time: F64) -> Actor {
  // Each animal's clock is offset by where it stands, so that they don't all blink at once.
  Actor { who, name, plumes, spot, faces_left: spot.x > 630.0, pose: poses.idle(time + spot.x) }
}

pub fn Scene.set_eating(edit self, who: Who, time: F64) {
  if edit @actors.first_where(actor => actor.who == who) is some(eater) {
    eater.pose = poses.pecking(time)
  }
}

pub fn Scene.set_carried(edit self, place: Place, hand: Point, time: F64) {
  if edit @actors.first_where(actor => actor.who == :male(place)) is some(male) {
    male.spot = hand + Point(0.0, 60.0)
    male.pose = poses.flailing(time)
  }
}

// Shows what a female will watch, or who will watch a male.
pub fn Scene.show_sight_lines(edit self, who: Who) {
  for place in 0..flock_size {
    for patch in lookout_at(place).view() {
      if who != :female(place) and who != :male(Int(patch)) { continue }
      @sight_lines.push((layout.female_spot(place) - Point(0.0, 60.0), layout.center_of(patch)))
    }
  }
}
