// Reads the picture of the matches as a keeper would. The sizes here are taken from the painters,
// and not from the room that the scene leaves for things.
import random { Rng }
import ../rules/animals { Who }
import ../rules/ground { Ground }
import ../rules/helpers { like_minded_ground, liking, spell }
import ../rules/nesting { nests_of }
import ../rules/patches { Patch, lookout_at }
import ../rules/spring { Spring }
import ../rules/steps { Surface }
import ./geometry { Point }
import ./layout
import ./scene { Actor, Role, Scene }
import ./show { Show }

fn last_picture(ground: Ground, beats_later: F64 = 0.0) -> Scene {
  played = Show(1, Spring.held_on(ground), ground.males[5..])
  played.scene_at(played.closing_beat() + beats_later)
}

fn females_in(picture: Scene) -> List<Actor> {
  picture.actors.filter(it => it.role.sex() == :female)
}

fn length(gap: Point) -> F64 { gap.x.hypot(gap.y) }

fn nearest_patch(spot: Point) -> Patch? {
  Patch.all.min_by(patch => length(spot - layout.center_of(patch)))
}

fn is_on(spot: Point, patch: Patch) -> Bool {
  gap = spot - layout.center_of(patch)
  gap.x.hypot(gap.y / layout.slant) < layout.radius_of(patch)
}

fn is_at_feet(spot: Point, female: Actor) -> Bool {
  (spot.x - female.spot.x).abs() < 40.0 and 0.0 <= spot.y - female.spot.y < 30.0
}

// For each female, the name at her feet, the patch that she's nearest, and the nests at her feet.
fn matches_in(picture: Scene) -> List<Text> {
  females_in(picture).map(female => {
    name = picture.tags.filter(tag => is_at_feet(tag.spot, female)).map(tag => tag.name).join("/")
    nests = picture.nests.count(nest => is_at_feet(nest, female))
    "{name} {nearest_patch(female.spot)?.name else ""} {nests}"
  })
}

test "four females at each ring have their names and a nest each" {
  expect matches_in(last_picture(like_minded_ground(["ss"]))) == [
    "Alder west_ring 1", "Briar west_ring 1", "Cycad west_ring 1", "Dewy west_ring 1",
    "Elm east_ring 1", "Fern east_ring 1", "Ginkgo east_ring 1", "Hazel east_ring 1",
  ]
}

test "eight females at the Mound have their names and a nest each" {
  expect matches_in(last_picture(like_minded_ground(["hhh", "hh", "hh", "ss", "ss"]))) == [
    "Alder mound 1", "Briar mound 1", "Cycad mound 1", "Dewy mound 1",
    "Elm mound 1", "Fern mound 1", "Ginkgo mound 1", "Hazel mound 1",
  ]
}

test "West Ring's admirers don't stand on each other, or under West Nook's name" {
  females = females_in(last_picture(like_minded_ground(["ss"])))
  for at, female in females {
    expect females[..at].all(other => length(other.spot - female.spot) > 90.0)
    expect length(female.spot - layout.tag_spot(:male(3))) > 130.0
  }
}

type Kind = head | body | nest | her_name | his_name | bar | heart

// A rectangle around something that's drawn. An animal's own head and body may meet.
type Part { kind: Kind, middle: Point, half: Point, animal: Role? = none }

// The widest names, such as Heather, come to this in a wide font.
const widest_tag = 96.0

fn parts_of(picture: Scene) -> List<Part> {
  var parts = picture.actors.flat_map(head_and_body)
  for spot in picture.nests {
    parts.push(Part { kind: :nest, middle: spot - Point(0.0, 2.0), half: Point(13.0, 8.5) })
  }

  for heart in picture.hearts {
    parts.push(Part { kind: :heart, middle: heart.spot, half: Point(12.0, 11.5) * heart.size })
  }

  for tag in picture.tags {
    kind = if tag.energy_share is none { Kind.her_name } else { Kind.his_name }
    parts.push(Part { kind, middle: tag.spot, half: Point(widest_tag / 2.0, 12.0) })
    if tag.energy_share is none { continue }
    parts.push(Part { kind: :bar, middle: tag.spot + Point(0.0, 20.0), half: Point(40.5, 4.5) })
  }

  parts
}

// Follows the joints from the hip, up the neck and out along the snout.
fn head_and_body(actor: Actor) -> List<Part> {
  (lean, bend) = (actor.pose.lean, actor.pose.lean + actor.pose.nod)
  hip = Point(0.0, actor.pose.crouch - 42.0)
  face = hip + turned(17.0, -9.0, lean) + turned(12.0, -39.0, bend) + turned(9.0, 0.0, 0.38 * bend)
  facing = if actor.faces_left { -1.0 } else { 1.0 }
  [(Kind.head, face, Point(21.0, 15.0)), (Kind.body, hip, Point(29.0, 21.0))].map(
    ((kind, at, half)) => Part {
      kind,
      middle: actor.spot + Point(facing * at.x, at.y) * actor.scale(),
      half: half * actor.scale(),
      animal: actor.role,
    }
  )
}

fn turned(x: F64, y: F64, angle: F64) -> Point {
  Point(x * angle.cos() - y * angle.sin(), x * angle.sin() + y * angle.cos())
}

fn Part.belongs_to_male(self) -> Bool { @animal?.sex() == :male or @kind is :his_name | :bar }

fn Part.covers(self, other: Part) -> Bool {
  // The males and their names are wherever the dancing left them.
  if @belongs_to_male() and other.belongs_to_male() { return false }
  if @animal is not none and @animal == other.animal { return false }
  (gap, reach) = (@middle - other.middle, @half + other.half)
  gap.x.abs() < reach.x and gap.y.abs() < reach.y
}

// Each male loops a phrase of his own, for any length, so a female's taste settles her choice.
// Often most of those who can see one male like his.
fn any_ground(edit rng: Rng) -> Ground {
  phrases = ["ss", "bb", "hh", "sb", "sh"]
  plain = like_minded_ground(phrases)
  var males = plain.males, females = plain.females
  for place in 0..8 {
    males[place].genes.dance = spell(phrases[place % 5].repeat(24).first_bytes(2 + rng.below(47)))
  }

  (star, pull) = (Patch.all[rng.below(5)], 1.5 * rng.float())
  for place in 0..8 {
    watched = lookout_at(place).view()
    mate = if watched.has(star) and rng.float() < pull { star } else { watched[rng.below(3)] }
    females[place].genes.taste = liking(phrases[Int(mate)], phrases[Int(mate)])
  }

  var ground = Ground(males, females, List.filled_by(5, _ => Surface.all[rng.below(4)]))
  for _ in 0..8 {
    who = if rng.below(3) == 0 { Who.female(rng.below(8)) } else { Who.male(rng.below(5)) }
    for _ in 0..rng.below(9) { ground.feed(who) }
  }

  ground
}

test "in any picture of the matches, nothing is covered or cut off" (seed: u32) {
  var rng = random.new(seed)
  ground = any_ground(edit rng)
  expect_all_in_view(last_picture(ground, beats_later: 30.0 * rng.float()))
}

test "admirers who have the room keep clear of every step of an encore" {
  var rng = random.new(each(0..200))
  played = Show(1, Spring.held_on(any_ground(edit rng)))
  for done in 0..=3 {
    expect_all_in_view(played.scene_at(played.encore_beat() + F64(done)))
  }
}

fn expect_all_in_view(picture: Scene) {
  parts = parts_of(picture)
  for at, part in parts {
    expect parts[..at].filter(other => part.covers(other)).map(other => (part.kind, other.kind))
      == []
    expect part.half.x <= part.middle.x <= layout.width - part.half.x
    expect part.half.y <= part.middle.y <= layout.height - part.half.y
  }
}

test "any picture of the matches shows each female's name, her nests and her mate" (seed: u32) {
  var rng = random.new(seed)
  expect_plain_matches(any_ground(edit rng))
}

// Keeping clear of these encores would put one of eight on West Ring, and one of three by the
// Mound.
test "making way for an encore never sends a female to a rival" {
  var rng = random.new(each(15472, 18410))
  var ground = any_ground(edit rng)
  ground.feed_dancers()
  expect_plain_matches(ground)
  expect_all_in_view(last_picture(ground))
}

fn expect_plain_matches(ground: Ground) {
  (spring, picture) = (Spring.held_on(ground), last_picture(ground))
  for place, verdict in spring.verdicts {
    female = females_in(picture)[place]
    tags = picture.tags.filter(tag => is_at_feet(tag.spot, female))
    expect tags.map(tag => tag.name) == [verdict.name]
    same_color =
      picture.tags.filter(tag => tag.energy_share is not none and tag.party == tags[0].party)
    expect same_color.map(tag => tag.name) == [spring.dancer_on(verdict.choice).name]
    expect picture.nests.count(nest => is_at_feet(nest, female)) == nests_of(place, spring)
    expect Patch.all.all(patch => patch == verdict.choice or not is_on(female.spot, patch))

    // The Mound is hemmed in by the other patches, so a crowd there may spread toward them.
    is_in_crowd = verdict.choice == :mound and spring.admirers(:mound).size >= 5
    expect is_in_crowd or nearest_patch(female.spot) == verdict.choice
  }
}
