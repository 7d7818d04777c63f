// Reads the picture of the matches as a keeper would.
import ../rules/ground { Ground }
import ../rules/helpers { like_minded_ground }
import ../rules/patches { Patch }
import ../rules/spring { Spring }
import ./geometry { Point }
import ./layout
import ./scene { Actor, Scene }
import ./show { Show }

fn last_picture(ground: Ground, beats_later: F64 = 0.0) -> Scene {
  played = Show { year: 1, spring: Spring.held_on(ground), onlookers: ground.males[5..] }
  played.scene_at(played.closing_beat() + beats_later)
}

fn females_in(picture: Scene) -> List<Actor> { picture.actors.filter(it => it.who is :female(_)) }

fn length(gap: Point) -> F64 { gap.x.hypot(gap.y) }

fn nearest_patch(spot: Point) -> Patch? {
  Patch.all.min_by(patch => length(spot - layout.center_of(patch)))
}

fn is_at_feet(spot: Point, female: Actor) -> Bool {
  (spot.x - female.spot.x).abs() < 40.0 and 0.0 <= spot.y - female.spot.y < 30.0
}

// For each female, the name at her feet, the patch that she's nearest, and the nests at her feet.
fn matches_in(picture: Scene) -> List<Text> {
  females_in(picture).map(female => {
    name = picture.tags.filter(tag => is_at_feet(tag.spot, female)).map(tag => tag.name).join("/")
    nests = picture.nests.count(nest => is_at_feet(nest, female))
    "{name} {nearest_patch(female.spot)?.name else ""} {nests}"
  })
}

test "four females at each ring have their names and a nest each" {
  expect matches_in(last_picture(like_minded_ground(["ss", "ss", "ss", "ss", "ss"]))) == [
    "Alder west_ring 1", "Briar west_ring 1", "Cycad west_ring 1", "Dewy west_ring 1",
    "Elm east_ring 1", "Fern east_ring 1", "Ginkgo east_ring 1", "Hazel east_ring 1",
  ]
}

test "eight females at the Mound have their names and a nest each" {
  expect matches_in(last_picture(like_minded_ground(["hhh", "hh", "hh", "ss", "ss"]))) == [
    "Alder mound 1", "Briar mound 1", "Cycad mound 1", "Dewy mound 1",
    "Elm mound 1", "Fern mound 1", "Ginkgo mound 1", "Hazel mound 1",
  ]
}

test "West Ring's admirers don't stand on each other, or under West Nook's name" {
  females = females_in(last_picture(like_minded_ground(["ss", "ss", "ss", "ss", "ss"])))
  for at, female in females {
    expect females[..at].all(other => length(other.spot - female.spot) > 90.0)
    expect length(female.spot - layout.tag_spot(:male(3))) > 130.0
  }
}
