import test_tabs { css, wait }
import ../pages { ground_picture, letter_of, open_game }
import ../rules/animals { Who }
import ../rules/ground { Ground }
import ../rules/helpers { game_on, like_minded_ground, pogo_pair, sample_ground, welcomed }

// No two males who stand together have feathers of one color.
fn ground_with_tails(feathers: Int) -> Ground {
  dances = ["s", "b", "h", "h", "s"].map(step => step.repeat(feathers))
  like_minded_ground(dances.map(dance => dance[..]))
}

test "wherever a feather, a crest or a throat is painted, the pointer is on its owner"
    with test_tabs {
  set_time_limit(120s)
  game = game_on(ground_with_tails(each(4, 16, 48)))
  tab = open_game(game)
  wait(200ms)
  picture = ground_picture(tab)

  var found = 0, missed = List<(Int, Int)>()
  for y in 140..700 by 11 {
    for x in 0..1200 by 11 {
      color = picture.color_at(Point(F64(x), F64(y)))
      feather = letter_of(color)
      if feather == "." and color is not "#e0455a" | "#f6ead6" | "#f8e6c4" { continue }
      found += 1
      is_owner = match target_at(Point(F64(x), F64(y)), game.ground) {
        some(:animal(:member(:male(place)))) =>
          feather == "." or feather == game.ground.males[place].genes.dance[0].letter()
        some(:animal(:member(:female(place)))) =>
          (F64(x) - layout.female_spot(place).x).abs() < 70.0
        else => false
      }

      if not is_owner { missed.push((x, y)) }
    }
  }

  expect found > 20 and missed == []
}

test "no tail takes the pointer from the sides or the front of a patch" {
  (patch, ground) = (each(Patch.all), ground_with_tails(each(2..=48)))
  for offset in [Point(-90.0, 0.0), Point(90.0, 0.0), Point(0.0, 30.0)] {
    expect target_at(layout.center_of(patch) + offset, ground) == Target.floor(patch)
  }
}

test "the pointer finds a wanderer at the edge only while it's waiting there" {
  (sex, ground) = (each(Sex.all), ground_with_tails(48))
  body = layout.waiting_spot(sex) - Point(0.0, 35.0)
  expect target_at(body, ground, pair: pogo_pair) == Target.animal(:waiting(sex))
  expect target_at(body, ground) is none
  expect target_at(body, welcomed(ground, [Who(sex, 0)]), pair: pogo_pair) is none
}

test "an animal takes the pointer as far below its feet as its toes or its tag reach" {
  (role, feet, reach) = each(
    (Role.member(:male(1)), Point(380.0, 520.0), 6.0),
    (Role.member(:female(3)), Point(536.0, 700.0), 70.0),
    (Role.waiting(:male), Point(118.0, 542.0), 56.0),
  )
  found = [reach - 0.5, reach + 0.5].map(down => {
    target_at(feet + Point(40.0, down), sample_ground(), pair: pogo_pair) == Target.animal(role)
  })

  expect found == [true, false]
}

test "a waiting wanderer's beads take the pointer from the female just under them" {
  beads = Point(110.0, 597.5)
  expect target_at(beads, sample_ground()) == Target.animal(:member(:female(0)))
  expect target_at(beads, sample_ground(), pair: pogo_pair) == Target.animal(:waiting(:male))
}
