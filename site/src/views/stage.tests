import test_tabs { BrowserTab, css, wait }
import ../pages { ground_color, ground_picture, letter_of, open_game, open_sample, point, skyline }
import ../rules/ground { Ground }
import ../rules/helpers { fed, game_on, like_minded_ground, visited }
import ../rules/patches { Patch }
import ../rules/spring { Spring }
import ../scene/geometry { Point }
import ../scene/show { Show }

with test_tabs

test "a female's phrases are drawn under her" {
  tab = open_sample()
  tab.resize(1900, 1200, pixel_ratio: 2.0)
  letters = [824.0, 842.0, 860.0, 885.0, 903.0].map(x => letter_of(ground_color(tab, x, 746.5)))
  expect letters.join("") == "SBHHH"
}

test "a dancer's bar shows the share of his energy that's left" {
  tab = open_sample()
  tab.click("Feed Basalt")
  tab.click("Let them dance")
  tab.click("Skip to the matches")

  // After his encore Basalt has 6 of his 18, on a bar that runs from 336 to 408. Ash has none.
  expect ground_color(tab, 356.0, 611.0) == "#c6f07a"
    and ground_color(tab, 367.0, 611.0) != "#c6f07a"
  expect ground_color(tab, 565.0, 451.0) != "#c6f07a"
}

test "the matches are painted with all eight nests, and each name in her mate's color" {
  set_time_limit(120s)
  (dances, west_color, east_color) = each(
    (["ss", "ss", "ss", "ss", "ss"], "#ffe27a", "#b5e2ff"),
    (["hhh", "hh", "hh", "ss", "ss"], "#c72b5c", "#c72b5c"),
  )
  game = game_on(like_minded_ground(dances))
  tab = open_game(game)
  tab.resize(1366, 768, pixel_ratio: 2.0)
  for label in ["Let them dance", "Skip to the matches"] { tab.click(label) }

  played = Show(1, Spring.held_on(game.ground))
  picture = played.scene_at(played.closing_beat())
  expect picture.nests.count(nest => ground_color(tab, nest.x + 4.0, nest.y - 4.0) == "#e3f5ee")
    == 8
  expect picture.tags[5..].map(tag => ground_color(tab, tag.spot.x, tag.spot.y - 10.0))
    == List.filled_by(8, place => "{if place < 4 { west_color } else { east_color }}")
}

// The patches whose color changes when the mouse moves to this spot.
fn patches_lit_from(tab: BrowserTab, x: F64, y: F64) -> List<Patch> {
  floors = [(660.0, 364.0), (432.0, 524.0), (888.0, 524.0), (250.0, 344.0), (1070.0, 344.0)]
  unlit = floors.map(floor => ground_color(tab, floor.0, floor.1))
  point(tab, x, y)
  lit = floors.map(floor => ground_color(tab, floor.0, floor.1))
  Patch.all.filter(patch => lit[Int(patch)] != unlit[Int(patch)])
}

test "pointing at a female lights the patches that she watches, and her phrases" {
  tab = open_sample()
  expect patches_lit_from(tab, 864.0, 670.0) == [:mound, :east_ring, :east_nook]

  // Fern likes SBH and HH, which Basalt, Dash and Ember have.
  expect tab.texts(css(".animal .bead:not(.faded)")).join("") == "HHH" + "H".repeat(12) + "SBH"
}

test "pointing at a dancer lights his own patch, and at a male in the wings lights none" {
  tab = open_sample()
  expect patches_lit_from(tab, 395.0, 235.0) == [] and tab.has_text(css(".hint"), "Drag Flint")
  expect patches_lit_from(tab, 380.0, 490.0) == [:west_ring]
}

// Whether anything but the landscape is painted on the line between two points of the picture.
fn is_crossed(tab: BrowserTab, from: Point, to: Point) -> Bool {
  picture = ground_picture(tab)
  stops = (from.distance(to) / 5.0).to_int_clamped(1, 400)
  List
    .filled_by(stops + 1, stop => from.toward(to, F64(stop) / F64(stops)))
    .any(spot => picture.is_painted_at(spot))
}

fn longest_tails() -> Ground { like_minded_ground(["hb".repeat(24)]) }

test "bare grass runs all round each waiting wanderer, even beside the longest tails" {
  set_time_limit(120s)
  tab = open_game(visited(longest_tails()))
  tab.resize(each(360, 1366), 800, pixel_ratio: 2.0)
  for (left, right, x) in [(4.0, 205.0, 118.0), (1000.0, 1190.0, 1090.0)] {
    expect ground_color(tab, x, 560.0) != "#000000"
    corners = [Point(left, 418.0), Point(right, 418.0), Point(right, 603.0), Point(left, 603.0)]
    for side in 0..4 {
      expect not is_crossed(tab, corners[side], corners[(side + 1) % 4])
    }
  }

  expect ground_color(tab, 135.0, 487.0) == "#f4f7fc"
    and ground_color(tab, 1078.0, 504.0) == "#f4f7fc"
}

test "the tallest tails stay under the skyline, through every hop and bow" {
  set_time_limit(120s)
  var game = visited(longest_tails())
  for place in [0, 3] { game.ground = fed(game.ground, [(:male(place), 8)]) }
  tab = open_game(game)
  tab.set_frame_rate(3)
  tab.click("Let them dance")
  for _ in 0..45 {
    wait(333ms)
    expect not is_crossed(tab, Point(100.0, skyline), Point(700.0, skyline))
  }
}
