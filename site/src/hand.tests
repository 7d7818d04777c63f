import json
import test_tabs { BrowserTab, css }
import ./pages {
  drag, ground_color, ground_picture, open_game, open_sample, order, point, save_of, swipe,
}
import ./rules/animals { Sex }
import ./rules/helpers { game_on, like_minded_ground, nearly_eaten_ground, sample_ground, visited }
import ./rules/patches { Patch, flock_size }
import ./scene/geometry { Point }
import ./scene/layout

with test_tabs

test "a click feeds the animal under it, until it's full" {
  tab = open_sample()
  drag(tab, [(830.0, 480.0)])
  for _ in 0..4 { drag(tab, [(210.0, 670.0)]) }
  expect tab.is_visible("Briar watches only these three. Too full to eat more.")
  expect tab.texts(css(".feeder .berries")).join("") == "00100000"
  tab.click("Females and tastes")
  expect tab.texts(css(".feeder .berries")).join("") == "03000000"
}

test "a click on a male's tail feeds him, and leaves his patch as it is" {
  game = game_on(like_minded_ground(["ss", "h".repeat(48), "ss", "ss", "ss"]))
  tab = open_game(game)
  drag(tab, [(290.0, 468.0)])
  expect tab.value("Surface of West Ring") == "earth"
  expect tab.texts(css(".feeder .berries")).join("") == "01000000"
}

test "a click on a patch lays the surface that the hint promised" {
  tab = open_sample()
  drag(tab, [(280.0, 530.0)])
  expect tab.is_visible("On sand, a scrape costs 1, a bow 2 and a hop 3. Click to lay clay.")
  drag(tab, [(280.0, 530.0)])
  expect ground_color(tab, 502.0, 512.0) == "#b8705c"
}

test "a right click on a male or a patch changes nothing, where a left click would" {
  (x, y) = each((380.0, 490.0), (930.0, 520.0))
  tab = open_sample()
  saved = save_of(tab)
  point(tab, x, y)
  tab.right_click(css("#ground"))
  expect save_of(tab) == saved
  drag(tab, [(x, y)])
  expect save_of(tab) != saved
}

test "a male dragged out of the wings swaps with the dancer, and isn't fed" {
  tab = open_sample()
  drag(tab, [(395.0, 235.0), (500.0, 300.0), (700.0, 360.0)])
  expect order(tab) == "Flint Basalt Cinder Dash Ember Ash Gravel Hob"
  expect tab.is_visible("20 berries in the basket")
}

test "a male dropped on the grass, on a female or where he was stays as he is" {
  tab = open_sample()
  for end in [(600.0, 560.0), (536.0, 670.0), (605.0, 320.0)] {
    drag(tab, [(605.0, 320.0), (600.0, 150.0), end])
  }

  expect order(tab) == "Ash Basalt Cinder Dash Ember Flint Gravel Hob"
  expect tab.is_visible("20 berries in the basket")
}

test "a drag that outlasts its flock doesn't move the next one" {
  tab = open_sample()
  point(tab, 605.0, 320.0)
  tab.pointer_down()
  point(tab, 380.0, 500.0)
  expect tab.is_visible("Drop Ash on a patch or another male to swap.")
  for _ in 0..3 { tab.press_in(css("#next"), "enter") }
  tab.pointer_up()
  expect order(tab) == "Ingot Jasper Knuckle Loam Marl Nugget Onyx Pumice"
}

test "a wanderer takes the place of the animal that it's dragged onto, and can then be fed" {
  tab = open_game(visited(sample_ground()))
  point(tab, 118.0, 500.0)
  expect tab.texts(css(".hint"))
    == ["Drag Scout, from the Pogo’s valley, onto a male for 4 berries."]
  drag(tab, [(118.0, 500.0), (830.0, 480.0)])
  drag(tab, [(1090.0, 510.0), (536.0, 670.0)])
  drag(tab, [(536.0, 670.0)])
  expect order(tab) == "Ash Basalt Scout Dash Ember Flint Gravel Hob"
  expect tab.is_visible("Welcomed instead of Dewy.") and tab.is_visible("11 berries in the basket")
}

test "a wanderer who's clicked, or dropped on the grass or the other sex, goes on waiting" {
  tab = open_game(visited(sample_ground()))
  for end in [(600.0, 560.0), (536.0, 670.0)] { drag(tab, [(118.0, 500.0), end]) }
  for end in [(830.0, 480.0), (280.0, 530.0)] { drag(tab, [(1090.0, 510.0), end]) }
  drag(tab, [(1090.0, 510.0)])
  expect tab.has_text(css(".toast"), "Drag Lyra, from the Pogo’s valley, onto a female")
  expect save_of(tab) == json.encode(visited(sample_ground()))
}

test "a drag that can't be paid for says why" {
  tab = open_game(visited(nearly_eaten_ground()))
  drag(tab, [(118.0, 500.0), (280.0, 530.0)])
  expect tab.has_text(css(".toast"), "The basket has 1, and Basalt would give back 2.")
  expect tab.is_visible("1 berry in the basket") and tab.is_visible("Welcome Scout")
}

test "a finger can carry a male sideways" {
  tab = open_sample()
  swipe(tab, Point(380.0, 490.0), Point(830.0, 490.0))
  expect order(tab) == "Ash Cinder Basalt Dash Ember Flint Gravel Hob"
}

test "on a phone, a finger carries a male straight down or up, and the page stays still" {
  tab = open_sample()
  tab.resize(390, 640)
  (wings, nook, ring) = (Point(395.0, 235.0), Point(198.0, 310.0), Point(395.0, 490.0))
  expect not swipe(tab, wings, ring)
  expect order(tab) == "Ash Flint Cinder Dash Ember Basalt Gravel Hob"
  expect not swipe(tab, nook, ring)
  expect order(tab) == "Ash Dash Cinder Flint Ember Basalt Gravel Hob"
  expect not swipe(tab, ring, nook)
  expect order(tab) == "Ash Flint Cinder Dash Ember Basalt Gravel Hob"
  expect tab.is_visible("20 berries in the basket")
}

test "on a phone, a finger can carry a wanderer straight down, and scrolls from anywhere else" {
  tab = open_game(visited(sample_ground()))
  tab.resize(360, 640)
  top = tab.bounding_box(css("#ground")).y
  swipe(tab, Point(1100.0, 510.0), Point(1100.0, 670.0))
  swipe(tab, Point(600.0, 560.0), Point(600.0, 200.0))
  expect tab.is_visible("Welcomed instead of Hazel.") and tab.bounding_box(css("#ground")).y < top
}

// The middle of an animal whose feet are here.
fn body_over(feet: Point) -> Point { feet - Point(0.0, 30.0) }

fn males() -> List<Point> {
  List.filled_by(flock_size, it => body_over(layout.male_spot(it)))
}

fn females() -> List<Point> {
  List.filled_by(flock_size, it => body_over(layout.female_spot(it)))
}

fn wanderers() -> List<Point> { Sex.all.map(it => body_over(layout.waiting_spot(it))) }
fn bare_edges() -> List<Point> { Patch.all.map(it => layout.center_of(it) + Point(90.0, 0.0)) }

test "a finger carries every male and wanderer in every direction, with the page still" {
  set_time_limit(120s)
  tab = open_game(visited(sample_ground()))
  tab.resize(390, 640)
  tab.scroll_by(css("#ground"), 0, 50)
  box = tab.bounding_box(css("#ground"))
  way = each(Point(0.0, -40.0), Point(0.0, 40.0), Point(-20.0, 0.0), Point(20.0, 30.0))
  for animal in males() + wanderers() {
    ground_picture(tab).slide_finger(animal, way)
    expect tab.count(css(".carrying")) == 1 and tab.bounding_box(css("#ground")) == box
    tab.cancel_touch()
  }
}

test "a swipe from anything else, or while a spring is playing, scrolls and changes nothing" {
  set_time_limit(120s)
  is_playing = each(false, true)
  tab = open_game(visited(sample_ground()))
  tab.resize(390, 640)
  if is_playing { tab.click("Let them dance") }
  saved = save_of(tab)
  grass = Point(600.0, 560.0)
  for from in if is_playing { males() + wanderers() } else { females() + bare_edges() + [grass] } {
    expect swipe(tab, from, from - Point(0.0, 150.0)) and save_of(tab) == saved
    tab.scroll_by(css("#ground"), 0, -100)
  }
}

// A press at a point of the picture, which slides this many pixels of the screen before it ends.
fn slip(tab: BrowserTab, from: Point, pixels: Point, is_finger: Bool = true) {
  picture = ground_picture(tab)
  if is_finger {
    picture.slide_finger(from, pixels)
    return tab.finger_up()
  }

  picture.point_at(from)
  tab.pointer_down()
  picture.point_at(from, pixels: pixels)
  tab.pointer_up()
}

test "on a phone, a tap that slips 8 pixels feeds a dinosaur or lays sand, and moves nobody" {
  tab = open_sample()
  tab.resize(each(390, 320), 640)
  for pixels in [Point(8.0, 0.0), Point(0.0, 8.0)] { slip(tab, Point(380.0, 490.0), pixels) }
  for from in [Point(210.0, 670.0), Point(930.0, 520.0)] { slip(tab, from, Point(-8.0, 0.0)) }
  expect tab.texts(css(".feeder .berries")).join("") == "02000000"
  expect order(tab) == "Ash Basalt Cinder Dash Ember Flint Gravel Hob"
  expect tab.value("Surface of East Ring") == "sand"
  tab.click("Females and tastes")
  expect tab.texts(css(".feeder .berries")).join("") == "01000000"
}

test "at any width, a press is a tap up to 10 pixels or 16 of the picture's units, and not beyond" {
  set_time_limit(120s)
  (across, is_finger) = (each(320, 600, 940, 1366, 2400), each(false, true))
  tab = open_sample()
  tab.resize(across, across * 2 / 3 + 400)
  furthest = max(10.0, 15.9 * ground_picture(tab).pixels_per_unit)
  for at, way in [Point(1.0, 0.0), Point(0.0, -1.0), Point(-0.6, 0.8)] {
    for pixels in [furthest, furthest + 2.0] {
      slip(tab, Point(380.0, 490.0), way * pixels, is_finger: is_finger)
      expect tab.texts(css(".feeder .berries"))[1] == "{at + 1}"
    }
  }
}
