// Helpers for the page tests.
import json
import test_tabs { BrowserTab, TestColor, css, open_tab, wait }
import ./rules/game { Game }
import ./rules/helpers { sample_game }
import ./scene/geometry { Point }

const save_key = "dancing-ground"

pub fn save_of(tab: BrowserTab) -> Text { tab.stored(:local, save_key) else "" }

pub fn saved_game(tab: BrowserTab) -> Game { json.decode<Game>(save_of(tab)) }

// Writes the save as another tab would. A tab that's frozen doesn't hear of it.
pub fn put_save(tab: BrowserTab, save: Str, is_heard: Bool = true) {
  tab.store(:local, save_key, save, is_heard: is_heard)
}

pub fn open_game(game: Game) -> BrowserTab {
  tab = open_tab("/")
  tab.set_frame_rate(5)
  put_save(tab, json.encode(game))
  tab
}

pub fn open_sample() -> BrowserTab { open_game(sample_game()) }

// The page finds this save as it loads.
pub fn open_save(save: Str) -> BrowserTab {
  tab = open_sample()
  put_save(tab, save)
  tab.reload()
  tab
}

// A canvas at the size that it's shown now. Its spots are in the units that it's painted in.
pub type Picture { tab: BrowserTab, canvas: Text, pub readonly pixels_per_unit: F64 }

pub fn Picture.new(tab: BrowserTab, canvas: Str, units_across: F64) -> Picture {
  Picture { tab, canvas, pixels_per_unit: tab.bounding_box(canvas).width / units_across }
}

// The width is the tests' own, so that a slip in scene/layout.stet can't change both.
pub fn ground_picture(tab: BrowserTab) -> Picture { Picture(tab, css("#ground"), 1200.0) }

pub fn Picture.color_at(self, spot: Point) -> Text {
  color = @paint_at(spot)
  "#{color.r.hex(2)}{color.g.hex(2)}{color.b.hex(2)}"
}

pub fn Picture.is_painted_at(self, spot: Point) -> Bool { @paint_at(spot).a > 0 }

fn Picture.paint_at(self, spot: Point) -> TestColor {
  pixel = spot * @pixels_per_unit
  @tab.color_at(@canvas, pixel.x, pixel.y)
}

// Puts the mouse on a spot, or this many pixels of the screen away from it.
pub fn Picture.point_at(self, spot: Point, pixels: Point = Point(0.0, 0.0)) {
  pixel = spot * @pixels_per_unit + pixels
  @tab.point_at(@canvas, pixel.x, pixel.y)
}

// A finger lands on a spot, slides this many pixels of the screen, and stays down.
pub fn Picture.slide_finger(self, from: Point, pixels: Point) {
  start = from * @pixels_per_unit
  @tab.finger_down(@canvas, start.x, start.y)
  @tab.finger_move(@canvas, start.x + pixels.x, start.y + pixels.y)
}

// No dinosaur reaches above this line of the ground's picture, and the year's plaque stays there.
pub const skyline = 140.0

// The color at a spot on the ground, as of the next frame.
pub fn ground_color(tab: BrowserTab, x: F64, y: F64) -> Text {
  wait(200ms)
  ground_picture(tab).color_at(Point(x, y))
}

// The letters on each string of beads that the selector finds.
pub fn beads(tab: BrowserTab, selector: Str) -> List<Text> {
  tab.texts(css("{selector} .beads")).map(text => text.replace(" ", ""))
}

// No spring can be held for half a second after the flock comes back.
pub fn wait_out_the_pause() { wait(501ms) }

pub fn pass_a_spring(tab: BrowserTab) {
  for label in ["Let them dance", "Skip to the matches", "Hatch the eggs"] { tab.click(label) }
  wait_out_the_pause()
}

// The step whose color this is, or "." for any other color.
pub table letter_of(color: Str) -> Text {
  "#f2683c" => "S"
  "#2fc0b8" => "B"
  "#ffc93c" => "H"
  else      => "."
}

pub fn point(tab: BrowserTab, x: F64, y: F64) { ground_picture(tab).point_at(Point(x, y)) }

pub fn drag(tab: BrowserTab, path: [(F64, F64)]) {
  for at, (x, y) in path {
    point(tab, x, y)
    if at == 0 { tab.pointer_down() }
  }

  tab.pointer_up()
}

// A finger goes straight from one spot on the ground to another. Returns whether the page moved.
pub fn swipe(tab: BrowserTab, from: Point, to: Point) -> ignorable Bool {
  (picture, top) = (ground_picture(tab), tab.bounding_box(css("#ground")).y)
  picture.slide_finger(from, (to - from) * picture.pixels_per_unit)
  tab.finger_up()
  tab.bounding_box(css("#ground")).y != top
}

pub fn order(tab: BrowserTab) -> Text { tab.texts(css(".notebook h3")).join(" ") }

// The point of the window that's this share of the way across an element, and halfway down it.
pub fn spot_on(tab: BrowserTab, target: Str, share: F64 = 0.5) -> Point {
  box = tab.bounding_box(target)
  Point(box.x + box.width * share, box.y + box.height / 2.0)
}

pub type Stroke = click | double_click | tap

// Presses whatever is at this point of the window by now.
pub fn press_at(tab: BrowserTab, spot: Point, stroke: Stroke) {
  // Only a dialog can be reached while it's open, and its backdrop is a part of it.
  surface = if tab.count(css("dialog")) > 0 { css("dialog") } else { css("html") }
  box = tab.bounding_box(surface)
  (x, y) = (spot.x - box.x, spot.y - box.y)
  if stroke == :tap {
    tab.finger_down(surface, x, y)
    return tab.finger_up()
  }

  tab.point_at(surface, x, y)
  if stroke == :double_click { return tab.double_click(surface) }
  tab.pointer_down()
  tab.pointer_up()
}
