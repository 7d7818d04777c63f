// Helpers for the page tests.
import json
import test_tabs { BrowserTab, TestColor, css, open_tab, wait }
import ./rules/game { Game }
import ./rules/helpers { sample_game }
import ./scene/geometry { Point }

const save_key = "dancing-ground"

pub fn save_of(tab: BrowserTab) -> Text { tab.stored(:local, save_key) else "" }

pub fn saved_game(tab: BrowserTab) -> Game { json.decode<Game>(save_of(tab)) }

// Writes the save as another tab would. A tab that's frozen doesn't hear of it.
pub fn put_save(tab: BrowserTab, save: Str, is_heard: Bool = true) {
  tab.store(:local, save_key, save, is_heard: is_heard)
}

pub fn open_game(game: Game) -> BrowserTab {
  tab = open_tab("/")
  tab.set_frame_rate(5)
  put_save(tab, json.encode(game))
  tab
}

pub fn open_sample() -> BrowserTab { open_game(sample_game()) }

// The page finds this save as it loads.
pub fn open_save(save: Str) -> BrowserTab {
  tab = open_sample()
  put_save(tab, save)
  tab.reload()
  tab
}

// The color at a point of the ground, in the picture's own units, as of the next frame.
pub fn ground_color(tab: BrowserTab, x: F64, y: F64) -> Text {
  wait(200ms)
  scale = tab.bounding_box(css("#ground")).width / 1200.0
  hex(tab.color_at(css("#ground"), x * scale, y * scale))
}

pub fn hex(color: TestColor) -> Text { "#{color.r.hex(2)}{color.g.hex(2)}{color.b.hex(2)}" }

// The letters on each string of beads that the selector finds.
pub fn beads(tab: BrowserTab, selector: Str) -> List<Text> {
  tab.texts(css("{selector} .beads")).map(text => text.replace(" ", ""))
}

// No spring can be held for half a second after the flock comes back.
pub fn wait_out_the_pause() { wait(501ms) }

pub fn pass_a_spring(tab: BrowserTab) {
  for label in ["Let them dance", "Skip to the matches", "Hatch the eggs"] { tab.click(label) }
  wait_out_the_pause()
}

// The step whose color this is, or "." for any other color.
pub table letter_of(color: Str) -> Text {
  "#f2683c" => "S"
  "#2fc0b8" => "B"
  "#ffc93c" => "H"
  else      => "."
}

pub fn point(tab: BrowserTab, x: F64, y: F64) {
  scale = tab.bounding_box(css("#ground")).width / 1200.0
  tab.point_at(css("#ground"), x * scale, y * scale)
}

pub fn drag(tab: BrowserTab, path: [(F64, F64)]) {
  for at, (x, y) in path {
    point(tab, x, y)
    if at == 0 { tab.pointer_down() }
  }

  tab.pointer_up()
}

pub fn order(tab: BrowserTab) -> Text { tab.texts(css(".notebook h3")).join(" ") }

// The point of the window that's this share of the way across an element, and halfway down it.
pub fn spot_on(tab: BrowserTab, target: Str, share: F64 = 0.5) -> Point {
  box = tab.bounding_box(target)
  Point(box.x + box.width * share, box.y + box.height / 2.0)
}

pub type Stroke = click | double_click | tap

// Presses whatever is at this point of the window by now.
pub fn press_at(tab: BrowserTab, spot: Point, stroke: Stroke) {
  // Only a dialog can be reached while it's open, and its backdrop is a part of it.
  surface = if tab.count(css("dialog")) > 0 { css("dialog") } else { css("html") }
  box = tab.bounding_box(surface)
  (x, y) = (spot.x - box.x, spot.y - box.y)
  if stroke == :tap {
    tab.finger_down(surface, x, y)
    return tab.finger_up()
  }

  tab.point_at(surface, x, y)
  if stroke == :double_click { return tab.double_click(surface) }
  tab.pointer_down()
  tab.pointer_up()
}
