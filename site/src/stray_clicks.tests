import test_tabs { BrowserTab, css, open_blank_tab, wait }
import ./pages { Stroke, drag, open_sample, pass_a_spring, point, press_at, save_of, spot_on }
import ./scene/geometry { Point }

with test_tabs

test "a double click on Cancel leaves the save as it was" {
  tab = open_sample()
  tab.resize(1440, 900)
  saved = save_of(tab)
  tab.click("New flock")
  tab.double_click("Cancel")
  expect tab.count(css("dialog")) == 0 and save_of(tab) == saved
}

fn open_phone_in_spring_2() -> BrowserTab {
  tab = open_blank_tab()
  tab.add_touch_screen()
  tab.visit("/")
  tab.set_frame_rate(5)
  tab.resize(390, 640)
  pass_a_spring(tab)
  tab
}

test "a double click on a line of the Welcome menu that's over the ground only welcomes" {
  tab = open_phone_in_spring_2()
  tab.click(css("#wanderer-male"))
  line = css("[role=menuitem]:nth-child(2)")
  expect tab.bounding_box(line).overlaps(tab.bounding_box(css("#ground")))
  press_at(tab, spot_on(tab, line, share: 0.18), :double_click)
  expect tab.is_visible("Welcomed instead of Jasper.")
    and tab.is_visible("16 berries in the basket")
  expect save_of(tab).contains(`"surfaces":["earth","earth","earth","earth","earth"]`)
}

test "both halves of a double click on the ground count" {
  tab = open_sample()
  tab.resize(1440, 900)
  point(tab, 380.0, 490.0)
  tab.double_click(css("#ground"))
  expect tab.texts(css(".feeder .berries")).join("") == "02000000"
  expect tab.is_visible("18 berries in the basket")
  point(tab, 930.0, 520.0)
  tab.double_click(css("#ground"))
  expect tab.value("Surface of East Ring") == "clay"
}

type Closer =
  | cancel
  | start_over
  | help_button
  | beside_help
  | line_over_a_female
  | line_over_feed
  | line_over_dance
  | beside_menu
  | toast_button

// Opens something, and returns the spot to close it at, under which a press would change the save.
fn open_and_aim(tab: BrowserTab, closer: Closer) -> Point {
  match closer {
    :cancel | :start_over => {
      tab.resize(390, 690)
      tab.click("New flock")
      spot_on(tab, if closer == :cancel { "Cancel" } else { "Start over" }, share: 0.8)
    }
    :help_button => {
      tab.resize(390, 530)
      tab.click("How it works")
      tab.hover("Back to the ground")
      spot_on(tab, "Back to the ground")
    }
    :beside_help => {
      tab.resize(1440, 900)
      spot = spot_on(tab, "Feed Ingot")
      tab.click("How it works")
      spot
    }
    :line_over_a_female | :line_over_feed | :line_over_dance | :beside_menu => {
      tab.click(css("#wanderer-male"))
      match closer {
        :line_over_a_female => spot_on(tab, css("[role=menuitem]:nth-child(2)"), share: 0.18)
        :line_over_feed => spot_on(tab, "Feed the dancers")
        :line_over_dance => spot_on(tab, "Let them dance")
        else => spot_on(tab, "Run 10 springs", share: 0.8)
      }
    }
    :toast_button => {
      tab.resize(800, 660)
      drag(tab, [(118.0, 500.0)])
      spot_on(tab, "Dismiss")
    }
  }
}

test "whatever a click or a tap closes, the rest of it changes nothing, and a later one counts" {
  set_time_limit(120s)
  (closer, stroke) = (each(Closer.all), each(Stroke.click, Stroke.tap))
  tab = open_phone_in_spring_2()
  spot = open_and_aim(tab, closer)
  press_at(tab, spot, stroke)
  expect tab.count(css("dialog, [role=menu], .toast")) == 0
  saved = save_of(tab)
  for drift in [Point(4.0, -3.0), Point(-3.0, 4.0)] {
    wait(400ms)
    press_at(tab, spot + drift, stroke)
    expect save_of(tab) == saved
  }

  wait(501ms)
  press_at(tab, spot, :click)
  expect save_of(tab) != saved
}

test "a click on another part of the ground counts straight after a dialog has closed" {
  tab = open_sample()
  for label in ["New flock", "Cancel"] { tab.click(label) }
  drag(tab, [(210.0, 670.0)])
  expect tab.is_visible("19 berries in the basket")
}
