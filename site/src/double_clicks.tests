import test_tabs { BrowserTab, css, open_blank_tab, wait }
import ./pages { open_sample, pass_a_spring, point, press_at, save_of, spot_on }

with test_tabs

test "a double click on Cancel leaves the save as it was" {
  tab = open_sample()
  tab.resize(1440, 900)
  saved = save_of(tab)
  tab.click("New flock")
  tab.double_click("Cancel")
  expect tab.count(css("dialog")) == 0 and save_of(tab) == saved
}

fn open_phone_in_spring_2() -> BrowserTab {
  tab = open_blank_tab()
  tab.add_touch_screen()
  tab.visit("/")
  tab.set_frame_rate(5)
  tab.resize(390, 640)
  pass_a_spring(tab)
  tab
}

test "a double click on a line of the Welcome menu that's over the ground only welcomes" {
  tab = open_phone_in_spring_2()
  tab.click(css("#wanderer-male"))
  line = css("[role=menuitem]:nth-child(2)")
  expect tab.bounding_box(line).overlaps(tab.bounding_box(css("#ground")))
  press_at(tab, spot_on(tab, line, share: 0.18), :double_click)
  expect tab.is_visible("Welcomed instead of Jasper.")
    and tab.is_visible("16 berries in the basket")
  expect save_of(tab).contains(`"surfaces":["earth","earth","earth","earth","earth"]`)
}

test "both halves of a double click on the ground count" {
  tab = open_sample()
  tab.resize(1440, 900)
  point(tab, 380.0, 490.0)
  tab.double_click(css("#ground"))
  expect tab.texts(css(".feeder .berries")).join("") == "02000000"
  expect tab.is_visible("18 berries in the basket")
  point(tab, 930.0, 520.0)
  tab.double_click(css("#ground"))
  expect tab.value("Surface of East Ring") == "clay"
}
