import test_tabs { BrowserTab, css, wait }
import ../pages { open_sample, pass_a_spring, press_at, spot_on }

with test_tabs

fn press_quickly(tab: BrowserTab, key: Str, times: Int) {
  for _ in 0..times {
    tab.press_in(css("#next"), key)
    wait(150ms)
  }
}

test "a press too many on the eggs keeps a called pair waiting, and one after a pause holds their spring" {
  set_time_limit(120s)
  (width, key, times) = (each(1366, 390), each("enter", "space", "mouse"), each(2, 6))
  tab = open_sample()
  tab.resize(width, 768)
  for label in ["Call the Pogo’s valley", "Run 10 springs"] { tab.click(label) }
  wait(3s)
  if key == "mouse" {
    spot = spot_on(tab, "Hatch the eggs")
    press_at(tab, spot, :double_click)
    for _ in 1..times { press_at(tab, spot, :click) }
  } else {
    press_quickly(tab, key, times)
  }

  expect tab.texts(css(".year")) == ["Spring 4"] and tab.is_visible("20 berries in the basket")
  expect tab.is_visible("Scout and Lyra, from the Pogo’s valley") and tab.count(css(".edge")) == 3

  wait(1s)
  tab.click("Let them dance")
  wait(150ms)
  tab.click("Skip to the matches")
  expect tab.count(css(".edge")) == 4
}

test "a second Enter on the way back from a replay leaves the flock waiting" {
  tab = open_sample()
  pass_a_spring(tab)
  for label in ["Watch again", "Skip to the matches"] { tab.click(label) }
  expect tab.is_visible("Back to the flock")
  press_quickly(tab, "enter", 2)
  expect tab.texts(css(".year")) == ["Spring 2"] and tab.is_visible("Let them dance")
  expect tab.count(css(".edge")) == 1
}
