import random
import test_tabs { BrowserTab, css, wait }
import ../pages { drag, open_sample, order, pass_a_spring, press_at, save_of, saved_game, spot_on }
import ../scene/geometry { Point }

with test_tabs

fn press_quickly(tab: BrowserTab, key: Str, times: Int) {
  for _ in 0..times {
    tab.press_in(css("#next"), key)
    wait(150ms)
  }
}

test "a press too many on the eggs keeps a called pair waiting, and one after a pause holds their spring" {
  set_time_limit(120s)
  (width, key, times) = (each(1366, 390), each("enter", "space", "mouse"), each(2, 6))
  tab = open_sample()
  tab.resize(width, 768)
  for label in ["Call the Pogo’s valley", "Run 10 springs"] { tab.click(label) }
  wait(3s)
  if key == "mouse" {
    spot = spot_on(tab, "Hatch the eggs")
    press_at(tab, spot, :double_click)
    for _ in 1..times { press_at(tab, spot, :click) }
  } else {
    press_quickly(tab, key, times)
  }

  expect tab.texts(css(".year")) == ["Spring 4"] and tab.is_visible("20 berries in the basket")
  expect tab.is_visible("Scout and Lyra, from the Pogo’s valley") and tab.count(css(".edge")) == 3

  wait(1s)
  tab.click("Let them dance")
  wait(150ms)
  tab.click("Skip to the matches")
  expect tab.count(css(".edge")) == 4
}

test "a second Enter on the way back from a replay leaves the flock waiting" {
  tab = open_sample()
  pass_a_spring(tab)
  for label in ["Watch again", "Skip to the matches"] { tab.click(label) }
  expect tab.is_visible("Back to the flock")
  press_quickly(tab, "enter", 2)
  expect tab.texts(css(".year")) == ["Spring 2"] and tab.is_visible("Let them dance")
  expect tab.count(css(".edge")) == 1
}

type Means = enter | space | mouse | finger

// Presses a button by any means, and holds it for up to a second if it acts as it's let go.
fn press_somehow(tab: BrowserTab, target: Str, edit rng: random.Rng) {
  (means, held) = (Means.all[rng.below(Means.all.size)], Duration.from_ms(rng.below(1000)))
  match means {
    :enter => tab.press_in(target, "enter")
    :space => {
      tab.focus(target)
      tab.key_down("space")
      wait(held)
      tab.key_up("space")
    }
    :mouse => {
      tab.hover(target)
      tab.pointer_down()
      wait(held)
      tab.pointer_up()
    }
    :finger => tab.tap(target)
  }
}

// The bursts are drawn from a seed and share a tab, since 200 generated tabs take too long.
test "no burst of presses that brings the flock back holds a spring, and a press after it does" {
  set_time_limit(120s)
  var rng = random.new(each(1, 2, 3))
  buttons: List<Text> = ["Let them dance", "Run 10 springs"]
  tab = open_sample()
  tab.click("Let them dance")
  for held in 1..=6 {
    if tab.is_visible("Skip to the matches") { tab.click("Skip to the matches") }
    if rng.below(2) == 0 {
      for label in ["Watch again", "Skip to the matches"] { tab.click(label) }
    }

    saved = save_of(tab)
    press_somehow(tab, css("#next"), edit rng)
    for _ in 0..=rng.below(5) {
      wait(Duration.from_ms(rng.below(500)))
      press_somehow(tab, buttons[rng.below(2)], edit rng)
      expect tab.is_visible("Let them dance") and save_of(tab) == saved
    }

    wait(501ms)
    tab.press_in(buttons[rng.below(2)], "enter")
    if tab.is_visible("Stop here") { tab.click("Stop here") }
    expect saved_game(tab).springs.size == held + 1
  }
}

test "a double click on the eggs feeds nobody, though a phone puts that button in their place" {
  tab = open_sample()
  tab.resize(390, 800)
  for label in ["Let them dance", "Skip to the matches"] { tab.click(label) }
  eggs = tab.bounding_box("Hatch the eggs")
  spot = Point(eggs.x + 40.0, eggs.y + 4.0)
  press_at(tab, spot, :double_click)
  expect tab.is_visible("20 berries in the basket")
  press_at(tab, spot, :click)
  expect tab.is_visible("Every dancer has the energy to finish.")
}

test "the flock can be fed and staged during the pause, which is no longer for it" {
  tab = open_sample()
  for label in ["Let them dance", "Skip to the matches", "Hatch the eggs"] { tab.click(label) }
  wait(300ms)
  drag(tab, [(380.0, 490.0), (830.0, 490.0)])
  drag(tab, [(210.0, 670.0)])
  expect order(tab).starts_with("Ingot Knuckle Jasper")
  expect tab.is_visible("19 berries in the basket")
  tab.click("Feed the dancers")
  expect tab.is_visible("Every dancer has the energy to finish.")
  wait(201ms)
  tab.click("Let them dance")
  expect tab.is_visible("Skip to the matches")
}

test "an Enter that's held on the eggs holds no spring, however late it repeats" {
  tab = open_sample()
  for label in ["Let them dance", "Skip to the matches"] { tab.click(label) }
  tab.key_down("enter")
  wait(700ms)
  tab.key_repeat("enter")
  expect tab.is_visible("Let them dance") and tab.count(css(".edge")) == 1
}

test "the second half of a double tap starts the pause again, though its click never comes" {
  tab = open_sample()
  tab.resize(390, 800)
  for label in ["Let them dance", "Skip to the matches"] { tab.click(label) }
  eggs = tab.bounding_box("Hatch the eggs")

  // "Run 10 springs" comes under the finger.
  for _ in 0..2 {
    press_at(tab, Point(eggs.x + eggs.width - 40.0, eggs.y + 4.0), :tap)
    wait(300ms)
  }

  tab.press_in("Let them dance", "enter")
  expect tab.is_visible("Let them dance") and tab.count(css(".edge")) == 1
}
