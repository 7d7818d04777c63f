import test_tabs { css, open_tab }
import ./pages {
  beads, drag, ground_color, open_game, open_sample, open_save, order, pass_a_spring, save_of,
}
import ./rules/game { Game }
import ./rules/helpers { sample_game }

with test_tabs

test "a new ground has five patches of earth" {
  tab = open_tab("/")
  expect tab.is_visible("Spring 1")
  for (x, y) in [(730.0, 352.0), (502.0, 512.0), (698.0, 512.0), (296.0, 332.0), (902.0, 332.0)] {
    expect ground_color(tab, x, y) == "#a9825a"
  }
}

test "the first spring in README.md can be played as it says, with any wild flock" {
  set_time_limit(120s)
  tab = open_game(Game(each(1, 2, 3)))
  drag(tab, [(605.0, 320.0)])
  expect tab.is_visible("19 berries in the basket")
  drag(tab, [(700.0, 360.0)])
  expect tab.value("Surface of The Mound") == "sand"
  drag(tab, [(395.0, 235.0), (380.0, 490.0)])
  expect order(tab) == "Ash Flint Cinder Dash Ember Basalt Gravel Hob"
  pass_a_spring(tab)
  expect tab.texts(css(".year")) == ["Spring 2"] and tab.count(css(".offer")) == 2
  expect tab.texts(css(".face h3")) == ["Slab 1"]
}

test "a new flock replaces the old one only if that's confirmed" {
  tab = open_sample()
  pass_a_spring(tab)
  for label in ["Let them dance", "New flock", "Cancel"] { tab.click(label) }
  expect tab.texts(css(".year")) == ["Spring 2"] and tab.count(css(".edge")) == 1
  for label in ["New flock", "Start over"] { tab.click(label) }
  expect tab.is_visible("Let them dance") and tab.count(css(".edge")) == 0
  tab.reload()
  expect tab.texts(css(".year")) == ["Spring 1"]
}

test "a no at the second asking leaves the spring that another tab held meanwhile" {
  set_time_limit(120s)
  (tab, other) = (open_sample(), open_sample())
  tab.click("New flock")
  pass_a_spring(other)
  saved = save_of(other)
  tab.click("Start over")
  expect tab.has_text(css("dialog"), "now at spring 2")
  tab.click("Cancel")
  expect save_of(tab) == saved
  tab.reload()
  expect tab.texts(css(".year")) == ["Spring 2"] and tab.count(css(".edge")) == 1
}

test "the help gives each surface's costs, the encore and the terms for wanderers" {
  tab = open_sample()
  tab.click("How it works")
  expect tab.texts(css(".help li")) == [
    "On earth, a scrape costs 2, a bow 2 and a hop 2.",
    "On sand, a scrape costs 1, a bow 2 and a hop 3.",
    "On clay, a scrape costs 3, a bow 1 and a hop 2.",
    "On moss, a scrape costs 2, a bow 3 and a hop 1.",
  ]
  expect tab.has_text(css(".help"), "an encore of his first 3 steps, as far as his energy lasts")
  expect tab.has_text(css(".help"), "free, and takes 3 springs")
  expect tab.has_text(css(".help"), "welcome one for 4 berries")
  tab.click("Back to the ground")
  expect tab.count(css(".help")) == 0
}

test "a damaged save is reported, and a wild flock takes its place if the keeper agrees" {
  set_time_limit(120s)
  tab = open_save(`{"seed": 1`)
  expect tab.has_text(css(".alert"), "couldn’t be read")
  pass_a_spring(tab)
  for label in ["Save this flock instead", "Replace it"] { tab.click(label) }
  expect tab.count(css(".alert")) == 0 and tab.texts(css(".year")) == ["Spring 2"]
  pass_a_spring(tab)
  tab.reload()
  expect tab.count(css(".alert")) == 0 and tab.texts(css(".year")) == ["Spring 3"]
}

test "two tabs share one basket and one stack" {
  (tab, other) = (open_sample(), open_sample())
  tab.click("Feed Ash")
  other.click("Feed Dash")
  expect tab.is_visible("18 berries in the basket")
  tab.click("Let them dance")
  other.click("Let them dance")
  for label in ["Skip to the matches", "Hatch the eggs"] {
    tab.click(label)
    other.click(label)
  }

  expect tab.texts(css(".edge b")) == ["2", "1"] and other.texts(css(".edge b")) == ["2", "1"]
  expect beads(tab, ".face") == beads(other, ".face")
}

test "a spring that couldn't be saved isn't said to be" {
  tab = open_sample()
  tab.set_storage_full(true)
  for label in ["Let them dance", "Skip to the matches"] { tab.click(label) }
  expect tab.texts(css(".controls small")) == ["This browser couldn’t save the ground."]
}

test "the game plays on while storage is full, and is all saved once there's room" {
  tab = open_sample()
  tab.set_storage_full(true)
  for _ in 0..2 { pass_a_spring(tab) }
  tab.set_storage_full(false)
  pass_a_spring(tab)
  tab.reload()
  expect tab.texts(css(".edge b")) == ["3", "2", "1"]
}

test "random clicks break nothing" {
  set_time_limit(120s)
  open_sample().run_random_steps(60)
}

test "three centuries on, the flock can be fed and the first slab reached" {
  set_time_limit(120s)
  var game = sample_game()
  for _ in 0..300 {
    game.ground.feed_dancers()
    game.hold_spring()
  }

  tab = open_game(game)
  for male in game.ground.males { tab.click("Feed {male.name}") }
  expect tab.is_visible("12 berries in the basket")
  tab.scroll_by(css(".pile"), 0, 20_000)
  tab.click("Slab 1")
  expect beads(tab, ".face dd >") == ["SBSBSBSB", "HHH", "BBS", "HHHHHHHHHHHH", "SBHSB"]
  expect beads(tab, ".face .encore") == ["S", "HH", "BB"]
}

test "nothing spills off the side of a phone or a small laptop" {
  tab = open_sample()
  pass_a_spring(tab)
  for width in [340, 390, 960] {
    tab.resize(width, 800)
    for part in [css("html"), css("[role=tabpanel]"), css(".controls")] {
      expect not tab.overflows_horizontally(part)
    }
  }
}
