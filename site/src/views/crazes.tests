import test_tabs { css }
import ../pages {
  beads, ground_picture, open_game, open_sample, pass_a_spring, skyline, wait_out_the_pause,
}
import ../rules/helpers { like_minded_ground, sample_game, sample_ground, visited }

with test_tabs

test "a craze enters the guide when its dancing ends, and stays after it has passed" {
  tab = open_sample()
  for _ in 0..2 { tab.click("Feed Dash") }
  tab.click("Let them dance")
  expect tab.is_visible("Field guide: 0 of 14 crazes seen") and tab.count(css(".fashion")) == 0
  tab.click("Skip to the matches")
  expect tab.texts(css(".almanac p")) == ["Spring 1", "Dances: modest", "Craze: The Pogo New!"]
  tab.click("Hatch the eggs")
  wait_out_the_pause()
  pass_a_spring(tab)
  expect tab.texts(css(".almanac p")) == ["Spring 3", "Dances: modest"]
  expect tab.is_visible("Field guide: 1 of 14 crazes seen")
  expect tab.texts(css(".seen small")) == ["First seen in spring 1"]
    and beads(tab, ".seen") == ["HHHHHH"]
}

test "a craze isn't new in its second year, except in a replay of its first" {
  var game = sample_game()
  for _ in 0..2 {
    game.ground = sample_ground()
    for _ in 0..2 { game.ground.feed(:male(3)) }
    game.hold_spring()
  }

  tab = open_game(game)
  expect tab.texts(css(".fashion")) == ["Craze: The Pogo"]
  for label in ["Slab 1", "Watch again"] { tab.click(label) }
  expect tab.texts(css(".fashion")) == ["Craze: The Pogo New!"]
}

test "the year's plaque stays above the skyline at any width, even with its longest words" {
  set_time_limit(120s)
  var game = visited(like_minded_ground(["sbh".repeat(16)]))
  game.ground.feed_dancers()
  game.hold_spring()
  tab = open_game(game)
  expect tab.texts(css(".almanac p"))[1..]
    == ["Dances: completely out of hand", "Craze: The Cretaceous Waltz New!"]

  widths = [
    360, 390, 450, 480, 530, 580, 599, 600, 700, 795, 796, 939, 940, 1000, 1050, 1179, 1180, 1366,
  ]
  expect widths.filter(across => {
    tab.resize(across, 768)
    plaque = tab.bounding_box(css(".almanac"))
    plaque.y + plaque.height - tab.bounding_box(css("#ground")).y
      > skyline * ground_picture(tab).pixels_per_unit
  }) == []
}
