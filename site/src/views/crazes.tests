import test_tabs { BrowserTab, css, wait }
import ../pages {
  beads, ground_picture, open_game, open_sample, pass_a_spring, saved_game, skyline,
  wait_out_the_pause,
}
import ../rules/helpers {
  game_on, ground_dancing, like_minded_ground, sample_game, sample_ground, visited,
}

with test_tabs

test "a craze enters the guide when its dancing ends, and stays after it has passed" {
  tab = open_sample()
  for _ in 0..2 { tab.click("Feed Dash") }
  tab.click("Let them dance")
  expect tab.is_visible("Field guide: 0 of 14 crazes seen") and tab.count(css(".fashion")) == 0
  tab.click("Skip to the matches")
  expect tab.texts(css(".almanac p")) == ["Spring 1", "Dances: modest", "Craze: The Pogo New!"]
  tab.click("Hatch the eggs")
  wait_out_the_pause()
  pass_a_spring(tab)
  expect tab.texts(css(".almanac p")) == ["Spring 3", "Dances: modest"]
  expect tab.is_visible("Field guide: 1 of 14 crazes seen")
  expect tab.texts(css(".seen small")) == ["First seen in spring 1"]
    and beads(tab, ".seen") == ["HHHHHH"]
}

test "a craze isn't new in its second year, except in a replay of its first" {
  var game = sample_game()
  for _ in 0..2 {
    game.ground = sample_ground()
    for _ in 0..2 { game.ground.feed(:male(3)) }
    game.hold_spring()
  }

  tab = open_game(game)
  expect tab.texts(css(".fashion")) == ["Craze: The Pogo"]
  for label in ["Slab 1", "Watch again"] { tab.click(label) }
  expect tab.texts(css(".fashion")) == ["Craze: The Pogo New!"]
}

fn open_matches(dances: [Str]) -> BrowserTab {
  tab = open_game(game_on(ground_dancing(dances)))
  for label in ["Let them dance", "Skip to the matches"] { tab.click(label) }
  tab
}

test "a loop counts only in a run that's at least three steps longer than itself" {
  set_time_limit(120s)
  (dance, summary) = each(
    ("bhbh", "20 steps, and no craze."),
    ("bhbhb", "25 steps, 100% of them The Seesaw."),
    ("hhh", "15 steps, and no craze."),
    ("hhhh", "20 steps, 100% of them The Pogo."),
  )
  expect open_matches([dance]).texts(css(".face hgroup p")) == [summary]
}

test "of two crazes that fill the same ground, the earlier in the field guide is named" {
  set_time_limit(120s)
  (dances, craze) = each(
    (["hhhh", "hhhh", "ssss", "ssss", "sb"], "The Trench"),
    (["ssss", "ssss", "hhhh", "hhhh", "sb"], "The Trench"),
    (["hhhh", "hhhh", "bbbb", "bbbb", "sb"], "The Grovel"),
  )
  tab = open_matches(dances)
  expect tab.texts(css(".face hgroup p")) == ["18 steps, 44% of them {craze}."]
  expect tab.is_visible("Field guide: 1 of 14 crazes seen")
  expect tab.texts(css(".seen h3")) == [craze]
}

test "the plaque goes by the length of the dances, however soon the dancers run out" {
  set_time_limit(120s)
  (hops, word) = each(
    (13, "showy"),
    (14, "extravagant"),
    (21, "extravagant"),
    (22, "ridiculous"),
    (31, "ridiculous"),
    (32, "completely out of hand"),
  )
  tab = open_matches(["h".repeat(hops)])
  expect tab.texts(css(".outlook"))
    == List<Text>.filled(5, "Ran out of energy after 5 of {hops} steps.")
  expect tab.texts(css(".excess")) == ["Dances: {word}"]
}

test "a double click makes a call, or cancels it, just once" {
  tab = open_sample()
  tab.double_click("Call the Pogo’s valley")
  expect tab.texts(css(".coming")) == ["A pair from the Pogo’s valley will come in spring 4."]
  wait(1s)
  tab.double_click("Cancel the call to the Pogo’s valley")
  expect tab.texts(css(".coming")) == ["You can call a valley from the field guide."]
  expect saved_game(tab).call is none
}

test "the year's plaque stays above the skyline at any width, even with its longest words" {
  set_time_limit(120s)
  var game = visited(like_minded_ground(["sbh".repeat(16)]))
  game.ground.feed_dancers()
  game.hold_spring()
  tab = open_game(game)
  expect tab.texts(css(".almanac p"))[1..]
    == ["Dances: completely out of hand", "Craze: The Cretaceous Waltz New!"]

  widths = [
    360, 390, 450, 480, 530, 580, 599, 600, 700, 795, 796, 939, 940, 1000, 1050, 1179, 1180, 1366,
  ]
  expect widths.filter(across => {
    tab.resize(across, 768)
    plaque = tab.bounding_box(css(".almanac"))
    plaque.y + plaque.height - tab.bounding_box(css("#ground")).y
      > skyline * ground_picture(tab).pixels_per_unit
  }) == []
}
