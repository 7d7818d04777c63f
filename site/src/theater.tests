import test_tabs { becomes_true, css, wait }
import ./pages { ground_color, letter_of, open_game, open_sample, pass_a_spring }
import ./rules/helpers { elms_tie }
import ./scene/layout

with test_tabs

test "a spring plays out by itself, and gives nothing away early" {
  tab = open_sample()
  tab.click("Let them dance")
  expect tab.count(css(".match")) == 0 and not tab.is_visible("Feed Ash")
  expect becomes_true(5s, () => tab.texts(css(".outlook"))[0] == "Dancing, with 4 energy left.")
  expect tab.texts(css(".outlook"))[1] == "Danced all 3 steps."
  expect tab.count(css(".notebook .bead:not(.hollow)")) == 5 * 3
  expect becomes_true(10s, () => tab.is_visible("Hatch the eggs"))
  expect tab.texts(css(".outlook"))[3] == "Ran out of energy after 5 of 12 steps."
  expect tab.texts(css(".notebook .match")) == [
    "Chosen by Briar and Ginkgo.",
    "Chosen by Cycad and Dewy.",
    "Chosen by Elm and Hazel.",
    "Chosen by Alder.",
    "Chosen by Fern.",
  ]
  expect tab.is_visible("Ash, Basalt and Cinder each won 2 of the 8 females.")
}

test "each female's points are shown for just the dances that she watched" {
  tab = open_sample()
  tab.click("Feed Dash")
  tab.click("Females and tastes")
  tab.click("Feed Hazel")
  tab.click("Let them dance")
  expect tab.texts(css(".points b")).all(points => points == "0")
  tab.click("Skip to the matches")
  expect tab.texts(css(".points")) == [
    "Basalt 7 Dash 37 Ash 0",
    "Basalt 0 Dash 0 Ash 8",
    "Basalt 0 Dash 0 Ash 0",
    "Basalt 4 Cinder 0 Ash 0",
    "Cinder 5 Basalt 0 Ash 0",
    "Cinder 0 Ember 3 Ash 0",
    "Cinder 0 Ember 0 Ash 6",
    "Cinder 0 Ember 0 Ash 0",
  ]
  expect tab.texts(css(".chosen"))[..3] == ["Dash 37", "Ash 8", "Basalt 0"]
  matches = tab.texts(css(".notebook .match"))
  expect matches[2] == "Chose Basalt · 0 nests" and matches[7] == "Chose Cinder · 2 nests"
}

test "a tied female takes the dancer in front of her, and her points are listed nearest first" {
  tab = open_game(elms_tie())
  for label in ["Females and tastes", "Let them dance", "Skip to the matches"] { tab.click(label) }
  expect tab.texts(css(".notebook .match"))[4] == "Chose Gravel · 1 nest"
  expect tab.texts(css(".points"))[4] == "Gravel 2 Basalt 0 Flint 2"
}

test "the marks on a patch are the steps that were danced, in order" {
  tab = open_sample()
  tab.resize(1900, 1200, pixel_ratio: 2.0)
  tab.click("Let them dance")
  tab.click("Skip to the matches")
  marks = [0, 1, 2, 7].map(step => {
    spot = layout.mark_spot(:mound, F64(step))
    letter_of(ground_color(tab, spot.x, spot.y))
  })

  // Ash lies on his last two marks, and never reached the eighth.
  expect marks.join("") == "SBS."
}

test "the eggs hatch into a new flock, whose parents are named" {
  tab = open_sample()
  tab.click("Feed the dancers")
  pass_a_spring(tab)
  expect tab.texts(css(".year")) == ["Spring 2"] and tab.is_visible("20 berries in the basket")
  fathers = tab.texts(css(".descent")).map(line => "{line.cut_text("’s").0}")
  expect fathers.sorted() == ["Ash", "Ash", "Basalt", "Basalt", "Cinder", "Cinder", "Dash", "Ember"]
}

test "a double click on the eggs doesn't start the next spring" {
  tab = open_sample()
  tab.double_click("Let them dance")
  tab.click("Skip to the matches")
  tab.double_click("Hatch the eggs")
  expect tab.is_visible("Let them dance") and tab.texts(css(".year")) == ["Spring 2"]
}

test "a reload in the middle of the dancing keeps that spring" {
  tab = open_sample()
  tab.click("Let them dance")
  expect tab.texts(css(".year")) == ["Spring 1"]
  tab.reload()
  expect tab.texts(css(".year")) == ["Spring 2"]
}

test "ten springs run by themselves, with the dancers fed" {
  tab = open_sample()
  tab.click("Run 10 springs")
  wait(9s)
  tab.click("Hatch the eggs")
  expect tab.texts(css(".year")) == ["Spring 11"]
  tab.click("Slab 1")
  expect tab.texts(css(".face dd small"))[3] == "Danced all 12 steps. Chosen by Alder."
}

test "a run of springs ends when it's stopped, or an old one is watched" {
  tab = open_sample()
  tab.click("Run 10 springs")
  wait(1600ms)
  tab.click(each("Stop here", "Watch again"))
  wait(3s)
  expect tab.texts(css(".edge b")) == ["3", "2", "1"]
}
