import test_tabs
import ../pages { ground_color, letter_of, open_sample }

with test_tabs

test "a female's phrases are drawn under her" {
  tab = open_sample()
  tab.resize(1900, 1200, pixel_ratio: 2.0)
  letters = [824.0, 842.0, 860.0, 885.0, 903.0].map(x => letter_of(ground_color(tab, x, 746.5)))
  expect letters.join("") == "SBHHH"
}

test "a dancer's bar shows the share of his energy that's left" {
  tab = open_sample()
  tab.click("Let them dance")
  tab.click("Skip to the matches")

  // Basalt has 4 of his 10, on a bar that runs from 336 to 408. Ash has none.
  expect ground_color(tab, 361.0, 611.0) == "#c6f07a"
    and ground_color(tab, 372.0, 611.0) != "#c6f07a"
  expect ground_color(tab, 565.0, 451.0) != "#c6f07a"
}
