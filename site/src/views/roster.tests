import test_tabs { css }
import ../pages { beads, ground_color, open_sample, pass_a_spring }

with test_tabs

test "each male is listed with his patch, his dance and how far he'll get" {
  tab = open_sample()
  expect tab.texts(css(".post"))[..6] == [
    "The Mound · 8 watch",
    "West Ring · 5 watch",
    "East Ring · 5 watch",
    "West Nook · 3 watch",
    "East Nook · 3 watch",
    "In the wings",
  ]
  expect beads(tab, ".notebook")
    == ["SBSBSBSB", "HHH", "BBS", "HHHHHHHHHHHH", "SBHSB", "SSSS", "BH", "BBBBB"]
  expect tab.texts(css(".tired")) == ["Energy for 5 of 8 steps.", "Energy for 5 of 12 steps."]
  expect tab.count(css(".notebook .hollow")) == 3 + 7
  expect tab.is_visible("2 dancers will run out of energy.")
}

test "berries come out of the basket, can go back, and are remembered" {
  tab = open_sample()
  expect tab.is_disabled("Take a berry from Dash")
  tab.click("Feed Dash")
  expect tab.is_visible("Energy for 9 of 12 steps.") and tab.is_visible("19 berries in the basket")
  tab.click("Feed the dancers")
  expect tab.is_visible("Every dancer has the energy to finish.")
    and tab.is_disabled("Feed the dancers")
  tab.click("Take a berry from Ash")
  tab.reload()
  expect tab.texts(css(".feeder .berries")) == ["0", "0", "0", "2", "0", "0", "0", "0"]
  expect tab.is_visible("18 berries in the basket")
}

test "a new surface is drawn, and changes how far its dancer gets" {
  tab = open_sample()
  tab.type("Surface of West Nook", "Moss")
  expect tab.is_visible("Energy for 10 of 12 steps.")
  expect ground_color(tab, 296.0, 332.0) == "#4f8a4b"
    and ground_color(tab, 902.0, 332.0) == "#a9825a"
}

test "the keys alone can bring a male out of the wings" {
  tab = open_sample()
  tab.focus(css(".animals > li:nth-child(6) > button"))
  for key in ["space", "up", "up", "space"] { tab.press(key) }
  expect tab.texts(css(".notebook h3"))[2..6] == ["Cinder", "Flint", "Dash", "Ember"]
  expect tab.texts(css(".outlook"))[3..6]
    == ["Energy for all 4 steps.", "Energy for 5 of 12 steps.", "Won’t dance."]
}

test "each female is listed with her phrases and the males that she'll watch" {
  tab = open_sample()
  tab.click("Females and tastes")
  expect beads(tab, ".notebook")[..4] == ["HH", "HHH", "SB", "BS"]
  expect tab.texts(css(".outlook"))[2..6] == [
    "Will watch Basalt, Dash and Ash.",
    "Will watch Basalt, Cinder and Ash.",
    "Will watch Cinder, Basalt and Ash.",
    "Will watch Cinder, Ember and Ash.",
  ]
  for _ in 0..3 { tab.click("Feed Briar") }
  expect tab.is_disabled("Feed Briar") and tab.is_visible("17 berries in the basket")
}

test "a son's row says what became of his father's dance" {
  tab = open_sample()
  pass_a_spring(tab)
  expect tab.texts(css(".descent"))[..5] == [
    "Ash’s dance, a step changed.",
    "Basalt’s dance, partly forgotten.",
    "Cinder’s dance, a phrase repeated.",
    "Cinder’s dance, unchanged.",
    "Dash’s dance, spliced with Alder’s side.",
  ]
  expect beads(tab, ".notebook")[..5] == ["HBSBSBSB", "HH", "BBBBS", "BBS", "HHHHHSHS"]
}

test "a daughter's row names her mother and the male whom she chose" {
  tab = open_sample()
  pass_a_spring(tab)
  tab.click("Females and tastes")
  expect tab.is_visible("Daughter of Alder and Dash.")
    and tab.is_visible("Daughter of Fern and Ember.")
}
