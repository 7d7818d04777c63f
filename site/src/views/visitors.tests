import test_tabs { BrowserTab, css, wait }
import ../pages { beads, drag, open_game, open_sample, order, pass_a_spring, save_of }
import ../rules/helpers { nearly_eaten_ground, sample_ground, visited }

with test_tabs

fn coming(tab: BrowserTab) -> Text { tab.texts(css(".coming")).join("") }

const no_call = "You can call a valley from the field guide."

// Returns the number of the top slab.
fn run_until_it_stops(tab: BrowserTab) -> Text {
  tab.click("Run 10 springs")
  wait(8s)
  tab.texts(css(".edge b"))[0]
}

test "a run stops for a called pair, whom a new call and a reload don't change" {
  set_time_limit(120s)
  tab = open_sample()
  expect tab.is_visible("The first wanderers will come next spring")
  tab.click("Call the Pogo’s valley")
  expect coming(tab) == "A pair from the Pogo’s valley will come in spring 4."
  expect run_until_it_stops(tab) == "3"
  expect tab.has_text(css(".controls"), "The pair from the Pogo’s valley has come for spring 4.")
  expect tab.is_visible("Spring 4’s wanderers come from the Pogo’s valley")
  tab.click("Hatch the eggs")
  expect tab.texts(css(".year")) == ["Spring 4"] and coming(tab) == no_call
  expect beads(tab, ".visitors") == ["HHHHHH", "HHH", "HHH"]

  tab.click("Call the Meteor’s valley")
  tab.reload()
  expect tab.is_visible("Scout and Lyra, from the Pogo’s valley")
  expect run_until_it_stops(tab) == "6"
  tab.click("Hatch the eggs")
  expect beads(tab, ".visitors") == ["HBSHBS", "HBS", "BSH"]
}

test "a run doesn't stop for a call that was replaced" {
  set_time_limit(120s)
  tab = open_sample()
  pass_a_spring(tab)
  tab.click("Call the Trench’s valley")
  for _ in 0..2 { pass_a_spring(tab) }
  tab.click("Call the Bow and Scrape’s valley")
  expect run_until_it_stops(tab) == "6"
  tab.click("Hatch the eggs")
  expect beads(tab, ".visitors") == ["BSBSBS", "BSB", "SBS"]
}

test "the keys can make a call and cancel it, and a run then goes its whole length" {
  set_time_limit(120s)
  tab = open_game(visited(sample_ground()))
  tab.press_in("Call the Seesaw’s valley", "enter")
  expect tab.texts(css("#guide [role=status]")) == [
    "A pair from the Seesaw’s valley will come in spring 7. Calling another starts the wait again.",
  ]
  expect tab.is_focused("Cancel the call to the Seesaw’s valley")
  tab.press("enter")
  expect coming(tab) == no_call
  expect run_until_it_stops(tab) == "13" and coming(tab) == no_call
}

test "a call counts from the spring that's still being danced, but not from a replay" {
  tab = open_sample()
  for label in ["Let them dance", "Call the Pogo’s valley"] { tab.click(label) }
  expect coming(tab) == "A pair from the Pogo’s valley will come in spring 4."
  for label in ["Skip to the matches", "Hatch the eggs", "Watch again"] { tab.click(label) }
  tab.click("Call the Meteor’s valley")
  expect coming(tab) == "A pair from the Meteor’s valley will come in spring 5."
}

test "a run stops for a pair whom another tab's spring has brought" {
  set_time_limit(120s)
  (tab, other) = (open_sample(), open_sample())
  other.click("Call the Pogo’s valley")
  tab.click("Run 10 springs")
  wait(300ms)
  expect run_until_it_stops(other) == "3"
  expect tab.is_visible("Hatch the eggs") and other.is_visible("Hatch the eggs")
}

test "a welcome that can't be paid for changes nothing, and the page says why" {
  tab = open_game(visited(nearly_eaten_ground()))
  saved = save_of(tab)
  for label in ["Welcome Scout", "Instead of Basalt · West Ring · 2 berries back"] {
    tab.click(label)
  }

  expect tab.has_text(
    css(".toast"),
    "A welcome costs 4 berries. The basket has 1, and Basalt would give back 2.",
  )
  expect save_of(tab) == saved
  for label in ["Welcome Scout", "Instead of Ash · The Mound · 3 berries back"] { tab.click(label) }
  expect tab.is_visible("0 berries in the basket") and tab.is_visible("Welcomed instead of Ash.")
}

test "a wanderer who was fed and moved can be sent back after a reload, and welcomed again" {
  tab = open_game(visited(sample_ground()))
  for label in ["Feed Ash", "Feed Ash", "Welcome Scout"] { tab.click(label) }
  tab.click("Instead of Ash · The Mound · 2 berries back")
  expect tab.is_visible("16 berries in the basket")
  for _ in 0..3 { tab.click("Feed Scout") }
  drag(tab, [(605.0, 320.0), (198.0, 310.0)])
  tab.reload()
  expect tab.is_visible("13 berries in the basket") and beads(tab, ".notebook")[3] == "HHHHHH"
  expect tab.texts(css(".notebook .wanderer")) == ["A wanderer from the Pogo’s valley."]

  tab.click("Send Scout back")
  expect tab.is_visible("20 berries in the basket")
  expect order(tab) == "Dash Basalt Cinder Ash Ember Flint Gravel Hob"
  for label in ["Welcome Scout", "Instead of Hob · in the wings"] { tab.click(label) }
  expect order(tab) == "Dash Basalt Cinder Ash Ember Flint Gravel Scout"
}

test "the keys alone can welcome a wanderer and send her back, but not once they're dancing" {
  tab = open_game(visited(sample_ground()))
  tab.click("Females and tastes")
  tab.focus("Let them dance")
  for key in ["tab", "tab", "tab", "enter", "down", "enter"] { tab.press(key) }
  expect order(tab) == "Alder Lyra Cycad Dewy Elm Fern Ginkgo Hazel"
  expect tab.count(css(".notebook .wanderer")) == 1 and tab.is_focused("Send Lyra back")
  tab.press("enter")
  expect order(tab) == "Alder Briar Cycad Dewy Elm Fern Ginkgo Hazel"
  expect tab.is_focused("Welcome Lyra") and tab.count(css(".offer")) == 2
  tab.click("Let them dance")
  expect tab.count(css(".offer")) == 0
}

test "two tabs share their welcomes and their call, and a new flock clears them" {
  set_time_limit(120s)
  game = visited(sample_ground())
  (tab, other) = (open_game(game), open_game(game))
  for label in ["Welcome Scout", "Instead of Ash · The Mound"] { tab.click(label) }
  for label in ["Welcome Lyra", "Instead of Elm · middle lookout"] { other.click(label) }
  other.click("Call the Meteor’s valley")
  expect tab.is_visible("12 berries in the basket") and other.is_visible("Send Scout back")
  expect coming(tab) == "A pair from the Meteor’s valley will come in spring 7."
  for label in ["New flock", "Start over"] { tab.click(label) }
  expect other.is_visible("20 berries in the basket") and other.count(css(".offer")) == 0
  expect coming(other) == no_call
}
