import test_tabs { BrowserTab, css, wait }
import ../pages { beads, open_game, open_sample, pass_a_spring }
import ../rules/helpers { sample_ground, visited }

with test_tabs

fn coming(tab: BrowserTab) -> Text { tab.texts(css(".coming")).join("") }

const no_call = "You can call a valley from the field guide."

// Returns the number of the top slab.
fn run_until_it_stops(tab: BrowserTab) -> Text {
  tab.click("Run 10 springs")
  wait(8s)
  tab.texts(css(".edge b"))[0]
}

test "a run stops for a called pair, whom a new call and a reload don't change" {
  set_time_limit(120s)
  tab = open_sample()
  expect tab.is_visible("The first wanderers will come next spring")
  tab.click("Call the Pogo’s valley")
  expect coming(tab) == "A pair from the Pogo’s valley will come in spring 4."
  expect run_until_it_stops(tab) == "3"
  expect tab.has_text(css(".controls"), "The pair from the Pogo’s valley has come for spring 4.")
  tab.click("Hatch the eggs")
  expect tab.texts(css(".year")) == ["Spring 4"] and coming(tab) == no_call
  expect beads(tab, ".visitors") == ["HHHHHH", "HHH", "HHH"]

  tab.click("Call the Meteor’s valley")
  tab.reload()
  expect tab.is_visible("Scout and Lyra, from the Pogo’s valley")
  expect run_until_it_stops(tab) == "6"
  tab.click("Hatch the eggs")
  expect beads(tab, ".visitors") == ["HBSHBS", "HBS", "BSH"]
}

test "a run doesn't stop for a call that was replaced" {
  set_time_limit(120s)
  tab = open_sample()
  pass_a_spring(tab)
  tab.click("Call the Trench’s valley")
  for _ in 0..2 { pass_a_spring(tab) }
  tab.click("Call the Bow and Scrape’s valley")
  expect run_until_it_stops(tab) == "6"
  tab.click("Hatch the eggs")
  expect beads(tab, ".visitors") == ["BSBSBS", "BSB", "SBS"]
}

test "the keys can make a call and cancel it, and a run then goes its whole length" {
  set_time_limit(120s)
  tab = open_game(visited(sample_ground()))
  tab.press_in("Call the Seesaw’s valley", "enter")
  expect tab.texts(css("#guide [role=status]")) == [
    "A pair from the Seesaw’s valley will come in spring 7. Calling another starts the wait again.",
  ]
  expect tab.is_focused("Cancel the call to the Seesaw’s valley")
  tab.press("enter")
  expect coming(tab) == no_call
  expect run_until_it_stops(tab) == "13" and coming(tab) == no_call
}

test "a call counts from the spring that's still being danced, but not from a replay" {
  tab = open_sample()
  for label in ["Let them dance", "Call the Pogo’s valley"] { tab.click(label) }
  expect coming(tab) == "A pair from the Pogo’s valley will come in spring 4."
  for label in ["Skip to the matches", "Hatch the eggs", "Watch again"] { tab.click(label) }
  tab.click("Call the Meteor’s valley")
  expect coming(tab) == "A pair from the Meteor’s valley will come in spring 5."
}

test "a run stops for a pair whom another tab's spring has brought" {
  set_time_limit(120s)
  (tab, other) = (open_sample(), open_sample())
  other.click("Call the Pogo’s valley")
  tab.click("Run 10 springs")
  wait(300ms)
  expect run_until_it_stops(other) == "3"
  expect tab.is_visible("Hatch the eggs") and other.is_visible("Hatch the eggs")
}
