import json
import test_tabs { BrowserTab, css, wait }
import ./pages {
  open_game, open_sample, open_save, pass_a_spring, put_save, save_of, saved_game, swipe,
  wait_out_the_pause,
}
import ./rules/helpers { checksum, sample_game, sample_ground, visited, welcomed, without_encores }
import ./scene/geometry { Point }
import ./scene/layout

with test_tabs

// Elm chose Flint in this game, which was saved when the middle females gave ties to the Mound.
const mound_ties_save: Str = embed "mound_ties_save.json"

// The game wrote this before a slab's energy and berries were checked. Its twelve springs have
// every size of meal, every surface on every patch, and baskets that were emptied by either sex.
const well_fed_save: Str = embed "well_fed_save.json"

test "an old save opens, and its slab keeps the matches that were really made" {
  tab = open_save(mound_ties_save)
  expect tab.count(css(".alert")) == 0 and tab.texts(css(".year")) == ["Spring 2"]
  expect tab.texts(css(".face dd small"))[0] == "Danced all 5 steps. Chosen by Alder and Elm."
  for label in ["Watch again", "Skip to the matches", "Females and tastes"] { tab.click(label) }
  expect tab.texts(css(".notebook .match"))[4] == "Chose Flint · 1 nest"
  expect tab.texts(css(".chosen"))[4] == "Flint 2"
  expect tab.texts(css(".points"))[4] == "Gravel 2 Basalt 0 Flint 2"
}

test "a female in an old spring walks to the male whom she really chose" {
  show = Show(1, json.decode<Game>(mound_ties_save).springs[0])
  elm = show.scene_at(show.closing_beat()).actors.first_where(actor => actor.name == "Elm")
    else panic("she isn't there")
  nearest = Patch.all.min_by(patch => {
    gap = elm.spot - layout.center_of(patch)
    gap.x.hypot(gap.y)
  })

  expect nearest == :mound
}

test "a new spring is saved on top of an old one, which stays as it was" {
  tab = open_save(mound_ties_save)
  pass_a_spring(tab)
  stack = saved_game(tab).springs
  expect stack.size == 2 and stack[0] == json.decode<Game>(mound_ties_save).springs[0]
  expect stack[0].verdicts[4].choice == :mound
}

test "an old save at the limits of the rules opens, and is written back as it was" {
  tab = open_save(well_fed_save)
  expect tab.count(css(".alert")) == 0 and tab.count(css(".edge")) == 12
  expect tab.is_visible("0 berries in the basket")
  for label in ["Take a berry from Cinder", "Feed Cinder"] { tab.click(label) }
  expect save_of(tab) == well_fed_save.trim()
}

const unreadable_save: Str = `{"seed":1,"written_by":"a later build"}`

test "no move touches a save that can't be read, and the wild flock can still be played" {
  tab = open_save(unreadable_save)
  for label in ["Feed Ash", "Feed Ash", "Take a berry from Ash"] { tab.click(label) }
  expect tab.is_visible("19 berries in the basket")
  tab.type("Surface of The Mound", "Moss")
  for label in ["Let them dance", "Skip to the matches"] { tab.click(label) }
  expect tab.texts(css(".controls small")) == ["This flock isn’t being saved."]
  for label in ["Hatch the eggs", "Save this flock instead", "Cancel"] { tab.click(label) }
  expect tab.texts(css(".year")) == ["Spring 2"]
  for label in ["New flock", "Start over"] { tab.click(label) }
  expect tab.texts(css(".year")) == ["Spring 1"]
  expect tab.has_text(css(".alert"), "isn’t being saved")
  expect save_of(tab) == unreadable_save
}

test "the stack comes back once its save can be read" {
  tab = open_save(unreadable_save)
  pass_a_spring(tab)
  put_save(tab, well_fed_save)
  pass_a_spring(tab)
  tab.reload()
  expect tab.count(css(".alert")) == 0 and tab.count(css(".edge")) == 13
}

test "a tab that hasn't heard of an unreadable save doesn't write over it" {
  tab = open_sample()
  put_save(tab, unreadable_save, is_heard: false)
  tab.click("Feed Ash")
  expect tab.has_text(css(".alert"), "couldn’t be read")
  expect save_of(tab) == unreadable_save
}

test "a yes doesn't replace a good save that another tab wrote while the question was open" {
  tab = open_save(unreadable_save)
  tab.click("Save this flock instead")
  put_save(tab, mound_ties_save, is_heard: false)
  tab.click("Replace it")
  expect save_of(tab) == mound_ties_save
}

test "if there's no room to replace an unreadable save, neither flock is lost" {
  tab = open_save(unreadable_save)
  pass_a_spring(tab)
  tab.set_storage_full(true)
  for label in ["Save this flock instead", "Replace it"] { tab.click(label) }
  expect tab.has_text(css(".alert"), "couldn’t save it")
  pass_a_spring(tab)
  expect tab.texts(css(".year")) == ["Spring 3"]
  expect save_of(tab) == unreadable_save
}

test "a tab with moves that it couldn't save doesn't write them over an unreadable save" {
  tab = open_sample()
  tab.set_storage_full(true)
  tab.click("Feed Ash")
  tab.set_storage_full(false)
  put_save(tab, unreadable_save)
  for label in ["Let them dance", "Skip to the matches"] { tab.click(label) }
  expect tab.texts(css(".controls small")) == ["This browser couldn’t save the ground."]
  expect save_of(tab) == unreadable_save
}

test "a yes to starting over doesn't wipe a stack that turned up while the question was open" {
  tab = open_save(unreadable_save)
  tab.click("New flock")
  put_save(tab, well_fed_save)
  tab.click("Start over")
  expect save_of(tab) == well_fed_save

  // The keeper is asked again, about the stack that's there now.
  expect tab.has_text(css("dialog"), "now at spring 13")
  tab.click("Start over")
  tab.reload()
  expect tab.texts(css(".year")) == ["Spring 1"] and tab.count(css(".alert")) == 0
}

test "a tab that has fallen behind doesn't hold a spring for a flock that it hasn't shown" {
  tab = open_sample()
  put_save(tab, well_fed_save, is_heard: false)
  tab.click("Let them dance")
  expect tab.texts(css(".year")) == ["Spring 13"] and tab.is_visible("Let them dance")
  expect save_of(tab) == well_fed_save
}

type Move =
  | feed
  | take_back
  | feed_dancers
  | resurface
  | reorder
  | carry
  | dance
  | hurry
  | start_over

fn make_move(tab: BrowserTab, move: Move) {
  match move {
    :feed => tab.click("Feed Ash")
    :take_back => tab.click("Take a berry from Ash")
    :feed_dancers => tab.click("Feed the dancers")
    :resurface => tab.type("Surface of The Mound", "Moss")
    :reorder => for key in ["space", "down", "space"] { tab.press_in("Move Ash", key) }
    :carry => swipe(tab, Point(380.0, 490.0), Point(830.0, 490.0))
    :dance => tab.click("Let them dance")
    :hurry => tab.click("Run 10 springs")
    :start_over => for label in ["New flock", "Start over"] { tab.click(label) }
  }

  wait(1s)
}

test "no move changes any flock but the one that was showing, and the tab then catches up" {
  set_time_limit(120s)
  var shown = sample_game()
  shown.ground.feed(:male(0))

  // Another tab has started over, or gone on a year. Any move would change what it saved.
  var newer = Game(each(2, shown.seed))
  if newer.seed == shown.seed { newer.hold_spring() }
  newer.ground = shown.ground
  newer.ground.swap_males(1, 7)

  tab = open_game(shown)
  put_save(tab, json.encode(newer), is_heard: false)
  make_move(tab, each(Move.all))
  expect save_of(tab) == json.encode(newer)
  expect tab.texts(css(".notebook h3"))[..2] == ["Ash", "Hob"]
  expect tab.value("Surface of The Mound") == "earth"
}

test "a call or a welcome is dropped if the flock or the pair that was showing has gone" {
  set_time_limit(120s)
  var shown = visited(welcomed(sample_ground(), [:female(0)]))
  shown.call_valley(:meteor)

  // Another tab has gone on a year, or reached this one without calling the Pogo.
  var newer = Game(shown.seed)
  for _ in 0..each(4, 3) { newer.hold_spring() }
  newer.ground = shown.ground
  newer.call_valley(:meteor)

  tab = open_game(shown)
  put_save(tab, json.encode(newer), is_heard: false)
  move = each(
    "Welcome Scout",
    "Send Lyra back",
    "Call the Trench’s valley",
    "Cancel the call to the Meteor’s valley",
  )
  tab.click(move)
  if move == "Welcome Scout" { tab.click("Instead of Ash · The Mound") }
  expect save_of(tab) == json.encode(newer)
  expect not tab.has_text(css(".visitors h2"), "Pogo")
}

test "a tab that hasn't heard of a welcome doesn't pay for it again" {
  tab = open_game(visited(sample_ground()))
  newer = json.encode(visited(welcomed(sample_ground(), [:male(7)])))
  put_save(tab, newer, is_heard: false)
  for label in ["Welcome Scout", "Instead of Ash · The Mound"] { tab.click(label) }
  expect tab.has_text(css(".toast"), "Another tab has already welcomed that wanderer.")
  expect save_of(tab) == newer and tab.is_visible("Send Scout back")
}

// Both checksums are of saves that the last build without wanderers wrote, so don't remake them.
test "a save of 40 springs from before wanderers opens with a pair, and plays on as it did" {
  set_time_limit(120s)
  var game = Game(7)
  for _ in 0..40 {
    game.ground.feed_dancers()
    game.hold_spring()
  }

  save = without_encores(json.encode(game))
  expect checksum(save) == "0bcfee006df5ac69"
  tab = open_game(json.decode<Game>(save))
  expect tab.texts(css(".face h3")) == ["Slab 40"] and tab.count(css("#stack .wanderer")) == 0
  for label in ["Call the Pogo’s valley", "Welcome Gust"] { tab.click(label) }
  tab.click("Instead of {game.ground.males[0].name} · The Mound")
  for label in ["Send Gust back", "Run 10 springs"] { tab.click(label) }
  wait(3s)
  tab.click("Hatch the eggs")
  wait_out_the_pause()
  tab.click("Run 10 springs")
  wait(4500ms)
  tab.click("Stop here")
  expect tab.texts(css(".face h3")) == ["Slab 50"]
  expect checksum(without_encores(save_of(tab))) == "28b30486e665e64b"
}
