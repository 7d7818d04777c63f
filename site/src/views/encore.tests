import json
import test_tabs { BrowserTab, becomes_true, css }
import ../pages {
  beads, ground_color, letter_of, open_game, open_sample, open_save, pass_a_spring, save_of,
  saved_game,
}
import ../rules/helpers { ash_dances, fed, game_on, rings_dance, spell, visited, welcomed }
import ../scene/layout
import ../scene/show { Show }

with test_tabs

// The last build without encores wrote this. All eight chose Ash, who danced BHHH on 2 berries.
const pre_encore_save: Str = embed "../pre_encore_save.json"

fn encore_steps_danced(tab: BrowserTab) -> Int {
  tab.count(css(".notebook .encore .bead:not(.hollow)"))
}

fn watch_ashs_spring(tab: BrowserTab) {
  expect becomes_true(5s, () => tab.texts(css(".outlook"))[0] == "Danced all 4 steps.")
  expect tab.count(css(".notebook .encore")) == 0 and tab.count(css(".match")) == 0
  expect becomes_true(2s, () => tab.is_visible("Every female chose Ash!"))
  expect tab.count(css(".notebook .encore")) == 0
  for done in 0..=3 {
    expect becomes_true(
      3s,
      () => beads(tab, ".notebook .encore") == ["BHH"] and encore_steps_danced(tab) == done,
    )
    expect tab.is_visible("Skip to the matches") == (done < 3)
  }
}

test "a spring has the same encore on its slab whether it's watched, skipped or run" {
  set_time_limit(120s)
  var game = game_on(ash_dances("bhhh", 2))
  tab = open_game(game)
  match each("watched", "skipped", "run") {
    "watched" => {
      tab.click("Let them dance")
      watch_ashs_spring(tab)
    }
    "skipped" => for label in ["Let them dance", "Skip to the matches"] { tab.click(label) }
    else => for label in ["Run 10 springs", "Stop here"] { tab.click(label) }
  }

  for place in [".notebook", ".face"] {
    expect beads(tab, place) == ["BHHH", "BHH", "SSSS", "SSSS", "SSSS", "SSSS"]
    expect tab.texts(css("{place} .encore")) == ["Encore B H H"]
  }

  expect tab.is_visible("20 steps, 80% of them The Trench.")
  tab.click("Females and tastes")
  expect tab.texts(css(".chosen")) == List<Text>.filled(8, "Ash 4")
  game.hold_spring()
  expect save_of(tab) == json.encode(game)
}

test "after a reload, a replay shows the dance, the walk and then the encore" {
  set_time_limit(120s)
  tab = open_game(game_on(ash_dances("bhhh", 2)))
  pass_a_spring(tab)
  tab.reload()
  tab.click("Watch again")
  watch_ashs_spring(tab)
}

test "an encore's marks are on the ground after a skip" {
  tab = open_game(game_on(ash_dances("bhhh", 2)))
  tab.resize(1900, 1200, pixel_ratio: 2.0)
  for label in ["Let them dance", "Skip to the matches"] { tab.click(label) }
  marks = List.filled_by(8, step => {
    spot = layout.mark_spot(:mound, F64(step))
    letter_of(ground_color(tab, spot.x, spot.y))
  })

  // His feet and his shadow are on the encore's two hops, which scene/show.tests finds there.
  expect marks.join("") == "BHHHB..."
}

test "males who tie, and a wanderer, each have their encore listed" {
  set_time_limit(120s)
  (game, encores) = each(
    (game_on(rings_dance("bbsh", "hhsb")), "BBS HHS"),
    (visited(fed(welcomed(ash_dances("ssss", 0), [:male(0)]), [(:male(0), 3)])), "HHH"),
  )
  tab = open_game(game)
  for label in ["Let them dance", "Skip to the matches"] { tab.click(label) }
  for place in [".notebook", ".face"] { expect beads(tab, "{place} .encore").join(" ") == encores }
}

test "the page says when a favorite hadn't the energy for a whole encore" {
  tab = open_sample()
  for label in ["Let them dance", "Skip to the matches"] { tab.click(label) }
  for place in [".notebook", ".face"] {
    expect tab.texts(css("{place} .encore")) == [
      "Too tired for an encore.",
      "Encore H H He had energy for only 2 of its 3 steps.",
      "Encore B B He had energy for only 2 of its 3 steps.",
    ]
  }
}

test "a spring from before encores has none, on its slab or in its replay, and never gains one" {
  set_time_limit(120s)
  tab = open_save(pre_encore_save)
  pass_a_spring(tab)
  for label in ["Slab 1", "Watch again", "Skip to the matches"] { tab.click(label) }
  expect beads(tab, ".face") == ["BHHH", "SSSS", "SSSS", "SSSS", "SSSS"]
  expect tab.count(css(".encore")) == 0

  spring = saved_game(tab).springs[0]
  expect pre_encore_save.contains(json.encode(spring))
  replay = Show(1, spring)
  expect replay.act_at(replay.encore_beat()) == :over
  expect replay.scene_at(900.0).tracks[0] == spell("bhhh")
}
