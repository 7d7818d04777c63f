import json
import test_tabs { BrowserTab, css, wait }
import ../pages {
  Picture, beads, ground_color, letter_of, open_game, open_sample, pass_a_spring, put_save, save_of,
}
import ../rules/helpers {
  ash_dances, game_on, like_minded_ground, sample_game, sample_ground, scrapers, visited, welcomed,
}
import ../scene/geometry { Point }
import ../scene/layout

with test_tabs

const first_tracks: List<Text> = ["SBSBS", "HHH", "BBS", "HHHHH", "SBHSB"]

fn face_picture(tab: BrowserTab) -> Picture { Picture(tab, css(".face canvas"), face_width) }

// Reads the first places of each spiral off the picture, with a dot where there's no mark.
fn tracks_on_face(tab: BrowserTab, most_marks: Int = 5, places: Int = 14) -> List<Text> {
  face = face_picture(tab)
  Patch.all.map(
    patch => List
      .filled_by(places, step => {
        offset = layout.spiral(F64(step)) * slab.spiral_radius(most_marks)
        letter_of(face.color_at(slab.track_center(patch) + offset))
      })
      .join("")
  )
}

// The same for each row, to one place past the longest. A row is 5 pixels of the screen high,
// however wide the edge is shown.
fn tracks_on_edge(tab: BrowserTab, year: Int, most_marks: Int = 5) -> List<Text> {
  edge = Picture(tab, css("[aria-label='Slab {year}'] canvas"), edge_width)
  List.filled_by(5, row => {
    y = F64(6 + 5 * row) / edge.pixels_per_unit
    cells = List.filled_by(most_marks + 1, at => Point(F64(213 - 4 * most_marks + 8 * at), y))
    cells.map(cell => letter_of(edge.color_at(cell))).join("")
  })
}

test "a slab joins the stack once the dancing is over" {
  tab = open_sample()
  tab.click("Let them dance")
  expect tab.count(css(".edge")) == 0 and tab.is_visible(css(".bare"))
  tab.click("Skip to the matches")
  expect tab.count(css(".edge")) == 1 and tab.is_visible("21 steps, and no craze.")
  expect beads(tab, ".face dd >") == first_tracks and beads(tab, ".face .encore") == ["HH", "BB"]
  expect tab.texts(css(".face dd small"))[..2] == [
    "Ran out of energy after 5 of 8 steps. Chosen by Briar and Ginkgo.",
    "Danced all 3 steps. Chosen by Cycad and Dewy.",
  ]
}

test "years later, a slab's face and edge still show just the steps that were danced" {
  set_time_limit(120s)
  tab = open_sample()
  for _ in 0..3 { pass_a_spring(tab) }
  tab.reload()
  expect tab.texts(css(".edge b")) == ["3", "2", "1"] and tab.texts(css(".face h3")) == ["Slab 3"]
  tab.click("Slab 1")

  // Basalt's last two marks are his encore, and so are Cinder's.
  marks: List<Text> = ["SBSBS.", "HHHHH.", "BBSBB.", "HHHHH.", "SBHSB."]
  expect tracks_on_face(tab) == marks.map(track => track.pad_end(14, fill: '.'))
  expect tracks_on_edge(tab, 1) == marks

  pass_a_spring(tab)
  expect tab.texts(css(".face h3")) == ["Slab 4"]
}

test "if another tab's spring is saved in place of this one's, the slab shows the one that was kept" {
  tab = open_sample()
  pass_a_spring(tab)
  var kept = sample_game()
  kept.ground.swap_males(0, 7)
  kept.hold_spring()
  put_save(tab, json.encode(kept))
  expect beads(tab, ".face")[0] == "BBBBB"
  expect tracks_on_face(tab)[0] == "BBBBB........."
}

fn dotted_tracks(spring: Spring, places: Int) -> List<Text> {
  spring.program.map(
    it => it.marks().map(step => step.letter()).join("").pad_end(places, fill: '.')
  )
}

test "whatever stack another tab saves next, every picture shows its year's saved tracks" {
  set_time_limit(120s)
  tab = open_sample()

  // Each has another male on the Mound in its first year, and is taller, shorter or as tall.
  for first_male, years in [2, 2, 3, 1, 1, 3] {
    var game = sample_game()
    game.ground.swap_males(0, first_male)
    for _ in 0..years { game.hold_spring() }
    put_save(tab, json.encode(game))
    expect tracks_on_face(tab) == dotted_tracks(game.springs[years - 1], 14)
    for at, spring in game.springs {
      expect tracks_on_edge(tab, at + 1) == dotted_tracks(spring, 6)
    }
  }
}

test "a slab names its craze" {
  tab = open_sample()
  for _ in 0..2 { tab.click("Feed Dash") }
  pass_a_spring(tab)
  expect tab.is_visible("28 steps, 42% of them The Pogo.")
  expect tab.texts(css(".edge small")) == ["The Pogo"]
}

test "watching an old spring again changes nothing" {
  tab = open_sample()
  for _ in 0..2 { pass_a_spring(tab) }
  tab.click("Feed Quill")
  saved = save_of(tab)
  for label in ["Slab 1", "Watch again"] { tab.click(label) }
  expect tab.texts(css(".year")) == ["Spring 1"] and tab.count(css(".edge")) == 2
  tab.click("Skip to the matches")
  expect tab.is_visible("Ash, Basalt and Cinder each won 2 of the 8 females.")
  tab.click("Back to the flock")
  expect tab.texts(css(".year")) == ["Spring 3"] and tab.is_visible("19 berries in the basket")
  expect save_of(tab) == saved
}

test "a slab has a heart beside each track for every female who chose it" {
  tab = open_sample()
  pass_a_spring(tab)
  face = face_picture(tab)
  hearts = Patch.all.map(patch => [-0.33, -0.22, -0.11, 0.0, 0.11, 0.22, 0.33].count(turn => {
    face.color_at(slab.track_center(patch) + Point(turn.cos(), turn.sin()) * 120.0) == "#ee4477"
  }))

  expect hearts == [2, 2, 2, 1, 1]
}

test "a run keeps the welcomes and makes none, and their slab and its replay name them" {
  set_time_limit(120s)
  tab = open_game(visited(welcomed(scrapers(), [:male(3), :female(7)])))
  tab.click("Run 10 springs")
  wait(1600ms)
  tab.reload()
  expect tab.count(css(".edge")) == 6 and tab.texts(css(".edge:has(.mark) b")) == ["4"]

  lines: List<Text> = [
    "Scout, from the Pogo’s valley, was welcomed instead of Dash.",
    "Lyra, from the Pogo’s valley, was welcomed instead of Hazel.",
  ]
  tab.click("Slab 4, with wanderers")
  expect tab.texts(css(".face .welcome")) == lines
  expect tab.texts(css("dt > span:has(.mark)")) == ["Scout"]
  face = face_picture(tab)
  expect Patch.all.filter(patch => {
    face.color_at(slab.track_center(patch) + Point(-54.0, 138.0)) == "#1d5fd0"
  }) == [:west_nook]

  tab.click("Watch again")
  expect tab.texts(css(".notebook .welcome")) == lines
  expect tab.texts(css(".headline:has(.mark) h3")) == ["Scout"]
  tab.click("Females and tastes")
  expect tab.texts(css(".headline:has(.mark) h3")) == ["Lyra"]
}

test "a wanderer who was left in the wings is on the slab, and stands there in its replay" {
  tab = open_game(visited(welcomed(sample_ground(), [:male(5)])))
  pass_a_spring(tab)
  expect tab.texts(css(".face .welcome"))
    == ["Scout, from the Pogo’s valley, was welcomed instead of Flint. He stayed in the wings."]
  expect tab.texts(css(".edge:has(.mark) b")) == ["4"]
  tab.click("Watch again")
  expect ground_color(tab, 384.0, 235.0) == "#f4f7fc"
}

test "on a phone, a slab's edge has room for the wanderers' mark and the longest craze" {
  var game = visited(welcomed(like_minded_ground(["sbh".repeat(4)]), [:female(0)]))
  game.ground.feed_dancers()
  game.hold_spring()
  tab = open_game(game)
  tab.resize(360, 800)
  label = css(".edge small:has(.mark)")
  expect tab.texts(label) == ["The Cretaceous Waltz"] and tab.bounding_box(label).height <= 36.0
}

test "a slab has the encore's marks after the dance's, even after the longest" {
  set_time_limit(120s)
  (ground, marks) = each(
    (ash_dances("bhhh", 2), "BHHH" + "BHH"),
    (ash_dances("h".repeat(48), 8, surface: :moss), "H".repeat(51)),
  )
  tab = open_game(game_on(ground))
  tab.resize(1900, 1200, pixel_ratio: 2.0)
  pass_a_spring(tab)
  expected =
    [marks, "SSSS", "SSSS", "SSSS", "SSSS"].map(it => it.pad_end(marks.size + 1, fill: '.'))
  expect tracks_on_face(tab, most_marks: marks.size, places: marks.size + 1) == expected
  expect tracks_on_edge(tab, 1, most_marks: marks.size) == expected
}

test "the link under the ground opens the slab that it names, in a replay too" {
  set_time_limit(120s)
  tab = open_sample()
  for _ in 0..2 { pass_a_spring(tab) }
  for label in ["Let them dance", "Skip to the matches", "Slab 1", "slab 3 of your stack"] {
    tab.click(label)
  }

  expect tab.texts(css(".face h3")) == ["Slab 3"]
  for label in ["Slab 1", "Watch again", "Skip to the matches", "Slab 2", "slab 1 of your stack"] {
    tab.click(label)
  }

  expect tab.texts(css(".face h3")) == ["Slab 1"]
}

test "whichever spring is showing and slab is open, the link goes to the stack with its own open" {
  set_time_limit(120s)
  var game = sample_game()
  for _ in 0..3 { game.hold_spring() }
  tab = open_game(game)
  for shown in 1..=3 {
    for label in ["Slab {shown}", "Watch again", "Skip to the matches"] { tab.click(label) }
    for picked in 1..=3 {
      tab.click("Slab {picked}")
      tab.press_in("slab {shown} of your stack", "enter")
      expect tab.texts(css(".face h3")) == ["Slab {shown}"]
      expect tab.texts(css(".edge[aria-pressed=true] b")) == ["{shown}"]
      expect 0.0 <= tab.bounding_box(css("#stack")).y.round() < 50.0
    }
  }
}
