import ../rules/game { Game }
import ../rules/helpers { ash_dances, rings_dance, sample_ground, spell, spring_of, welcomed }
import ../rules/steps { Step }

fn sample_show() -> Show { Show(1, Spring.held_on(sample_ground())) }

// Names a step from the body alone, as someone watching would.
fn step_seen(actor: Actor) -> Step? {
  if actor.pose.lift > 20.0 { return Step.hop }
  if actor.pose.kick > 0.5 { return Step.scrape }
  if actor.pose.lean > 0.5 { Step.bow } else { none }
}

fn steps_seen(show: Show, patch: Patch, from: F64, to: F64) -> List<Step> {
  glances = List.filled_by(60, beat => from + F64(beat) + 0.3).filter(beat => beat < to)
  glances.filter_map(beat => step_seen(show.dancer(patch, beat)))
}

test "the steps that a male is seen to dance are his saved track, and later his encore" (
  seed: u32,
  age: u8,
) {
  var game = Game(seed)
  for _ in 0..=age % 16 {
    game.ground.feed_dancers()
    game.hold_spring()
  }

  show = Show(game.springs.size, game.springs[game.springs.size - 1])
  for patch in Patch.all {
    performance = show.spring.dancer_on(patch)
    expect steps_seen(show, patch, -1.0, show.encore_beat()) == performance.track
    expect steps_seen(show, patch, show.encore_beat(), 99.0) == (performance.encore else [])
  }
}

test "a mark appears when its step ends, and no male leaves one after he stops" {
  show = sample_show()
  expect show.scene_at(0.99).tracks.map(track => track.size) == [0, 0, 0, 0, 0]
  expect show.scene_at(4.0).tracks.map(track => track.size) == [4, 3, 3, 4, 4]

  // The females have gathered by beat 10.5. Basalt and Cinder can each pay for two steps more.
  expect show.scene_at(11.49).tracks.map(track => track.size) == [5, 3, 3, 5, 5]
  expect show.scene_at(11.5).tracks.map(track => track.size) == [5, 4, 4, 5, 5]
  expect show.scene_at(900.0).tracks.map(track => track.size) == [5, 5, 5, 5, 5]
}

test "only the males who ran out of energy collapse" {
  fallen = sample_show().scene_at(6.0).actors.filter(actor => actor.pose.dizziness > 0.0)
  expect fallen.map(actor => actor.name) == ["Ash", "Dash"]
}

test "a female sends hearts only to dancers in her sight" {
  // Basalt and Dash have each just hopped twice. Alder sees both, Dewy one and Hazel neither.
  expect [0, 3, 7].map(place => sample_show().applause(place, 2.5).size) == [2, 1, 0]
}

test "each female ends up nearest the patch that she chose" {
  show = sample_show()
  for place, verdict in show.spring.verdicts {
    spot = show.judge(place, show.closing_beat()).spot
    nearest = Patch.all.min_by(patch => {
      gap = spot - layout.center_of(patch)
      gap.x.hypot(gap.y / layout.slant).to_int_clamped()
    })

    expect nearest == verdict.choice
  }
}

test "a female keeps her name as she walks" {
  show = sample_show()
  scene = show.scene_at(show.encore_beat() - 2.0)
  for female in scene.actors[5..] {
    expect scene.tags.any(tag => tag.name == female.name and tag.spot.distance(female.spot) < 30.0)
  }
}

test "the males in the wings watch the dancing, and have gone when the matches are made" {
  show = Show(1, Spring.held_on(sample_ground()), sample_ground().males[5..])
  expect [4.0, show.closing_beat()].map(beat => show.scene_at(beat).actors.size) == [16, 13]
}

test "the longest track fits its patch, and no two marks crowd each other" {
  for step in 0..longest_dance + longest_encore {
    spot = layout.spiral(F64(step))
    expect spot.x.hypot(spot.y) < 0.9
    for earlier in 0..step {
      gap = spot - layout.spiral(F64(earlier))
      expect gap.x.hypot(gap.y) > 0.18
    }
  }
}

test "the wanderers and their names are marked from the first step to the matches" {
  show = Show(4, Spring.held_on(welcomed(sample_ground(), [:male(2), :female(5)])))
  scene = show.scene_at(
    each(opening_beat, 2.0, show.encore_beat() - 2.0, show.encore_beat(), show.closing_beat())
  )
  expect scene.actors.filter(it => it.is_wanderer).map(it => it.name) == ["Scout", "Lyra"]
  expect scene.tags.filter(it => it.is_wanderer).map(it => it.name) == ["Scout", "Lyra"]
}

test "an encore follows the females' walk, goes on from his last mark and uses his energy" {
  show = Show(1, Spring.held_on(ash_dances("bhhh", 2)))
  expect [5.4, 5.5, 9.4, 9.5, 12.4, 12.5].map(beat => show.act_at(beat))
    == [:dancing, :choosing, :choosing, :encore, :encore, :over]
  (beat, marks, energy) =
    each((9.4, "bhhh", 18.0), (9.5, "bhhh", 18.0), (10.5, "bhhhb", 16.0), (12.5, "bhhhbhh", 12.0))
  scene = show.scene_at(beat)
  expect scene.tracks[0] == spell(marks) and scene.tags[0].energy_share == energy / 26.0
  expect scene.actors[0].spot == layout.mark_spot(:mound, F64(marks.size - 1))
}

test "the females stand still for an encore, and send it no hearts" {
  show = Show(1, Spring.held_on(ash_dances("hhhh", 2)))
  scene = show.scene_at(show.encore_beat() + each(0.0, 1.5, 2.5))
  expect scene.actors[5..].map(female => female.spot) == show.goals and scene.hearts.is_empty()
}

test "males who tie dance their encores at the same time" {
  show = Show(1, Spring.held_on(rings_dance("bbshssss", "hhsb")))
  seen = [0.3, 1.3, 2.3].map(
    beat => show.scene_at(show.encore_beat() + beat).actors.filter_map(step_seen)
  )
  expect seen == [spell("bh"), spell("bh"), spell("ss")]
}

test "the longest dance and its encore leave 51 marks" {
  show = Show(1, Spring.held_on(ash_dances("h".repeat(48), 8, surface: :moss)))
  expect show.scene_at(show.closing_beat()).tracks[0] == spell("h".repeat(51))
  expect steps_seen(show, :mound, show.encore_beat(), 99.0) == spell("hhh")
}

test "nobody waits for a favorite who is too tired" {
  show = Show(1, Spring.held_on(ash_dances(each("hhhhh", "hhhhhh"), 0)))
  expect show.act_at(show.encore_beat()) == :over
}
