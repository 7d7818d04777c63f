import ../rules/helpers { sample_ground, spell }

test "each animal wears its own steps in its tail, and its own berries on its tag" {
  var ground = sample_ground()
  for who in [Who.male(2), :male(2), :female(5)] { ground.feed(who) }
  scene = waiting_scene(ground, 0.0)
  expect scene.actors[2].name == "Cinder" and scene.actors[2].plumes == spell("bbs")
  expect scene.actors[13].name == "Fern" and scene.actors[13].plumes == spell("sbhhh")
  expect scene.tags.filter(tag => tag.berries > 0).map(tag => "{tag.name} {tag.berries}")
    == ["Cinder 2", "Fern 1"]
}
