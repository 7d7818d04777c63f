import ../rules/helpers { liking, sample_ground, spell, welcomed }

test "each animal wears its own steps in its tail, and its own berries on its tag" {
  var ground = sample_ground()
  for who in [Who.male(2), :male(2), :female(5)] { ground.feed(who) }
  scene = waiting_scene(ground, 0.0)
  expect scene.actors[2].name == "Cinder" and scene.actors[2].plumes == spell("bbs")
  expect scene.actors[13].name == "Fern" and scene.actors[13].plumes == spell("sbhhh")
  expect scene.tags.filter(tag => tag.berries > 0).map(tag => "{tag.name} {tag.berries}")
    == ["Cinder 2", "Fern 1"]
}

test "the pair wait with his dance and her phrases on their tags" {
  tags = waiting_scene(sample_ground(), 0.0, pair: Pair { valley: :meteor, year: 4 }).tags
  expect tags.filter(tag => tag.is_wanderer).map(tag => tag.name) == ["Scout", "Lyra"]
  expect tags[16].dance == spell("hbshbs") and tags[17].taste == liking("hbs", "bsh")
}

test "a welcomed wanderer leaves the edge, and is still marked" {
  (who, other) = each((Who.male(6), Sex.female), (Who.female(2), Sex.male))
  ground = welcomed(sample_ground(), [who])
  scene = waiting_scene(ground, 0.0, pair: Pair { valley: :pogo, year: 4 })
  expect scene.actors.filter(it => it.is_wanderer).map(it => it.role)
    == [:member(who), :waiting(other)]
  expect scene.tags.filter(tag => tag.is_wanderer).map(tag => tag.name).sorted()
    == ["Lyra", "Scout"]
}
