import ../helpers { sample_ground }

test "feeding the dancers gives each just enough to finish" {
  var ground = sample_ground()
  ground.feed_dancers()
  expect ground.males.map(male => male.berries) == [1, 0, 0, 2, 0, 0, 0, 0]
}

test "when berries are short, the dancers who need them take turns" {
  var ground = sample_ground()
  ground.swap_males(0, 3)
  ground.resurface(:mound, :sand)
  for berry in 0..17 { ground.feed(:female(berry % 8)) }
  ground.feed_dancers()
  expect ground.males.map(male => male.berries) == [2, 0, 0, 1, 0, 0, 0, 0]
}
