import ../helpers { sample_ground }

test "a male takes his berries with him, and leaves the surface behind" {
  var ground = sample_ground()
  ground.feed(:male(3))
  ground.resurface(:west_nook, :moss)
  ground.move_male(3, 0)
  expect ground.males[..5].map(male => male.name) == ["Dash", "Ash", "Basalt", "Cinder", "Ember"]
  expect ground.rehearse(:mound).energy == 18 and ground.rehearse(:mound).surface == :earth
  expect ground.rehearse(:west_nook).energy == 10 and ground.rehearse(:west_nook).surface == :moss
}
