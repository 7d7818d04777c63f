import ../helpers { sample_ground }

test "an animal stops eating when it's full, and the flock when the basket is empty" {
  var ground = sample_ground()
  for who in [Who.male(0), :female(2), :male(7), :male(1)] {
    for _ in 0..10 { ground.feed(who) }
  }

  expect ground.males.map(male => male.berries) == [8, 1, 0, 0, 0, 0, 0, 8]
  expect ground.females.map(female => female.berries) == [0, 0, 3, 0, 0, 0, 0, 0]
  expect ground.berries_left() == 0
  ground.take_back(:female(2))
  ground.take_back(:female(3))
  expect ground.berries_left() == 1
}
