import ./helpers { fed, nearly_eaten_ground, pogo_pair, sample_ground, welcomed }

test "an animal stops eating when it's full, and the flock when the basket is empty" {
  var ground = sample_ground()
  for who in [Who.male(0), :female(2), :male(7), :male(1)] {
    for _ in 0..10 { ground.feed(who) }
  }

  expect ground.males.map(male => male.berries) == [8, 1, 0, 0, 0, 0, 0, 8]
  expect ground.females.map(female => female.berries) == [0, 0, 3, 0, 0, 0, 0, 0]
  expect ground.berries_left() == 0
  ground.take_back(:female(2))
  ground.take_back(:female(3))
  expect ground.berries_left() == 1
}

test "feeding the dancers gives each just enough to finish" {
  var ground = sample_ground()
  ground.feed_dancers()
  expect ground.males.map(male => male.berries) == [1, 0, 0, 2, 0, 0, 0, 0]
}

test "when berries are short, the dancers who need them take turns" {
  var ground = sample_ground()
  ground.swap_males(0, 3)
  ground.resurface(:mound, :sand)
  for berry in 0..17 { ground.feed(:female(berry % 8)) }
  ground.feed_dancers()
  expect ground.males.map(male => male.berries) == [2, 0, 0, 1, 0, 0, 0, 0]
}

test "a male takes his berries with him, and leaves the surface behind" {
  var ground = sample_ground()
  ground.feed(:male(3))
  ground.resurface(:west_nook, :moss)
  ground.move_male(3, 0)
  expect ground.males[..5].map(male => male.name) == ["Dash", "Ash", "Basalt", "Cinder", "Ember"]
  expect ground.rehearse(:mound).energy == 18 and ground.rehearse(:mound).surface == :earth
  expect ground.rehearse(:west_nook).energy == 10 and ground.rehearse(:west_nook).surface == :moss
}

test "the meal of the one who steps aside goes toward the welcome" {
  var ground = nearly_eaten_ground()
  expect ground.welcome(pogo_pair, :male(1)) == :too_few_berries
  expect ground == nearly_eaten_ground()
  expect ground.welcome(pogo_pair, :male(0)) is none
  expect ground.berries_left() == 0 and not ground.can_feed(:male(0))
}

test "whoever stepped aside returns, unfed, to where the wanderer now stands" {
  var ground = welcomed(fed(sample_ground(), [(:male(0), 2)]), [:male(0)])
  expect ground.berries_left() == 16
  ground = fed(ground, [(:male(0), 3)])
  expect ground.berries_left() == 13
  ground.swap_males(0, 3)
  ground.send_back(:male)

  var swapped = sample_ground()
  swapped.swap_males(0, 3)
  expect ground == swapped and ground.berries_left() == 20
}

test "a wanderer can't be welcomed twice, even in place of itself" {
  var ground = welcomed(sample_ground(), [:male(0), :female(0)])
  expect ground.welcome(pogo_pair, Who(each(Sex.all), each(0, 1))) == :already_welcomed
  expect ground.berries_left() == 12
}

test "a saved ground is refused if its welcomes weren't paid for, or couldn't be undone" {
  ground = fed(welcomed(sample_ground(), [:male(0), :female(0)]), [(:male(1), 7), (:male(2), 5)])
  expect json.try_decode<Ground>(json.encode(ground)) == ground
  (truth, forgery) = each(
    (`"berries":5`, `"berries":6`),
    (`"male_aside"`, `"lost"`),
    (`"female_aside"`, `"lost"`),
    (`,"valley":"pogo"`, ""),
    ("Ash", "Dash"),
    ("Alder", "Elm"),
  )
  expect json.try_decode<Ground>(json.encode(ground).replace(truth, forgery)) is none
}
