import ../helpers { fed, nearly_eaten_ground, pogo_pair, sample_ground, welcomed }

test "the meal of the one who steps aside goes toward the welcome" {
  var ground = nearly_eaten_ground()
  expect ground.welcome(pogo_pair, :male(1)) == :too_few_berries
  expect ground == nearly_eaten_ground()
  expect ground.welcome(pogo_pair, :male(0)) is none
  expect ground.berries_left() == 0 and not ground.can_feed(:male(0))
}

test "whoever stepped aside returns, unfed, to where the wanderer now stands" {
  var ground = welcomed(fed(sample_ground(), [(:male(0), 2)]), [:male(0)])
  expect ground.berries_left() == 16
  ground = fed(ground, [(:male(0), 3)])
  expect ground.berries_left() == 13
  ground.swap_males(0, 3)
  ground.send_back(:male)

  var swapped = sample_ground()
  swapped.swap_males(0, 3)
  expect ground == swapped and ground.berries_left() == 20
}

test "a wanderer can't be welcomed twice, even in place of itself" {
  var ground = welcomed(sample_ground(), [:male(0), :female(0)])
  expect ground.welcome(pogo_pair, Who(each(Sex.all), each(0, 1))) == :already_welcomed
  expect ground.berries_left() == 12
}

test "a saved ground is refused if its welcomes weren't paid for, or couldn't be undone" {
  ground = fed(welcomed(sample_ground(), [:male(0), :female(0)]), [(:male(1), 7), (:male(2), 5)])
  expect json.try_decode<Ground>(json.encode(ground)) == ground
  (truth, forgery) = each(
    (`"berries":5`, `"berries":6`),
    (`"male_aside"`, `"lost"`),
    (`"female_aside"`, `"lost"`),
    (`,"valley":"pogo"`, ""),
    ("Ash", "Dash"),
    ("Alder", "Elm"),
  )
  expect json.try_decode<Ground>(json.encode(ground).replace(truth, forgery)) is none
}
