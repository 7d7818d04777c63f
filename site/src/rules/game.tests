import ./animals { Who }
import ./helpers { sample_game }
import ./patches { Patch, Place }
import ./steps { Surface }

type Chore =
  | feed(Who)
  | take_back(Who)
  | feed_dancers
  | swap(Place, Place)
  | move(Place, Place)
  | resurface(Patch, Surface)
  | hold_spring

test "whatever the keeper does, the flock stays whole and the save reads back" (
  seed: u32,
  chores: List<Chore>,
) {
  var game = Game(seed)
  for chore in chores {
    match chore {
      :feed(who) => game.ground.feed(who)
      :take_back(who) => game.ground.take_back(who)
      :feed_dancers => game.ground.feed_dancers()
      :swap(one, other) => game.ground.swap_males(one, other)
      :move(from, to) => game.ground.move_male(from, to)
      :resurface(patch, surface) => game.ground.resurface(patch, surface)
      :hold_spring => game.hold_spring()
    }
  }

  expect Set.of(game.ground.males.map(male => male.name)).size == 8
  expect Set.of(game.ground.females.map(female => female.name)).size == 8
  expect game.year() == 1 + chores.count(chore => chore == :hold_spring)
  expect json.try_decode<Game>(json.encode(game)) == game
}

test "a new spring has a full basket, and the surfaces that were left" {
  var game = sample_game()
  game.ground.feed_dancers()
  game.ground.resurface(:east_ring, :clay)
  game.hold_spring()
  expect game.ground.berries_left() == 20
  expect game.ground.surfaces == [:earth, :earth, :clay, :earth, :earth]
}

test "a save that breaks a rule can't be read" {
  var game = sample_game()
  game.hold_spring()
  (truth, forgery) = each(
    (`"track":["b","b","s"]`, `"track":["b","s","b"]`),
    (`"track":["b","b","s"]`, `"track":["b","b"]`),
    (`"track":["s","b","s","b","s"]`, `"track":["s","b","s","b","s","b"]`),
    (`"choice":"west_nook"`, `"choice":"east_nook"`),
    (`"choice":"west_nook"`, `"choice":"mound"`),
    (`"berries":0`, `"berries":2`),
  )
  expect json.try_decode<Game>(json.encode(game).replace(truth, forgery)) is none
}
