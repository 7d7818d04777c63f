import ./animals { Sex, Who }
import ./helpers { ash_dances, checksum, game_on, sample_game, without_encores }
import ./patches { Patch, Place }
import ./steps { Surface }

type Chore =
  | feed(Who)
  | take_back(Who)
  | feed_dancers
  | swap(Place, Place)
  | move(Place, Place)
  | resurface(Patch, Surface)
  | welcome(Who)
  | send_back(Sex)
  | call(Craze?)
  | hold_spring

test "whatever the keeper does, the flock stays whole and the save reads back" (
  seed: u32,
  chores: List<Chore>,
) {
  var game = Game(seed)
  for chore in chores {
    match chore {
      :feed(who) => game.ground.feed(who)
      :take_back(who) => game.ground.take_back(who)
      :feed_dancers => game.ground.feed_dancers()
      :swap(one, other) => game.ground.swap_males(one, other)
      :move(from, to) => game.ground.move_male(from, to)
      :resurface(patch, surface) => game.ground.resurface(patch, surface)
      :welcome(who) => if game.pair() is some(pair) { _ = game.ground.welcome(pair, who) }
      :send_back(sex) => game.ground.send_back(sex)
      :call(valley) => game.call_valley(valley)
      :hold_spring => game.hold_spring()
    }
  }

  expect Set.of(game.ground.males.map(male => male.name)).size == 8
  expect Set.of(game.ground.females.map(female => female.name)).size == 8
  expect game.year() == 1 + chores.count(chore => chore == :hold_spring)
  expect json.try_decode<Game>(json.encode(game)) == game
}

test "a new spring has a full basket, and the surfaces that were left" {
  var game = sample_game()
  game.ground.feed_dancers()
  game.ground.resurface(:east_ring, :clay)
  game.hold_spring()
  expect game.ground.berries_left() == 20
  expect game.ground.surfaces == [:earth, :earth, :clay, :earth, :earth]
}

test "a save that breaks a rule can't be read" {
  var game = sample_game()
  game.hold_spring()
  (truth, forgery) = each(
    (`"track":["b","b","s"]`, `"track":["b","s","b"]`),
    (`"track":["b","b","s"]`, `"track":["b","b"]`),
    (`"track":["s","b","s","b","s"]`, `"track":["s","b","s","b","s","b"]`),
    (`"choice":"west_nook"`, `"choice":"east_nook"`),
    (`"choice":"west_nook"`, `"choice":"mound"`),
    (`"berries":0`, `"berries":2`),
  )
  expect json.try_decode<Game>(json.encode(game).replace(truth, forgery)) is none
}

// A save with one slab, of an unfed flock, in which the first appearances of some text are forged.
fn forged(changes: [(Text, Text)]) -> Game? {
  var game = sample_game()
  game.hold_spring()
  (flock, some(stack)) = json.encode(game).cut_text(`"springs":`) else panic("there's no stack")
  var slab: Text = stack
  for (truth, forgery) in changes {
    (start, some(rest)) = slab.cut_text(truth) else panic("there's nothing to forge")
    slab = "{start}{forgery}{rest}"
  }

  json.try_decode<Game>(flock + `"springs":` + slab)
}

test "a slab is refused if a female watched from somewhere other than her place" {
  // Alder would like Basalt best from the middle. From the east, she'd like nobody.
  forgery = each(`"lookout":"east","choice":"east_nook"`, `"lookout":"middle","choice":"west_ring"`)
  expect forged([(`"lookout":"west","choice":"west_nook"`, forgery)]) is none
}

// Ash, Basalt and Cinder tie. Ash has run out, and the others can each pay for two steps more.
test "a slab is refused if an encore isn't what a favorite could pay for" {
  (basalts, embers) = (`,"encore":["h","h"]`, `"track":["s","b","h","s","b"]`)
  (truth, forgery) = each(
    (basalts, `,"encore":["h","h","h"]`),
    (basalts, `,"encore":["h"]`),
    (basalts, `,"encore":["h","b"]`),
    (basalts, ""),
    (`"encore":[]`, `"encore":["s"]`),
    (embers, `"track":["s","b","h","s","b"],"encore":[]`),
  )
  expect forged([(truth, truth)]) is not none
  expect forged([(truth, forgery)]) is none
}

test "a slab is refused if an encore has a fourth step" {
  var game = game_on(ash_dances("bhhh", 2))
  game.hold_spring()
  save = json.encode(game).replace(`"encore":["b","h","h"]`, `"encore":["b","h","h","h"]`)
  expect json.try_decode<Game>(save) is none
}

// Basalt finishes his three hops with any of these, so his track stays true.
test "a slab is refused if no meal gives the energy that a male had" {
  energies = [6, 9, 10, 11, 17, 18, 73, 74, 75, 82, 9999]
  expect energies.filter(energy => forged([basalts_energy(energy)]) is not none) == [10, 18, 74]
}

// His encore is forged to match, so that nothing but the energy can be at fault.
fn basalts_energy(energy: Int) -> (Text, Text) {
  dance = `"dance":["h","h","h"],"energy":`
  track = `,"surface":"earth","track":["h","h","h"],"encore":`
  hops = List.filled(min(3, (energy - 6) / 2), `"h"`).join(",")
  ("{dance}10{track}" + `["h","h"]`, "{dance}{energy}{track}[{hops}]")
}

fn female_meals(meals: [Int]) -> List<(Text, Text)> {
  meals.map(meal => (`"berries":0`, "\"berries\":{meal}"))
}

test "a slab is refused if more was eaten than the basket holds" {
  expect forged(female_meals([3, 3, 3, 3, 3, 3, 3, 3])) is none
  expect forged(female_meals([3, 3, 3, 3, 3, 3, 3])) is none
  expect forged(female_meals([3, 3, 3, 3, 3, 3, 2])) is not none

  // Basalt's eight berries came out of the same basket.
  expect forged(female_meals([3, 3, 3, 3, 1]) + [basalts_energy(74)]) is none
  expect forged(female_meals([3, 3, 3, 3]) + [basalts_energy(74)]) is not none
}

test "a save is refused if two males or two females of its flock share a name" {
  (name, twin) = each(("Dash", "Ash"), ("Hob", "Gravel"), ("Hazel", "Alder"))
  expect json.try_decode<Game>(json.encode(sample_game()).replace(name, "Stranger")) is not none
  expect json.try_decode<Game>(json.encode(sample_game()).replace(name, twin)) is none
}

// The claims would hold if every game, or every year of one, had the same luck.
test "each game has its own wild flock, and each year its own luck" {
  expect Set.of(List.filled_by(20, seed => Game(u32(seed)).ground.males)).size == 20

  var game = sample_game()
  parents = game.ground
  broods = List.filled_by(20, _ => {
    game.ground = parents
    game.hold_spring()
    game.ground.males.map(son => son.genes)
  })

  expect Set.of(broods).size == 20
}

// The checksum is from the last build that had no wanderers, so don't remake it.
test "twenty games of thirty springs are saved as they were before wanderers, but for encores" {
  var saves = ""
  for seed in 0..20 {
    var game = Game(u32(seed)), rng = random.new(seed)
    for year in 1..=30 {
      // Neither a call nor a welcome that's taken back may leave a trace.
      if year % 8 == 0 { game.call_valley(Craze.all[seed % 14]) }
      if game.pair() is some(pair) {
        for sex in Sex.all { expect game.ground.welcome(pair, Who(sex, year % 8)) is none }
        for sex in Sex.all { game.ground.send_back(sex) }
      }

      game.ground.swap_males(rng.below(8), rng.below(8))
      game.ground.move_male(rng.below(8), rng.below(8))
      game.ground.resurface(Patch.all[rng.below(5)], Surface.all[rng.below(4)])
      for _ in 0..rng.below(6) { game.ground.feed(:female(rng.below(8))) }
      game.ground.feed_dancers()
      game.hold_spring()
    }

    saves += json.encode(game)
  }

  expect checksum(without_encores(saves)) == "3509dab56c8492f2"
}
