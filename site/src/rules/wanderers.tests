import ./animals { Parents }
import ./choosing { score }
import ./game { Game }
import ./ground { Ground }
import ./helpers {
  fed, like_minded_ground, liking, sample_ground, scrapers, spell, visited, welcomed,
}
import ./patches { watched_from }

test "a pair dance their valley's six steps, and like the first two runs of three" {
  (valley, dance, first, second) = each(
    (Craze.pogo, "hhhhhh", "hhh", "hhh"),
    (Craze.bow_and_scrape, "bsbsbs", "bsb", "sbs"),
    (Craze.meteor, "hbshbs", "hbs", "bsh"),
  )
  expect Pair { valley, year: 2 }.genes()
    == Genes { dance: spell(dance), taste: liking(first, second) }
}

// The valley of this spring's pair, and of those who follow.
fn valleys(take game: Game, count: Size) -> List<Craze?> {
  List.filled_by(count, _ => {
    valley = game.pair()?.valley
    game.hold_spring()
    valley
  })
}

test "nobody waits in the first spring, and then luck brings each valley about as often" {
  games = List.filled_by(70, seed => valleys(Game(u32(seed)), 21))
  expect games.all(years => years[0] is none and not years[1..].has(none))
  expect Set.of(games).size == 70 and games.all(years => Set.of(years).size > 7)
  for valley in Craze.all {
    expect 70 < games.sum(years => years.count(it => it == valley)) < 130
  }
}

test "a call changes the pair of its third spring on, and no other" {
  var game = Game(1), expected = valleys(game, 8)
  valley = each(Craze.all)
  game.call_valley(valley)
  expected[3] = valley
  expect valleys(game, 8) == expected
}

test "calling another valley starts the wait again, and calling the same one doesn't" {
  var game = Game(1)
  game.call_valley(:trench)
  for _ in 0..2 { game.hold_spring() }
  game.call_valley(:trench)
  expect game.call == Pair { valley: :trench, year: 4 }
  game.call_valley(:pogo)
  expect game.call == Pair { valley: :pogo, year: 6 }
}

test "a canceled call brings nobody" {
  var game = Game(1)
  game.call_valley(each(Craze.all))
  game.call_valley(none)
  expect game == Game(1)
}

test "a save is refused if its call is overdue, or too far off" {
  var game = Game(1)
  game.hold_spring()
  game.call_valley(:pogo)
  years = [1, 2, 3, 5, 6].filter(year => {
    json.try_decode<Game>(json.encode(game).replace(`"year":5`, "\"year\":{year}")) is not none
  })

  expect years == [3, 5]
}

fn after_spring_on(ground: Ground) -> Game {
  var game = visited(ground)
  game.hold_spring()
  game
}

test "a pair who can see each other mate, and have a nest more for each berry that she ate" {
  (berries, left, nests) = each((0, 12, 1), (3, 9, 4))
  ground = fed(welcomed(scrapers(), [:male(3), :female(0)]), [(:female(0), berries)])
  expect ground.berries_left() == left

  game = after_spring_on(ground)
  spring = game.springs[3]
  expect spring.dancer_on(:west_nook).track == spell("hhhhhh")
  expect score(spring.verdicts[0].taste, spring.program, :west_nook) == 24
  expect spring.admirers(:west_nook) == ["Lyra"]

  theirs = Parents { mother: "Lyra", father: "Scout" }
  expect game.ground.males.count(son => son.parents == theirs) == nests
  expect game.ground.females.filter(it => it.parents == theirs).map(it => it.genes.dance)
    == List.filled(nests, spell("hhhhhh"))
}

test "a wanderer who can't see her own kind takes the nearest dancer" {
  game = after_spring_on(welcomed(scrapers(), [:male(3), :female(7)]))
  (spring, hers) = (game.springs[3], game.springs[3].verdicts[7])
  expect watched_from(7).map(patch => score(hers.taste, spring.program, patch)) == [0, 0, 0]
  expect hers.choice == :east_ring
  expect game.ground.males.all(son => son.parents?.father != "Scout")
  expect game.ground.females.all(daughter => daughter.parents?.father != "Scout")
  expect spring.male_welcome == Welcome { name: "Scout", valley: :pogo, instead_of: "Dash" }
  expect spring.female_welcome == Welcome { name: "Lyra", valley: :pogo, instead_of: "Hazel" }
}

// Reads a save in which the last slab's rightmost female, who ate nothing, is given this meal.
fn with_last_meal(game: Game, berries: Int) -> Game? {
  (truth, save) = (`"berries":0`, json.encode(game))
  parts = save.split_text(truth).list()
  start = parts[..parts.size - 1].join(truth)
  json.try_decode<Game>("{start}\"berries\":{berries}{parts[parts.size - 1]}")
}

test "the dancers share what two welcomes leave, and a slab with a berry more is refused" {
  var ground = welcomed(like_minded_ground(["s".repeat(48)]), [:male(0), :female(0)])
  ground.feed_dancers()
  expect ground.males[..5].map(male => male.berries) == [1, 3, 3, 3, 2]
  expect ground.berries_left() == 0

  game = after_spring_on(ground)
  expect game.springs[3].program.map(it => it.track.size) == [6, 17, 17, 17, 13]
  expect with_last_meal(game, 0) == game and with_last_meal(game, 1) is none
}

test "a slab counts the welcome of a male who was left in the wings" {
  game = after_spring_on(fed(welcomed(sample_ground(), [:male(7)]), [(:male(0), 8), (:male(1), 8)]))
  expect game.springs[3].male_welcome == Welcome { name: "Scout", valley: :pogo, instead_of: "Hob" }
  expect with_last_meal(game, 0) == game and with_last_meal(game, 1) is none
}

test "the genes of those who stepped aside make no difference to the next flock" (genes: Genes) {
  plain = sample_ground()
  var males = plain.males, females = plain.females
  males[0].genes = genes
  females[0].genes = genes
  expect after_spring_on(welcomed(Ground(males, females, plain.surfaces), [:male(0), :female(0)]))
    == after_spring_on(welcomed(plain, [:male(0), :female(0)]))
}

// A tab that's still running an older build drops the fields that it doesn't know.
test "a save that has lost its welcome still opens, and its wanderer isn't welcomed twice" {
  save = json.encode(visited(welcomed(sample_ground(), [:male(0)])))
  var game = json.decode<Game>(save.replace(`,"valley":"pogo"`, "").replace("male_aside", "lost"))
  expect game.ground.welcome(Pair { valley: :pogo, year: 4 }, :male(each(0, 1)))
    == :already_welcomed
  game.hold_spring()
  expect game.year() == 5
}
