import ./game { Game }
import ./helpers { liking, spell }

test "a pair dance their valley's six steps, and like the first two runs of three" {
  (valley, dance, first, second) = each(
    (Craze.pogo, "hhhhhh", "hhh", "hhh"),
    (Craze.bow_and_scrape, "bsbsbs", "bsb", "sbs"),
    (Craze.meteor, "hbshbs", "hbs", "bsh"),
  )
  expect Pair { valley, year: 2 }.genes()
    == Genes { dance: spell(dance), taste: liking(first, second) }
}

// The valley of this spring's pair, and of those who follow.
fn valleys(take game: Game, count: Size) -> List<Craze?> {
  List.filled_by(count, _ => {
    valley = game.pair()?.valley
    game.hold_spring()
    valley
  })
}

test "nobody waits in the first spring, and then luck brings each valley about as often" {
  games = List.filled_by(70, seed => valleys(Game(u32(seed)), 21))
  expect games.all(years => years[0] is none and not years[1..].has(none))
  expect Set.of(games).size == 70 and games.all(years => Set.of(years).size > 7)
  for valley in Craze.all {
    expect 70 < games.sum(years => years.count(it => it == valley)) < 130
  }
}

test "a call changes the pair of its third spring on, and no other" {
  var game = Game(1), expected = valleys(game, 8)
  valley = each(Craze.all)
  game.call_valley(valley)
  expected[3] = valley
  expect valleys(game, 8) == expected
}

test "calling another valley starts the wait again, and calling the same one doesn't" {
  var game = Game(1)
  game.call_valley(:trench)
  for _ in 0..2 { game.hold_spring() }
  game.call_valley(:trench)
  expect game.call == Pair { valley: :trench, year: 4 }
  game.call_valley(:pogo)
  expect game.call == Pair { valley: :pogo, year: 6 }
}

test "a canceled call brings nobody" {
  var game = Game(1)
  game.call_valley(each(Craze.all))
  game.call_valley(none)
  expect game == Game(1)
}

test "a save is refused if its call is overdue, or too far off" {
  var game = Game(1)
  game.hold_spring()
  game.call_valley(:pogo)
  years = [1, 2, 3, 5, 6].filter(year => {
    json.try_decode<Game>(json.encode(game).replace(`"year":5`, "\"year\":{year}")) is not none
  })

  expect years == [3, 5]
}
