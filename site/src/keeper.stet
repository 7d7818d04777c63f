// The saved game, and every change that the page makes to it.
import storage
import ./rules/game { Game }

var first_game = wild_game()
live saved = storage.slot("dancing-ground", @first_game)

pub live ground = @saved.value.ground
pub live year = @saved.value.year()

fn wild_game() -> Game { Game(u32(Random.below(1_000_000_000))) }
