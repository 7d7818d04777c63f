// The saved game, and every change that the page makes to it.
import storage
import ./rules/animals { Who }
import ./rules/game { Game }
import ./rules/patches { Patch, Place, patch_count }
import ./rules/steps { Surface }
import ./scene/show { Show }

var first_game = wild_game()
live saved = storage.slot("dancing-ground", @first_game)

pub live ground = @saved.value.ground
pub live springs = @saved.value.springs
pub live seed = @saved.value.seed
pub live year = @saved.value.year()
pub live save_is_unreadable = @saved.is_unreadable
pub live save_has_failed = @saved.has_failed

fn wild_game() -> Game { Game(u32(Random.below(1_000_000_000))) }

pub fn start_over() { @saved.set(wild_game()) }

pub fn feed(who: Who) { @saved.change(game => game.ground.feed(who)) }
pub fn take_back(who: Who) { @saved.change(game => game.ground.take_back(who)) }
pub fn feed_dancers() { @saved.change(game => game.ground.feed_dancers()) }
pub fn move_male(from: Place, to: Place) { @saved.change(game => game.ground.move_male(from, to)) }

pub fn swap_males(one: Place, other: Place) {
  @saved.change(game => game.ground.swap_males(one, other))
}

pub fn resurface(patch: Patch, surface: Surface) {
  @saved.change(game => game.ground.resurface(patch, surface))
}

pub fn hold_spring() -> Show {
  @saved.change(game => {
    onlookers = game.ground.males[patch_count..].list()
    game.hold_spring()
    Show(game.springs.size, game.springs[game.springs.size - 1], onlookers)
  })
}
