// The saved game, and every change that the page makes to it.
import json
import storage
import ./rules/animals { Sex, Who }
import ./rules/fashion { Craze }
import ./rules/game { Game }
import ./rules/ground { Ground, Refusal }
import ./rules/patches { Patch, Place, patch_count }
import ./rules/steps { Surface }
import ./rules/wanderers { Pair }
import ./scene/show { Show }

const save_key = "dancing-ground"

// A flock lasts for one year of one game, and is visited by one pair.
pub type FlockId { seed: u32, year: Int, pair: Pair? }

// This is played until there's a save, and for as long as the save can't be read.
var unsaved_game = wild_game()
live saved = storage.slot(save_key, @unsaved_game)

pub live ground = @saved.value.ground
pub live springs = @saved.value.springs
pub live seed = @saved.value.seed
pub live year = @saved.value.year()
pub live pair = @saved.value.pair()
pub live call = @saved.value.call
pub live arrival = @saved.value.arrival
pub live flock_id = FlockId { seed: @seed, year: @year, pair: @pair }
pub live save_is_unreadable = @saved.is_unreadable
pub live save_has_failed = @saved.has_failed

fn wild_game() -> Game { Game(u32(Random.below(1_000_000_000))) }

// A move is meant for the flock that's showing. If that has gone, this only returns none.
fn change<R: Owned>(make_change: pure fn(edit Game) -> R) -> ignorable R? {
  // A tab that was frozen hasn't heard what the others saved.
  shown = @flock_id
  @saved.read_again()
  if @flock_id != shown { return none }

  // A save that can't be read may be a good one that this build has wrong, so no move touches it.
  if @saved.is_unreadable { make_change(edit @unsaved_game) } else { @saved.change(make_change) }
}

// Returns false if the browser wouldn't save it.
pub fn replace_unreadable_save() -> Bool {
  @saved.read_again()
  if not @saved.is_unreadable { return true }

  // The slot is already showing this game, so its own `set` would write nothing.
  Storage.set(:local, save_key, json.encode(@unsaved_game))
}

// Returns false if the game has moved on from the flock that the keeper agreed to give up.
pub fn start_over(given_up: FlockId) -> Bool {
  wild = wild_game()
  @flock_id == given_up and change(game => game = wild) is not none
}

// A chore is given only the ground, so none can reach the stack.
fn tend<R: Owned>(chore: pure fn(edit Ground) -> R) -> ignorable R? {
  change(game => chore(edit game.ground))
}

pub fn feed(who: Who) { tend(it => it.feed(who)) }
pub fn take_back(who: Who) { tend(it => it.take_back(who)) }
pub fn feed_dancers() { tend(it => it.feed_dancers()) }
pub fn move_male(from: Place, to: Place) { tend(it => it.move_male(from, to)) }
pub fn swap_males(one: Place, other: Place) { tend(it => it.swap_males(one, other)) }
pub fn resurface(patch: Patch, surface: Surface) { tend(it => it.resurface(patch, surface)) }
pub fn send_back(sex: Sex) { tend(it => it.send_back(sex)) }

pub fn welcome(instead_of: Who) -> Refusal? {
  waiting = try @pair
  try tend(it => it.welcome(waiting, instead_of))
}

pub fn call_valley(valley: Craze?, is_last_springs: Bool) {
  change(game => game.call_valley(valley, is_last_springs: is_last_springs))
}

pub fn hold_spring(feeds_dancers: Bool) -> Show? {
  change(game => {
    if feeds_dancers { game.ground.feed_dancers() }
    onlookers = game.ground.males[patch_count..].list()
    game.hold_spring()
    Show(game.springs.size, game.springs[game.springs.size - 1], onlookers)
  })
}
