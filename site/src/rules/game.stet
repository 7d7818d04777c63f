// All that's saved: this year's ground, and the stack of springs under it.
import json { Json }
import random
import ./ground { Ground, basket_size }
import ./nesting { first_flock, is_offspring, next_flock }
import ./spring { Spring, is_record_of, ties_go_to_the_nearest }

pub type Game { pub readonly seed: u32, pub ground: Ground, pub readonly springs: List<Spring> }

pub Game is Json

// Whatever the game saves, it can open again.
pub proof fn every_save_reads_back(game: Game) {
  claim json.try_decode<Game>(json.encode(game)) == game
}

pub fn Game.new(seed: u32) -> Game {
  var rng = random.new(seed)
  Game { seed, ground: first_flock(edit rng), springs: [] }
}

pub fn Game.year(self) -> Int { @springs.size + 1 }

pub fn Game.hold_spring(edit self) {
  // The stack gains a true record of this spring, and no earlier year is lost or changed.
  claim @springs.size == old @springs.size + 1
  claim is_record_of(@springs[old @springs.size], old @ground)
  claim ties_go_to_the_nearest(@springs[old @springs.size])
  claim every at, spring in old @springs { identical(@springs[at], spring) }

  // The next flock hatches from the matches on that record. It finds a full basket, and the
  // surfaces that were left.
  claim is_offspring(@ground, old @ground, @springs[old @springs.size])
  claim @ground.berries_left() == basket_size and @ground.surfaces == old @ground.surfaces

  // The same ground always has the same spring, so a panic would come back at every try.
  claim never panics

  spring = Spring.held_on(@ground)
  var rng = random.stream(@seed, @year())
  @ground = next_flock(@ground, spring, @year() + 1, edit rng)
  @springs.push(spring)
}
