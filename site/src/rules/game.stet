// All that's saved: this year's ground, the stack of springs under it, and who has been called.
import json { Json }
import random
import ./animals { Sex }
import ./fashion { Craze }
import ./ground { Ground, basket_size }
import ./nesting { first_flock, is_offspring, next_flock }
import ./spring { Spring, favorites_give_encores, is_record_of, ties_go_to_the_nearest }
import ./wanderers { Pair, journey }

pub type Game {
  pub readonly seed: u32,
  pub ground: Ground,
  pub readonly springs: List<Spring>,
  pub readonly call: Pair? = none,      // The pair who are on their way.
  pub readonly arrival: Craze? = none,  // The valley of this spring's pair, if they were called.
}
  claim if @call is some(coming) { 1 <= coming.year - (@springs.size + 1) <= journey }

pub Game is Json

// Whatever the game saves, it can open again.
pub proof fn every_save_reads_back(game: Game) {
  claim json.try_decode<Game>(json.encode(game)) == game
}

pub fn Game.new(seed: u32) -> Game {
  var rng = random.new(seed)
  Game { seed, ground: first_flock(edit rng), springs: [] }
}

pub fn Game.year(self) -> Int { @springs.size + 1 }

// This spring's wanderers, whether or not they've been welcomed.
pub fn Game.pair(self) -> Pair? {
  claim (result is none) == (@year() == 1)
  claim if result is some(pair) {
    pair.year == @year() and (@arrival is none or @arrival == pair.valley)
  }

  if @year() == 1 { return none }

  // The chicks' luck comes from the positive streams, so this takes none of theirs.
  var rng = random.stream(@seed, -@year())
  Pair { valley: @arrival else Craze.all[rng.below(Craze.all.size)], year: @year() }
}

pub proof fn no_chore_or_call_changes_the_pair(one: Game, other: Game) {
  require one.seed == other.seed and one.year() == other.year() and one.arrival == other.arrival
  claim one.pair() == other.pair()
}

// With no valley, this cancels the call. A spring is held before it's shown, so a call may belong
// to the last one.
pub fn Game.call_valley(edit self, valley: Craze?, is_last_springs: Bool = false) {
  spec made_in = if is_last_springs { (old @year()) - 1 } else { old @year() }
  claim @call?.valley == valley
  claim if @call is some(coming) {
    if valley == (old @call)?.valley { @call == old @call } else { coming.year == made_in + 3 }
  }

  claim @seed == old @seed and @arrival == old @arrival
  claim identical(@ground, old @ground) and identical(@springs, old @springs)

  if valley == @call?.valley { return }
  year = @year() + journey - (if is_last_springs { 1 } else { 0 })
  @call = valley.map(it => Pair { valley: it, year })
}

pub fn Game.hold_spring(edit self) {
  // The stack gains a true record of this spring, and no earlier year is lost or changed.
  claim @springs.size == old @springs.size + 1
  claim is_record_of(@springs[old @springs.size], old @ground)
  claim ties_go_to_the_nearest(@springs[old @springs.size])
  claim favorites_give_encores(@springs[old @springs.size])
  claim every at, spring in old @springs { identical(@springs[at], spring) }

  // The next flock hatches from the matches on that record. It finds a full basket, and the
  // surfaces that were left.
  claim is_offspring(@ground, old @ground, @springs[old @springs.size])
  claim @ground.berries_left() == basket_size and @ground.surfaces == old @ground.surfaces

  // Every chick is flock-born, even a wanderer's, and none shares a name with the new pair.
  claim every sex: Sex { not @ground.has_welcomed(sex) }
  claim @pair() is some(pair) and every sex: Sex {
    not @ground.has_named(:male, pair.name(sex)) and not @ground.has_named(:female, pair.name(sex))
  }

  // A call stands until its pair's spring, and is then over.
  claim if old @call is some(coming) and coming.year == @year() {
    @pair() == coming and @arrival == coming.valley and @call is none
  } else {
    @call == old @call and @arrival is none
  }

  // The same ground always has the same spring, so a panic would come back at every try.
  claim never panics

  spring = Spring.held_on(@ground)
  var rng = random.stream(@seed, @year())
  @ground = next_flock(@ground, spring, @year() + 1, edit rng)
  @arrival = if @call?.year == @year() + 1 { @call.take()?.valley } else { none }
  @springs.push(spring)
}
