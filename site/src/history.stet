// The part of the stack that the page may show, the fashions that it records, and the open slab.
import ./keeper
import ./rules/fashion { discoveries, fashion_of }
import ./theater

// A new slab is saved before it's danced, and would give the ending away if it were shown at once.
pub live slab_count = if theater.playing is some(playing) and theater.is_in_suspense {
  min(playing.year - 1, keeper.springs.size)
} else {
  keeper.springs.size
}

pub live fashions = keeper.springs[..@slab_count].map(spring => fashion_of(spring))
pub live discovered = discoveries(@fashions)

var picked: Int? = none
pub live open_year = min(@picked else @slab_count, @slab_count)

pub fn open_slab(year: Int) { @picked = year }

task open_each_new_slab {
  restart on keeper.seed, @slab_count

  @picked = none
}
