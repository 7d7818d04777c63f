// The part of the stack that the page may show, and the fashions that it records.
import ./keeper
import ./rules/fashion { discoveries, fashion_of }
import ./theater

// A new slab is saved before it's danced, and would give the ending away if it were shown at once.
pub live slab_count = if theater.playing is some(playing) and theater.is_in_suspense {
  min(playing.year - 1, keeper.springs.size)
} else {
  keeper.springs.size
}

pub live fashions = keeper.springs[..@slab_count].map(spring => fashion_of(spring))
pub live discovered = discoveries(@fashions)
