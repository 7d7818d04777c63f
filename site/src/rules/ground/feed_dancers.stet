// "Feed the dancers", which shares out berries until each can finish his dance.
part of ground

pub fn Ground.feed_dancers(edit self) {
  // Every dancer can then finish, unless he's full or the basket is empty.
  claim every patch: Patch { not @is_needy(patch) }
  claim is_fair_feeding(old self, self)
  claim differs_only_in_berries(old self, self)
  claim @females == old @females and @males[patch_count..] == old @males[patch_count..]
  claim terminates

  while @neediest() is some(who) {
    decreases @berries_left()

    @feed(who)
  }
}

// The worst-fed dancer who needs another berry to finish, and can be given one.
pub fn Ground.neediest(self) -> Who? {
  claim (result is none) == every patch: Patch { not @is_needy(patch) }
  claim if result is some(who) {
    any patch: Patch { who == :male(Int(patch)) and @is_needy(patch) }
  }

  claim if result is some(who) {
    every patch: Patch {
      if @is_needy(patch) { @berries_of(who) <= @males[Int(patch)].berries }
    }
  }

  needy = Patch.all.filter(patch => @needs_berry(patch))
  worst_fed = try needy.min_by(patch => @males[Int(patch)].berries)
  Who.male(Int(worst_fed))
}

fn Ground.needs_berry(self, patch: Patch) -> Bool {
  claim result == @is_needy(patch)
  claim never panics

  @rehearse(patch).ran_out() and @can_feed(:male(Int(patch)))
}

spec fn Ground.is_needy(self, patch: Patch) -> Bool {
  @spare_energy(patch) < 0 and @can_feed(:male(Int(patch)))
}

// What the male on this patch would have left after his whole dance. It's negative if he's short.
spec fn Ground.spare_energy(self, patch: Patch) -> Int {
  male = @males[Int(patch)]
  male.energy() - effort(@surfaces[Int(patch)], male.genes.dance)
}

// No dancer has lost a berry. One who has gained some needed the last of them, and is at most one
// ahead of any dancer who's still short.
spec fn is_fair_feeding(earlier: Ground, later: Ground) -> Bool {
  every patch: Patch {
    (had, has) = (earlier.males[Int(patch)].berries, later.males[Int(patch)].berries)
    has == had
      or (has > had and later.spare_energy(patch) < energy_per_berry and every rival: Patch {
        later.spare_energy(rival) >= 0 or has <= later.males[Int(rival)].berries + 1
      })
  }
}
