// The ground before the dancing starts, and all that its keeper may do to it.
import json { Json }
import ./animals { Female, Male, Who, energy_per_berry, female_appetite, male_appetite }
import ./dancing { Performance, perform }
import ./patches { Patch, Place, flock_size, patch_count }
import ./steps { Surface, effort }

pub const basket_size = 20

pub type Males = List<Male> where it.size == flock_size
pub type Females = List<Female> where it.size == flock_size
pub type Surfaces = List<Surface> where it.size == patch_count

pub type Ground {
  pub readonly males: Males,
  pub readonly females: Females,
  pub readonly surfaces: Surfaces,
}
  // The flock never eats more than the basket held.
  claim eaten(@males, @females) <= basket_size
  // The lists, the slabs and a chick's parentage all tell the animals of a sex apart by name.
  claim have_own_names(@males, @females)

pub Ground is Json

fn eaten(males: [Male], females: [Female]) -> Int {
  males.sum(male => male.berries) + females.sum(female => female.berries)
}

fn have_own_names(males: Males, females: Females) -> Bool {
  claim result == (males.all_distinct(it => it.name) and females.all_distinct(it => it.name))

  for later in 0..flock_size {
    for earlier in 0..later {
      if males[earlier].name == males[later].name { return false }
      if females[earlier].name == females[later].name { return false }
    }
  }

  true
}

pub fn Ground.new(take males: Males, take females: Females, take surfaces: Surfaces) -> Ground {
  require eaten(males, females) <= basket_size
  require have_own_names(males, females)

  Ground { males, females, surfaces }
}

pub fn Ground.berries_left(self) -> Int { basket_size - eaten(@males, @females) }

pub fn Ground.berries_of(self, who: Who) -> Int {
  match who {
    :male(place) => @males[place].berries
    :female(place) => @females[place].berries
  }
}

pub fn Ground.can_feed(self, who: Who) -> Bool {
  // Only an empty basket or a full stomach stands in the way.
  claim result
    == (eaten(@males, @females) < basket_size and match who {
      :male(place) => @males[place].berries < male_appetite
      :female(place) => @females[place].berries < female_appetite
    })

  appetite = if who is :male(_) { male_appetite } else { female_appetite }
  @berries_left() > 0 and @berries_of(who) < appetite
}

pub fn Ground.feed(edit self, who: Who) {
  claim @berries_of(who) == old @berries_of(who) + (if old @can_feed(who) { 1 } else { 0 })
  claim @berries_left() == old @berries_left() - (if old @can_feed(who) { 1 } else { 0 })
  claim leaves_others_alone(old self, self, who)

  if not @can_feed(who) { return }
  match who {
    :male(place) => @males[place].berries += 1
    :female(place) => @females[place].berries += 1
  }
}

pub fn Ground.take_back(edit self, who: Who) {
  claim @berries_of(who) == max(old @berries_of(who) - 1, 0)
  claim leaves_others_alone(old self, self, who)

  if @berries_of(who) == 0 { return }
  match who {
    :male(place) => @males[place].berries -= 1
    :female(place) => @females[place].berries -= 1
  }
}

// The same animals stand in the same places, on the same surfaces.
spec fn differs_only_in_berries(earlier: Ground, later: Ground) -> Bool {
  later.surfaces == earlier.surfaces and every place: Place {
    Male { ..later.males[place], berries: 0 } == Male { ..earlier.males[place], berries: 0 }
      and Female { ..later.females[place], berries: 0 }
        == Female { ..earlier.females[place], berries: 0 }
  }
}

spec fn leaves_others_alone(earlier: Ground, later: Ground, who: Who) -> Bool {
  differs_only_in_berries(earlier, later) and every other: Who {
    other == who or later.berries_of(other) == earlier.berries_of(other)
  }
}

// What the male on this patch would dance, as things stand.
pub fn Ground.rehearse(self, patch: Patch) -> Performance {
  male = @males[Int(patch)]
  perform(male.name, male.genes.dance, male.energy(), @surfaces[Int(patch)])
}

// The worst-fed dancer who needs another berry to finish, and can be given one.
pub fn Ground.neediest(self) -> Who? {
  claim (result is none) == every patch: Patch { not @is_needy(patch) }
  claim if result is some(who) {
    any patch: Patch { who == :male(Int(patch)) and @is_needy(patch) }
  }

  claim if result is some(who) {
    every patch: Patch {
      if @is_needy(patch) { @berries_of(who) <= @males[Int(patch)].berries }
    }
  }

  needy = Patch.all.filter(patch => @needs_berry(patch))
  worst_fed = try needy.min_by(patch => @males[Int(patch)].berries)
  Who.male(Int(worst_fed))
}

fn Ground.needs_berry(self, patch: Patch) -> Bool {
  claim result == @is_needy(patch)
  claim never panics

  @rehearse(patch).ran_out() and @can_feed(:male(Int(patch)))
}

spec fn Ground.is_needy(self, patch: Patch) -> Bool {
  @spare_energy(patch) < 0 and @can_feed(:male(Int(patch)))
}

// What the male on this patch would have left after his whole dance. It's negative if he's short.
spec fn Ground.spare_energy(self, patch: Patch) -> Int {
  male = @males[Int(patch)]
  male.energy() - effort(@surfaces[Int(patch)], male.genes.dance)
}

// No dancer has lost a berry. One who has gained some needed the last of them, and is at most one
// ahead of any dancer who's still short.
spec fn is_fair_feeding(earlier: Ground, later: Ground) -> Bool {
  every patch: Patch {
    (had, has) = (earlier.males[Int(patch)].berries, later.males[Int(patch)].berries)
    has == had
      or (has > had and later.spare_energy(patch) < energy_per_berry and every rival: Patch {
        later.spare_energy(rival) >= 0 or has <= later.males[Int(rival)].berries + 1
      })
  }
}

pub fn Ground.feed_dancers(edit self) {
  // Every dancer can then finish, unless he's full or the basket is empty.
  claim every patch: Patch { not @is_needy(patch) }
  claim is_fair_feeding(old self, self)
  claim differs_only_in_berries(old self, self)
  claim @females == old @females and @males[patch_count..] == old @males[patch_count..]
  claim terminates

  while @neediest() is some(who) {
    decreases @berries_left()

    @feed(who)
  }
}

pub fn Ground.resurface(edit self, patch: Patch, surface: Surface) {
  claim every other: Patch {
    @surfaces[Int(other)] == if other == patch { surface } else { old @surfaces[Int(other)] }
  }

  claim @males == old @males and @females == old @females

  @surfaces[Int(patch)] = surface
}

pub fn Ground.swap_males(edit self, one: Place, other: Place) {
  claim is_permutation(@males, old @males)
  claim @males[one] == old @males[other] and @males[other] == old @males[one]
  claim every place: Place {
    place == one or place == other or @males[place] == old @males[place]
  }

  claim @females == old @females and @surfaces == old @surfaces

  @males.swap(one, other)
}

// The males in between each shift along by one.
pub fn Ground.move_male(edit self, from: Place, to: Place) {
  claim is_permutation(@males, old @males)
  claim @males[to] == old @males[from]
  claim @males[..to] + @males[to + 1..] == old @males[..from] + old @males[from + 1..]
  claim @females == old @females and @surfaces == old @surfaces

  var others: List<Male> = @males
  male = others.remove(from)
  others.insert(to, male)
  @males = others
}
