// The ground before the dancing starts, and all that its keeper may do to it.
import json { Json }
import ./animals { Female, Male, Who, female_appetite, male_appetite }
import ./dancing { Performance, perform }
import ./patches { Patch, Place, flock_size, patch_count }
import ./steps { Surface }

pub const basket_size = 20

pub type Males = List<Male> where it.size == flock_size
pub type Females = List<Female> where it.size == flock_size
pub type Surfaces = List<Surface> where it.size == patch_count

pub type Ground {
  pub readonly males: Males,
  pub readonly females: Females,
  pub readonly surfaces: Surfaces,
}
  // The flock never eats more than the basket held.
  claim eaten(@males, @females) <= basket_size

pub Ground is Json

fn eaten(males: [Male], females: [Female]) -> Int {
  males.sum(male => male.berries) + females.sum(female => female.berries)
}

pub fn Ground.new(take males: Males, take females: Females, take surfaces: Surfaces) -> Ground {
  require eaten(males, females) <= basket_size

  Ground { males, females, surfaces }
}

pub fn Ground.berries_left(self) -> Int { basket_size - eaten(@males, @females) }

pub fn Ground.berries_of(self, who: Who) -> Int {
  match who {
    :male(place) => @males[place].berries
    :female(place) => @females[place].berries
  }
}

pub fn Ground.can_feed(self, who: Who) -> Bool {
  appetite = if who is :male(_) { male_appetite } else { female_appetite }
  @berries_left() > 0 and @berries_of(who) < appetite
}

pub fn Ground.feed(edit self, who: Who) {
  claim @berries_of(who) == old @berries_of(who) + (if old @can_feed(who) { 1 } else { 0 })

  if not @can_feed(who) { return }
  match who {
    :male(place) => @males[place].berries += 1
    :female(place) => @females[place].berries += 1
  }
}

pub fn Ground.take_back(edit self, who: Who) {
  claim @berries_of(who) == max(old @berries_of(who) - 1, 0)

  if @berries_of(who) == 0 { return }
  match who {
    :male(place) => @males[place].berries -= 1
    :female(place) => @females[place].berries -= 1
  }
}

// What the male on this patch would dance, as things stand.
pub fn Ground.rehearse(self, patch: Patch) -> Performance {
  male = @males[Int(patch)]
  perform(male.name, male.genes.dance, male.energy(), @surfaces[Int(patch)])
}

// The worst-fed dancer who needs another berry to finish, and can be given one.
pub fn Ground.neediest(self) -> Who? {
  needy = Patch.all.filter(patch => @rehearse(patch).ran_out() and @can_feed(:male(Int(patch))))
  worst_fed = try needy.min_by(patch => @males[Int(patch)].berries)
  Who.male(Int(worst_fed))
}

pub fn Ground.feed_dancers(edit self) {
  while @neediest() is some(who) { @feed(who) }
}

pub fn Ground.resurface(edit self, patch: Patch, surface: Surface) {
  @surfaces[Int(patch)] = surface
}

pub fn Ground.swap_males(edit self, one: Place, other: Place) {
  claim is_permutation(@males, old @males)
  claim @males[one] == old @males[other] and @males[other] == old @males[one]

  @males.swap(one, other)
}

// The males in between each shift along by one.
pub fn Ground.move_male(edit self, from: Place, to: Place) {
  claim is_permutation(@males, old @males)
  claim @males[to] == old @males[from]

  var others: List<Male> = @males
  male = others.remove(from)
  others.insert(to, male)
  @males = others
}
