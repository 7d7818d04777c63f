// The ground before the dancing starts. All that its keeper may do to it is in the parts under
// ground/, each of which ends with the spec functions that its claims use.
import json { Json }
import ./animals {
  Eater, Female, Male, Parents, Sex, Who, energy_per_berry, female_appetite, male_appetite,
}
import ./dancing { Performance, perform }
import ./fashion { Craze }
import ./heredity { Genes, Twist }
import ./patches { Patch, Place, flock_size, patch_count }
import ./steps { Surface, effort }
import ./wanderers { Pair, Welcome, welcome_price }

part ground/basket, ground/feed_dancers, ground/staging, ground/welcomes

pub type Males = List<Male> where it.size == flock_size
pub type Females = List<Female> where it.size == flock_size
pub type Surfaces = List<Surface> where it.size == patch_count

pub type Ground {
  pub readonly males: Males,
  pub readonly females: Females,
  pub readonly surfaces: Surfaces,
  // These two have stepped aside for wanderers, and are kept only so that they can return.
  pub readonly male_aside: Male? = none,
  pub readonly female_aside: Female? = none,
}
  // The meals and the welcomes never come to more than the basket held.
  claim eaten(@males, @females) + paid(@males, @females) <= basket_size
  // The lists, the slabs and a chick's parentage all tell the animals of a sex apart by name.
  claim have_own_names(@males, @females)
  // Somebody has stepped aside for each wanderer, and is unfed, flock-born and out of the flock.
  claim @males.count(it => it.is_wanderer()) == if @male_aside is none { 0 } else { 1 }
  claim @females.count(it => it.is_wanderer()) == if @female_aside is none { 0 } else { 1 }
  claim if @male_aside is some(aside) {
    aside.berries == 0
      and not aside.is_wanderer()
      and every male in @males { male.name != aside.name }
  }
  claim if @female_aside is some(aside) {
    aside.berries == 0
      and not aside.is_wanderer()
      and every female in @females { female.name != aside.name }
  }

pub Ground is Json

fn have_own_names(males: Males, females: Females) -> Bool {
  claim result == (males.all_distinct(it => it.name) and females.all_distinct(it => it.name))

  for later in 0..flock_size {
    for earlier in 0..later {
      if males[earlier].name == males[later].name { return false }
      if females[earlier].name == females[later].name { return false }
    }
  }

  true
}

pub fn Ground.new(take males: Males, take females: Females, take surfaces: Surfaces) -> Ground {
  require eaten(males, females) <= basket_size
  require have_own_names(males, females)
  require males.all(it => not it.is_wanderer())
  require females.all(it => not it.is_wanderer())

  Ground { males, females, surfaces }
}

pub fn Ground.berries_of(self, who: Who) -> Int {
  match who {
    :male(place) => @males[place].berries
    :female(place) => @females[place].berries
  }
}

pub fn Ground.name_of(self, who: Who) -> Text {
  match who {
    :male(place) => @males[place].name
    :female(place) => @females[place].name
  }
}

pub fn Ground.has_named(self, sex: Sex, name: Str) -> Bool {
  if sex == :male { @males.any(it => it.name == name) } else { @females.any(it => it.name == name) }
}

// What the male on this patch would dance, as things stand.
pub fn Ground.rehearse(self, patch: Patch) -> Performance {
  male = @males[Int(patch)]
  perform(male.name, male.genes.dance, male.energy(), @surfaces[Int(patch)])
}

spec fn have_same_aside(earlier: Ground, later: Ground) -> Bool {
  later.male_aside == earlier.male_aside and later.female_aside == earlier.female_aside
}
