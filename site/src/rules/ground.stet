// The ground before the dancing starts, and all that its keeper may do to it.
import json { Json }
import ./animals { Female, Male, Sex, Who, energy_per_berry, female_appetite, male_appetite }
import ./dancing { Performance, perform }
import ./patches { Patch, Place, flock_size, patch_count }
import ./steps { Surface, effort }
import ./wanderers { Pair, Welcome, welcome_price }

pub const basket_size = 20

pub type Males = List<Male> where it.size == flock_size
pub type Females = List<Female> where it.size == flock_size
pub type Surfaces = List<Surface> where it.size == patch_count

pub type Ground {
  pub readonly males: Males,
  pub readonly females: Females,
  pub readonly surfaces: Surfaces,
  // These two have stepped aside for wanderers, and are kept only so that they can return.
  pub readonly male_aside: Male? = none,
  pub readonly female_aside: Female? = none,
}
  // The meals and the welcomes never come to more than the basket held.
  claim eaten(@males, @females) + paid(@males, @females) <= basket_size
  // The lists, the slabs and a chick's parentage all tell the animals of a sex apart by name.
  claim have_own_names(@males, @females)
  // Somebody has stepped aside for each wanderer, and is unfed, flock-born and out of the flock.
  claim @males.count(it => it.valley is not none) == if @male_aside is none { 0 } else { 1 }
  claim @females.count(it => it.valley is not none) == if @female_aside is none { 0 } else { 1 }
  claim if @male_aside is some(aside) {
    aside.berries == 0 and aside.valley is none and every male in @males { male.name != aside.name }
  }
  claim if @female_aside is some(aside) {
    aside.berries == 0
      and aside.valley is none
      and every female in @females { female.name != aside.name }
  }

pub Ground is Json

fn eaten(males: [Male], females: [Female]) -> Int {
  males.sum(male => male.berries) + females.sum(female => female.berries)
}

fn paid(males: [Male], females: [Female]) -> Int {
  welcome_price
    * (males.count(it => it.valley is not none) + females.count(it => it.valley is not none))
}

fn have_own_names(males: Males, females: Females) -> Bool {
  claim result == (males.all_distinct(it => it.name) and females.all_distinct(it => it.name))

  for later in 0..flock_size {
    for earlier in 0..later {
      if males[earlier].name == males[later].name { return false }
      if females[earlier].name == females[later].name { return false }
    }
  }

  true
}

pub fn Ground.new(take males: Males, take females: Females, take surfaces: Surfaces) -> Ground {
  require eaten(males, females) <= basket_size
  require have_own_names(males, females)
  require males.all(it => it.valley is none)
  require females.all(it => it.valley is none)

  Ground { males, females, surfaces }
}

pub fn Ground.berries_left(self) -> Int {
  basket_size - eaten(@males, @females) - paid(@males, @females)
}

pub proof fn every_berry_is_counted(ground: Ground) {
  spec meals = ground.males.sum(it => it.berries) + ground.females.sum(it => it.berries)
  spec for_him = if ground.has_welcomed(:male) { 4 } else { 0 }
  spec for_her = if ground.has_welcomed(:female) { 4 } else { 0 }
  claim meals + for_him + for_her + ground.berries_left() == 20
  claim meals >= 0 and ground.berries_left() >= 0
}

pub fn Ground.berries_of(self, who: Who) -> Int {
  match who {
    :male(place) => @males[place].berries
    :female(place) => @females[place].berries
  }
}

pub fn Ground.name_of(self, who: Who) -> Text {
  match who {
    :male(place) => @males[place].name
    :female(place) => @females[place].name
  }
}

pub fn Ground.can_feed(self, who: Who) -> Bool {
  // Only an empty basket or a full stomach stands in the way.
  claim result
    == (eaten(@males, @females) + paid(@males, @females) < basket_size and match who {
      :male(place) => @males[place].berries < male_appetite
      :female(place) => @females[place].berries < female_appetite
    })

  appetite = if who is :male(_) { male_appetite } else { female_appetite }
  @berries_left() > 0 and @berries_of(who) < appetite
}

pub fn Ground.feed(edit self, who: Who) {
  claim @berries_of(who) == old @berries_of(who) + (if old @can_feed(who) { 1 } else { 0 })
  claim @berries_left() == old @berries_left() - (if old @can_feed(who) { 1 } else { 0 })
  claim leaves_others_alone(old self, self, who)

  if not @can_feed(who) { return }
  match who {
    :male(place) => @males[place].berries += 1
    :female(place) => @females[place].berries += 1
  }
}

pub fn Ground.take_back(edit self, who: Who) {
  claim @berries_of(who) == max(old @berries_of(who) - 1, 0)
  claim leaves_others_alone(old self, self, who)

  if @berries_of(who) == 0 { return }
  match who {
    :male(place) => @males[place].berries -= 1
    :female(place) => @females[place].berries -= 1
  }
}

spec fn have_same_aside(earlier: Ground, later: Ground) -> Bool {
  later.male_aside == earlier.male_aside and later.female_aside == earlier.female_aside
}

// The same animals stand in the same places, on the same surfaces.
spec fn differs_only_in_berries(earlier: Ground, later: Ground) -> Bool {
  later.surfaces == earlier.surfaces and have_same_aside(earlier, later) and every place: Place {
    Male { ..later.males[place], berries: 0 } == Male { ..earlier.males[place], berries: 0 }
      and Female { ..later.females[place], berries: 0 }
        == Female { ..earlier.females[place], berries: 0 }
  }
}

spec fn leaves_others_alone(earlier: Ground, later: Ground, who: Who) -> Bool {
  differs_only_in_berries(earlier, later) and every other: Who {
    other == who or later.berries_of(other) == earlier.berries_of(other)
  }
}

// What the male on this patch would dance, as things stand.
pub fn Ground.rehearse(self, patch: Patch) -> Performance {
  male = @males[Int(patch)]
  perform(male.name, male.genes.dance, male.energy(), @surfaces[Int(patch)])
}

// The worst-fed dancer who needs another berry to finish, and can be given one.
pub fn Ground.neediest(self) -> Who? {
  claim (result is none) == every patch: Patch { not @is_needy(patch) }
  claim if result is some(who) {
    any patch: Patch { who == :male(Int(patch)) and @is_needy(patch) }
  }

  claim if result is some(who) {
    every patch: Patch {
      if @is_needy(patch) { @berries_of(who) <= @males[Int(patch)].berries }
    }
  }

  needy = Patch.all.filter(patch => @needs_berry(patch))
  worst_fed = try needy.min_by(patch => @males[Int(patch)].berries)
  Who.male(Int(worst_fed))
}

fn Ground.needs_berry(self, patch: Patch) -> Bool {
  claim result == @is_needy(patch)
  claim never panics

  @rehearse(patch).ran_out() and @can_feed(:male(Int(patch)))
}

spec fn Ground.is_needy(self, patch: Patch) -> Bool {
  @spare_energy(patch) < 0 and @can_feed(:male(Int(patch)))
}

// What the male on this patch would have left after his whole dance. It's negative if he's short.
spec fn Ground.spare_energy(self, patch: Patch) -> Int {
  male = @males[Int(patch)]
  male.energy() - effort(@surfaces[Int(patch)], male.genes.dance)
}

// No dancer has lost a berry. One who has gained some needed the last of them, and is at most one
// ahead of any dancer who's still short.
spec fn is_fair_feeding(earlier: Ground, later: Ground) -> Bool {
  every patch: Patch {
    (had, has) = (earlier.males[Int(patch)].berries, later.males[Int(patch)].berries)
    has == had
      or (has > had and later.spare_energy(patch) < energy_per_berry and every rival: Patch {
        later.spare_energy(rival) >= 0 or has <= later.males[Int(rival)].berries + 1
      })
  }
}

pub fn Ground.feed_dancers(edit self) {
  // Every dancer can then finish, unless he's full or the basket is empty.
  claim every patch: Patch { not @is_needy(patch) }
  claim is_fair_feeding(old self, self)
  claim differs_only_in_berries(old self, self)
  claim @females == old @females and @males[patch_count..] == old @males[patch_count..]
  claim terminates

  while @neediest() is some(who) {
    decreases @berries_left()

    @feed(who)
  }
}

pub fn Ground.resurface(edit self, patch: Patch, surface: Surface) {
  claim every other: Patch {
    @surfaces[Int(other)] == if other == patch { surface } else { old @surfaces[Int(other)] }
  }

  claim @males == old @males and @females == old @females and have_same_aside(old self, self)

  @surfaces[Int(patch)] = surface
}

pub fn Ground.swap_males(edit self, one: Place, other: Place) {
  claim is_permutation(@males, old @males)
  claim @males[one] == old @males[other] and @males[other] == old @males[one]
  claim every place: Place {
    place == one or place == other or @males[place] == old @males[place]
  }

  claim @females == old @females and @surfaces == old @surfaces and have_same_aside(old self, self)

  @males.swap(one, other)
}

// The males in between each shift along by one.
pub fn Ground.move_male(edit self, from: Place, to: Place) {
  claim is_permutation(@males, old @males)
  claim @males[to] == old @males[from]
  claim @males[..to] + @males[to + 1..] == old @males[..from] + old @males[from + 1..]
  claim @females == old @females and @surfaces == old @surfaces and have_same_aside(old self, self)

  var others: List<Male> = @males
  male = others.remove(from)
  others.insert(to, male)
  @males = others
}

pub fn Ground.has_welcomed(self, sex: Sex) -> Bool {
  if sex == :male { @male_aside is not none } else { @female_aside is not none }
}

pub fn Ground.has_named(self, sex: Sex, name: Str) -> Bool {
  if sex == :male { @males.any(it => it.name == name) } else { @females.any(it => it.name == name) }
}

pub type Refusal = already_welcomed | too_few_berries

// The wanderer of this animal's sex takes its place.
pub fn Ground.welcome(edit self, pair: Pair, who: Who) -> Refusal? {
  spec purse = old @berries_left() + old @berries_of(who)
  spec is_in_flock = old @has_welcomed(who.sex()) or old @has_named(who.sex(), pair.name(who.sex()))
  claim (result == :already_welcomed) == is_in_flock
  claim (result is none) == (purse >= 4 and not is_in_flock)
  claim if result is none {
    @berries_left() == purse - 4 and @berries_of(who) == 0 and is_welcome(old self, self, pair, who)
  } else {
    identical(self, old self)
  }

  // If an older build has saved the game since a welcome, only the name tells of it.
  sex = who.sex()
  if @has_welcomed(sex) or @has_named(sex, pair.name(sex)) { return Refusal.already_welcomed }
  if @berries_left() + @berries_of(who) < welcome_price { return Refusal.too_few_berries }
  match who {
    :male(place) => {
      @male_aside = Male { ..@males[place], berries: 0 }
      @males[place] = pair.male()
    }
    :female(place) => {
      @female_aside = Female { ..@females[place], berries: 0 }
      @females[place] = pair.female()
    }
  }

  none
}

// That animal has stepped aside, the wanderer is in its place, and nothing else has changed.
spec fn is_welcome(earlier: Ground, later: Ground, pair: Pair, who: Who) -> Bool {
  differs_only_at(earlier, later, who) and match who {
    :male(place) => later.male_aside == Male { ..earlier.males[place], berries: 0 }
      and later.males[place]
        == Male { name: pair.name(:male), genes: pair.genes(), valley: pair.valley }
    :female(place) => later.female_aside == Female { ..earlier.females[place], berries: 0 }
      and later.females[place]
        == Female { name: pair.name(:female), genes: pair.genes(), valley: pair.valley }
  }
}

spec fn differs_only_at(earlier: Ground, later: Ground, who: Who) -> Bool {
  later.surfaces == earlier.surfaces
    and (who is :male(_) or later.male_aside == earlier.male_aside)
    and (who is :female(_) or later.female_aside == earlier.female_aside)
    and every place: Place {
      (who == :male(place) or later.males[place] == earlier.males[place])
        and (who == :female(place) or later.females[place] == earlier.females[place])
    }
}

// Where the wanderer of this sex stands, if it has been welcomed.
pub fn Ground.wanderers_place(self, sex: Sex) -> Place? {
  claim (result is not none) == @has_welcomed(sex)
  claim if result is some(place) {
    (if sex == :male { @males[place].valley } else { @females[place].valley }) is not none
  }

  match sex {
    :male => try @males.find_where(it => it.valley is not none)
    :female => try @females.find_where(it => it.valley is not none)
  }
}

pub fn Ground.welcome_of(self, sex: Sex) -> Welcome? {
  claim (result is not none) == @has_welcomed(sex)
  claim if result is some(welcome) {
    if sex == :male {
      @male_aside?.name == welcome.instead_of
        and any male in @males { male.name == welcome.name and male.valley == welcome.valley }
    } else {
      @female_aside?.name == welcome.instead_of and any female in @females {
        female.name == welcome.name and female.valley == welcome.valley
      }
    }
  }

  place = try @wanderers_place(sex)
  (name, valley, aside) = match sex {
    :male => (@males[place].name, @males[place].valley, @male_aside?.name)
    :female => (@females[place].name, @females[place].valley, @female_aside?.name)
  }

  Welcome { name, valley: try valley, instead_of: try aside }
}

pub fn Ground.send_back(edit self, sex: Sex) {
  claim not @has_welcomed(sex)
  claim if old @wanderers_place(sex) is some(place) {
    @berries_left() == old @berries_left() + 4 + (old self).berries_of(Who(sex, place))
      and differs_only_at(old self, self, Who(sex, place))
      and if sex == :male {
        old @male_aside == @males[place]
      } else {
        old @female_aside == @females[place]
      }
  } else {
    identical(self, old self)
  }

  place = @wanderers_place(sex) else return
  match sex {
    :male => @males[place] = @male_aside.take() else panic("nobody stepped aside for him")
    :female => @females[place] = @female_aside.take() else panic("nobody stepped aside for her")
  }
}
