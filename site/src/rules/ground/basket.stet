// The spring's berries, and giving or taking back one of them.
part of ground

pub const basket_size = 20

fn eaten(males: [Male], females: [Female]) -> Int {
  males.sum(male => male.berries) + females.sum(female => female.berries)
}

fn paid(males: [Male], females: [Female]) -> Int {
  welcome_price * (males.count(it => it.is_wanderer()) + females.count(it => it.is_wanderer()))
}

pub fn Ground.berries_left(self) -> Int {
  basket_size - eaten(@males, @females) - paid(@males, @females)
}

pub fn Ground.can_feed(self, who: Who) -> Bool {
  // Only an empty basket or a full stomach stands in the way.
  claim result
    == (eaten(@males, @females) + paid(@males, @females) < basket_size and match who {
      :male(place) => @males[place].berries < male_appetite
      :female(place) => @females[place].berries < female_appetite
    })

  appetite = if who is :male(_) { male_appetite } else { female_appetite }
  @berries_left() > 0 and @berries_of(who) < appetite
}

pub fn Ground.feed(edit self, who: Who) {
  claim @berries_of(who) == old @berries_of(who) + (if old @can_feed(who) { 1 } else { 0 })
  claim @berries_left() == old @berries_left() - (if old @can_feed(who) { 1 } else { 0 })
  claim leaves_others_alone(old self, self, who)

  if not @can_feed(who) { return }
  match who {
    :male(place) => @males[place].berries += 1
    :female(place) => @females[place].berries += 1
  }
}

pub fn Ground.take_back(edit self, who: Who) {
  claim @berries_of(who) == max(old @berries_of(who) - 1, 0)
  claim leaves_others_alone(old self, self, who)

  if @berries_of(who) == 0 { return }
  match who {
    :male(place) => @males[place].berries -= 1
    :female(place) => @females[place].berries -= 1
  }
}

pub proof fn every_berry_is_counted(ground: Ground) {
  spec meals = ground.males.sum(it => it.berries) + ground.females.sum(it => it.berries)
  spec for_him = if ground.has_welcomed(:male) { 4 } else { 0 }
  spec for_her = if ground.has_welcomed(:female) { 4 } else { 0 }
  claim meals + for_him + for_her + ground.berries_left() == 20
  claim meals >= 0 and ground.berries_left() >= 0
}

// The same animals stand in the same places, on the same surfaces.
spec fn differs_only_in_berries(earlier: Ground, later: Ground) -> Bool {
  later.surfaces == earlier.surfaces and have_same_aside(earlier, later) and every place: Place {
    Male { ..later.males[place], berries: 0 } == Male { ..earlier.males[place], berries: 0 }
      and Female { ..later.females[place], berries: 0 }
        == Female { ..earlier.females[place], berries: 0 }
  }
}

spec fn leaves_others_alone(earlier: Ground, later: Ground, who: Who) -> Bool {
  differs_only_in_berries(earlier, later) and every other: Who {
    other == who or later.berries_of(other) == earlier.berries_of(other)
  }
}
