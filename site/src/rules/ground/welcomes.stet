// Welcoming a wanderer into the flock, and sending one back.
part of ground

pub fn Ground.has_welcomed(self, sex: Sex) -> Bool {
  if sex == :male { @male_aside is not none } else { @female_aside is not none }
}

pub type Refusal = already_welcomed | too_few_berries

// The wanderer of this animal's sex takes its place.
pub fn Ground.welcome(edit self, pair: Pair, who: Who) -> Refusal? {
  spec purse = old @berries_left() + old @berries_of(who)
  spec is_in_flock = old @has_welcomed(who.sex()) or old @has_named(who.sex(), pair.name(who.sex()))
  claim (result == :already_welcomed) == is_in_flock
  claim (result is none) == (purse >= 4 and not is_in_flock)
  claim if result is none {
    @berries_left() == purse - 4 and @berries_of(who) == 0 and is_welcome(old self, self, pair, who)
  } else {
    identical(self, old self)
  }

  // If an older build has saved the game since a welcome, only the name tells of it.
  sex = who.sex()
  if @has_welcomed(sex) or @has_named(sex, pair.name(sex)) { return Refusal.already_welcomed }
  if @berries_left() + @berries_of(who) < welcome_price { return Refusal.too_few_berries }
  match who {
    :male(place) => {
      @male_aside = Male { ..@males[place], berries: 0 }
      @males[place] = pair.male()
    }
    :female(place) => {
      @female_aside = Female { ..@females[place], berries: 0 }
      @females[place] = pair.female()
    }
  }

  none
}

// Where the wanderer of this sex stands, if it has been welcomed.
pub fn Ground.wanderers_place(self, sex: Sex) -> Place? {
  claim (result is not none) == @has_welcomed(sex)
  claim if result is some(place) {
    (if sex == :male { @males[place].valley } else { @females[place].valley }) is not none
  }

  match sex {
    :male => try @males.find_where(it => it.valley is not none)
    :female => try @females.find_where(it => it.valley is not none)
  }
}

pub fn Ground.welcome_of(self, sex: Sex) -> Welcome? {
  claim (result is not none) == @has_welcomed(sex)
  claim if result is some(welcome) {
    if sex == :male {
      @male_aside?.name == welcome.instead_of
        and any male in @males { male.name == welcome.name and male.valley == welcome.valley }
    } else {
      @female_aside?.name == welcome.instead_of and any female in @females {
        female.name == welcome.name and female.valley == welcome.valley
      }
    }
  }

  place = try @wanderers_place(sex)
  (name, valley, aside) = match sex {
    :male => (@males[place].name, @males[place].valley, @male_aside?.name)
    :female => (@females[place].name, @females[place].valley, @female_aside?.name)
  }

  Welcome { name, valley: try valley, instead_of: try aside }
}

pub fn Ground.send_back(edit self, sex: Sex) {
  claim not @has_welcomed(sex)
  claim if old @wanderers_place(sex) is some(place) {
    @berries_left() == old @berries_left() + 4 + (old self).berries_of(Who(sex, place))
      and differs_only_at(old self, self, Who(sex, place))
      and if sex == :male {
        old @male_aside == @males[place]
      } else {
        old @female_aside == @females[place]
      }
  } else {
    identical(self, old self)
  }

  place = @wanderers_place(sex) else return
  match sex {
    :male => @males[place] = @male_aside.take() else panic("nobody stepped aside for him")
    :female => @females[place] = @female_aside.take() else panic("nobody stepped aside for her")
  }
}

// That animal has stepped aside, the wanderer is in its place, and nothing else has changed.
spec fn is_welcome(earlier: Ground, later: Ground, pair: Pair, who: Who) -> Bool {
  differs_only_at(earlier, later, who) and match who {
    :male(place) => later.male_aside == Male { ..earlier.males[place], berries: 0 }
      and later.males[place]
        == Male { name: pair.name(:male), genes: pair.genes(), valley: pair.valley }
    :female(place) => later.female_aside == Female { ..earlier.females[place], berries: 0 }
      and later.females[place]
        == Female { name: pair.name(:female), genes: pair.genes(), valley: pair.valley }
  }
}

spec fn differs_only_at(earlier: Ground, later: Ground, who: Who) -> Bool {
  later.surfaces == earlier.surfaces
    and (who is :male(_) or later.male_aside == earlier.male_aside)
    and (who is :female(_) or later.female_aside == earlier.female_aside)
    and every place: Place {
      (who == :male(place) or later.males[place] == earlier.males[place])
        and (who == :female(place) or later.females[place] == earlier.females[place])
    }
}
