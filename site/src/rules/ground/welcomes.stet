// Welcoming a wanderer into the flock, and sending one back.
part of ground

pub type Refusal = already_welcomed | too_few_berries

// The wanderer of this animal's sex takes its place.
pub fn Ground.welcome(edit self, pair: Pair, who: Who) -> Refusal? {
  spec purse = old @berries_left() + old @berries_of(who)
  spec is_in_flock = old @has_welcomed(who.sex()) or old @has_named(who.sex(), pair.name(who.sex()))
  claim (result == :already_welcomed) == is_in_flock
  claim (result is none) == (purse >= 4 and not is_in_flock)
  claim if result is none {
    @berries_left() == purse - 4 and @berries_of(who) == 0 and is_welcome(old self, self, pair, who)
  } else {
    identical(self, old self)
  }

  // If an older build has saved the game since a welcome, only the name tells of it.
  sex = who.sex()
  if @has_welcomed(sex) or @has_named(sex, pair.name(sex)) { return Refusal.already_welcomed }
  if @berries_left() + @berries_of(who) < welcome_price { return Refusal.too_few_berries }
  match who {
    :male(place) => step_aside(edit @males[place], edit @male_aside, pair.male())
    :female(place) => step_aside(edit @females[place], edit @female_aside, pair.female())
  }

  none
}

pub fn Ground.send_back(edit self, sex: Sex) {
  claim not @has_welcomed(sex)
  claim if old @wanderers_place(sex) is some(place) {
    @berries_left() == old @berries_left() + 4 + (old self).berries_of(Who(sex, place))
      and differs_only_at(old self, self, Who(sex, place))
      and animal_aside(old self, sex) == animal_at(self, Who(sex, place))
  } else {
    identical(self, old self)
  }

  place = @wanderers_place(sex) else return
  match sex {
    :male => step_back_in(edit @males[place], edit @male_aside)
    :female => step_back_in(edit @females[place], edit @female_aside)
  }
}

fn step_aside<A: Eater>(edit member: A, edit aside: A?, take wanderer: A) {
  aside = replace(edit member, wanderer).unfed()
}

fn step_back_in<A: Owned>(edit member: A, edit aside: A?) {
  member = aside.take() else panic("nobody stepped aside")
}

pub fn Ground.has_welcomed(self, sex: Sex) -> Bool {
  if sex == :male { @male_aside is not none } else { @female_aside is not none }
}

// Where the wanderer of this sex stands, if it has been welcomed.
pub fn Ground.wanderers_place(self, sex: Sex) -> Place? {
  claim (result is not none) == @has_welcomed(sex)
  claim if result is some(place) { animal_at(self, Who(sex, place)).valley is not none }

  for place in 0..flock_size {
    if @is_wanderer(Who(sex, place)) { return place }
  }

  none
}

pub fn Ground.welcome_of(self, sex: Sex) -> Welcome? {
  claim (result is not none) == @has_welcomed(sex)
  claim if result is some(welcome) {
    animal_aside(self, sex)?.name == welcome.instead_of and any place: Place {
      wanderer = animal_at(self, Who(sex, place))
      wanderer.name == welcome.name and wanderer.valley == welcome.valley
    }
  }

  who = Who(sex, try @wanderers_place(sex))
  Welcome { name: @name_of(who), valley: try @valley_of(who), instead_of: try @name_aside(sex) }
}

fn Ground.is_wanderer(self, who: Who) -> Bool {
  match who {
    :male(place) => @males[place].is_wanderer()
    :female(place) => @females[place].is_wanderer()
  }
}

fn Ground.valley_of(self, who: Who) -> Craze? {
  match who {
    :male(place) => @males[place].valley
    :female(place) => @females[place].valley
  }
}

fn Ground.name_aside(self, sex: Sex) -> Text? {
  if sex == :male { @male_aside?.name } else { @female_aside?.name }
}

// That animal has stepped aside, the wanderer is in its place, and nothing else has changed.
spec fn is_welcome(earlier: Ground, later: Ground, pair: Pair, who: Who) -> Bool {
  differs_only_at(earlier, later, who)
    and animal_aside(later, who.sex()) == Animal { ..animal_at(earlier, who), berries: 0 }
    and animal_at(later, who)
      == Animal { name: pair.name(who.sex()), genes: pair.genes(), valley: pair.valley }
}

spec fn differs_only_at(earlier: Ground, later: Ground, who: Who) -> Bool {
  later.surfaces == earlier.surfaces
    and (every sex: Sex {
      sex == who.sex() or animal_aside(later, sex) == animal_aside(earlier, sex)
    })
    and every other: Who {
      other == who or animal_at(later, other) == animal_at(earlier, other)
    }
}

// All that a male or a female has, so that a claim can be made once of both. The code looks them up
// for itself, so that one slip can't change it and its claims.
spec data Animal {
  name: Text,
  genes: Genes,
  parents: Parents? = none,
  twist: Twist = :copied,
  berries: Int = 0,
  valley: Craze? = none,
}

spec fn animal_at(ground: Ground, who: Who) -> Animal {
  match who {
    :male(place) => from_male(ground.males[place])
    :female(place) => from_female(ground.females[place])
  }
}

spec fn animal_aside(ground: Ground, sex: Sex) -> Animal? {
  if sex == :male { from_male(try ground.male_aside) } else { from_female(try ground.female_aside) }
}

spec fn from_male(male: Male) -> Animal {
  Male { name, genes, parents, twist, berries, valley } = male
  Animal { name, genes, parents, twist, berries, valley }
}

spec fn from_female(female: Female) -> Animal {
  Female { name, genes, parents, berries, valley } = female
  Animal { name, genes, parents, berries, valley }
}
