// The record of one spring: who was welcomed, what each male danced, and whom each female chose.
import json { Json }
import ./animals { Male, Sex, energy_per_berry, male_appetite, unfed_energy }
import ./choosing { Program, Verdict, choose, is_her_best, is_nearest_of_her_best }
import ./dancing { Performance }
import ./ground { Ground, basket_size }
import ./patches { Patch, flock_size, lookout_at, patch_count }
import ./wanderers { Welcome, genes_from, welcome_price }

// One verdict for each female, in the order of their places.
type Verdicts = List<Verdict> where it.size == flock_size

pub type Spring {
  pub readonly program: Program,
  pub readonly verdicts: Verdicts,
  pub readonly male_welcome: Welcome? = none,
  pub readonly female_welcome: Welcome? = none,
}
  // Every female chose a dance that she watched, and watched none that she scored higher.
  claim every verdict in @verdicts {
    is_her_best(verdict.taste, verdict.lookout, @program, verdict.choice)
  }
  // She watched from where her place is.
  claim every place, verdict in @verdicts { verdict.lookout == lookout_at(place) }
  // Every dancer had the energy of some meal, and the meals and the welcomes came out of one
  // basket.
  claim every performance in @program {
    any berries in 0..=male_appetite {
      performance.energy == unfed_energy + energy_per_berry * berries
    }
  }
  claim @program.sum(berries_behind)
      + @verdicts.sum(verdict => verdict.berries)
      + price_of(@male_welcome)
      + price_of(@female_welcome)
    <= basket_size
  // The encores are the favorites', unless the spring was held before there were any.
  claim @program.all(performance => performance.encore is none)
    or every place, performance in @program {
      (performance.encore is not none) == is_favorite(Patch.all[place], @verdicts)
    }

pub Spring is Json

fn is_favorite(patch: Patch, verdicts: [Verdict]) -> Bool {
  won = verdicts.count(verdict => verdict.choice == patch)
  Patch.all.all(rival => verdicts.count(verdict => verdict.choice == rival) <= won)
}

fn berries_behind(performance: Performance) -> Int {
  (performance.energy - unfed_energy) / energy_per_berry
}

fn price_of(welcome: Welcome?) -> Int {
  if welcome is none { 0 } else { welcome_price }
}

pub fn Spring.held_on(ground: Ground) -> Spring {
  claim is_record_of(result, ground)
  claim ties_go_to_the_nearest(result)
  claim favorites_give_encores(result)

  judged: Program = List.filled_by(patch_count, place => ground.rehearse(Patch.all[place]))
  verdicts = List.filled_by(flock_size, place => {
    female = ground.females[place]
    (taste, lookout) = (female.genes.taste, lookout_at(place))
    Verdict {
      name: female.name,
      taste,
      berries: female.berries,
      lookout,
      choice: choose(taste, place, judged),
    }
  })

  program: Program = List.filled_by(patch_count, place => {
    if is_favorite(Patch.all[place], verdicts) {
      judged[place].with_encore()
    } else {
      judged[place]
    }
  })

  proof meals_fit_the_basket(ground, program, verdicts)
  Spring {
    program,
    verdicts,
    male_welcome: ground.welcome_of(:male),
    female_welcome: ground.welcome_of(:female),
  }
}

proof fn meals_fit_the_basket(ground: Ground, program: Program, verdicts: Verdicts) {
  require every place, performance in program { performance.energy == ground.males[place].energy() }
  require every place, verdict in verdicts { verdict.berries == ground.females[place].berries }
  claim program.sum(berries_behind)
      + verdicts.sum(verdict => verdict.berries)
      + price_of(ground.welcome_of(:male))
      + price_of(ground.welcome_of(:female))
    <= basket_size

  prove program.sum(berries_behind) == ground.males[..patch_count].sum(male => male.berries)
}

// Each track belongs to the male who stood on that patch, with the food and the surface that he
// had. Each female judged by her own taste, from where she stood. The welcomes are those that
// stood.
pub spec fn is_record_of(spring: Spring, ground: Ground) -> Bool {
  males_match = every place, performance in spring.program {
    performance.name == ground.males[place].name
      and performance.dance == ground.males[place].genes.dance
      and performance.energy == ground.males[place].energy()
      and performance.surface == ground.surfaces[place]
  }

  females_match = every place, verdict in spring.verdicts {
    verdict.name == ground.females[place].name
      and verdict.taste == ground.females[place].genes.taste
      and verdict.berries == ground.females[place].berries
      and verdict.lookout == lookout_at(place)
  }

  males_match
    and females_match
    and every sex: Sex { spring.welcome_of(sex) == ground.welcome_of(sex) }
}

// This can't be a claim of the type, since a save may hold springs that broke ties another way.
pub spec fn ties_go_to_the_nearest(spring: Spring) -> Bool {
  every place, verdict in spring.verdicts {
    is_nearest_of_her_best(verdict.taste, place, spring.program, verdict.choice)
  }
}

// A male has an encore just if no rival won more females. A save may hold springs that had none.
pub spec fn favorites_give_encores(spring: Spring) -> Bool {
  every patch: Patch {
    is_beaten = any rival: Patch {
      spring.verdicts.count(it => it.choice == rival)
        > spring.verdicts.count(it => it.choice == patch)
    }

    (spring.program[Int(patch)].encore is none) == is_beaten
  }
}

pub spec fn differ_only_in_encores(one: Spring, other: Spring) -> Bool {
  one.verdicts == other.verdicts and every place, performance in one.program {
    performance.is_same_but_for_encore(other.program[place])
  }
}

pub fn Spring.dancer_on(self, patch: Patch) -> read Performance { @program[Int(patch)] }

pub fn Spring.welcome_of(self, sex: Sex) -> Welcome? {
  if sex == :male { @male_welcome } else { @female_welcome }
}

pub fn Spring.has_wanderers(self) -> Bool { Sex.all.any(sex => @welcome_of(sex) is not none) }

pub fn Spring.is_wanderer(self, sex: Sex, name: Str) -> Bool { @welcome_of(sex)?.name == name }

// The male who was welcomed, if he wasn't given a patch.
pub fn Spring.wanderer_in_wings(self) -> Male? {
  welcome = try @male_welcome
  if @program.any(performance => performance.name == welcome.name) { return none }
  Male { name: welcome.name, genes: genes_from(welcome.valley), valley: welcome.valley }
}

pub fn Spring.longest_track(self) -> Int {
  @program.map(performance => performance.track.size).max() else 0
}

pub fn Spring.most_marks(self) -> Int {
  @program.map(performance => performance.marks().size).max() else 0
}

pub fn Spring.longest_encore(self) -> Int {
  @program.map(performance => performance.encore?.size else 0).max() else 0
}

// The names of the females who chose this patch's dancer.
pub fn Spring.admirers(self, patch: Patch) -> List<Text> {
  @verdicts.filter(verdict => verdict.choice == patch).map(verdict => verdict.name)
}

// The patches of the males who won the most females. A spring from before encores has them too.
pub fn Spring.favorites(self) -> List<Patch> {
  claim not result.is_empty()

  Patch.all.filter(patch => is_favorite(patch, @verdicts))
}
