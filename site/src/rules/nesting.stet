// Turns one spring's matches into the next spring's flock.
import random { Rng }
import ./animals { Female, Male, Parents, Sex, Year, female_name, male_name, wanderer_name }
import ./choosing { score }
import ./ground { Females, Ground, Males, basket_size }
import ./heredity {
  Genes, inherit_dance, inherit_taste, is_inherited_dance, is_inherited_taste, wild_genes,
}
import ./patches { Place, flock_size, patch_count }
import ./spring { Spring, differ_only_in_encores, is_record_of }
import ./steps { Surface }

pub fn first_flock(edit rng: Rng) -> Ground {
  males = List.filled_by(flock_size, place => Male {
    name: male_name(1, place),
    genes: wild_genes(edit rng),
  })

  females = List.filled_by(flock_size, place => Female {
    name: female_name(1, place),
    genes: wild_genes(edit rng),
  })

  Ground(males, females, List.filled(patch_count, Surface.earth))
}

// The place of the female who lays in each nest. She wants one nest, and another for each berry
// that she ate. If there aren't enough, the best fed go first, then the most impressed, and then
// the leftmost.
pub fn mothers(spring: Spring) -> List<Int> {
  claim is_fair_share(result, spring)

  // Eating more never leaves a female with fewer nests than another, and if none ate, none loses
  // out.
  claim every one, hers in spring.verdicts {
    every other, rivals in spring.verdicts {
      if hers.berries > rivals.berries { result.count_of(one) >= result.count_of(other) }
    }
  }

  claim if spring.verdicts.all(verdict => verdict.berries == 0) {
    every place: Place { result.has(place) }
  }

  queue = queue_for_nests(spring)
  var layers = List<Int>()
  for turn, place in queue {
    invariant min(turn, flock_size) <= layers.size <= flock_size
    invariant if spring.verdicts.all(verdict => verdict.berries == 0) { layers == queue[..turn] }
    invariant every layer in layers { 0 <= layer < flock_size }
    invariant every later in turn..flock_size { not layers.has(queue[later]) }
    invariant every earlier in 0..turn {
      (nests, wanted) =
        (layers.count_of(queue[earlier]), 1 + spring.verdicts[queue[earlier]].berries)
      nests == wanted
        or (nests < wanted
          and layers.size == flock_size
          and every later in earlier + 1..flock_size { not layers.has(queue[later]) })
    }

    layers.grow_by(min(1 + spring.verdicts[place].berries, flock_size - layers.size), place)
  }

  layers
}

fn queue_for_nests(spring: Spring) -> List<Int> {
  claim result.size == flock_size and every place in result { 0 <= place < flock_size }
  claim every place: Place { result.has(place) }
  claim every later, place in result {
    every earlier in 0..later { goes_before(result[earlier], place, spring) }
  }

  List.filled_by(flock_size, place => place).sorted_by(place => {
    verdict = spring.verdicts[place]
    (-verdict.berries, -score(verdict.taste, spring.program, verdict.choice))
  })
}

// Every nest is taken, and nobody has more than she wants. If a female has fewer, then those behind
// her have none.
pub spec fn is_fair_share(layers: [Int], spring: Spring) -> Bool {
  layers.size == flock_size
    and (every place in layers { 0 <= place < flock_size })
    and every place: Place {
      (nests, wanted) = (layers.count_of(place), 1 + spring.verdicts[place].berries)
      nests == wanted
        or (nests < wanted and every other: Place {
          if goes_before(place, other, spring) { not layers.has(other) }
        })
    }
}

spec fn goes_before(one: Place, other: Place, spring: Spring) -> Bool {
  (hers, rivals) = (spring.verdicts[one], spring.verdicts[other])
  her_points = hers.taste.score(spring.program[Int(hers.choice)].track)
  rivals_points = rivals.taste.score(spring.program[Int(rivals.choice)].track)
  if hers.berries != rivals.berries { return hers.berries > rivals.berries }
  if her_points != rivals_points { her_points > rivals_points } else { one < other }
}

pub fn nests_of(place: Place, spring: Spring) -> Int {
  claim result == mothers(spring).count_of(place)

  mothers(spring).count(mother => mother == place)
}

pub proof fn no_encore_changes_a_nest(one: Spring, other: Spring) {
  require differ_only_in_encores(one, other)
  claim every place: Place { nests_of(place, one) == nests_of(place, other) }

  only_one_share_is_fair(mothers(one), mothers(other), one)
}

proof fn only_one_share_is_fair(one: [Int], other: [Int], spring: Spring) {
  require is_fair_share(one, spring) and is_fair_share(other, spring)
  claim every place: Place { one.count_of(place) == other.count_of(place) }

  every_nest_is_counted(one)
  every_nest_is_counted(other)
}

proof fn every_nest_is_counted(layers: [Int]) {
  require every place in layers { 0 <= place < flock_size }
  claim range_list(0, flock_size).sum(place => layers.count_of(place)) == layers.size

  if layers.size > 0 {
    every_nest_is_counted(layers[1..])
    prove every place: Place {
      layers.count_of(place)
        == layers[1..].count_of(place) + (if layers[0] == place { 1 } else { 0 })
    }
  }
}

// Each nest hatches a son and a daughter, who turn up in `year` in no particular order.
pub fn next_flock(ground: Ground, spring: Spring, year: Year, edit rng: Rng) -> Ground {
  claim is_offspring(result, ground, spring)
  claim result.berries_left() == basket_size and result.surfaces == ground.surfaces
  claim every sex: Sex { not result.has_welcomed(sex) }
  claim every sex: Sex {
    not result.has_named(:male, wanderer_name(year, sex))
      and not result.has_named(:female, wanderer_name(year, sex))
  }

  var nests = mothers(spring).map(place => Nest {
    mother: ground.females[place],
    father: ground.males[Int(spring.verdicts[place].choice)],
  })

  spec laid = nests
  sons = hatch_sons(edit nests, year, edit rng)
  daughters = hatch_daughters(edit nests, year, edit rng)
  prove are_sons_of(sons, laid) and are_daughters_of(daughters, laid)
  proof animals.names_differ(year)
  Ground(sons, daughters, ground.surfaces)
}

fn hatch_sons(edit nests: [Nest], year: Year, edit rng: Rng) -> Males {
  require nests.size == flock_size
  claim are_sons_of(result, old nests) and is_permutation(nests, old nests)
  claim every place, son in result { son.berries == 0 and son.name == male_name(year, place) }
  claim every son in result { son.valley is none }

  rng.shuffle(edit nests)
  List.filled_by(flock_size, place => nests[place].son(male_name(year, place), edit rng))
}

fn hatch_daughters(edit nests: [Nest], year: Year, edit rng: Rng) -> Females {
  require nests.size == flock_size
  claim are_daughters_of(result, old nests)
  claim every daughter in result { daughter.valley is none }
  claim every place, daughter in result {
    daughter.berries == 0 and daughter.name == female_name(year, place)
  }

  rng.shuffle(edit nests)
  List.filled_by(flock_size, place => nests[place].daughter(female_name(year, place), edit rng))
}

// The sons can be paired off with the nests that they hatched in, and so can the daughters.
pub spec fn is_offspring(flock: Ground, ground: Ground, spring: Spring) -> Bool {
  nests = mothers(spring).map(place => Nest {
    mother: ground.females[place],
    father: ground.males[Int(spring.verdicts[place].choice)],
  })

  are_sons_of(flock.males, nests) and are_daughters_of(flock.females, nests)
}

spec fn are_sons_of(sons: Males, nests: [Nest]) -> Bool {
  any order: List<Nest> {
    is_permutation(order, nests)
      and order.size == sons.size
      and every place, son in sons { is_son_of(son, order[place]) }
  }
}

spec fn are_daughters_of(daughters: Females, nests: [Nest]) -> Bool {
  any order: List<Nest> {
    is_permutation(order, nests)
      and order.size == daughters.size
      and every place, daughter in daughters { is_daughter_of(daughter, order[place]) }
  }
}

spec fn is_son_of(son: Male, nest: Nest) -> Bool {
  opaque
  (mother, father) = (nest.mother, nest.father)
  son.parents == Parents { mother: mother.name, father: father.name }
    and is_inherited_dance(son.genes.dance, son.twist, father.genes.dance, mother.genes.dance)
    and is_inherited_taste(son.genes.taste, father.genes.taste, mother.genes.taste)
}

spec fn is_daughter_of(daughter: Female, nest: Nest) -> Bool {
  opaque
  (mother, father) = (nest.mother, nest.father)
  daughter.parents == Parents { mother: mother.name, father: father.name }
    and daughter.genes.dance == father.genes.dance
    and is_inherited_taste(daughter.genes.taste, father.genes.taste, mother.genes.taste)
}

// No chick is a stranger, or has a father who waited in the wings or whom its mother passed over.
pub proof fn every_chick_comes_of_a_match(flock: Ground, ground: Ground, spring: Spring) {
  require is_record_of(spring, ground) and is_offspring(flock, ground, spring)
  claim every son in flock.males { were_matched(son.parents, spring) }
  claim every daughter in flock.females { were_matched(daughter.parents, spring) }
}

// Whoever stepped aside, or isn't in the flock at all, doesn't dance, choose or have a chick.
pub proof fn outsiders_take_no_part(
  flock: Ground,
  ground: Ground,
  spring: Spring,
  him: Text,
  her: Text,
) {
  require is_record_of(spring, ground) and is_offspring(flock, ground, spring)
  require ground.male_aside?.name == him or not ground.has_named(:male, him)
  require ground.female_aside?.name == her or not ground.has_named(:female, her)
  claim every performance in spring.program { performance.name != him }
  claim every verdict in spring.verdicts { verdict.name != her }
  claim every son in flock.males { son.parents?.father != him and son.parents?.mother != her }
  claim every daughter in flock.females {
    daughter.parents?.father != him and daughter.parents?.mother != her
  }

  every_chick_comes_of_a_match(flock, ground, spring)
}

spec fn were_matched(parents: Parents?, spring: Spring) -> Bool {
  any verdict in spring.verdicts {
    parents == Parents { mother: verdict.name, father: spring.program[Int(verdict.choice)].name }
  }
}

type Nest { mother: Female, father: Male }

fn Nest.parents(self) -> Parents { Parents { mother: @mother.name, father: @father.name } }

fn Nest.son(self, name: Str, edit rng: Rng) -> Male {
  claim is_son_of(result, self) and result.berries == 0

  (dance, twist) = inherit_dance(@father.genes, @mother.genes, edit rng)
  taste = inherit_taste(@father.genes, @mother.genes, edit rng)
  Male { name, genes: Genes { dance, taste }, parents: @parents(), twist }
}

// She never dances, but her father's dance may be spliced into her sons'.
fn Nest.daughter(self, name: Str, edit rng: Rng) -> Female {
  claim is_daughter_of(result, self) and result.berries == 0

  taste = inherit_taste(@father.genes, @mother.genes, edit rng)
  Female { name, genes: Genes { dance: @father.genes.dance, taste }, parents: @parents() }
}
