// Turns one spring's matches into the next spring's flock.
import random { Rng }
import ./animals { Female, Male, Parents, female_name, male_name }
import ./choosing { score }
import ./ground { Ground }
import ./heredity { Genes, inherit_dance, inherit_taste, wild_genes }
import ./patches { Place, flock_size, patch_count }
import ./spring { Spring }
import ./steps { Surface }

pub fn first_flock(edit rng: Rng) -> Ground {
  males = List.filled_by(flock_size, place => Male {
    name: male_name(1, place),
    genes: wild_genes(edit rng),
  })

  females = List.filled_by(flock_size, place => Female {
    name: female_name(1, place),
    genes: wild_genes(edit rng),
  })

  Ground(males, females, List.filled(patch_count, Surface.earth))
}

// The place of the female who lays in each nest. She wants one nest, and another for each berry
// that she ate. If there aren't enough, the best fed go first, then the most impressed, and then
// the leftmost.
pub fn mothers(spring: Spring) -> List<Int> {
  claim is_fair_share(result, spring)

  // Eating more never leaves a female with fewer nests than another, and if none ate, none loses
  // out.
  claim every one, hers in spring.verdicts {
    every other, rivals in spring.verdicts {
      if hers.berries > rivals.berries { result.count_of(one) >= result.count_of(other) }
    }
  }

  claim if spring.verdicts.all(verdict => verdict.berries == 0) {
    every place: Place { result.has(place) }
  }

  queue = queue_for_nests(spring)
  var layers = List<Int>()
  for turn, place in queue {
    invariant min(turn, flock_size) <= layers.size <= flock_size
    invariant if spring.verdicts.all(verdict => verdict.berries == 0) { layers == queue[..turn] }
    invariant every layer in layers { 0 <= layer < flock_size }
    invariant every later in turn..flock_size { not layers.has(queue[later]) }
    invariant every earlier in 0..turn {
      (nests, wanted) =
        (layers.count_of(queue[earlier]), 1 + spring.verdicts[queue[earlier]].berries)
      nests == wanted
        or (nests < wanted
          and layers.size == flock_size
          and every later in earlier + 1..flock_size { not layers.has(queue[later]) })
    }

    layers.grow_by(min(1 + spring.verdicts[place].berries, flock_size - layers.size), place)
  }

  layers
}

fn queue_for_nests(spring: Spring) -> List<Int> {
  claim result.size == flock_size and every place in result { 0 <= place < flock_size }
  claim every place: Place { result.has(place) }
  claim every later, place in result {
    every earlier in 0..later { goes_before(result[earlier], place, spring) }
  }

  List.filled_by(flock_size, place => place).sorted_by(place => {
    verdict = spring.verdicts[place]
    (-verdict.berries, -score(verdict.taste, spring.program, verdict.choice))
  })
}

// Every nest is taken, and nobody has more than she wants. If a female has fewer, then those behind
// her have none.
pub spec fn is_fair_share(layers: [Int], spring: Spring) -> Bool {
  layers.size == flock_size
    and (every place in layers { 0 <= place < flock_size })
    and every place: Place {
      (nests, wanted) = (layers.count_of(place), 1 + spring.verdicts[place].berries)
      nests == wanted
        or (nests < wanted and every other: Place {
          if goes_before(place, other, spring) { not layers.has(other) }
        })
    }
}

spec fn goes_before(one: Place, other: Place, spring: Spring) -> Bool {
  (hers, rivals) = (spring.verdicts[one], spring.verdicts[other])
  her_points = hers.taste.score(spring.program[Int(hers.choice)].track)
  rivals_points = rivals.taste.score(spring.program[Int(rivals.choice)].track)
  if hers.berries != rivals.berries { return hers.berries > rivals.berries }
  if her_points != rivals_points { her_points > rivals_points } else { one < other }
}

pub fn nests_of(place: Place, spring: Spring) -> Int {
  claim result == mothers(spring).count_of(place)

  mothers(spring).count(mother => mother == place)
}

// Each nest hatches a son and a daughter, who turn up in `year` in no particular order.
pub fn next_flock(ground: Ground, spring: Spring, year: Int, edit rng: Rng) -> Ground {
  var nests = mothers(spring).map(place => Nest {
    mother: ground.females[place],
    father: ground.males[Int(spring.verdicts[place].choice)],
  })

  rng.shuffle(edit nests)
  sons = List.filled_by(flock_size, place => nests[place].son(male_name(year, place), edit rng))
  rng.shuffle(edit nests)
  daughters =
    List.filled_by(flock_size, place => nests[place].daughter(female_name(year, place), edit rng))
  Ground(sons, daughters, ground.surfaces)
}

type Nest { mother: Female, father: Male }

fn Nest.parents(self) -> Parents { Parents { mother: @mother.name, father: @father.name } }

fn Nest.son(self, name: Str, edit rng: Rng) -> Male {
  (dance, twist) = inherit_dance(@father.genes, @mother.genes, edit rng)
  taste = inherit_taste(@father.genes, @mother.genes, edit rng)
  Male { name, genes: Genes { dance, taste }, parents: @parents(), twist }
}

// She never dances, but her father's dance may be spliced into her sons'.
fn Nest.daughter(self, name: Str, edit rng: Rng) -> Female {
  taste = inherit_taste(@father.genes, @mother.genes, edit rng)
  Female { name, genes: Genes { dance: @father.genes.dance, taste }, parents: @parents() }
}
