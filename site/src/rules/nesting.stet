// Turns one spring's matches into the next spring's flock.
import random { Rng }
import ./animals { Female, Male, Parents, female_name, male_name }
import ./choosing { score }
import ./ground { Ground }
import ./heredity { Genes, inherit_dance, inherit_taste, wild_genes }
import ./patches { Place, flock_size, patch_count }
import ./spring { Spring }
import ./steps { Surface }

pub fn first_flock(edit rng: Rng) -> Ground {
  males = List.filled_by(flock_size, place => Male {
    name: male_name(1, place),
    genes: wild_genes(edit rng),
  })

  females = List.filled_by(flock_size, place => Female {
    name: female_name(1, place),
    genes: wild_genes(edit rng),
  })

  Ground(males, females, List.filled(patch_count, Surface.earth))
}

// The place of the female who lays in each nest. She wants one nest, and another for each berry
// that she ate. If there aren't enough, the best fed go first, and then the most impressed.
pub fn mothers(spring: Spring) -> List<Int> {
  queue = List.filled_by(flock_size, place => place).sorted_by(place => {
    verdict = spring.verdicts[place]
    (-verdict.berries, -score(verdict.taste, spring.program, verdict.choice))
  })

  queue
    .flat_map(place => List.filled(1 + spring.verdicts[place].berries, place))
    .first_items(flock_size)
}

pub fn nests_of(place: Place, spring: Spring) -> Int {
  mothers(spring).count(mother => mother == place)
}

// Each nest hatches a son and a daughter, who turn up in `year` in no particular order.
pub fn next_flock(ground: Ground, spring: Spring, year: Int, edit rng: Rng) -> Ground {
  var nests = mothers(spring).map(place => Nest {
    mother: ground.females[place],
    father: ground.males[Int(spring.verdicts[place].choice)],
  })

  rng.shuffle(edit nests)
  sons = List.filled_by(flock_size, place => nests[place].son(male_name(year, place), edit rng))
  rng.shuffle(edit nests)
  daughters =
    List.filled_by(flock_size, place => nests[place].daughter(female_name(year, place), edit rng))
  Ground(sons, daughters, ground.surfaces)
}

type Nest { mother: Female, father: Male }

fn Nest.parents(self) -> Parents { Parents { mother: @mother.name, father: @father.name } }

fn Nest.son(self, name: Str, edit rng: Rng) -> Male {
  (dance, twist) = inherit_dance(@father.genes, @mother.genes, edit rng)
  taste = inherit_taste(@father.genes, @mother.genes, edit rng)
  Male { name, genes: Genes { dance, taste }, parents: @parents(), twist }
}

// She never dances, but her father's dance may be spliced into her sons'.
fn Nest.daughter(self, name: Str, edit rng: Rng) -> Female {
  taste = inherit_taste(@father.genes, @mother.genes, edit rng)
  Female { name, genes: Genes { dance: @father.genes.dance, taste }, parents: @parents() }
}
