import ./helpers { like_minded_ground, sample_ground }

test "with no berries, each female has one nest" {
  ground = sample_ground()
  expect mothers(Spring.held_on(ground)).sorted() == [0, 1, 2, 3, 4, 5, 6, 7]
}

test "a fed female takes nests from the least impressed" {
  var ground = sample_ground()
  ground.feed(:female(7))
  ground.feed(:female(7))

  // The others scored their mates 17, 8, 0, 4, 5, 3 and 6.
  expect mothers(Spring.held_on(ground)) == [7, 7, 7, 0, 1, 6, 4, 3]
}

test "females who are as well fed and as impressed take their nests from the left" {
  var ground = like_minded_ground(["ss"])
  for place in [6, 6, 4, 4, 1, 1, 0] { ground.feed(:female(place)) }
  expect mothers(Spring.held_on(ground)) == [1, 1, 1, 4, 4, 4, 6, 6]
}

test "every chick has the dance of the male whom its mother chose" (seed: u32) {
  ground = sample_ground()
  var rng = random.new(seed)
  next = next_flock(ground, Spring.held_on(ground), 2, edit rng)
  matches: List<Text> = [
    "Alder Dash", "Briar Ash", "Cycad Basalt", "Dewy Basalt", "Elm Cinder", "Fern Ember",
    "Ginkgo Ash", "Hazel Cinder",
  ]
  expect next.males.map(son => couple(son.parents)).sorted() == matches
  expect next.females.map(daughter => couple(daughter.parents)).sorted() == matches
  for son in next.males {
    expect (son.genes.dance == father_in(ground, son.parents).genes.dance) == (son.twist == :copied)
  }

  for daughter in next.females {
    expect daughter.genes.dance == father_in(ground, daughter.parents).genes.dance
  }
}

test "nine daughters in ten like a phrase of their own mother's, and one that their father carried" {
  ground = sample_ground()
  var rng = random.new(1), like_mother = 0, like_father = 0
  for _ in 0..125 {
    for daughter in next_flock(ground, Spring.held_on(ground), 2, edit rng).females {
      mother = ground.females.first_where(female => female.name == daughter.parents?.mother)
        else panic("she has no mother")
      if mother.genes.taste.phrases().has(daughter.genes.taste.from_mother) { like_mother += 1 }
      if daughter.genes.taste.from_father == [:scrape, :hop] { like_father += 1 }
    }
  }

  expect 900 < like_mother < 960 and 900 < like_father < 960
}

fn couple(parents: Parents?) -> Text { parents.map(pair => "{pair.mother} {pair.father}") else "" }

fn father_in(ground: Ground, parents: Parents?) -> Male {
  ground.males.first_where(male => male.name == parents?.father) else panic("it has no father")
}

// The claims allow any order, even one that always gave the Mound to the best fed female's son.
test "any mother's chick may turn up in any place" {
  ground = sample_ground()
  var rng = random.new(1)
  flocks = List.filled_by(100, _ => next_flock(ground, Spring.held_on(ground), 2, edit rng))
  for place in 0..8 {
    expect Set.of(flocks.map(flock => flock.males[place].parents)).size == 8
    expect Set.of(flocks.map(flock => flock.females[place].parents)).size == 8
  }
}
