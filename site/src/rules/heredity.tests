import ./helpers { liking, spell }

expect repeat_phrase(spell("sbhs"), 1, 3, 1) == spell("sbhbhs")
expect repeat_phrase(spell("sbhs"), 1, 3, 2) == spell("sbhbhbhs")
expect splice(spell("ssbb"), 3, spell("hbhh"), 2) == spell("ssbhh")
expect change_step(spell("sss"), 1, :hop) == spell("shs")
expect drop_steps(spell("sbh"), 1, 1) == spell("sh")
expect drop_steps(spell("sbhs"), 2, 5) == spell("sb")
expect drop_steps(spell("sb"), 1, 1) == spell("sb")

test "a dance that grows past the limit loses its end" {
  dance = spell("sb" + "h".repeat(46))
  expect repeat_phrase(dance, 0, 2, 1) == spell("sbsb" + "h".repeat(44))
  expect splice(dance, 47, dance, 0) == spell("sb" + "h".repeat(45) + "s")
}

test "a son's twist says what really happened to the dance" (seed: u32) {
  father = Genes { dance: spell("sbbssb"), taste: liking("ss", "ss") }
  mother = Genes { dance: spell("hhhh"), taste: liking("ss", "ss") }
  var rng = random.new(seed)
  (dance, twist) = inherit_dance(father, mother, edit rng)
  kept = dance.common_prefix(father.dance).size
  expect match twist {
    :copied => dance == father.dance
    :repeated => dance.size > 6 and father.dance.ends_with(dance[kept..])
    :spliced => 0 < kept < dance.size and mother.dance.ends_with(dance[kept..])
    :slipped => dance[kept + 1..] == father.dance[kept + 1..]
    :shortened => 4 <= dance.size <= 5 and father.dance.ends_with(dance[kept..])
  }
}

// The claims would hold if every son were a copy, and then no fashion could get out of hand.
test "every twist turns up, and repeating most of all" {
  father = Genes { dance: spell("sbbssb"), taste: liking("ss", "ss") }
  mother = Genes { dance: spell("hhhh"), taste: liking("ss", "ss") }
  var rng = random.new(1)
  twists = List.filled_by(2000, _ => inherit_dance(father, mother, edit rng).1)

  // A third of slips land on the step that was there, and count as copies.
  percents = [(Twist.copied, 28), (:repeated, 40), (:spliced, 16), (:slipped, 8), (:shortened, 8)]
  for (twist, percent) in percents {
    expect (twists.count(it => it == twist) - 20 * percent).abs() < 60
  }
}

test "any two parents can have a chick" (father: Genes, mother: Genes, seed: u32) {
  var rng = random.new(seed)
  expect 2 <= inherit_dance(father, mother, edit rng).0.size <= 48
  expect inherit_taste(father, mother, edit rng).phrases().all(phrase => 2 <= phrase.size <= 3)
}

test "a chick gets either phrase from each parent, and now and then a new one" {
  father = Genes { dance: spell("ss"), taste: liking("sss", "bbb") }
  mother = Genes { dance: spell("ss"), taste: liking("hh", "hbh") }
  var rng = random.new(1)
  tastes = List.filled_by(1000, _ => inherit_taste(father, mother, edit rng))
  for phrase in mother.taste.phrases() {
    expect 400 < tastes.count(taste => taste.from_mother == phrase) < 520
  }

  for phrase in father.taste.phrases() {
    expect 400 < tastes.count(taste => taste.from_father == phrase) < 520
  }

  expect 40 < tastes.count(taste => not mother.taste.phrases().has(taste.from_mother)) < 110
}

test "a splice may join the two dances at any step of either" {
  father = Genes { dance: spell("sss"), taste: liking("ss", "ss") }
  mother = Genes { dance: spell("hhhh"), taste: liking("ss", "ss") }
  var rng = random.new(1)
  sons = List.filled_by(2000, _ => inherit_dance(father, mother, edit rng))
  expect Set.of(sons.filter(son => son.1 == :spliced)).size == 3 * 4
}
