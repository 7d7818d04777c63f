import ./helpers { spell, spring_of }

test "a run counts from wherever in the loop it starts, and no step counts twice" {
  expect steps_in_loops(spell("sbh"), spell("bhsbhsbb")) == 7
  expect steps_in_loops(spell("h"), spell("hhhhhshhhshhhh")) == 9
  expect steps_in_loops(spell("bs"), spell("sbsb")) == 0
  expect steps_in_loops(spell("sbh"), spell("hbshbshbs")) == 0
}

test "every loop of up to three steps is exactly one craze" {
  (a, b, c) = (each("s", "b", "h"), each("", "s", "b", "h"), each("", "s", "b", "h"))
  track = spell("{a}{b}{c}".repeat(6))
  expect Craze.all.map(craze => steps_in_loops(craze.figure(), track)).filter(count => count > 0)
    == [track.size]
}

test "the fashion is the figure that fills the most ground" {
  spring = spring_of(["hhhhhhhhhh", "sbsbsb", "bsbsb", "ss", "ss"])
  expect fashion_of(spring) == Fashion { craze: :bow_and_scrape, percent: 44 }
}

test "a figure has to fill two fifths of the ground" {
  expect fashion_of(spring_of(["hhhhhhhh", "sbh", "sbh", "sbh", "sbh"]))
    == Fashion { craze: :pogo, percent: 40 }
  expect fashion_of(spring_of(["hhhhhhhh", "sbh", "sbh", "sbh", "sbhs"])) is none
}

test "a craze is dated from its first year" {
  pogo = Fashion { craze: :pogo, percent: 50 }
  years = discoveries([none, pogo, Fashion { craze: :waltz, percent: 50 }, pogo])
  expect years.size == 2 and years.get(:pogo) == 2 and years.get(:waltz) == 3
}

expect excess(spring_of(["sb", "sb", "sb", "sb", "h".repeat(31)])) == "Modest"
expect excess(spring_of(["sb", "sb", "sb", "sb", "h".repeat(32)])) == "Showy"
