import ./dancing { perform }
import ./helpers { liking, spell }

// Each dancer has the energy for six steps.
fn program_of(dances: [Str]) -> Program {
  dances.map(dance => perform("Ash", spell(dance), 12, :earth))
}

test "she passes over a better dance that she couldn't see" {
  program = program_of(["hhs", "sb", "sb", "sb", "hhhhhh"])
  expect choose(liking("hh", "hh"), 0, program) == :mound
  expect choose(liking("hh", "hh"), 3, program) == :mound
  expect choose(liking("hh", "hh"), 7, program) == :east_nook
}

test "neighbors with different tastes choose differently" {
  program = program_of(["hhs", "sbsb", "ss", "bbb", "ss"])
  expect choose(liking("sb", "hh"), 0, program) == :west_ring
  expect choose(liking("bb", "hh"), 0, program) == :west_nook
}

test "steps that he was too tired to dance don't win her" {
  program = program_of(["hhs", "sssssshhhhhh", "ss", "ss", "ss"])
  expect choose(liking("hh", "hh"), 0, program) == :mound
}

test "a tie goes to the nearest dancer, even if she liked none" {
  program = program_of(["sb", "sb", "sb", "sb", "sb"])
  taste = liking(each("sb", "hh"), "hh")
  expect [0, 3, 4, 7].map(place => choose(taste, place, program))
    == [:west_ring, :west_ring, :east_ring, :east_ring]
}
