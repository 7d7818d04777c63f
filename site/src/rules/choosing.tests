import ./dancing { perform }
import ./helpers { liking, spell }

// Each dancer has the energy for six steps.
fn program_of(dances: [Str]) -> Program {
  dances.map(dance => perform("Ash", spell(dance), 12, :earth))
}

test "she passes over a better dance that she couldn't see" {
  program = program_of(["hhs", "sb", "sb", "sb", "hhhhhh"])
  expect choose(liking("hh", "hh"), :west, program) == :mound
  expect choose(liking("hh", "hh"), :middle, program) == :mound
  expect choose(liking("hh", "hh"), :east, program) == :east_nook
}

test "neighbors with different tastes choose differently" {
  program = program_of(["hhs", "sbsb", "ss", "bbb", "ss"])
  expect choose(liking("sb", "hh"), :west, program) == :west_ring
  expect choose(liking("bb", "hh"), :west, program) == :west_nook
}

test "steps that he was too tired to dance don't win her" {
  program = program_of(["hhs", "sssssshhhhhh", "ss", "ss", "ss"])
  expect choose(liking("hh", "hh"), :west, program) == :mound
}

test "a tie goes to the nearest dancer, even if she liked none" {
  program = program_of(["sb", "sb", "sb", "sb", "sb"])
  taste = liking(each("sb", "hh"), "hh")
  expect Lookout.all.map(lookout => choose(taste, lookout, program))
    == [:west_ring, :mound, :east_ring]
}
