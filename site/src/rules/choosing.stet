// How a female picks her mate.
import ./animals { FemaleMeal }
import ./dancing { Performance }
import ./patches { Lookout, Patch, patch_count }
import ./taste { Taste }

// One performance for each patch, in the patches' order.
pub type Program = List<Performance> where it.size == patch_count

pub data Verdict { name: Text, taste: Taste, berries: FemaleMeal, lookout: Lookout, choice: Patch }

// She scores what he really danced. The steps that he never reached count for nothing.
pub fn score(taste: Taste, program: Program, patch: Patch) -> Int {
  taste.score(program[Int(patch)].track)
}

// Her choice is a dance that she watched, and she watched none that she liked better.
pub fn is_her_best(taste: Taste, lookout: Lookout, program: Program, choice: Patch) -> Bool {
  lookout.view().has(choice) and lookout.view().all(other => {
    taste.score(program[Int(other)].track) <= taste.score(program[Int(choice)].track)
  })
}

// A tie goes to the nearest of the dancers.
pub fn choose(taste: Taste, lookout: Lookout, program: Program) -> Patch {
  claim is_her_best(taste, lookout, program, result)

  var best = lookout.view()[0]
  for patch in lookout.view() {
    if score(taste, program, patch) > score(taste, program, best) { best = patch }
  }

  best
}

// Nothing sways her but the steps that she saw. A dance out of her sight doesn't, and nor does a
// male's name, his food or the part of his dance that he didn't reach.
pub proof fn only_what_she_saw_counts(
  taste: Taste,
  lookout: Lookout,
  one: Program,
  other: Program,
) {
  require every patch in lookout.view() { one[Int(patch)].track == other[Int(patch)].track }
  claim choose(taste, lookout, one) == choose(taste, lookout, other)
}
