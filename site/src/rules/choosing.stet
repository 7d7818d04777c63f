// How a female picks her mate.
//
// "Nearest" means nearest in the picture, so the claims take their distances from
// scene/layout.stet. The code uses none of it. It goes by `watched_from`, which is proved to agree
// with the picture.
import ../scene/layout { is_nearer }
import ./animals { FemaleMeal }
import ./dancing { Performance }
import ./patches { Lookout, Patch, Place, lookout_at, patch_count, watched_from }
import ./taste { Taste }

// One performance for each patch, in the patches' order.
pub type Program = List<Performance> where it.size == patch_count

pub data Verdict { name: Text, taste: Taste, berries: FemaleMeal, lookout: Lookout, choice: Patch }

// She scores what he really danced. The steps that he never reached count for nothing.
pub fn score(taste: Taste, program: Program, patch: Patch) -> Int {
  taste.score(program[Int(patch)].track)
}

// Her choice is a dance that she watched, and she watched none that she liked better.
pub fn is_her_best(taste: Taste, lookout: Lookout, program: Program, choice: Patch) -> Bool {
  lookout.view().has(choice) and lookout.view().all(other => {
    taste.score(program[Int(other)].track) <= taste.score(program[Int(choice)].track)
  })
}

// Her choice is nearer to her than any other dancer whom she scored highest.
pub spec fn is_nearest_of_her_best(
  taste: Taste,
  place: Place,
  program: Program,
  choice: Patch,
) -> Bool {
  every rival: Patch {
    if rival != choice and is_her_best(taste, lookout_at(place), program, rival) {
      is_nearer(place, choice, rival)
    }
  }
}

pub fn choose(taste: Taste, place: Place, program: Program) -> Patch {
  claim is_her_best(taste, lookout_at(place), program, result)
  claim is_nearest_of_her_best(taste, place, program, result)

  proof layout.watched_nearest_first(place)
  var best = watched_from(place)[0]
  for patch in watched_from(place) {
    if score(taste, program, patch) > score(taste, program, best) { best = patch }
  }

  best
}

// Nothing sways her but the steps that she saw. A dance out of her sight doesn't, and nor does a
// male's name, his food or the part of his dance that he didn't reach.
pub proof fn only_what_she_saw_counts(taste: Taste, place: Place, one: Program, other: Program) {
  require every patch in lookout_at(place).view() {
    one[Int(patch)].track == other[Int(patch)].track
  }

  claim choose(taste, place, one) == choose(taste, place, other)
}
