// How dances and tastes pass from parents to chicks.
//
// Both sexes carry a dance and a taste, though each shows only one of them. So a chick of a
// well-liked male gets his dance along with the taste that chose it, and the two spread together.
import json { Json }
import random { Rng }
import ./steps { Dance, Step, longest_dance }
import ./taste { Phrase, Taste, longest_phrase }

// How often a phrase changes as it's handed down.
const whim_chance = 0.09

pub data Genes { dance: Dance, taste: Taste }

// How a son's dance differs from his father's.
pub table Twist | weight: Size {
  copied        | 6
  repeated      | 10
  spliced       | 4
  slipped       | 3
  shortened     | 2
}

pub Genes is Json
pub Twist is Json

// The twist is `:copied` exactly when the dance comes out as the father's.
pub fn inherit_dance(father: Genes, mother: Genes, edit rng: Rng) -> (Dance, Twist) {
  claim (result.1 == :copied) == (result.0 == father.dance)
  claim is_inherited_dance(result.0, result.1, father.dance, mother.dance)

  // Only a slip gives him a step that neither parent had.
  claim result.1 == :slipped
    or every step in result.0 { father.dance.has(step) or mother.dance.has(step) }

  twist = any_twist(edit rng)
  at = early_position(father.dance.size, edit rng)
  dance = match twist {
    :copied => father.dance
    :repeated => repeat_some_phrase(father.dance, edit rng)
    :spliced => splice(father.dance, at + 1, mother.dance, rng.below(mother.dance.size))
    :slipped => change_step(father.dance, at, any_step(edit rng))
    :shortened => drop_steps(father.dance, at, rng.between(1, 1 + father.dance.size / 4))
  }

  (dance, if dance == father.dance { :copied } else { twist })
}

// The twist says truly what became of the father's dance.
pub spec fn is_inherited_dance(
  dance: [Step],
  twist: Twist,
  fathers: [Step],
  mothers: [Step],
) -> Bool {
  match twist {
    :copied => dance == fathers
    :repeated => dance != fathers and has_phrase_repeated(dance, fathers)
    :spliced => dance != fathers and is_splice(dance, fathers, mothers)
    :slipped => has_one_step_changed(dance, fathers)
    :shortened => has_steps_dropped(dance, fathers)
  }
}

spec fn has_phrase_repeated(steps: [Step], original: [Step]) -> Bool {
  any to in 2..=original.size {
    any from in max(0, to - 4)..=to - 2 {
      any repeats in 1..=4 {
        steps == within_limit(original[..to] + original[from..to].repeat(repeats) + original[to..])
      }
    }
  }
}

spec fn is_splice(steps: [Step], opening: [Step], ending: [Step]) -> Bool {
  any cut in 1..=opening.size {
    any resume in 0..ending.size { steps == within_limit(opening[..cut] + ending[resume..]) }
  }
}

spec fn within_limit(steps: [Step]) -> [Step] { steps[..min(steps.size, longest_dance)] }

spec fn has_one_step_changed(steps: [Step], original: [Step]) -> Bool {
  steps.size == original.size and any changed in 0..steps.size {
    every at in 0..steps.size { (steps[at] != original[at]) == (at == changed) }
  }
}

// One run of steps is missing, which is at most one more than a quarter of them.
spec fn has_steps_dropped(steps: [Step], original: [Step]) -> Bool {
  lost = original.size - steps.size
  1 <= lost <= 1 + original.size / 4
    and any at in 0..=steps.size { steps == original[..at] + original[at + lost..] }
}

fn any_twist(edit rng: Rng) -> Twist {
  lots = Twist.all.flat_map(twist => List.filled(twist.weight, twist))
  lots[rng.below(lots.size)]
}

// Changes lean toward the start of a dance, since a tired male never shows off the end of his.
fn early_position(size: Int, edit rng: Rng) -> Int {
  require size >= 1

  one = rng.below(size)
  min(one, rng.below(size))
}

fn repeat_some_phrase(dance: Dance, edit rng: Rng) -> Dance {
  claim has_phrase_repeated(result, dance)

  size = min(dance.size, [2, 2, 3, 3, 3, 4][rng.below(6)])
  from = early_position(dance.size - size + 1, edit rng)
  repeat_phrase(dance, from, from + size, rng.between(1, 1 + dance.size / 16))
}

// The steps in `from..to` are danced again, `repeats` times.
fn repeat_phrase(dance: Dance, from: Int, to: Int, repeats: Int) -> Dance {
  require 0 <= from <= to <= dance.size, 1 <= repeats <= 4

  (dance[..to] + dance[from..to].repeat(repeats) + dance[to..]).first_items(longest_dance)
}

// The first `cut` steps of one dance, and then the other from the step at `resume`.
fn splice(opening: Dance, cut: Int, ending: Dance, resume: Int) -> Dance {
  require 1 <= cut <= opening.size, 0 <= resume < ending.size

  (opening[..cut] + ending[resume..]).first_items(longest_dance)
}

fn change_step(steps: [Step], at: Int, step: Step) -> List<Step> {
  require 0 <= at < steps.size

  steps[..at] + [step] + steps[at + 1..]
}

// Neither a dance nor a phrase can have fewer than two steps.
fn drop_steps(steps: [Step], at: Int, count: Size) -> List<Step> {
  require 0 <= at < steps.size

  kept = steps[..at] + steps[min(at + count, steps.size)..]
  if kept.size < 2 { steps } else { kept }
}

// A chick gets one of each parent's two phrases.
pub fn inherit_taste(father: Genes, mother: Genes, edit rng: Rng) -> Taste {
  claim is_inherited_taste(result, father.taste, mother.taste)

  Taste {
    from_mother: hand_down(mother.taste, edit rng),
    from_father: hand_down(father.taste, edit rng),
  }
}

pub spec fn is_inherited_taste(taste: Taste, fathers: Taste, mothers: Taste) -> Bool {
  is_handed_down(taste.from_father, fathers) and is_handed_down(taste.from_mother, mothers)
}

spec fn is_handed_down(phrase: [Step], parents: Taste) -> Bool {
  is_within_a_step(phrase, parents.from_mother) or is_within_a_step(phrase, parents.from_father)
}

// It's the same, or one step has been changed, dropped, or added at the end.
spec fn is_within_a_step(phrase: [Step], original: [Step]) -> Bool {
  phrase == original
    or has_one_step_changed(phrase, original)
    or (phrase.size == original.size - 1 and has_steps_dropped(phrase, original))
    or (phrase.size == original.size + 1 and phrase[..original.size] == original)
}

fn hand_down(taste: Taste, edit rng: Rng) -> Phrase {
  claim is_handed_down(result, taste)

  phrase = if rng.chance(0.5) { taste.from_mother } else { taste.from_father }
  if not rng.chance(whim_chance) { return phrase }

  at = rng.below(phrase.size)
  if rng.chance(0.6) {
    change_step(phrase, at, any_step(edit rng))
  } else if phrase.size < longest_phrase {
    phrase + [any_step(edit rng)]
  } else {
    drop_steps(phrase, at, 1)
  }
}

// The first flock has short dances, and tastes that have nothing to do with them.
pub fn wild_genes(edit rng: Rng) -> Genes {
  dance = any_steps(4, 6, edit rng)
  taste = Taste {
    from_mother: any_steps(2, 2, edit rng),
    from_father: any_steps(2, longest_phrase, edit rng),
  }

  Genes { dance, taste }
}

fn any_steps(fewest: Int, most: Int, edit rng: Rng) -> List<Step> {
  count = rng.between(fewest, most)
  List.filled_by(count, _ => any_step(edit rng))
}

fn any_step(edit rng: Rng) -> Step { Step.all[rng.below(Step.all.size)] }
