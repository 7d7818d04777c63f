// What a female likes, and how she scores a dance.
import json { Json }
import ./steps { Step }

pub const longest_phrase = 3

pub type Phrase = List<Step> where 2 <= it.size <= longest_phrase

// A taste is two favorite phrases, one from each side of the family.
pub data Taste { from_mother: Phrase, from_father: Phrase }
pub Taste is Json

pub fn Taste.phrases(self) -> [Phrase; 2] { [@from_mother, @from_father] }

// Each time that one of her phrases is danced, she gives a point for each step in it.
pub fn Taste.score(self, steps: [Step]) -> Int {
  claim result == points_for(@from_mother, steps) + points_for(@from_father, steps)

  // She's never won over by a dance with none of her phrases, nor left cold by one that has any.
  claim (result > 0) == any at in 0..steps.size {
    appears_at(@from_mother, steps, at) or appears_at(@from_father, steps, at)
  }

  sightings(@from_mother, steps) * @from_mother.size
    + sightings(@from_father, steps) * @from_father.size
}

// Whether the step at this position is part of one of her phrases.
pub fn Taste.enjoys(self, steps: [Step], at: Int) -> Bool {
  for phrase in @phrases() {
    for start in max(0, at + 1 - phrase.size)..=at {
      if steps[start..].starts_with(phrase) { return true }
    }
  }

  false
}

// How many times the phrase appears. Appearances may overlap.
fn sightings(phrase: Phrase, steps: [Step]) -> Int {
  claim 0 <= result <= steps.size
  claim (result > 0) == any at in 0..steps.size { appears_at(phrase, steps, at) }
  claim result == range_list(0, steps.size).count(at => appears_at(phrase, steps, at))

  var found = 0
  for at in 0..steps.size {
    if steps[at..].starts_with(phrase) { found += 1 }
  }

  found
}

spec fn points_for(phrase: [Step], steps: [Step]) -> Int {
  range_list(0, steps.size).count(at => appears_at(phrase, steps, at)) * phrase.size
}

spec fn appears_at(phrase: [Step], steps: [Step], at: Int) -> Bool {
  0 <= at and at + phrase.size <= steps.size and steps[at..at + phrase.size] == phrase
}
