// The steps that dances are made of, and what each one costs on each kind of ground.
import json { Json }

pub const longest_dance = 48

pub type Step = scrape | bow | hop

// Every step of every spring is saved, so each is written as one letter.
pub Step is Json {
  scrape as "s"
  bow as "b"
  hop as "h"
}

pub fn Step.letter(self) -> Text { @name.first_bytes(1).upper_ascii() }

pub type Dance = List<Step> where 2 <= it.size <= longest_dance

pub table Surface | label: Str {
  earth           | "Earth"
  sand            | "Sand"
  clay            | "Clay"
  moss            | "Moss"
}

pub fn Surface.next(self) -> Surface { Surface.all[(Int(self) + 1) % Surface.all.size] }

// The energy that a step takes.
pub table cost(surface: Surface, step: Step) -> Int {
  :sand | :scrape => 1
  :sand | :hop    => 3
  :clay | :bow    => 1
  :clay | :scrape => 3
  :moss | :hop    => 1
  :moss | :bow    => 3
  _     | _       => 2
}

// No step is free, and no surface is better than another for every dance.
claim every surface: Surface {
  every step: Step { cost(surface, step) >= 1 }
}

claim every surface: Surface {
  cost(surface, :scrape) + cost(surface, :bow) + cost(surface, :hop) == 6
}

pub fn effort(surface: Surface, steps: [Step]) -> Int { steps.sum(step => cost(surface, step)) }
