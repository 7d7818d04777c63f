// Phrases that several views use.
import ../rules/animals { Sex }
import ../rules/dancing { Performance }
import ../rules/fashion { Craze }
import ../rules/patches { Patch, flock_size }
import ../rules/spring { Spring }
import ../rules/steps { Surface, cost }
import ../rules/wanderers { Pair, welcome_price }

pub fn costs_line(surface: Surface) -> Text {
  (scrape, bow, hop) = (cost(surface, :scrape), cost(surface, :bow), cost(surface, :hop))
  "On {surface.name}, a scrape costs {scrape}, a bow {bow} and a hop {hop}."
}

pub fn ending_line(performance: Performance) -> Text {
  if performance.ran_out() {
    "Ran out of energy after {performance.track.size} of {performance.dance.size} steps."
  } else {
    "Danced all {performance.track.size} steps."
  }
}

pub fn admirers_line(spring: Spring, patch: Patch) -> Text {
  names = spring.admirers(patch)
  if names.is_empty() { "Nobody chose him." } else { "Chosen by {listed(names)}." }
}

pub fn favorite_line(spring: Spring) -> Text {
  favorites = spring.favorites()
  most = spring.admirers(favorites[0]).size
  names = favorites.map(patch => spring.dancer_on(patch).name)
  if most == flock_size { return "Every female chose {listed(names)}!" }
  "{listed(names)} {if names.size > 1 { "each won" } else { "won" }} {most} of the {flock_size} females."
}

pub fn valley_name(valley: Craze) -> Text { "{valley.label.replace("The ", "the ")}’s valley" }

pub fn coming_line(pair: Pair) -> Text {
  "A pair from {valley_name(pair.valley)} will come in spring {pair.year}."
}

pub fn offer_line(pair: Pair, sex: Sex) -> Text {
  "Drag {pair.name(sex)}, from {valley_name(pair.valley)}, onto a {sex.name} for {welcome_price} berries."
}

pub fn welcome_line(spring: Spring, sex: Sex) -> Text? {
  welcome = try spring.welcome_of(sex)
  line = "{welcome.name}, from {valley_name(welcome.valley)}, was welcomed instead of {welcome.instead_of}."
  if sex == :male and spring.wanderer_in_wings() is not none {
    "{line} He stayed in the wings."
  } else {
    line
  }
}

pub fn listed(names: [Text]) -> Text {
  if names.size < 2 { return names.join("") }
  "{names[..names.size - 1].join(", ")} and {names[names.size - 1]}"
}
