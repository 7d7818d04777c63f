import ./helpers { liking, spell }

test "each appearance earns as many points as the phrase has steps" {
  expect liking("sb", "bhh").score(spell("sbhhsb")) == 2 + 3 + 2
}

test "appearances may overlap" {
  expect liking("hh", "sbs").score(spell("hhhsbsbs")) == 2 * 2 + 2 * 3
}

test "a phrase from both sides of the family counts twice" {
  expect liking("sb", "sb").score(spell("sb")) == 4
}

test "a phrase that's backward, broken or unfinished earns nothing" {
  expect liking("sbh", "hh").score(spell(each("hbs", "sbsh", "hsb", ""))) == 0
}
