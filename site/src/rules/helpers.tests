import ./steps { Step }
import ./taste { Taste }

// Reads steps from their first letters, so that "sbh" is a scrape, a bow and a hop.
pub fn spell(letters: Str) -> List<Step> {
  letters.bytes.map(letter => match letter {
    's' => Step.scrape
    'b' => Step.bow
    'h' => Step.hop
    else => panic("no step starts with that letter")
  })
}

pub fn liking(first: Str, second: Str) -> Taste {
  Taste { from_mother: spell(first), from_father: spell(second) }
}
