import ./steps { Step }

// Reads steps from their first letters, so that "sbh" is a scrape, a bow and a hop.
pub fn spell(letters: Str) -> List<Step> {
  letters.bytes.map(letter => match letter {
    's' => Step.scrape
    'b' => Step.bow
    'h' => Step.hop
    else => panic("no step starts with that letter")
  })
}
