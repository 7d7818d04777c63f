import ./helpers { like_minded_ground, liking, sample_ground, spell }

test "an unfed flock dances and chooses as worked out by hand" {
  spring = Spring.held_on(sample_ground())
  expect spring.program.map(performance => performance.track)
    == ["sbsbs", "hhh", "bbs", "hhhhh", "sbhsb"].map(letters => spell(letters))
  expect Patch.all.map(patch => spring.admirers(patch).join(" "))
    == ["Briar Ginkgo", "Cycad Dewy", "Elm Hazel", "Alder", "Fern"]
}

test "a better stage wins the same dance more mates" {
  var ground = sample_ground()
  ground.swap_males(0, 3)
  expect Spring.held_on(ground).admirers(:mound) == ["Alder", "Dewy", "Fern", "Hazel"]
}

// The dances are those on the Mound, West Ring, East Ring, West Nook and East Nook.
fn choices(dances: [Str]) -> List<Patch> {
  Spring.held_on(like_minded_ground(dances)).verdicts.map(verdict => verdict.choice)
}

fn split(left_count: Int, left: Patch, right: Patch) -> List<Patch> {
  List.filled(left_count, left) + List.filled(8 - left_count, right)
}

test "a female who liked nobody takes the nearest dancer" {
  expect choices(["ss", "ss", "ss", "ss", "ss"]) == split(4, :west_ring, :east_ring)
}

test "when the rings tie, the two middle females each take the ring on their own side" {
  expect choices(["ss", "hh", "hh", "ss", "ss"]) == split(4, :west_ring, :east_ring)
}

test "the Mound loses a tie to either ring, or to a nook" {
  expect choices(["hh", "ss", "hh", "ss", "ss"]) == split(3, :mound, :east_ring)
  expect choices(["hh", "hh", "ss", "ss", "ss"]) == split(5, :west_ring, :mound)
  expect choices(["hh", "ss", "ss", "hh", "ss"]) == split(3, :west_nook, :mound)
}

test "more points beat a nearer patch" {
  expect choices(["hhh", "hh", "hh", "ss", "ss"]) == List.filled(8, Patch.mound)
  expect ["hhh", "hh"].map(dance => liking("hh", "bb").score(spell(dance))) == [4, 2]
}
