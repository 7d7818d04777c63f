import ./choosing { score }
import ./fashion { Fashion, fashion_of, steps_danced }
import ./helpers {
  ash_dances, fed, like_minded_ground, liking, rings_dance, sample_ground, spell, visited, welcomed,
}

test "an unfed flock dances and chooses as worked out by hand" {
  spring = Spring.held_on(sample_ground())
  expect spring.program.map(performance => performance.track)
    == ["sbsbs", "hhh", "bbs", "hhhhh", "sbhsb"].map(letters => spell(letters))
  expect Patch.all.map(patch => spring.admirers(patch).join(" "))
    == ["Briar Ginkgo", "Cycad Dewy", "Elm Hazel", "Alder", "Fern"]
}

test "a better stage wins the same dance more mates" {
  var ground = sample_ground()
  ground.swap_males(0, 3)
  expect Spring.held_on(ground).admirers(:mound) == ["Alder", "Dewy", "Fern", "Hazel"]
}

// The dances are those on the Mound, West Ring, East Ring, West Nook and East Nook.
fn choices(dances: [Str]) -> List<Patch> {
  Spring.held_on(like_minded_ground(dances)).verdicts.map(verdict => verdict.choice)
}

fn split(left_count: Int, left: Patch, right: Patch) -> List<Patch> {
  List.filled(left_count, left) + List.filled(8 - left_count, right)
}

test "a female who liked nobody takes the nearest dancer" {
  expect choices(["ss", "ss", "ss", "ss", "ss"]) == split(4, :west_ring, :east_ring)
}

test "when the rings tie, the two middle females each take the ring on their own side" {
  expect choices(["ss", "hh", "hh", "ss", "ss"]) == split(4, :west_ring, :east_ring)
}

test "the Mound loses a tie to either ring, or to a nook" {
  expect choices(["hh", "ss", "hh", "ss", "ss"]) == split(3, :mound, :east_ring)
  expect choices(["hh", "hh", "ss", "ss", "ss"]) == split(5, :west_ring, :mound)
  expect choices(["hh", "ss", "ss", "hh", "ss"]) == split(3, :west_nook, :mound)
}

test "more points beat a nearer patch" {
  expect choices(["hhh", "hh", "hh", "ss", "ss"]) == List.filled(8, Patch.mound)
  expect ["hhh", "hh"].map(dance => liking("hh", "bb").score(spell(dance))) == [4, 2]
}

// Each patch's encore, or a dash if its dancer wasn't a favorite.
fn encores(spring: Spring) -> List<Text> {
  spring.program.map(
    it => it.encore.map(steps => steps.map(step => step.letter()).join("")) else "-"
  )
}

fn points_for_mound(spring: Spring) -> List<Int> {
  spring.verdicts.map(verdict => score(verdict.taste, spring.program, :mound))
}

test "the favorite alone gives an encore, which earns no points" {
  (ground, encore, points) = each(
    (ash_dances("bhhh", 2), "BHH", 4),
    (ash_dances("hh", 2), "HH", 2),
    (ash_dances("h".repeat(48), 8, surface: :moss), "HHH", 94),
    (ash_dances("bhhh", 0), "B", 4),
  )
  spring = Spring.held_on(ground)
  expect encores(spring) == [encore, "-", "-", "-", "-"]
  expect points_for_mound(spring) == List.filled(8, points)
}

test "the count of steps and the craze leave the encore out" {
  spring = Spring.held_on(ash_dances("bhhh", 2))
  expect steps_danced(spring) == 20
    and fashion_of(spring) == Fashion { craze: :trench, percent: 80 }
}

test "males who tie each give their own encore" {
  spring = Spring.held_on(rings_dance("bbsh", "hhsb"))
  expect Patch.all.map(patch => spring.admirers(patch).size) == [0, 4, 4, 0, 0]
  expect spring.favorites() == [:west_ring, :east_ring]
  expect encores(spring) == ["-", "BBS", "HHS", "-", "-"]
}

test "the runner-up gives no encore" {
  spring = Spring.held_on(rings_dance("bbsh", "hhhb"))
  expect Patch.all.map(patch => spring.admirers(patch).size) == [0, 3, 5, 0, 0]
  expect encores(spring) == ["-", "-", "HHH", "-", "-"]
}

test "nobody stands in for a favorite who is too tired" {
  expect encores(Spring.held_on(ash_dances("hhhhhh", 0))) == ["", "-", "-", "-", "-"]
}

test "a wanderer gives an encore, which his daughters don't carry" {
  var game = visited(fed(welcomed(ash_dances("ssss", 0), [:male(0)]), [(:male(0), 3)]))
  game.hold_spring()
  spring = game.springs[3]
  expect points_for_mound(spring) == List.filled(8, 10) and spring.admirers(:mound).size == 8
  expect encores(spring) == ["HHH", "-", "-", "-", "-"]
  expect game.ground.females.all(daughter => daughter.genes.dance == spell("hhhhhh"))
}
