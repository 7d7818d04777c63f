import ./helpers { sample_ground, spell }

test "an unfed flock dances and chooses as worked out by hand" {
  spring = Spring.held_on(sample_ground())
  expect spring.program.map(performance => performance.track)
    == ["sbsbs", "hhh", "bbs", "hhhhh", "sbhsb"].map(letters => spell(letters))
  expect Patch.all.map(patch => spring.admirers(patch).join(" "))
    == ["Briar Ginkgo", "Cycad Dewy", "Elm Hazel", "Alder", "Fern"]
}

test "a better stage wins the same dance more mates" {
  var ground = sample_ground()
  ground.swap_males(0, 3)
  expect Spring.held_on(ground).admirers(:mound) == ["Alder", "Dewy", "Fern", "Hazel"]
}
