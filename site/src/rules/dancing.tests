import ./helpers { spell }

test "a male with just enough energy finishes his dance" {
  performance = perform("Ash", spell("sbhh"), 8, :earth)
  expect performance.track == spell("sbhh") and not performance.ran_out()
}

test "a male who is one short stops before the last step" {
  performance = perform("Ash", spell("sbhh"), 7, :earth)
  expect performance.track == spell("sbh") and performance.ran_out()
}

test "he doesn't skip a costly step to reach a cheap one" {
  expect perform("Ash", spell("shs"), 3, :sand).track == spell("s")
}

test "the surface decides how far the same energy goes" {
  dance = spell("hhhhbhhh")
  expect Surface.all.map(surface => perform("Ash", dance, 9, surface).track.size) == [4, 3, 5, 7]
}

expect perform("Ash", spell("sb"), 0, :earth).track.is_empty()

test "an encore goes as far as the energy that the dance left, and no further than three steps" {
  expect [8, 9, 10, 13, 14, 74].map(
    energy => perform("Ash", spell("bhsh"), energy, :earth).with_encore().encore
  ) == ["", "", "b", "bh", "bhs", "bhs"].map(letters => some(spell(letters)))
}

test "an encore pays the surface's prices, and doesn't skip a costly step" {
  expect perform("Ash", spell("shs"), 8, :sand).with_encore().encore == spell("s")
}

test "a male who ran out gives no encore, though he has enough left for its first step" {
  performance = perform("Ash", spell("sshhh"), 10, :sand).with_encore()
  expect performance.energy_after(4) == 2 and performance.encore == spell("")
}
