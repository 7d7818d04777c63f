import ./helpers { spell }

test "a male with just enough energy finishes his dance" {
  performance = perform("Ash", spell("sbhh"), 8, :earth)
  expect performance.track == spell("sbhh") and not performance.ran_out()
}

test "a male who is one short stops before the last step" {
  performance = perform("Ash", spell("sbhh"), 7, :earth)
  expect performance.track == spell("sbh") and performance.ran_out()
}

test "he doesn't skip a costly step to reach a cheap one" {
  expect perform("Ash", spell("shs"), 3, :sand).track == spell("s")
}

test "the surface decides how far the same energy goes" {
  dance = spell("hhhhbhhh")
  expect Surface.all.map(surface => perform("Ash", dance, 9, surface).track.size) == [4, 3, 5, 7]
}

expect perform("Ash", spell("sb"), 0, :earth).track.is_empty()
