// Who dances where, and on what.
part of ground

pub fn Ground.resurface(edit self, patch: Patch, surface: Surface) {
  claim every other: Patch {
    @surfaces[Int(other)] == if other == patch { surface } else { old @surfaces[Int(other)] }
  }

  claim @males == old @males and @females == old @females and have_same_aside(old self, self)

  @surfaces[Int(patch)] = surface
}

pub fn Ground.swap_males(edit self, one: Place, other: Place) {
  claim is_permutation(@males, old @males)
  claim @males[one] == old @males[other] and @males[other] == old @males[one]
  claim every place: Place {
    place == one or place == other or @males[place] == old @males[place]
  }

  claim @females == old @females and @surfaces == old @surfaces and have_same_aside(old self, self)

  @males.swap(one, other)
}

// The males in between each shift along by one.
pub fn Ground.move_male(edit self, from: Place, to: Place) {
  claim is_permutation(@males, old @males)
  claim @males[to] == old @males[from]
  claim @males[..to] + @males[to + 1..] == old @males[..from] + old @males[from + 1..]
  claim @females == old @females and @surfaces == old @surfaces and have_same_aside(old self, self)

  var others: List<Male> = @males
  male = others.remove(from)
  others.insert(to, male)
  @males = others
}
