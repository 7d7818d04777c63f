// Finds each female a spot beside the male whom she chose. A dancer ends wherever his track does,
// and may lie stretched out there, so no fixed spot near him is always free.
import ../rules/patches { Patch, flock_size }
import ./geometry { Point, Rect }
import ./layout
import ./scene { Actor }

// Admirers stand in rows, which pack more tightly than a scatter. Each row is far enough below the
// last for a female's room. The rings have none at the back, under the other males' names.
table rows_around(patch: Patch) -> List<F64> {
  :mound                   => [230.0, 326.0, 430.0, 544.0]
  :west_ring or :east_ring => [540.0, 666.0]
  :west_nook or :east_nook => [242.0, 340.0, 446.0]
}

// One spot for each choice. The dancers are as they stand or lie once the dancing is over.
// `passing` has a favorite as he stands before each step of his encore.
pub fn admirer_spots(choices: [Patch], dancers: [Actor], passing: [Actor] = []) -> List<Point> {
  require choices.size == flock_size
  claim result.size == flock_size
  claim never panics

  // An encore is soon over, so they keep out of its way only if the matches are still plain.
  if spots_beside_mates(choices, dancers + passing) is some(spots)
      and show_their_mates(spots, choices) {
    return spots
  }

  spots_beside_mates(choices, dancers) else front_row()
}

// Nobody stands on a rival's patch, and only a crowd at the Mound spreads toward one.
fn show_their_mates(spots: [Point], choices: [Patch]) -> Bool {
  for place, choice in choices {
    spot = spots[place]
    may_spread = choice == :mound and choices.count(other => other == :mound) >= 5
    if is_nearer_another(spot, choice) and not may_spread { return false }
    if Patch.all.any(other => other != choice and beyond_rim(spot, other) < 0.0) { return false }
  }

  true
}

// No spring is known to need this. If one ever runs out of room, the females all line up in front
// of their lookouts, where no dancer reaches, and the colors of their names show their mates.
fn front_row() -> List<Point> {
  List.filled_by(flock_size, place => layout.female_spot(place) + Point(0.0, 20.0))
}

fn spots_beside_mates(choices: [Patch], dancers: [Actor]) -> List<Point>? {
  var taken = dancers.flat_map(room_for_dancer), spots = List.filled(choices.size, Point(0.0, 0.0))

  // The nooks have the least room, so they go first.
  for patch in Patch.all.sorted_by(layout.radius_of) {
    admirers = List.filled_by(choices.size, place => place).filter(place => choices[place] == patch)
    if admirers.is_empty() { continue }
    found = try gather(admirers.size, patch, taken, dancers.map(tail_of))
    taken += found.flat_map(room_for_female)

    // They keep their order from left to right.
    for rank, spot in found.sorted_by(spot => spot.x) { spots[admirers[rank]] = spot }
  }

  spots
}

fn gather(count: Size, patch: Patch, taken: [Rect], tails: [Rect]) -> List<Point>? {
  claim if result is some(found) { found.size == count }

  spots = best_first(patch, tails)
  own = spots.filter(spot => not is_nearer_another(spot, patch))
  spaced = first_free(count, own, taken)
  if spaced.size == count { return spaced }

  // More fit if each row is filled from its end. Any who still don't must stand further off.
  further = spots.filter(spot => is_nearer_another(spot, patch))
  var packed = first_free(count, own.sorted_by(spot => (spot.y, spot.x)) + further, taken)
  if packed.size < count { return none }

  // Then each in turn moves to the best spot that the others have left her.
  preferred = own + further
  for _ in 0..count {
    hers = packed.remove(0)
    best = first_free(1, preferred, taken + packed.flat_map(room_for_female))
    packed.push(best.first() else hers)
  }

  packed
}

fn first_free(count: Size, spots: [Point], take taken: List<Rect>) -> List<Point> {
  var found = List<Point>()
  for spot in spots {
    if found.size == count { break }
    room = room_for_female(spot)
    if room.any(part => taken.any(other => part.overlap(other) > 0.0)) { continue }
    taken.extend(room)
    found.push(spot)
  }

  found
}

fn best_first(patch: Patch, tails: [Rect]) -> List<Point> {
  var rated = List<(F64, Point)>()
  for y in rows_around(patch) {
    for x in 60..=1140 by 5 {
      spot = Point(F64(x), y)
      rated.push((awkwardness(spot, patch, tails), spot))
    }
  }

  rated.sorted_by(pair => pair.0).map(pair => pair.1)
}

// The best spot is on the rim of his patch, well away from the others, and in front of no tail. The
// weights were set by eye.
fn awkwardness(spot: Point, patch: Patch, tails: [Rect]) -> F64 {
  straying = Patch.all.sum(other => {
    if other == patch { 0.0 } else { max(0.0, 110.0 - beyond_rim(spot, other)) }
  })

  covered = room_for_female(spot).sum(part => tails.sum(tail => part.overlap(tail)))
  distance = beyond_rim(spot, patch).abs() + spot.distance(layout.center_of(patch)) / 3.0
  distance + 1.5 * straying + covered / 80.0
}

fn is_nearer_another(spot: Point, patch: Patch) -> Bool {
  own = spot.distance(layout.center_of(patch))
  Patch.all.any(other => spot.distance(layout.center_of(other)) < own)
}

// This is negative for a spot that's on the patch.
fn beyond_rim(spot: Point, patch: Patch) -> F64 {
  gap = spot - layout.center_of(patch)
  turn = (gap.y / layout.slant).atan2(gap.x)
  gap.x.hypot(gap.y) - layout.radius_of(patch) * turn.cos().hypot(layout.slant * turn.sin())
}

// Her body and her heart, whichever way she faces, and under them her nests and her name.
fn room_for_female(spot: Point) -> List<Rect> {
  [
    Rect(-74.0, -110.0, 74.0, 0.0).placed(spot, layout.female_scale_at(spot)),
    Rect(-52.0, -8.0, 52.0, 37.0).placed(spot),
  ]
}

// His name with its energy bar, and all of him but his tail.
fn room_for_dancer(male: Actor) -> List<Rect> {
  tag = Rect(-50.0, -14.0, 50.0, 27.0).placed(male.role.tag_spot())
  if has_collapsed(male) { return [tag, on_male(Rect(-40.0, -60.0, 104.0, 14.0), male)] }

  // He leans back once he has finished, so his snout reaches further between two steps.
  snout = if male.pose.lean < 0.0 { 52.0 } else { 60.0 }
  (body, head) = (Rect(-30.0, -66.0, 32.0, 2.0), Rect(-16.0, -126.0, snout, -66.0))
  [tag, on_male(body, male), on_male(head, male)]
}

fn tail_of(male: Actor) -> Rect {
  reach = 20.0 + 1.5 * F64(male.plumes.size)
  if has_collapsed(male) {
    return on_male(Rect(-60.0 - reach, -20.0 - reach, -40.0, 0.0), male)
  }

  on_male(Rect(-52.0 - reach, -66.0 - reach, -16.0, -40.0), male)
}

fn has_collapsed(male: Actor) -> Bool { male.pose.dizziness > 0.0 }

// A part is measured from the feet of a full-sized male who faces right.
fn on_male(part: Rect, male: Actor) -> Rect {
  (if male.faces_left { part.mirrored() } else { part }).placed(male.spot, male.scale())
}
