import ../rules/dancing { longest_encore }
import ../rules/steps { Step, longest_dance }
import ./poses
import ./scene { standing }

// All five dancers have stopped on this mark of their tracks.
fn dancers_on(mark: Int, is_spent: Bool) -> List<Actor> {
  dance = List.filled(if is_spent { longest_dance } else { mark + 1 }, Step.hop)
  Patch.all.map(patch => {
    spot = layout.mark_spot(patch, F64(mark))
    Actor {
      ..standing(:member(:male(Int(patch))), "Ash", dance, false, 0.0),
      spot,
      pose: if is_spent { poses.spent(5.0) } else { poses.proud(5.0) },
      faces_left: spot.y < layout.center_of(patch).y,
    }
  })
}

// The same, but those with the biggest crowd go on from that mark with a whole encore.
fn with_encores(mark: Int, others_are_spent: Bool, crowds: [Int]) -> List<Actor> {
  Patch.all.flat_map(patch => {
    place = Int(patch)
    if crowds[place] != crowds.max() { return [dancers_on(mark, others_are_spent)[place]].list() }
    plumes = List.filled(mark + 1, Step.hop)
    List.filled_by(1 + longest_encore, done => Actor {
      ..dancers_on(mark + done, false)[place],
      plumes,
    })
  })
}

fn have_room(spots: [Point], dancers: [Actor]) -> Bool {
  var taken = dancers.flat_map(room_for_dancer)
  for spot in spots {
    room = room_for_female(spot)
    for part in room {
      if part.left < 0.0 or part.right > layout.width or part.bottom > layout.height {
        return false
      }

      if taken.any(other => part.overlap(other) > 0.0) { return false }
    }

    taken += room
  }

  true
}

test "the biggest crowds find room, wherever a track ends" {
  set_time_limit(120s)

  // How many choose the Mound, West Ring, East Ring, West Nook and East Nook.
  crowds = each(
    [8, 0, 0, 0, 0],
    [0, 5, 3, 0, 0],
    [0, 3, 5, 0, 0],
    [3, 5, 0, 0, 0],
    [3, 0, 5, 0, 0],
    [5, 0, 0, 3, 0],
    [5, 0, 0, 0, 3],
    [2, 0, 0, 3, 3],
  )
  choices = Patch.all.flat_map(patch => List.filled(crowds[Int(patch)], patch))
  for mark in 0..longest_dance {
    for is_spent in [false, true] {
      dancers = dancers_on(mark, is_spent)
      expect spots_beside_mates(choices, dancers) is some(spots) and have_room(spots, dancers)

      encoring = with_encores(mark, is_spent, crowds)
      expect spots_beside_mates(choices, encoring) is some(spots) and have_room(spots, encoring)
    }
  }
}

test "the front row has room, wherever a track ends" {
  expect have_room(
    front_row(),
    dancers_on(each(0..longest_dance + longest_encore), each(false, true)),
  )
}

test "if the meadow is full, the females line up in front of their own places" {
  dancer = dancers_on(0, false)[0]
  throng = List.filled_by(31 * 11, at => Actor {
    ..dancer,
    spot: Point(F64(at % 31 * 40), F64(200 + at / 31 * 40)),
  })

  expect admirer_spots(List.filled(8, Patch.mound), throng)
    == [84.0, 210.0, 336.0, 536.0, 664.0, 864.0, 990.0, 1116.0].map(x => Point(x, 720.0))
}
