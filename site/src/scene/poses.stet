// How a dinosaur holds itself. Angles are in radians, and lengths are for a full-sized animal.
pub data Pose {
  lean: F64 = 0.0,  // How far the body tips forward.
  nod: F64 = 0.0,   // How far the neck tips forward from the body.
  crouch: F64 = 0.0,
  lift: F64 = 0.0,    // The height of the feet above the ground.
  stride: F64 = 0.0,  // How far the near foot is ahead, and the far foot behind.
  kick: F64 = 0.0,    // From 0 to 1, how far the near foot is flung back.
  wings: F64 = 0.0,   // From 0 for folded to 1 for spread.
  tail: F64 = 0.6,    // From 0 for trailing and shut to 1 for raised and fanned.
  eyes_shut: Bool = false,
}

pub fn idle(time: F64) -> Pose {
  Pose {
    lean: 0.03 * (time * 1.7).sin(),
    nod: 0.1 * (time * 0.9).sin(),
    crouch: 1.0 + (time * 2.1).sin(),
    tail: 0.7 + 0.08 * (time * 1.3).sin(),
    eyes_shut: time.floor_mod(4.3) < 0.12,
  }
}
