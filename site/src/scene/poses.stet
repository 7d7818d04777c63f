// How a dinosaur holds itself. Angles are in radians, and lengths are for a full-sized animal.
import math { pi, tau }
import ../rules/steps { Step }
import ./geometry { ease }

// A waiting animal's tail sways to either side of this.
pub const resting_tail = 0.7

pub data Pose {
  lean: F64 = 0.0,  // How far the body tips forward.
  nod: F64 = 0.0,   // How far the neck tips forward from the body.
  crouch: F64 = 0.0,
  lift: F64 = 0.0,    // The height of the feet above the ground.
  stride: F64 = 0.0,  // How far the near foot is ahead, and the far foot behind.
  kick: F64 = 0.0,    // From 0 to 1, how far the near foot is flung back.
  wings: F64 = 0.0,   // From 0 for folded to 1 for spread.
  tail: F64 = 0.6,    // From 0 for trailing and shut to 1 for raised and fanned.
  eyes_shut: Bool = false,
  dizziness: F64 = 0.0,  // How far the stars have gone round his head, if he has collapsed.
}

// How far the tail is raised from the line of the body.
pub fn Pose.tail_turn(self) -> F64 { @tail * 0.85 - 0.15 }

pub fn idle(time: F64) -> Pose {
  Pose {
    lean: 0.03 * (time * 1.7).sin(),
    nod: 0.1 * (time * 0.9).sin(),
    crouch: 1.0 + (time * 2.1).sin(),
    tail: resting_tail + 0.08 * (time * 1.3).sin(),
    eyes_shut: time.floor_mod(4.3) < 0.12,
  }
}

pub fn walking(time: F64) -> Pose {
  swing = (time * 9.0).sin()
  Pose { lean: 0.18, nod: 0.14 * swing, stride: 13.0 * swing, lift: 2.5 * swing.abs(), tail: 0.45 }
}

// A step, `phase` of the way through. Each starts and ends in the same pose, so any can follow any.
pub fn dancing(step: Step, phase: F64) -> Pose {
  swell = (pi * phase).sin()
  match step {
    :scrape => Pose {
      lean: 0.4 * swell,
      crouch: 7.0 * swell,
      kick: (tau * phase).sin().abs(),
      wings: 0.3 * swell,
      tail: 0.9 - 0.4 * swell,
    }
    :bow => Pose {
      lean: 0.75 * swell,
      nod: 0.75 * swell,
      crouch: 5.0 * swell,
      wings: swell,
      tail: 0.9 + 0.1 * swell,
      eyes_shut: swell > 0.6,
    }
    :hop => Pose {
      lean: -0.3 * swell,
      lift: 44.0 * swell,
      crouch: 10.0 * swell,
      wings: 1.2 * swell,
      tail: 0.9 + 0.1 * swell,
    }
  }
}

// A male who finished his dance `time` ago.
pub fn proud(time: F64) -> Pose {
  Pose { lean: -0.2 * ease(time), wings: 0.5 * ease(time), tail: 1.0 + 0.03 * (time * 7.0).sin() }
}

// A male who ran out of energy `time` ago.
pub fn spent(time: F64) -> Pose {
  fall = ease(time * 1.6)
  Pose {
    lean: 0.15 * fall,
    nod: 1.2 * fall,
    crouch: (26.0 + (time * 3.0).sin()) * fall,
    wings: 0.4 * fall,
    tail: 0.9 - 0.85 * fall,
    eyes_shut: true,
    dizziness: time,
  }
}

pub fn pecking(time: F64) -> Pose {
  Pose { lean: 0.6, nod: 0.9 + 0.25 * (time * 30.0).sin(), crouch: 5.0 }
}

pub fn flailing(time: F64) -> Pose {
  flap = (time * 18.0).sin()
  Pose { lean: -0.25, lift: 18.0, stride: 14.0 * flap, wings: 0.7 + 0.4 * flap, tail: 0.9 }
}
