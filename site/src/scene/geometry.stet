// A position in a picture, with y pointing down.
pub data Point { x: F64, y: F64 }
pub Point is vector

pub fn Point.new(x: F64, y: F64) -> Point { Point { x, y } }

pub fn Point.toward(self, other: Point, share: F64) -> Point { self + (other - self) * share }

pub fn Point.distance(self, other: Point) -> F64 { (@x - other.x).hypot(@y - other.y) }

pub data Rect { left: F64, top: F64, right: F64, bottom: F64 }

pub fn Rect.new(left: F64, top: F64, right: F64, bottom: F64) -> Rect {
  Rect { left, top, right, bottom }
}

pub fn Rect.mirrored(self) -> Rect { Rect(-@right, @top, -@left, @bottom) }

pub fn Rect.placed(self, origin: Point, scale: F64 = 1.0) -> Rect {
  (from, to) = (origin + Point(@left, @top) * scale, origin + Point(@right, @bottom) * scale)
  Rect(from.x, from.y, to.x, to.y)
}

// The area that's in both.
pub fn Rect.overlap(self, other: Rect) -> F64 {
  across = min(@right, other.right) - max(@left, other.left)
  down = min(@bottom, other.bottom) - max(@top, other.top)
  max(across, 0.0) * max(down, 0.0)
}

// Goes from 0 to 1, starting and stopping gently.
pub fn ease(progress: F64) -> F64 {
  t = progress.clamp(0.0, 1.0)
  t * t * (3.0 - 2.0 * t)
}
