// The small things that appear around the animals.
import browser
import math { tau }
import ../scene/geometry { Point }
import ../scene/scene { Heart }
import ./pen { Pen, line, oval, placed, shape, wanderer_blue, wanderer_white }

const heart_outline = "M0 10 C-16 -1 -10 -14 0 -5 C10 -14 16 -1 0 10 z"

pub fn paint_heart(pen: Pen, heart: Heart) {
  placed(pen, heart.spot.x, heart.spot.y, scale: heart.size, () => {
    line(pen, "#fffaf0", 3.0, heart_outline)
    shape(pen, "#ee4477", heart_outline)
  })
}

// The compass star that goes before a wanderer's name.
pub fn paint_wanderers_mark(pen: Pen, x: F64, y: F64) {
  oval(pen, wanderer_white, x, y, 11.0, 11.0)
  placed(
    pen,
    x,
    y,
    () => shape(pen, wanderer_blue, "M0 -10 L3 -3 10 0 3 3 0 10 -3 3 -10 0 -3 -3 z"),
  )
}

pub fn paint_nest(pen: Pen, spot: Point) {
  placed(pen, spot.x, spot.y, () => {
    oval(pen, "#5a3f22", 0.0, 0.0, 13.0, 6.0)
    oval(pen, "#bfe6dc", -4.0, -4.0, 4.5, 6.5)
    oval(pen, "#e3f5ee", 4.0, -3.0, 4.5, 6.5)
    line(pen, "#8a6634", 4.0, "M-12 0 Q0 8 12 0")
  })
}

// Stars circle above the origin, which is the head of a male who has collapsed.
pub fn paint_stars(pen: Pen, turn: F64) {
  for star in 0..3 {
    angle = turn * 2.0 + tau * F64(star) / 3.0
    placed(pen, 17.0 * angle.cos(), 5.0 * angle.sin() - 30.0, scale: min(turn, 1.0), () => {
      shape(pen, "#fff3b0", "M0 -7 L2 -2 7 0 2 2 0 7 -2 2 -7 0 -2 -2 z")
    })
  }
}

pub fn paint_sight_line(pen: Pen, from: Point, to: Point) {
  oval(pen, "#fffbe050", to.x, to.y + 6.0, 70.0, 30.0)
  pen.save()
  pen.set_line_dash([1.0, 11.0])
  line(pen, "#fffbe0", 5.0, "M{from.x} {from.y} L{to.x} {to.y}")
  pen.restore()
}
