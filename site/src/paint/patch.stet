// The display patches.
import browser
import math { tau }
import random
import ../rules/patches { Patch }
import ../rules/steps { Step, Surface }
import ../scene/layout
import ./marks { paint_track }
import ./pen { Pen, oval, placed, shape }

// The colors of a surface's floor and of its rim.
pub table surface_colors(surface: Surface) -> (Str, Str) {
  :earth => ("#a9825a", "#86633f")
  :sand  => ("#e8d29c", "#c4a96e")
  :clay  => ("#b8705c", "#8f4f42")
  :moss  => ("#4f8a4b", "#376a3c")
}

pub fn paint_patch(pen: Pen, patch: Patch, surface: Surface, track: [Step]) {
  (center, radius) = (layout.center_of(patch), layout.radius_of(patch))
  (floor, rim) = surface_colors(surface)
  placed(pen, center.x, center.y, () => {
    pen.scale(1, layout.slant)
    if patch == :mound { mound(pen) }
    oval(pen, rim, 0.0, 3.0, radius + 7.0, radius + 11.0)
    oval(pen, floor, 0.0, 0.0, radius, radius)
    oval(pen, "#ffffff14", -8.0, -8.0, radius * 0.76, radius * 0.72)
    pebbles(pen, patch, rim)
    paint_track(pen, track, radius)
  })
}

fn mound(pen: Pen) {
  oval(pen, "#1d3b2430", 6.0, 66.0, 188.0, 166.0)
  shape(pen, "#7a6a58", "M-149 0 L-172 62 A172 152 0 0 0 172 62 L149 0 z")
  shape(pen, "#66574a", "M60 130 L74 199 A172 152 0 0 0 172 62 L149 0 z")
  shape(pen, "#8c7b66", "M-149 0 L-172 62 A172 152 0 0 0 -100 186 L-84 120 z")
}

fn pebbles(pen: Pen, patch: Patch, grit_color: Str) {
  var rng = random.new(Int(patch))
  radius = layout.radius_of(patch)
  for _ in 0..22 {
    (turn, size, inward) = (tau * rng.float(), 3.0 + 4.0 * rng.float(), rng.float().sqrt())
    (x, y) = ((radius + 5.0) * turn.cos(), (radius + 7.0) * turn.sin())
    oval(pen, grit_color, y * inward * 0.9, x * inward * 0.9, 1.6, 2.0)
    oval(pen, "#6f695e", x, y + 3.0, size, size * 1.4)
    oval(pen, "#d5cdb9", x, y, size, size * 1.3)
  }
}
