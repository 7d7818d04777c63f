// A year's ground, turned to stone. It's drawn from above, and from the side for the stack.
import browser
import math { tau }
import random
import ../rules/patches { Patch }
import ../rules/spring { Spring }
import ../scene/geometry { Point }
import ../scene/layout { spiral }
import ../scene/scene { Heart }
import ./marks { paint_track }
import ./patch { surface_colors }
import ./pen { Pen, line, oval, placed, rounded_box, shape, step_color, write }
import ./trinkets { paint_heart, paint_wanderers_mark }

pub const face_width = 900.0
pub const face_height = 600.0
pub const edge_width = 420.0
pub const edge_height = 36.0

const track_radius = 118.0
const cell_width = 8.0
const cell_height = 5.0
const carving = "#4a3722"

// Neighboring years get different stone, so that the layers can be told apart.
fn stone_color(year: Int, lightness: Int) -> Text {
  "hsl({26 + year * 7 % 16} {20 + year * 5 % 12}% {lightness - year * 3 % 7}%)"
}

pub table track_center(patch: Patch) -> Point {
  :mound     => Point(450.0, 168.0)
  :west_ring => Point(306.0, 408.0)
  :east_ring => Point(594.0, 408.0)
  :west_nook => Point(168.0, 180.0)
  :east_nook => Point(732.0, 180.0)
}

pub fn paint_face(pen: Pen, year: Int, spring: Spring) {
  stone(pen, year)
  write(pen, carving, "italic 22px Georgia, serif", "Spring", 98.0, 450.0)
  write(pen, carving, "700 46px Georgia, serif", "{year}", 98.0, 488.0)
  for patch in Patch.all {
    (center, performance) = (track_center(patch), spring.dancer_on(patch))
    placed(pen, center.x, center.y, () => {
      oval(pen, "#ffffff40", 0.0, 3.0, track_radius, track_radius)
      oval(pen, "{surface_colors(performance.surface).1}90", 0.0, 0.0, track_radius, track_radius)
      paint_track(pen, performance.marks(), spiral_radius(spring.most_marks()))
      caption(pen, performance.name, spring.admirers(patch).size)
      if spring.is_wanderer(:male, performance.name) {
        paint_wanderers_mark(pen, -54.0, track_radius + 20.0)
      }
    })
  }
}

// A year of short tracks is magnified, so that the longest, with any encore, nearly fills a patch.
pub fn spiral_radius(most_marks: Int) -> F64 {
  last_mark = spiral(F64(most_marks))
  track_radius / (last_mark.x.hypot(last_mark.y) + 0.16)
}

// A dancer's name, and a heart for each female who chose him.
fn caption(pen: Pen, name: Str, admirer_count: Int) {
  write(pen, carving, "700 22px Georgia, serif", name, 0.0, track_radius + 20.0)
  for heart in 0..admirer_count {
    turn = 0.22 * (F64(heart) - F64(admirer_count - 1) / 2.0)
    paint_heart(pen, Heart {
      spot: Point(turn.cos(), turn.sin()) * (track_radius + 2.0),
      size: 0.9,
    })
  }
}

fn stone(pen: Pen, year: Int) {
  var rng = random.new(year)
  corners = List.filled_by(46, corner => {
    // Taking a root of the sine and cosine pushes an ellipse out toward a rectangle.
    turn = tau * (F64(corner) + 0.5) / 46.0
    (across, down) = (
      turn.cos().abs().pow(0.25).copysign(turn.cos()),
      turn.sin().abs().pow(0.25).copysign(turn.sin()),
    )
    "{450.0 + across * (446.0 - 12.0 * rng.float())} {293.0 + down * (290.0 - 12.0 * rng.float())}"
  })

  outline = "M{corners.join(" ")} z"
  placed(pen, 0.0, 14.0, () => shape(pen, stone_color(year, 48), outline))
  shape(pen, stone_color(year, 78), outline)
  line(pen, stone_color(year, 88), 3.0, outline)
  for _ in 0..500 {
    size = 0.6 + 1.6 * rng.float()
    oval(pen, "#4a372222", 50.0 + 800.0 * rng.float(), 46.0 + 496.0 * rng.float(), size, size)
  }
}

// Each track is a row of colored cells. The slab is cut to fit the longest, so the stack grows
// top-heavy as the dances grow.
pub fn paint_edge(pen: Pen, year: Int, spring: Spring) {
  across = cell_width * F64(spring.most_marks())
  left = (edge_width - across) / 2.0
  rim = min(14.0, left)  // The longest dance and its encore leave less room for one.
  length = across + 2.0 * rim
  rounded_box(pen, stone_color(year, 24), left - rim, 1.0, length, edge_height - 1.0, 8.0)
  rounded_box(pen, stone_color(year, 38), left - rim, 0.5, length, edge_height - 4.0, 8.0)
  for row, performance in spring.program {
    for at, step in performance.marks() {
      pen.fill_style = step_color(step)
      pen.fill_rect(
        left + cell_width * F64(at),
        4.5 + cell_height * F64(row),
        cell_width - 1.0,
        cell_height - 1.0,
      )
    }
  }
}
