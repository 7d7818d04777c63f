// The name tag under each animal.
import browser
import ../rules/patches { Patch }
import ../rules/steps { Step }
import ../rules/taste { Taste }
import ../scene/scene { Tag }
import ./pen { Pen, line, oval, placed, rounded_box, step_color, write }
import ./trinkets { paint_wanderers_mark }

const bead_width = 18.0
const name_font = "600 16px system-ui, sans-serif"

// The color that a chosen male shares with his admirers, and an ink that can be read on it.
table party_colors(patch: Patch) -> (Str, Str) {
  :mound     => ("#c72b5c", "#fffaf0")
  :west_ring => ("#ffe27a", "#231a22")
  :east_ring => ("#b5e2ff", "#231a22")
  :west_nook => ("#1f56c4", "#fffaf0")
  :east_nook => ("#7238c9", "#fffaf0")
}

pub fn paint_tag(pen: Pen, tag: Tag) {
  (color, ink) = tag.party.map(party_colors) else ("#231a22c8", "#fffaf0")
  pen.font = name_font
  berry_room = if tag.berries > 0 { 32.0 } else { 0.0 }
  mark_room = if tag.is_wanderer { 18.0 } else { 0.0 }
  half = (pen.measure_text(tag.name).width + berry_room + mark_room) / 2.0 + 10.0
  placed(pen, tag.spot.x, tag.spot.y, () => {
    rounded_box(pen, color, -half, -12.0, 2.0 * half, 24.0, 12.0)
    write(pen, ink, name_font, tag.name, (mark_room - berry_room) / 2.0, 1.0)
    if tag.is_wanderer { paint_wanderers_mark(pen, 12.0 - half, 0.0) }
    if tag.berries > 0 {
      oval(pen, "#f04c7c", half - 29.0, 0.0, 6.0, 6.0)
      oval(pen, "#ffd0dc", half - 31.0, -2.0, 1.6, 1.6)
      write(pen, ink, name_font, "{tag.berries}", half - 15.0, 1.0)
    }

    if tag.taste is some(taste) { paint_taste(pen, taste) }
    if not tag.dance.is_empty() {
      paint_phrase(pen, tag.dance, -F64(tag.dance.size) * bead_width / 2.0)
    }

    if tag.energy_share is some(share) {
      line(pen, "#231a22c8", 9.0, "M-36 20 h72")
      if share > 0.0 { line(pen, "#c6f07a", 5.0, "M-36 20 h{72.0 * share}") }
    }
  })
}

fn paint_taste(pen: Pen, taste: Taste) {
  (first, second) =
    (F64(taste.from_mother.size) * bead_width, F64(taste.from_father.size) * bead_width)
  left = -(first + second + 7.0) / 2.0
  paint_phrase(pen, taste.from_mother, left)
  paint_phrase(pen, taste.from_father, left + first + 7.0)
}

fn paint_phrase(pen: Pen, phrase: [Step], left: F64) {
  rounded_box(pen, "#231a22", left - 1.0, 15.0, F64(phrase.size) * bead_width + 1.0, 23.0, 6.0)
  for at, step in phrase {
    x = left + F64(at) * bead_width
    rounded_box(pen, step_color(step), x, 16.0, bead_width - 1.0, 21.0, 5.0)
    write(pen, "#231a22", "700 14px system-ui, sans-serif", step.letter(), x + 8.5, 27.5)
  }
}
