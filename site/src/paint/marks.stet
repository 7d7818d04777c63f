// What each step leaves in the ground.
import browser
import ../rules/steps { Step }
import ../scene/layout { spiral }
import ./pen { Pen, line, placed, step_color }

// Claws leave furrows, a bow leaves the sweep of two wings, and a hop leaves a three-toed print.
table outline_of(step: Step) -> Str {
  :scrape => "M-3 8 L3 -8 M-9 5 L-5 -6 M5 6 L9 -5"
  :bow    => "M-9 -3 A9 9 0 0 0 9 -3 M0 -6 V0.5"
  :hop    => "M0 8 V-9 M-8 -4 L0 6 8 -4"
}

// Paints a track from above, in a circle around the origin.
pub fn paint_track(pen: Pen, track: [Step], radius: F64) {
  if track.is_empty() { return }
  trail = List.filled_by(4 * track.size - 3, quarter => spiral(F64(quarter) / 4.0) * radius)
  line(pen, "#2b1a1026", radius * 0.19, "M" + trail.map(spot => "{spot.x} {spot.y}").join(" "))
  for at, step in track {
    spot = spiral(F64(at)) * radius
    placed(pen, spot.x, spot.y, scale: radius / 132.0, () => {
      line(pen, "#33200fc0", 7.5, outline_of(step))
      line(pen, step_color(step), 4.2, outline_of(step))
    })
  }
}
