// Short ways to draw the shapes that every painter needs.
import browser
import math { tau }
import ../rules/steps { Step }

pub type Pen = CanvasRenderingContext2D

// views/beads.css gives the beads in the lists the same three colors.
pub table step_color(step: Step) -> Str {
  :scrape => "#f2683c"
  :bow    => "#2fc0b8"
  :hop    => "#ffc93c"
}

// A wanderer is white, and wears a blue scarf. style.css has the same blue.
pub const wanderer_white = "#f4f7fc"
pub const wanderer_blue = "#1d5fd0"

// Sizes and clears a canvas, and returns a pen on which it's `width` units wide.
pub fn fresh_pen(canvas: HTMLCanvasElement, width: F64, height: F64, density: F64 = 2.0) -> Pen? {
  pen = try canvas.get_context("2d")
  (across, down) =
    ((width * density).to_int_clamped(1, 8000), (height * density).to_int_clamped(1, 8000))
  if canvas.width != across or canvas.height != down {
    canvas.width = across
    canvas.height = down
  }

  pen.set_transform(density, 0, 0, density, 0, 0)
  pen.clear_rect(0, 0, width, height)
  pen.line_cap = :round
  pen.line_join = :round
  pen
}

// Draws with the origin moved, turned and scaled, and then puts the pen back as it was.
pub fn placed(pen: Pen, x: F64, y: F64, turn: F64 = 0.0, scale: F64 = 1.0, draw: fn()) {
  pen.save()
  pen.translate(x, y)
  pen.rotate(turn)
  pen.scale(scale, scale)
  draw()
  pen.restore()
}

pub fn oval(pen: Pen, color: Str, x: F64, y: F64, across: F64, down: F64) {
  pen.fill_style = color
  pen.begin_path()
  pen.ellipse(x, y, across, down, 0, 0, tau)
  pen.fill()
}

// An outline is written as it is in an SVG path.
pub fn shape(pen: Pen, color: Str, outline: Str) {
  pen.fill_style = color
  pen.fill(Path2D(outline))
}

pub fn line(pen: Pen, color: Str, thickness: F64, outline: Str) {
  pen.stroke_style = color
  pen.line_width = thickness
  pen.stroke(Path2D(outline))
}

pub fn rounded_box(pen: Pen, color: Str, x: F64, y: F64, across: F64, down: F64, radius: F64) {
  pen.fill_style = color
  pen.begin_path()
  pen.round_rect(x, y, across, down, radius)
  pen.fill()
}

// The text is centered on the point.
pub fn write(pen: Pen, color: Str, font: Str, text: Str, x: F64, y: F64) {
  pen.fill_style = color
  pen.font = font
  pen.text_align = :center
  pen.text_baseline = :middle
  pen.fill_text(text, x, y)
}
