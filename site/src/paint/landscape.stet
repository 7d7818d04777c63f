// The valley behind the flock, which is painted once.
import browser
import random { Rng }
import ../scene/layout { height, horizon, width }
import ./pen { Pen, line, oval, placed, shape }

pub fn paint_landscape(pen: Pen) {
  var rng = random.new(66)
  sky(pen)
  mountains(pen)
  forest(pen, "#7f9f86", 0.55, 46, edit rng)
  forest(pen, "#4d7a62", 0.85, 20, edit rng)
  meadow(pen, edit rng)
  undergrowth(pen, edit rng)
  for (x, across) in [(210.0, 196.0), (600.0, 134.0), (990.0, 196.0)] { lookout(pen, x, across) }
}

fn wash(pen: Pen, top: F64, bottom: F64, colors: [Str]) {
  gradient = pen.create_linear_gradient(0, top, 0, bottom)
  for at, color in colors {
    gradient.add_color_stop(F64(at) / F64(colors.size - 1), color)
  }

  pen.fill_style = gradient
  pen.fill_rect(0, top, width, bottom - top)
}

fn sky(pen: Pen) {
  wash(pen, 0.0, horizon + 1.0, ["#8fc5cf", "#f5dfb8", "#fbc590"])
  for radius in [120.0, 84.0, 56.0] { oval(pen, "#fff6d830", 330.0, 112.0, radius, radius) }
  oval(pen, "#fff8e0", 330.0, 112.0, 34.0, 34.0)
  for (x, y, scale) in [(130.0, 56.0, 1.0), (560.0, 44.0, 0.7), (1080.0, 70.0, 0.9)] {
    placed(pen, x, y, scale: scale, () => {
      shape(pen, "#ffffff90", "M-80 10 q4 -16 28 -13 q10 -22 40 -14 q26 -12 44 10 q34 -4 46 17 z")
    })
  }
}

fn mountains(pen: Pen) {
  shape(
    pen,
    "#d3aea6",
    "M0 216 V140 L90 112 170 146 250 128 380 168 500 126 590 150 680 132 800 170 1020 120 1110 142 1200 108 V216 z",
  )
  for puff in 0..6 {
    rise = F64(puff)
    oval(
      pen,
      "#f7ece480",
      842.0 + rise * rise * 3.4,
      62.0 - rise * 10.0,
      11.0 + rise * 6.0,
      8.0 + rise * 2.0,
    )
  }

  shape(pen, "#a98a99", "M640 216 Q770 160 820 70 l14 5 12 -4 16 2 Q920 165 1060 216 z")
  shape(pen, "#92788d", "M846 71 l16 2 Q920 165 1060 216 H880 l14 -44 -34 -38 6 -26 z")
  shape(pen, "#a5b597", "M0 216 V176 Q160 150 340 186 T720 188 T1200 170 V216 z")
}

// The trees thin out toward the middle, which leaves sky behind the dancer on the mound.
fn forest(pen: Pen, color: Str, scale: F64, count: Int, edit rng: Rng) {
  for tree in 0..count {
    inset = rng.float().pow(1.6) * 280.0 / scale
    x = if tree % 2 == 0 { inset } else { width - inset }
    placed(
      pen,
      x,
      horizon + 4.0,
      scale: scale * (0.7 + 0.7 * rng.float()),
      () => monkey_puzzle(pen, color),
    )
  }
}

fn monkey_puzzle(pen: Pen, color: Str) {
  line(pen, color, 5.0, "M0 0 V-116")
  for (y, reach) in [(-116, 12), (-106, 24), (-94, 33), (-80, 36)] {
    line(pen, color, 7.0, "M{-reach} {y - 4} Q0 {y + 12} {reach} {y - 4}")
  }
}

fn meadow(pen: Pen, edit rng: Rng) {
  wash(pen, horizon, height, ["#b9c27a", "#8fae62", "#6b9655", "#44744a"])
  for _ in 0..50 {
    size = 30.0 + 70.0 * rng.float()
    oval(pen, "#f3f0a012", width * rng.float(), 250.0 + 500.0 * rng.float(), size, size * 0.22)
  }

  for tuft in 0..340 {
    depth = rng.float()
    placed(
      pen,
      width * rng.float(),
      horizon + 14.0 + depth * 550.0,
      scale: 0.5 + depth * 0.7,
      () => {
        line(pen, "#2f5f3a40", 1.5, "M-2 0 l-4 -7 M0 0 v-10 M2 0 l5 -7")
        if tuft % 7 == 0 { oval(pen, "#fff3e6", 0.0, -11.0, 2.8, 2.2) }
      },
    )
  }
}

fn undergrowth(pen: Pen, edit rng: Rng) {
  for bush in 0..62 {
    color = if bush % 2 == 0 { "#6c9760" } else { "#578557" }
    fern(pen, color, F64(bush) * 20.0, horizon + 4.0 + 8.0 * rng.float(), 0.25 + 0.2 * rng.float())
  }

  // These are the thickets that hide each nook from most of the females.
  thickets = [
    (368.0, 352.0, 0.7), (340.0, 384.0, 0.8), (394.0, 378.0, 0.6), (20.0, 470.0, 1.2),
    (70.0, 540.0, 0.9), (0.0, 600.0, 1.5),
  ]
  for (x, y, scale) in thickets {
    fern(pen, "#3c7650", x, y, scale)
    fern(pen, "#3c7650", width - x, y + 6.0, scale)
  }
}

fn fern(pen: Pen, color: Str, x: F64, y: F64, scale: F64) {
  oval(pen, "#1d3b2422", x, y, 52.0 * scale, 10.0 * scale)
  for lean in [-1.1, -0.72, -0.36, 0.04, 0.4, 0.76, 1.12] {
    placed(pen, x, y, turn: lean * 0.8, scale: scale, () => {
      for leaf in 0..10 {
        reach = 10.0 - F64((leaf - 3).abs()) * 1.4
        line(pen, color, 3.0, "M0 0 v-7 m{-reach} -3 L0 -7 l{reach} -3")
        pen.translate(0, -7)
        pen.rotate(lean * 0.09)
      }
    })
  }
}

fn lookout(pen: Pen, x: F64, across: F64) {
  oval(pen, "#1d3b2440", x, 716.0, across + 8.0, 32.0)
  oval(pen, "#77756c", x, 710.0, across, 30.0)
  oval(pen, "#b5af9d", x, 698.0, across, 28.0)
  oval(pen, "#c4bead", x - 16.0, 694.0, across * 0.8, 18.0)
}
