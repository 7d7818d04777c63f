// A small feathered theropod. Each part is drawn facing right, around its own joint.
import browser
import ../scene/poses { Pose }
import ../scene/scene { Actor, Fan }
import ./pen { Pen, line, oval, placed, shape, step_color, wanderer_blue, wanderer_white }
import ./trinkets { paint_stars }

const hip_height = 42.0
const ink = "#231a22"

type Coat { back: Text, shade: Text, belly: Text, is_male: Bool }

// Males are dark, to set off their tails. The exact hue goes by the name.
fn coat_of(actor: Actor) -> Coat {
  quirk = actor.name.bytes.sum(letter => Int(letter) * 7)
  is_male = actor.role.sex() == :male
  if actor.is_wanderer {
    Coat { back: wanderer_white, shade: "#66748f", belly: "#b4c2da", is_male }
  } else if is_male {
    hue = 205 + quirk % 110
    Coat {
      back: "hsl({hue} 38% 35%)",
      shade: "hsl({hue} 42% 23%)",
      belly: "#f6ead6",
      is_male: true,
    }
  } else {
    hue = 16 + quirk % 20
    Coat {
      back: "hsl({hue} 46% 50%)",
      shade: "hsl({hue} 44% 33%)",
      belly: "#f8e6c4",
      is_male: false,
    }
  }
}

pub fn paint_dinosaur(pen: Pen, actor: Actor) {
  (pose, coat) = (actor.pose, coat_of(actor))
  hip = pose.crouch - hip_height
  placed(pen, actor.spot.x, actor.spot.y, scale: actor.scale(), () => {
    if actor.faces_left { pen.scale(-1, 1) }
    oval(pen, "#20180f30", -4.0, 1.0, 36.0 - pose.lift * 0.3, 7.0)
    pen.translate(0, -pose.lift)
    leg(pen, coat.shade, "#2b2024", hip, 8.0 - pose.stride, 0.0)
    placed(pen, 0.0, hip, turn: pose.lean, () => body(pen, coat, actor))
    leg(
      pen,
      coat.back,
      "#463338",
      hip,
      pose.stride - 6.0 - 34.0 * pose.kick,
      -14.0 * pose.kick * pose.kick,
    )
    placed(pen, 0.0, hip, turn: pose.lean, () => wing(pen, coat, pose.wings))
  })
}

fn body(pen: Pen, coat: Coat, actor: Actor) {
  pose = actor.pose
  placed(pen, -12.0, -3.0, turn: pose.tail_turn(), () => tail(pen, coat, actor))
  shape(
    pen,
    coat.back,
    "M-27 -4 C-24 -20 -4 -23 10 -20 C24 -17 31 -8 28 2 C24 14 10 18 -2 17 C-16 16 -28 8 -27 -4 z",
  )
  shape(pen, coat.belly, "M28.5 -3 C26 14 10 18.5 -4 17 C8 13 19 8 22 -6 z")
  line(pen, coat.shade, 3.0, "M-16 -14 l3 6 M-8 -18 l2 7 M1 -19 l1 6")
  placed(pen, 17.0, -9.0, turn: pose.nod, () => {
    shape(pen, coat.back, "M-11 -6 C2 -12 -2 -26 4 -40 L19 -34 C13 -24 18 -6 10 8 z")
    shape(pen, coat.belly, "M19 -34 C13 -24 18 -6 10.5 8 L5 4 C12 -8 8 -24 13 -34 z")
    if actor.is_wanderer {
      line(pen, wanderer_blue, 7.0, "M14 -15 L0 -19 l-17 -5 M0 -19 l-14 5")
    }

    // Like a bird's, the head stays nearly level while the body tips.
    placed(pen, 12.0, -39.0, turn: -0.62 * (pose.nod + pose.lean), () => head(pen, coat, pose))
  })
}

fn head(pen: Pen, coat: Coat, pose: Pose) {
  if pose.dizziness > 0.0 { paint_stars(pen, pose.dizziness) }
  for turn in [-2.9, -2.45, -2.0] {
    placed(pen, -2.0, -5.0, turn: turn, () => {
      if coat.is_male {
        feather(pen, "#e0455a", 24.0, 5.0)
      } else {
        feather(pen, coat.shade, 15.0, 4.0)
      }
    })
  }

  shape(pen, coat.belly, "M-6 4 H26 Q25 10 14 11 Q2 14 -6 4 z")
  shape(
    pen,
    coat.back,
    "M-11 2 C-12 -11 2 -15 11 -10 C18 -7 29 -8 29 1 Q29 5 23 5 L6 5 C0 10 -10 10 -11 2 z",
  )
  line(pen, ink, 1.2, "M3 3 Q7 6.5 14 5.5 L26 5 M24 -2 h1")
  if pose.eyes_shut {
    line(pen, coat.belly, 1.8, "M-1 -4 q4 4 8 0")
  } else {
    oval(pen, "#fffaf0", 3.0, -4.0, 4.6, 4.8)
    oval(pen, ink, 4.2, -4.0, 2.7, 3.0)
    oval(pen, "#ffffff", 5.0, -5.2, 0.9, 0.9)
  }
}

fn tail(pen: Pen, coat: Coat, actor: Actor) {
  placed(pen, -44.0, -3.0, () => fan(pen, coat, actor))
  shape(pen, coat.back, "M4 -16 Q-22 -6 -47 -8 Q-52 -3 -47 2 Q-24 12 4 15 z")
  line(pen, coat.shade, 3.0, "M-20 -7 v7 M-29 -6 v6 M-38 -6 v5")
}

fn fan(pen: Pen, coat: Coat, actor: Actor) {
  Fan { middle, spread, length } = actor.fan()
  for at, step in actor.plumes {
    turn = middle + spread * ((F64(at) + 0.5) / F64(actor.plumes.size) - 0.5)
    placed(pen, 0.0, 0.0, turn: turn, () => {
      feather(pen, coat.shade, length + 2.5, 8.0)
      feather(pen, step_color(step), length, 6.2)
      if coat.is_male { oval(pen, coat.shade, length - 8.0, 0.0, 2.6, 1.7) }
    })
  }
}

fn wing(pen: Pen, coat: Coat, spread: F64) {
  length = 27.0 + 16.0 * spread
  for quill in 0..5 {
    placed(pen, 15.0, -6.0, turn: 2.4 + 0.5 * spread + F64(quill) * (0.14 + 0.2 * spread), () => {
      feather(pen, coat.belly, length + 3.0, 5.5)
      feather(pen, coat.shade, length, 6.0)
    })
  }
}

fn leg(pen: Pen, thigh_color: Str, shin_color: Str, hip: F64, foot_x: F64, foot_y: F64) {
  (knee_x, knee_y) = (5.0 + foot_x * 0.4, hip * 0.55 + foot_y * 0.3)
  (ankle_x, ankle_y) = (foot_x - 7.0, foot_y + hip * 0.28)
  line(pen, shin_color, 4.2, "M{knee_x} {knee_y} L{ankle_x} {ankle_y} L{foot_x} {foot_y - 1.0}")
  line(pen, shin_color, 3.0, "M{foot_x + 12.0} {foot_y - 2.0} l-12 1 9 3")
  line(pen, thigh_color, 12.0, "M-4 {hip + 7.0} L{knee_x - 1.0} {knee_y - 2.0}")
}

fn feather(pen: Pen, color: Str, length: F64, girth: F64) {
  pen.fill_style = color
  pen.begin_path()
  pen.move_to(0, 0)
  pen.bezier_curve_to(length * 0.6, -girth, length, -girth, length, 0)
  pen.bezier_curve_to(length, girth, length * 0.6, girth, 0, 0)
  pen.fill()
}
