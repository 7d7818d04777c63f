// Paints one frame of all that moves or changes, over the landscape.
import ../rules/patches { Patch }
import ../scene/scene { Scene }
import ./dinosaur { paint_dinosaur }
import ./patch { paint_patch }
import ./pen { Pen }
import ./tags { paint_tag }
import ./trinkets { paint_heart, paint_nest, paint_sight_line }

pub fn paint_frame(pen: Pen, scene: Scene) {
  for at, patch in Patch.all {
    paint_patch(pen, patch, scene.surfaces[at], scene.tracks[at])
  }

  for (eye, patch) in scene.sight_lines { paint_sight_line(pen, eye, patch) }
  for actor in scene.actors.sorted_by(actor => (actor.is_in_front, actor.spot.y)) {
    paint_dinosaur(pen, actor)
  }

  for nest in scene.nests { paint_nest(pen, nest) }
  for tag in scene.tags { paint_tag(pen, tag) }
  for heart in scene.hearts { paint_heart(pen, heart) }
}
