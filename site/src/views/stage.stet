// The picture of the dancing ground.
import browser
import ../keeper
import ../paint/frame { paint_frame }
import ../paint/landscape { paint_landscape }
import ../paint/pen { fresh_pen }
import ../scene/layout { height, width }
import ../scene/scene { waiting_scene }
import ../theater

fn animate(canvas: HTMLCanvasElement) {
  loop {
    now = await Window.next_frame()
    density = (F64(canvas.client_width) * window.device_pixel_ratio / width).clamp(0.5, 2.0)
    pen = fresh_pen(canvas, width, height, density) else return
    paint_frame(
      pen,
      theater.playing?.scene_at(theater.beat) else waiting_scene(keeper.ground, now / 1000.0),
    )
  }
}

pub view Stage(children: view()) {
  <div class="stage">
    <canvas
      aria-hidden="true"
      on.mount={if fresh_pen(element, width, height) is some(pen) { paint_landscape(pen) }}
    ></canvas>
    <canvas
      id="ground"
      role="img"
      aria-label="The dancing ground"
      on.mount={await animate(element)}
    ></canvas>
    children()
  </div>
}
