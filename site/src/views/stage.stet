// The picture of the dancing ground.
import browser
import ../hand
import ../keeper
import ../paint/frame { paint_frame }
import ../paint/landscape { paint_landscape }
import ../paint/pen { fresh_pen }
import ../rules/animals { Who }
import ../scene/layout { height, width }
import ../scene/scene { Scene, waiting_scene }
import ../scene/targets { landing_at }
import ../theater

fn animate(canvas: HTMLCanvasElement) {
  loop {
    now = await Window.next_frame()
    density = (F64(canvas.client_width) * window.device_pixel_ratio / width).clamp(0.5, 2.0)
    pen = fresh_pen(canvas, width, height, density) else return
    paint_frame(pen, current_scene(now / 1000.0))
  }
}

fn current_scene(time: F64) -> Scene {
  if theater.playing is some(playing) { return playing.scene_at(theater.beat) }

  var scene = waiting_scene(keeper.ground, time, pair: keeper.pair)
  if hand.eater is some(who) { scene.set_eating(who, time) }
  if hand.carried is some(role) and hand.position is some(point) {
    scene.set_carried(role, point, time)
    if landing_at(point, keeper.ground, role.sex()) is some(landing) {
      scene.show_sight_lines(Who(role.sex(), landing))
    }
  } else if hand.hovered is some(:animal(:member(who))) {
    scene.show_sight_lines(who)
  }

  scene
}

pub view Stage(children: view()) {
  <div class="stage">
    <canvas
      aria-hidden="true"
      on.mount={if fresh_pen(element, width, height) is some(pen) { paint_landscape(pen) }}
    ></canvas>
    <canvas
      id="ground"
      role="img"
      aria-label="The dancing ground. The lists that follow describe each animal on it."
      class.over-target={hand.hovered is not none}
      class.carrying={hand.carried is not none}
      on.mount={await animate(element)}
      on.pointerdown={hand.press_down(event)}
      on.pointermove={hand.move(event)}
      on.pointerup={hand.release(event)}
      on.pointercancel={hand.let_go()}
      on.pointerleave={hand.let_go()}
      // An animal may be carried straight up or down, which would otherwise scroll the page.
      on.touchstart={if hand.held is not none { event.prevent_default() }}
    ></canvas>
    children()
  </div>
}
