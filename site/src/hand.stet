// What the pointer does on the ground: it feeds an animal, carries one or resurfaces a patch.
import widgets/toasts
import ./keeper
import ./rules/animals { Who }
import ./rules/wanderers { welcome_price }
import ./scene/geometry { Point }
import ./scene/layout
import ./scene/scene { Role }
import ./scene/targets { Target, landing_at, target_at }
import ./stray_clicks
import ./theater
import ./views/words { offer_line }

// A press is a drag, and not a click, once it has moved further than both of these. The first is in
// the picture's units, which are too small on a phone, and the second in the screen's pixels.
const slop = 16.0
const slop_pixels = 10.0

type Press { pointer_id: Int, target: Target, start: Point, has_moved: Bool = false }

pub var position: Point? = none
var press: Press? = none
pub var eater: Who? = none

pub live hovered: Target? = if @position is some(position) and theater.playing is none {
  target_at(position, keeper.ground, pair: keeper.pair)
} else {
  none
}

// Whoever will be carried if the press moves. The flock's females keep their lookouts.
pub live held: Role? = match @press?.target {
  some(:animal(role)) if role is not :member(:female(_)) => role
  else => none
}

pub live carried: Role? = if @press?.has_moved == true { @held } else { none }

pub fn press_down(event: PointerEvent) {
  if event.button != 0 or @press is not none { return }
  start = point_of(event)
  @position = start
  @press = @hovered.map(target => Press { pointer_id: event.id, target, start })
}

pub fn move(event: PointerEvent) {
  point = point_of(event)
  if edit @press is some(press) {
    if press.pointer_id != event.id { return }
    gap = point.distance(press.start)
    pixels = (gap * event.width / layout.width).round()
    if gap > slop and pixels > slop_pixels { press.has_moved = true }
  }

  @position = point
}

pub fn release(event: PointerEvent) {
  ended = @press else return
  if ended.pointer_id != event.id { return }
  if not ended.has_moved {
    if not stray_clicks.is_stray { tap(ended.target) }
  } else if @carried is some(role)
      and landing_at(point_of(event), keeper.ground, role.sex()) is some(to) {
    if role is :member(:male(from)) { keeper.swap_males(from, to) }
    if role is :waiting(sex) { welcome(Who(sex, to)) }
  }

  @press = none
}

pub fn let_go() {
  @press = none
  @position = none
}

// A press means nothing once the flock that it began on has gone.
task forget_old_flock {
  restart on keeper.flock_id, theater.playing is none

  @press = none
}

fn point_of(event: PointerEvent) -> Point { Point(event.x, event.y) * (layout.width / event.width) }

fn tap(target: Target) {
  match target {
    :animal(:member(who)) => if keeper.ground.can_feed(who) { feed(who) }
    :animal(:waiting(sex)) => if keeper.pair is some(pair) { toasts.show(offer_line(pair, sex)) }
    :floor(patch) => keeper.resurface(patch, keeper.ground.surfaces[Int(patch)].next())
  }
}

pub action feed(who: Who) {
  restart if running

  keeper.feed(who)
  @eater = who
  await sleep(600ms)
  @eater = none
}

pub fn welcome(instead_of: Who) {
  refusal = keeper.welcome(instead_of) else return
  (left, meal) = (keeper.ground.berries_left(), keeper.ground.berries_of(instead_of))
  name = keeper.ground.name_of(instead_of)
  reason = match refusal {
    :too_few_berries => "A welcome costs {welcome_price} berries. The basket has {left}, and {name} would give back {meal}."
    :already_welcomed => "Another tab has already welcomed that wanderer."
  }

  toasts.show(reason, kind: :warning, duration: 8s)
}
