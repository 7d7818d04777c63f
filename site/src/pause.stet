// A spring can't be undone, so the presses that bring the flock back mustn't run on and hold one.
import ./scene/geometry { Point }

// Times are the events' own, in milliseconds, since a busy page may hear of a press much later.
const length = 500.0

// A press within this many pixels of the last is in the same place, as near as a finger can aim.
const fingertip = 50.0

var ends_at = 0.0
var spot = Point(0.0, 0.0)

// When the key or the pointer went down. A script or a screen reader may click without either.
var pressed_at: F64? = none

pub fn start(event: PointerEvent) {
  @ends_at = event.time_stamp + length
  @spot = Point(event.client_x, event.client_y)
  @pressed_at = none
}

// Whether this click may hold a spring. One that may not starts the pause again.
pub fn allows_spring(click: PointerEvent) -> Bool {
  if click.click_count < 2 and not began_in_pause(click) { return true }
  start(click)
  false
}

pub fn note_press(time_stamp: F64) { @pressed_at = time_stamp }

// A burst goes on even if no button hears of this press. It may fall between two, and Stet drops
// the second click in one place if another button has come under it.
pub fn note_release(event: PointerEvent) {
  is_in_place = Point(event.client_x, event.client_y).distance(@spot) <= fingertip
  if is_in_place and began_in_pause(event) { start(event) }
}

fn began_in_pause(event: PointerEvent) -> Bool { (@pressed_at else event.time_stamp) < @ends_at }
