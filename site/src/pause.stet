// A spring can't be undone, so the presses that bring the flock back mustn't run on and hold one.
// Times are the events' own, in milliseconds, since a busy page may hear of a press much later.
const length = 500.0

var ends_at = 0.0

// When the key or the pointer went down. A script or a screen reader may click without either.
var pressed_at: F64? = none

pub fn note_press(time_stamp: F64) { @pressed_at = time_stamp }

pub fn start(click: PointerEvent) {
  @ends_at = click.time_stamp + length
  @pressed_at = none
}

// Whether this click may hold a spring. One that may not starts the pause again.
pub fn allows_spring(click: PointerEvent) -> Bool {
  if click.click_count < 2 and (@pressed_at else click.time_stamp) >= @ends_at { return true }
  start(click)
  false
}
