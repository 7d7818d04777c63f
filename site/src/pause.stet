// A spring can't be undone, so the presses that bring the flock back mustn't run on and hold one.
import ./repeats { Release, is_later_click }

// The press that began the pause, or last began it again.
var burst: Release? = none

// When the key or the pointer went down. A script or a screen reader may click without either.
var pressed_at: F64? = none

pub fn note_press(time_stamp: F64) { @pressed_at = time_stamp }

pub fn delay_next_spring(event: PointerEvent) {
  @burst = Release(event)
  @pressed_at = none
}

// Whether this click may hold a spring. One that may not starts the pause again.
pub fn allows_spring(click: PointerEvent) -> Bool {
  if not is_later_click(click) and not began_in_pause(click) { return true }
  delay_next_spring(click)
  false
}

// A burst goes on even if no button hears of this press. It may fall between two, and Stet drops
// the second click in one place if another button has come under it.
pub fn delay_spring_if_burst_goes_on(event: PointerEvent) {
  last = @burst else return
  if last.is_within_a_fingertip_of(event) and began_in_pause(event) { delay_next_spring(event) }
}

fn began_in_pause(event: PointerEvent) -> Bool {
  @burst is some(last) and last.is_in_burst_with(@pressed_at else event.time_stamp)
}
