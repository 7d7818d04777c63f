// Whether a press repeats the last one. The page's guards each draw that line in their own place,
// so all of their tests are here, each with its reason.
import ./scene/geometry { Point }

// The usual limit of a double click, in milliseconds. Times are the events' own, since a busy page
// may hear of a press much later.
const longest_gap = 500.0

// In pixels of the screen. This is tight, since a press that's taken for a stray one is lost.
const double_click_drift = 30.0

// This is looser, and as near as a finger can aim. A press that's taken for part of a burst only
// makes the next spring wait, while one that's missed may let a spring be held.
const fingertip = 50.0

// Where and when the last press ended.
pub type Release { spot: Point, time_stamp: F64 }

pub fn Release.new(event: PointerEvent) -> Release {
  Release { spot: spot_of(event), time_stamp: event.time_stamp }
}

// Any click of a double or triple click but its first. This guards a button that may have come
// under a pointer that was aimed at something else, where a third click is as stray as a second.
pub fn is_later_click(event: PointerEvent) -> Bool { event.click_count >= 2 }

// This guards a button that stays under the pointer, and does something new at each click. A third
// click counts, since the browser counts on for as long as the clicks come quickly, and the button
// would otherwise go dead.
pub fn is_second_click(event: PointerEvent) -> Bool { event.click_count == 2 }

// Whether a press is the rest of the same double click. Most events have no count, so time and
// place decide. The count covers a mouse that's set to double click slowly.
pub fn Release.is_double_clicked_by(self, event: PointerEvent) -> Bool {
  is_soon = event.time_stamp - @time_stamp <= longest_gap
  is_later_click(event) or (is_soon and spot_of(event).distance(@spot) <= double_click_drift)
}

// Whether a press that went down at this time is part of the same burst. Its place doesn't matter,
// since a key has none, and nor does how long it's held. The half second is a wait, so it's over
// at its last instant, when a double click can still be finished.
pub fn Release.is_in_burst_with(self, pressed_at: F64) -> Bool {
  pressed_at < @time_stamp + longest_gap
}

// For a press that no button hears, only its place tells a burst from a move such as a feeding.
pub fn Release.is_within_a_fingertip_of(self, event: PointerEvent) -> Bool {
  spot_of(event).distance(@spot) <= fingertip
}

fn spot_of(event: PointerEvent) -> Point { Point(event.client_x, event.client_y) }
