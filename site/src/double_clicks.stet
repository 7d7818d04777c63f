// A click that closes a dialog, a menu or a toast uncovers something that it wasn't aimed at. The
// rest of its double or triple click is stray, and mustn't land there.
import browser
import ./scene/geometry { Point }

// A press repeats the last if it's within this many milliseconds, and this many pixels.
const longest_gap = 500.0
const furthest_drift = 30.0

type Aim = page | popup | stray
type Release { spot: Point, time_stamp: F64 }

var aim = Aim.page

// The end of the last press, unless that was aimed at the page.
var closing: Release? = none

pub live is_stray = @aim == :stray

// These capture, so they come before any element's own handlers.
task listen {
  window.on_pointerdown(event => @aim = aim_at(event.target_element), capture: true)
  window.on_click(event => drop_if_stray(event), capture: true)
}

// A dialog or a menu takes every press while it's open, even one beside it.
fn aim_at(target: Element?) -> Aim {
  is_covered = document.query_selector("dialog[open], [role=menu]") is not none
  if is_covered or target?.closest(".toast") is not none { :popup } else { :page }
}

// A click that a key made has a count of 0.
fn drop_if_stray(click: browser.PointerEvent) {
  if not @is_stray or click.detail == 0 { return }
  click.prevent_default()
  click.stop_propagation()
}

// Any of a press's events may show that it's stray. The males' list keeps its pointerdown to
// itself, and only a mousedown has the count that tells of a mouse that's set to double click
// slowly.
pub fn watch(event: PointerEvent) {
  last = @closing else return
  is_soon = event.time_stamp - last.time_stamp <= longest_gap
  is_near = spot_of(event).distance(last.spot) <= furthest_drift
  if @aim == :page and (event.click_count > 1 or (is_soon and is_near)) { @aim = :stray }
}

pub fn release(event: PointerEvent) {
  watch(event)
  ended = Release { spot: spot_of(event), time_stamp: event.time_stamp }
  @closing = if @aim == :page { none } else { ended }
}

fn spot_of(event: PointerEvent) -> Point { Point(event.client_x, event.client_y) }
