// A click that closes a dialog, a menu or a toast uncovers something that it wasn't aimed at. The
// rest of its double or triple click is stray, and mustn't land there.
import browser
import ./repeats { Release }

type Aim = page | popup | stray

var aim = Aim.page

// The end of the last press, unless that was aimed at the page.
var closing: Release? = none

pub live is_stray = @aim == :stray

// These capture, so they come before any element's own handlers.
task listen {
  window.on_pointerdown(event => @aim = aim_at(event.target_element), capture: true)
  window.on_click(event => drop_if_stray(event), capture: true)
}

// A dialog or a menu takes every press while it's open, even one beside it.
fn aim_at(target: Element?) -> Aim {
  is_covered = document.query_selector("dialog[open], [role=menu]") is not none
  if is_covered or target?.closest(".toast") is not none { :popup } else { :page }
}

// A click that a key made has a count of 0.
fn drop_if_stray(click: browser.PointerEvent) {
  if not @is_stray or click.detail == 0 { return }
  click.prevent_default()
  click.stop_propagation()
}

// Any of a press's events may show that it's stray. The males' list keeps its pointerdown to
// itself, and only a mousedown has a count of clicks.
pub fn mark_if_stray(event: PointerEvent) {
  if @aim == :page and @closing is some(last) and last.is_double_clicked_by(event) { @aim = :stray }
}

// The press after this one may be stray if this one closed something, or was stray itself.
pub fn guard_next_press(event: PointerEvent) {
  mark_if_stray(event)
  @closing = if @aim == :page { none } else { Release(event) }
}
