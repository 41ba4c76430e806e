// Whatever closes a dialog does nothing more. This listens at the window, ahead of every control,
// so no dialog or control has to remember that.
import browser

// A press that's this soon after a tap, and within this many pixels, is the rest of a double tap.
const double_tap_time = 500ms
const double_tap_reach = 100.0

type Tap { dialog: HTMLDialogElement, x: F64, y: F64 }

// The last tap or click on a dialog or its backdrop, for as long as another could double it.
var recent: Tap? = none

// This is settled as a press begins, so that none is half ignored.
var is_press_stray = false

pub fn guard() {
  window.on_pointerdown(event => begin_press(event), capture: true)
  window.on_mousedown(event => ignore_if_stray(event), capture: true)
  window.on_click(event => end_press(event), capture: true)
  window.on_keydown(event => ignore_held_escape(event), capture: true)
  window.on_cancel(event => spare_the_rest(event.target_element), capture: true)
}

fn begin_press(event: browser.PointerEvent) {
  @is_press_stray = @recent is some(tap)
    and not tap.dialog.matches(":modal")
    and (event.client_x - tap.x).hypot(event.client_y - tap.y) <= double_tap_reach

  ignore_if_stray(event)
}

fn end_press(event: browser.PointerEvent) {
  is_from_keyboard = event.detail == 0
  if is_from_keyboard { return }
  ignore_if_stray(event)
  if not @is_press_stray and event.target_element?.closest("dialog") is some(dialog) {
    remember(Tap { dialog, x: event.client_x, y: event.client_y })
  }
}

fn ignore_if_stray(event: Event) {
  if not @is_press_stray { return }
  event.prevent_default()
  event.stop_immediate_propagation()
}

action remember(tap: Tap) {
  restart if running

  @recent = tap
  await sleep(double_tap_time)
  @recent = none
}

fn ignore_held_escape(event: KeyboardEvent) {
  if event.key == "Escape" and event.repeat { event.prevent_default() }
}

// If dialogs opened with no press between them, one Escape or Back goes through them all, from the
// top. It passes over any that says it can't be closed, so the rest say that until it's finished.
action spare_the_rest(top: Element?) {
  overlap if running

  rest = document.query_selector_all("dialog").filter(dialog => not dialog.is_same_node(top))
  for dialog in rest { dialog.closed_by = "none" }
  await sleep(0s)
  for dialog in rest { dialog.remove_attribute("closedby") }
}
