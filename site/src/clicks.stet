// When a click closes a dialog, the rest of a double click lands on what was behind it. This keeps
// that off the pavement and the panel. It listens to the whole page, so no dialog or button needs a
// guard of its own.
import browser

// A double click may take half a second, and after a whole one a click is meant for what it hits.
const double_click_ms = 700.0

// This is the event's own time, since a busy page may hear of a click long after it was made.
var dialog_clicked_at: F64? = none

// A click goes by its press, however long that was held.
var was_second_press = false

pub fn is_second_press(press: PointerEvent) -> Bool {
  @dialog_clicked_at is some(time) and press.time_stamp - time < double_click_ms
}

pub fn hear_press(press: PointerEvent) {
  @was_second_press = is_second_press(press)

  // Otherwise it would move the focus, or select the panel's words.
  if @was_second_press and not is_in_dialog(event_of(press.handle)) { press.prevent_default() }
}

pub fn hear_release(release: PointerEvent) {
  if is_in_dialog(event_of(release.handle)) { @dialog_clicked_at = release.time_stamp }
}

// A dialog that goes on to hear a key, such as Escape, wasn't closed by its last click.
task hear_keys {
  window.on_keydown(key => if is_in_dialog(key) { @dialog_clicked_at = none }, capture: true)
  await sleep(forever)
}

// A click outside a dialog is on its backdrop, which is part of it.
fn is_in_dialog(event: Event?) -> Bool { event?.target_element?.closest("dialog") is not none }

// Stops a second click on its way to any control in this element.
pub fn shield(element: HTMLElement) {
  element.on_click(click => stop_if_second(click), capture: true)
}

// A click that a key makes has a count of 0.
fn stop_if_second(click: MouseEvent) {
  if not @was_second_press or click.detail == 0 { return }
  click.stop_propagation()
  click.prevent_default()
}
