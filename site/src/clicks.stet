// When a click closes a dialog, the rest of a double click lands on what was behind it, as a stray
// press. The click that follows one is stopped here, so no dialog or button needs a guard of its
// own. Only the pavement acts on the press itself, and so `pointing.press` asks `is_stray`.
import browser

// A double click may take half a second, and after a whole one a click is meant for what it hits.
const double_click_ms = 700.0

// This is the event's own time, since a busy page may hear of a click long after it was made.
var dialog_clicked_at: F64? = none

// A click goes by its press, however long that was held.
var was_stray = false

pub fn is_stray(press: PointerEvent) -> Bool {
  @dialog_clicked_at is some(time) and press.time_stamp - time < double_click_ms
}

// These two are handlers of the whole page. They can't be listeners like those below, as a test's
// clock doesn't set the times of the events that a listener gets.
pub fn hear_press(press: PointerEvent) {
  @was_stray = is_stray(press)

  // Otherwise it would move the focus, or select the panel's words.
  if @was_stray and not is_in(event_of(press.handle), "dialog") { press.prevent_default() }
}

pub fn hear_release(release: PointerEvent) {
  if is_in(event_of(release.handle), "dialog") { @dialog_clicked_at = release.time_stamp }
}

task listen {
  window.on_click(click => hear_click(click), capture: true)
  window.on_keydown(key => hear_key(key), capture: true)
  await sleep(forever)
}

// A click that a key makes has a count of 0. A dialog that's still open takes its clicks at once,
// and so does a message.
fn hear_click(click: MouseEvent) {
  if not @was_stray or click.detail == 0 or is_in(click, "dialog, .toasts") { return }
  click.stop_propagation()
  click.prevent_default()
}

// A dialog that goes on to hear a key, such as Escape, wasn't closed by its last click.
fn hear_key(key: KeyboardEvent) {
  if is_in(key, "dialog") { @dialog_clicked_at = none }
}

// A click outside a dialog is on its backdrop, which is part of it.
fn is_in(event: Event?, selector: Literal) -> Bool {
  event?.target_element?.closest(selector) is not none
}
