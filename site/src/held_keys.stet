// How each key that's held went down. This listens on the window, since a dialog keeps its keys
// from the page's own handlers.
import browser

// For each key, whether it went down with Shift.
var held = Map<Text, Bool>()

// This is false of a key that went down in another window, where it may have had Shift.
pub fn went_down_without_shift(key: Str) -> Bool { @held.get(key) == false }

task follow_keys {
  window.on_keydown(event => hear_down(event), capture: true)
  window.on_keyup(event => _ = @held.swap_remove(event.key), capture: true)

  // A key that's let go in another window is never reported.
  window.on_blur(_ => @held.clear())
  await sleep(forever)
}

// Only its release frees a key, as a browser may not mark the first repeat after Shift is let go.
fn hear_down(event: KeyboardEvent) {
  if event.repeat { return }
  if event.shift_key or not @held.has(event.key) { @held[event.key] = event.shift_key }
}
