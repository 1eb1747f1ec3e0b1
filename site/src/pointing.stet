// The pointer and the keyboard's cursor, which take turns to move the hand.
import shading { Vec2, vec2 }
import ./clicks
import ./cursor { Cursor, Steps }
import ./plane { camera_for }
import ./session

type Holder = pointer(id: Int) | keys

var last_presser = Holder.keys

// The hand has one holder at a time, so that a second finger doesn't jerk it about.
live holder = if session.is_pressed { some(@last_presser) } else { none }

pub live is_held_by_keys = @holder == :keys

// This is none until a key uses it, and again once the pointer is pressed.
pub var cursor: Cursor? = none

// A new world may have another side, which would leave the cursor out of sight.
task put_cursor_away {
  restart on session.starts

  @cursor = none
}

// The mouse can take the hand from the keys, so that it can always stop a stream.
pub fn press(event: PointerEvent) {
  if event.button != 0 or clicks.is_stray(event) or @holder is some(:pointer(_)) { return }
  (@cursor, @last_presser) = (none, :pointer(event.id))
  session.press_at(place_under(event))
}

pub fn point(event: PointerEvent) {
  if is_followed(event) { session.point_at(place_under(event)) }
}

pub fn release(event: PointerEvent) {
  if is_followed(event) { session.let_go() }
}

pub fn leave(event: PointerEvent) {
  if is_followed(event) { session.take_hand_away() }
}

fn is_followed(event: PointerEvent) -> Bool { @holder is none or @holder == :pointer(event.id) }

fn place_under(event: PointerEvent) -> Vec2 {
  size = vec2(F32(max(event.width, 1.0)), F32(max(event.height, 1.0)))
  camera = camera_for(session.side, size.x / size.y)
  camera.top_left + vec2(F32(event.x), F32(event.y)) / size * camera.size
}

pub fn move_cursor(across: Steps, down: Steps) {
  if @holder is some(:pointer(_)) { return }
  moved = (@cursor else Cursor()).moved(across, down, session.side)
  @cursor = moved
  session.point_at(moved.place())
}

pub fn toggle_hold() {
  match @holder {
    none => {
      shown = @cursor else Cursor()
      (@cursor, @last_presser) = (shown, :keys)
      session.press_at(shown.place())
    }
    some(:keys) => session.let_go()
    some(:pointer(_)) => {}
  }
}

pub fn click_cursor() {
  toggle_hold()
  if @is_held_by_keys { session.let_go() }
}
