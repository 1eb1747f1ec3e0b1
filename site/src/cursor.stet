// Where the keyboard points. It steps over a grid that has the middle of every top, and every place
// where a knob can be.
import shading { Vec2, vec2 }
import ./outline { Side, longest_side }
import ./plane { row_gap, view_size }

pub type Steps = Int where -3 * longest_side <= it <= 3 * longest_side

pub type Cursor { across: Steps = 0, down: Steps = 0 }

pub fn Cursor.new() -> Cursor { Cursor {} }

pub fn Cursor.place(self) -> Vec2 { vec2(F32(@across) * row_gap, F32(@down) / 2) }

// It stays in the box around the hexagon, and so in sight. On a large pavement it goes a little
// higher, to the pearl of the pin at the very back.
pub fn Cursor.moved(self, across: Steps, down: Steps, side: Side) -> Cursor {
  Cursor {
    across: (@across + across).clamp(-side, side),
    down: (@down + down).clamp(-2 * side - side / 24, 2 * side),
  }
}

// This lies over the canvas, and a viewBox is fitted into that just as the camera is.
pub view CursorRing(cursor: Cursor, side: Side, is_held: Bool) {
  (top_left, place) = (view_size * -0.5, cursor.place() / F32(side))

  <svg
    class="cursor"
    class.held={is_held}
    viewBox="{F64(top_left.x)} {F64(top_left.y)} {F64(view_size.x)} {F64(view_size.y)}"
    aria-hidden="true"
  >
    <circle cx={F64(place.x)} cy={F64(place.y)} r="0.035"/>
  </svg>
}
