// Pouring and scooping. Few stacks can take or give a cube at any moment, so each cube goes to, or
// comes from, the nearest one that can.
import shading { Vec2 }
import ./outline { Stack }
import ./pile { Pile, keeps_pins }
import ./plane { top_of }

pub type Flow = pour | scoop

inline fn can_flow(pile: Pile, stack: Stack, flow: Flow) -> Bool {
  if flow == :pour { pile.has_room_on(stack) } else { pile.has_loose_cube_on(stack) }
}

// Adds or removes one cube, and returns the stack that it changed.
pub fn flow_near(edit pile: Pile, place: Vec2, flow: Flow) -> Stack? {
  claim (result is none) == every stack: Stack { not can_flow(old pile, stack, flow) }
  claim pile.cubes - old pile.cubes
    == if result is none { 0 } else if flow == :pour { 1 } else { -1 }
  claim keeps_pins(old pile, pile)

  stack = try nearest_stack(pile, place, flow)
  _ = if flow == :pour { pile.add(stack) } else { pile.remove(stack) }
  stack
}

fn nearest_stack(pile: Pile, place: Vec2, flow: Flow) -> Stack? {
  claim match result {
    some(stack) => can_flow(pile, stack, flow)
    none => every stack: Stack { not can_flow(pile, stack, flow) }
  }

  var nearest: Stack? = none, least: F32 = 0
  for x in 0..pile.outline.side {
    for y in 0..pile.outline.side {
      invariant is_found_before(pile, flow, nearest, x, y)

      stack = Stack { x, y }
      if not can_flow(pile, stack, flow) { continue }
      distance = (top_of(stack, pile.height(stack)) - place).length_squared()
      if nearest is none or distance < least { (nearest, least) = (stack, distance) }
    }
  }

  nearest
}

// If any stack that comes before (x, y) will do, then one has been found.
spec fn is_found_before(pile: Pile, flow: Flow, found: Stack?, x: Int, y: Int) -> Bool {
  match found {
    some(stack) => can_flow(pile, stack, flow)
    none => every stack: Stack {
      if stack.x < x or (stack.x == x and stack.y < y) { not can_flow(pile, stack, flow) }
    }
  }
}
