// Pouring and scooping. Few stacks can take or give a cube at any moment, so each cube goes to, or
// comes from, the nearest one that can.
import shading { Vec2 }
import ./outline { Stack }
import ./pile { Pile, keeps_pins }
import ./plane { top_of }

// `change` is what each cube does to the count.
pub table Flow | change: Int {
  pour         | 1
  scoop        | -1
}

inline fn can_flow(pile: Pile, stack: Stack, flow: Flow) -> Bool {
  if flow == :pour { pile.has_room_on(stack) } else { pile.has_loose_cube_on(stack) }
}

// Whether no stack at all can take a cube, or give one.
pub spec fn is_blocked(pile: Pile, flow: Flow) -> Bool {
  every stack: Stack { not can_flow(pile, stack, flow) }
}

// Pouring lowers no stack, scooping raises none, and neither moves a pin or the outline.
pub spec fn has_only_flowed(before: Pile, after: Pile, flow: Flow) -> Bool {
  keeps_pins(before, after)
    and after.outline == before.outline
    and (after.cubes - before.cubes) * flow.change >= 0
    and every stack: Stack {
      match flow {
        :pour => after.height(stack) >= before.height(stack)
        :scoop => after.height(stack) <= before.height(stack)
      }
    }
}

pub fn can_flow_anywhere(pile: Pile, flow: Flow) -> Bool {
  claim result == not is_blocked(pile, flow)

  nearest_stack(pile, Vec2.zero(), flow) is not none
}

// Adds or removes one cube, and returns the stack that it changed.
pub fn flow_near(edit pile: Pile, place: Vec2, flow: Flow) -> Stack? {
  claim (result is none) == is_blocked(old pile, flow)
  claim pile.cubes == old pile.cubes + (if result is none { 0 } else { flow.change })
  claim every stack: Stack {
    pile.height(stack) == (old pile).height(stack) + (if result == stack { flow.change } else { 0 })
  }

  claim keeps_pins(old pile, pile) and pile.outline == old pile.outline

  stack = try nearest_stack(pile, place, flow)
  _ = if flow == :pour { pile.add(stack) } else { pile.remove(stack) }
  stack
}

fn nearest_stack(pile: Pile, place: Vec2, flow: Flow) -> Stack? {
  claim match result {
    some(stack) => can_flow(pile, stack, flow)
    none => is_blocked(pile, flow)
  }

  var nearest: Stack? = none, least: F32 = 0
  for x in 0..pile.outline.side {
    for y in 0..pile.outline.side {
      invariant is_found_before(pile, flow, nearest, x, y)

      stack = Stack { x, y }
      if not can_flow(pile, stack, flow) { continue }
      distance = (top_of(stack, pile.height(stack)) - place).length_squared()
      if nearest is none or distance < least { (nearest, least) = (stack, distance) }
    }
  }

  nearest
}

// If any stack that comes before (x, y) will do, then one has been found.
spec fn is_found_before(pile: Pile, flow: Flow, found: Stack?, x: Int, y: Int) -> Bool {
  match found {
    some(stack) => can_flow(pile, stack, flow)
    none => every stack: Stack {
      if stack.x < x or (stack.x == x and stack.y < y) { not can_flow(pile, stack, flow) }
    }
  }
}
