// Which stack or pin a place means. A knob's light, a click and a stroke each find a pin from a
// little farther off than the one before.
import shading { Vec2, vec2 }
import ./outline { Stack }
import ./pile { Pile }
import ./pins { pin_on, pin_size, pinned_in_view }
import ./plane { outside_top, top_of }
import ./tiling { stacks_in_view }

// The stack whose top is at a place. On a wall, it's the one whose top is nearest.
pub fn stack_near(pile: Pile, place: Vec2) -> Stack? {
  claim if result is some(stack) { pile.outline.has(stack) }

  stacks = stacks_in_view(pile, _ => true)
  under = stacks.first_where(stack => outside_top(place - top_of(stack, pile.height(stack))) <= 0)
  if under is none { nearest(pile, stacks, place, 3) } else { under }
}

// The uppermost pin that's drawn at a place.
pub fn pin_drawn_at(pile: Pile, place: Vec2) -> Stack? {
  pinned_in_view(pile).last_where(stack => pin_on(pile, stack).distance_to(place) <= 0)
}

// Only a pin that's drawn there keeps a knob from lighting up, and from being taken.
pub fn pin_hides_knob(pile: Pile, place: Vec2) -> Bool { pin_drawn_at(pile, place) is not none }

// The pin that's drawn there, or else one that a click there would have set.
pub fn pin_for_click(pile: Pile, place: Vec2) -> Stack? {
  if pin_drawn_at(pile, place) is some(drawn) { return drawn }

  stack = try stack_near(pile, place)
  if pile.is_pinned(stack) { stack } else { none }
}

// A stroke that's pulling pins out also takes one that it only passes close to.
pub fn pin_for_stroke(pile: Pile, place: Vec2) -> Stack? {
  if pin_for_click(pile, place) is some(stack) { return stack }

  size = pin_size(pile)
  nearest(pile, pinned_in_view(pile), place + vec2(0, size * 0.4), size * 1.1)
}

fn nearest(pile: Pile, stacks: [Stack], place: Vec2, reach: F32) -> Stack? {
  claim if result is some(stack) { stacks.has(stack) }

  var found: Stack? = none, least = reach
  for stack in stacks {
    distance = (top_of(stack, pile.height(stack)) - place).length()
    if distance < least { (found, least) = (stack, distance) }
  }

  found
}
