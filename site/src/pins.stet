// Finding the stack to pin, and drawing its pin.
import shading { Quad, Rgba, Vec2, smoothstep, srgb, vec2, white }
import ./outline { Stack }
import ./pile { Pile }
import ./plane { lattice_point, top_of }
import ./tiling { Triangle, is_paved }

// A bite may hide the top of a stack, along with its pin.
fn stacks_in_view(pile: Pile, is_wanted: fn(Stack) -> Bool) -> List<Stack> {
  var stacks = List<Stack>()
  for x in 0..pile.outline.side {
    for y in 0..pile.outline.side {
      stack = Stack { x, y }
      if is_wanted(stack) and is_paved(pile.outline, half_of_top(pile, stack)) {
        stacks.push(stack)
      }
    }
  }

  stacks
}

fn half_of_top(pile: Pile, stack: Stack) -> Triangle {
  Triangle { u: stack.x - pile.height(stack), v: stack.y - pile.height(stack), points_right: true }
}

fn nearest(pile: Pile, stacks: [Stack], place: Vec2, reach: F32) -> Stack? {
  var found: Stack? = none, least = reach
  for stack in stacks {
    distance = (top_of(stack, pile.height(stack)) - place).length()
    if distance < least { (found, least) = (stack, distance) }
  }

  found
}

// The stack whose top is at a place. On a wall, it's the one whose top is nearest.
pub fn stack_near(pile: Pile, place: Vec2) -> Stack? {
  stacks = stacks_in_view(pile, _ => true)
  under = stacks.first_where(stack => outside_top(place - top_of(stack, pile.height(stack))) <= 0)
  if under is none { nearest(pile, stacks, place, 3) } else { under }
}

// How far a point is outside a top, given its offset from the middle. It's negative inside.
fn outside_top(offset: Vec2) -> F32 { lattice_point(offset).max_abs_component() - 0.5 }

// The pin that a click means: the uppermost that's drawn there, or else one that a click there
// would have set.
pub fn pin_at(pile: Pile, place: Vec2) -> Stack? {
  drawn = pinned_in_view(pile).last_where(stack => pin_on(pile, stack).distance_to(place) <= 0)
  if drawn is not none { return drawn }

  stack = try stack_near(pile, place)
  if pile.is_pinned(stack) { stack } else { none }
}

// A stroke that's pulling pins out also takes one that it only passes close to.
pub fn pin_near(pile: Pile, place: Vec2) -> Stack? {
  if pin_at(pile, place) is some(stack) { return stack }

  size = pin_size(pile)
  nearest(pile, pinned_in_view(pile), place + vec2(0, size * 0.4), size * 1.1)
}

fn pinned_in_view(pile: Pile) -> List<Stack> {
  stacks_in_view(pile, stack => pile.is_pinned(stack))
}

// Among small tiles, a pin is drawn larger than its tile, or it would be lost.
fn pin_size(pile: Pile) -> F32 { 0.5 + F32(pile.outline.side) / 50 }

pub data Pin { foot: Vec2, size: F32 }

fn pin_on(pile: Pile, stack: Stack) -> Pin {
  Pin { foot: top_of(stack, pile.height(stack)), size: pin_size(pile) }
}

pub fn pins_of(pile: Pile) -> List<Pin> { pinned_in_view(pile).map(stack => pin_on(pile, stack)) }

pub fn Pin.quad(self) -> Quad { Quad.square(@foot - vec2(0, @size * 0.5), @size * 1.3) }

const slate = srgb(0x161c38)
const pearl_shade = srgb(0x8ea0d8)

// A place's offset from the middle of the pearl, as a share of the pin's size.
fn Pin.from_head(self, place: Vec2) -> Vec2 { (place - @foot) / @size + vec2(0, 0.85) }

// How far a place is outside the pearl and its needle.
fn Pin.outside_pearl(self, place: Vec2) -> F32 {
  head = @from_head(place)
  outside_needle = max(head.x.abs() - 0.05, max(-head.y, head.y - 0.85))
  min(head.length() - 0.42, outside_needle) * @size
}

// How far it is outside all that's drawn, which includes the tile and a dark edge.
fn Pin.distance_to(self, place: Vec2) -> F32 {
  min(outside_top(place - @foot), @outside_pearl(place) - @size * 0.12)
}

// The pinned tile is dark, and a pearl stands over it on a needle.
pub fn Pin.color_at(self, place: Vec2, pixel: F32) -> Rgba {
  pearl = white.mix(pearl_shade, smoothstep(0.2, 0.75, (@from_head(place) + 0.14).length()) * 0.8)
  color = slate.mix(pearl, smoothstep(pixel, -pixel, @outside_pearl(place) * 2))
  color.with_alpha(smoothstep(pixel, -pixel, @distance_to(place) * 2))
}
