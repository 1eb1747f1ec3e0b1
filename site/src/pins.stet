// Finding the stack to pin, and drawing its pin.
import shading { Quad, Rgba, Vec2, smoothstep, srgb, vec2, white }
import ./outline { Stack }
import ./pile { Pile }
import ./plane { lattice_point, top_of }
import ./tiling { Triangle, is_paved }

// A bite may hide the top of a stack, along with its pin.
fn stacks_in_view(pile: Pile, is_wanted: fn(Stack) -> Bool) -> List<Stack> {
  var stacks = List<Stack>()
  for x in 0..pile.outline.side {
    for y in 0..pile.outline.side {
      stack = Stack { x, y }
      if is_wanted(stack) and is_paved(pile.outline, half_of_top(pile, stack)) {
        stacks.push(stack)
      }
    }
  }

  stacks
}

fn half_of_top(pile: Pile, stack: Stack) -> Triangle {
  Triangle { u: stack.x - pile.height(stack), v: stack.y - pile.height(stack), points_right: true }
}

fn nearest(pile: Pile, stacks: [Stack], place: Vec2, reach: F32) -> Stack? {
  var found: Stack? = none, least = reach
  for stack in stacks {
    distance = (top_of(stack, pile.height(stack)) - place).length()
    if distance < least { (found, least) = (stack, distance) }
  }

  found
}

pub fn stack_near(pile: Pile, place: Vec2) -> Stack? {
  nearest(pile, stacks_in_view(pile, _ => true), place, 3)
}

// A pin is found by its head as well as by its foot.
pub fn pin_near(pile: Pile, place: Vec2) -> Stack? {
  size = pin_size(pile)
  nearest(pile, pinned_in_view(pile), place + vec2(0, size * 0.4), size * 1.1)
}

fn pinned_in_view(pile: Pile) -> List<Stack> {
  stacks_in_view(pile, stack => pile.is_pinned(stack))
}

// Among small tiles, a pin is drawn larger than its tile, or it would be lost.
fn pin_size(pile: Pile) -> F32 { 0.5 + F32(pile.outline.side) / 50 }

pub data Pin { foot: Vec2, size: F32 }

pub fn pins_of(pile: Pile) -> List<Pin> {
  pinned_in_view(pile)
    .map(stack => Pin { foot: top_of(stack, pile.height(stack)), size: pin_size(pile) })
}

pub fn Pin.quad(self) -> Quad { Quad.square(@foot - vec2(0, @size * 0.5), @size * 1.3) }

const slate = srgb(0x161c38)
const pearl_shade = srgb(0x8ea0d8)

// The pinned tile is dark, and a pearl stands over it on a needle.
pub fn Pin.color_at(self, place: Vec2, pixel: F32) -> Rgba {
  offset = place - @foot
  head = offset / @size + vec2(0, 0.85)
  outside_tile = lattice_point(offset).max_abs_component() - 0.5
  outside_head = (head.length() - 0.42) * @size
  outside_needle = max(head.x.abs() - 0.05, max(-head.y, head.y - 0.85)) * @size
  outside_pin = min(outside_head, outside_needle)
  pearl = white.mix(pearl_shade, smoothstep(0.2, 0.75, (head + 0.14).length()) * 0.8)
  color = slate.mix(pearl, smoothstep(pixel, -pixel, outside_pin * 2))
  color.with_alpha(smoothstep(pixel, -pixel, min(outside_tile, outside_pin - @size * 0.12) * 2))
}
