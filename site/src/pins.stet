// Finding the stack to pin, and drawing its pin.
import shading { Quad, Rgba, Vec2, smoothstep, srgb, vec2, white }
import ./outline { Outline, Stack }
import ./pile { Pile }
import ./plane { lattice_point, top_of }
import ./tiling { Triangle, is_paved }

// A bite may hide the top of a stack, along with its pin.
fn stacks_in_view(pile: Pile, is_wanted: fn(Stack) -> Bool) -> List<Stack> {
  claim every stack in result { pile.outline.has(stack) }

  var stacks = List<Stack>()
  for x in 0..pile.outline.side {
    for y in 0..pile.outline.side {
      stack = Stack { x, y }
      if is_wanted(stack) and is_paved(pile.outline, half_of_top(pile, stack)) {
        stacks.push(stack)
      }
    }
  }

  stacks
}

fn half_of_top(pile: Pile, stack: Stack) -> Triangle {
  Triangle { u: stack.x - pile.height(stack), v: stack.y - pile.height(stack), points_right: true }
}

fn nearest(pile: Pile, stacks: [Stack], place: Vec2, reach: F32) -> Stack? {
  claim if result is some(stack) { stacks.has(stack) }

  var found: Stack? = none, least = reach
  for stack in stacks {
    distance = (top_of(stack, pile.height(stack)) - place).length()
    if distance < least { (found, least) = (stack, distance) }
  }

  found
}

// The stack whose top is at a place. On a wall, it's the one whose top is nearest.
pub fn stack_near(pile: Pile, place: Vec2) -> Stack? {
  claim if result is some(stack) { pile.outline.has(stack) }

  stacks = stacks_in_view(pile, _ => true)
  under = stacks.first_where(stack => outside_top(place - top_of(stack, pile.height(stack))) <= 0)
  if under is none { nearest(pile, stacks, place, 3) } else { under }
}

// How far a point is outside a top, given its offset from the middle. It's negative inside.
fn outside_top(offset: Vec2) -> F32 { lattice_point(offset).max_abs_component() - 0.5 }

// The uppermost pin that's drawn at a place.
pub fn pin_drawn_at(pile: Pile, place: Vec2) -> Stack? {
  pinned_in_view(pile).last_where(stack => pin_on(pile, stack).distance_to(place) <= 0)
}

// The pin that a click means: the one that's drawn there, or else one that a click there would
// have set.
pub fn pin_at(pile: Pile, place: Vec2) -> Stack? {
  if pin_drawn_at(pile, place) is some(drawn) { return drawn }

  stack = try stack_near(pile, place)
  if pile.is_pinned(stack) { stack } else { none }
}

// A stroke that's pulling pins out also takes one that it only passes close to.
pub fn pin_near(pile: Pile, place: Vec2) -> Stack? {
  if pin_at(pile, place) is some(stack) { return stack }

  size = pin_size(pile)
  nearest(pile, pinned_in_view(pile), place + vec2(0, size * 0.4), size * 1.1)
}

fn pinned_in_view(pile: Pile) -> List<Stack> {
  stacks_in_view(pile, stack => pile.is_pinned(stack))
}

// Among small tiles, a pin is drawn larger than its tile, or it would be lost.
fn pin_size(pile: Pile) -> F32 { 0.5 + F32(pile.outline.side) / 50 }

pub data Pin { foot: Vec2, size: F32, is_marked: Bool = false }

fn pin_on(pile: Pile, stack: Stack) -> Pin {
  Pin { foot: top_of(stack, pile.height(stack)), size: pin_size(pile) }
}

// An edit that pins can refuse. A mirroring has the pile as it stood then, since the shuffle goes
// on changing the twins of the pinned stacks.
pub type Request = reshape(Outline) | mirror(Pile)

fn Request.is_blocked_by(self, pile: Pile, stack: Stack) -> Bool {
  match self {
    :reshape(outline) => pile.is_in_way_of(stack, outline)
    :mirror(then) => then.is_in_way_of_mirror(stack)
  }
}

// The pins that are drawn. Those that are in the way of a refused request are marked.
pub fn pins_of(pile: Pile, refused: Request?) -> List<Pin> {
  pinned_in_view(pile).map(stack => Pin {
    ..pin_on(pile, stack),
    is_marked: refused is some(request) and request.is_blocked_by(pile, stack),
  })
}

// A bite hides only the tops of full stacks in the back quarter of the floor, and of empty ones in
// the front quarter. No outline changes those, so every pin that has to be marked is drawn.
pub proof fn pins_in_the_way_are_in_view(pile: Pile, stack: Stack, goal: Outline) {
  require goal.side == pile.outline.side and pile.is_in_way_of(stack, goal)
  claim pile.outline.has(stack) and is_paved(pile.outline, half_of_top(pile, stack))
}

// Nor does mirroring, since the same bite holds their twins.
pub proof fn pins_that_refuse_a_mirror_are_in_view(pile: Pile, stack: Stack) {
  require pile.outline.is_symmetric() and pile.is_in_way_of_mirror(stack)
  claim pile.outline.has(stack) and is_paved(pile.outline, half_of_top(pile, stack))
}

fn Pin.middle(self) -> Vec2 { @foot - vec2(0, @size * 0.5) }

pub fn Pin.quad(self) -> Quad { Quad.square(@middle(), @size * 1.3) }

const slate = srgb(0x161c38)
const pearl_shade = srgb(0x8ea0d8)
const scarlet = srgb(0xff1a1a)

// A place's offset from the middle of the pearl, as a share of the pin's size.
fn Pin.from_head(self, place: Vec2) -> Vec2 { (place - @foot) / @size + vec2(0, 0.85) }

// How far a place is outside the pearl and its needle.
fn Pin.outside_pearl(self, place: Vec2) -> F32 {
  head = @from_head(place)
  outside_needle = max(head.x.abs() - 0.05, max(-head.y, head.y - 0.85))
  min(head.length() - 0.42, outside_needle) * @size
}

// How far it is outside all that's drawn, which includes the tile and a dark edge.
fn Pin.distance_to(self, place: Vec2) -> F32 {
  min(outside_top(place - @foot), @outside_pearl(place) - @size * 0.12)
}

// The pinned tile is dark, and a pearl stands over it on a needle. A marked pin's pearl is scarlet,
// which tells it from its neighbors where one ring takes in several.
pub fn Pin.color_at(self, place: Vec2, pixel: F32) -> Rgba {
  shade = smoothstep(0.2, 0.75, (@from_head(place) + 0.14).length()) * 0.8
  pearl = if @is_marked { scarlet } else { white.mix(pearl_shade, shade) }
  color = slate.mix(pearl, smoothstep(pixel, -pixel, @outside_pearl(place) * 2))
  color.with_alpha(smoothstep(pixel, -pixel, @distance_to(place) * 2))
}

pub fn Pin.mark_quad(self) -> Quad { Quad.square(@middle(), @size * 2.6) }

// A scarlet ring, edged in white and then in slate, so that it stands out from tiles of any color.
pub fn Pin.mark_at(self, place: Vec2, pixel: F32) -> Rgba {
  (from_ring, blur) = (((place - @middle()).length() / @size - 1.8).abs(), pixel / @size / 2)
  color = slate
    .mix(white, smoothstep(blur, -blur, from_ring - 0.36))
    .mix(scarlet, smoothstep(blur, -blur, from_ring - 0.2))
  color.with_alpha(smoothstep(blur, -blur, from_ring - 0.52))
}
