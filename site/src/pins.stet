// How pins are drawn.
import shading { Quad, Rgba, Vec2, smoothstep, srgb, vec2, white }
import ./marks { RefusedEdit }
import ./outline { Stack }
import ./pile { Pile }
import ./plane { outside_top, top_of }
import ./tiling { stacks_in_view }

pub fn pinned_in_view(pile: Pile) -> List<Stack> {
  stacks_in_view(pile, stack => pile.is_pinned(stack))
}

// Among small tiles, a pin is drawn larger than its tile, or it would be lost.
pub fn pin_size(pile: Pile) -> F32 { 0.5 + F32(pile.outline.side) / 50 }

pub data Pin { foot: Vec2, size: F32, is_marked: Bool = false }

pub fn pin_on(pile: Pile, stack: Stack) -> Pin {
  Pin { foot: top_of(stack, pile.height(stack)), size: pin_size(pile) }
}

// The pins that are drawn. Those that are in the way of a refused edit are marked.
pub fn pins_of(pile: Pile, refused: RefusedEdit?) -> List<Pin> {
  pinned_in_view(pile).map(stack => Pin {
    ..pin_on(pile, stack),
    is_marked: refused is some(asked) and asked.is_blocked_by(pile, stack),
  })
}

fn Pin.middle(self) -> Vec2 { @foot - vec2(0, @size * 0.5) }

pub fn Pin.quad(self) -> Quad { Quad.square(@middle(), @size * 1.3) }

const slate = srgb(0x161c38)
const pearl_shade = srgb(0x8ea0d8)
const scarlet = srgb(0xff1a1a)

// A place's offset from the middle of the pearl, as a share of the pin's size.
fn Pin.from_head(self, place: Vec2) -> Vec2 { (place - @foot) / @size + vec2(0, 0.85) }

// How far a place is outside the pearl and its needle.
fn Pin.outside_pearl(self, place: Vec2) -> F32 {
  head = @from_head(place)
  outside_needle = max(head.x.abs() - 0.05, max(-head.y, head.y - 0.85))
  min(head.length() - 0.42, outside_needle) * @size
}

// How far it is outside all that's drawn, which includes the tile and a dark edge.
pub fn Pin.distance_to(self, place: Vec2) -> F32 {
  min(outside_top(place - @foot), @outside_pearl(place) - @size * 0.12)
}

// The pinned tile is dark, and a pearl stands over it on a needle. A marked pin's pearl is scarlet,
// which tells it from its neighbors where one ring takes in several.
pub fn Pin.color_at(self, place: Vec2, pixel: F32) -> Rgba {
  shade = smoothstep(0.2, 0.75, (@from_head(place) + 0.14).length()) * 0.8
  pearl = if @is_marked { scarlet } else { white.mix(pearl_shade, shade) }
  color = slate.mix(pearl, smoothstep(pixel, -pixel, @outside_pearl(place) * 2))
  color.with_alpha(smoothstep(pixel, -pixel, @distance_to(place) * 2))
}

pub fn Pin.mark_quad(self) -> Quad { Quad.square(@middle(), @size * 2.6) }

// A scarlet ring, edged in white and then in slate, so that it stands out from tiles of any color.
pub fn Pin.mark_at(self, place: Vec2, pixel: F32) -> Rgba {
  (from_ring, blur) = (((place - @middle()).length() / @size - 1.8).abs(), pixel / @size / 2)
  color = slate
    .mix(white, smoothstep(blur, -blur, from_ring - 0.36))
    .mix(scarlet, smoothstep(blur, -blur, from_ring - 0.2))
  color.with_alpha(smoothstep(blur, -blur, from_ring - 0.52))
}
