// The six knobs by which the outline is dragged. Each sits in the crook of its corner's bite.
import shading { Quad, Rgba, Vec2, smoothstep }
import ./backdrop { brass, night }
import ./outline { Corner, Outline }
import ./rim { notch_at, rows_from_sides }

const nudge: F32 = 0.001

pub fn knob_place(outline: Outline, corner: Corner) -> Vec2 { notch_at(outline, corner).crook }

// The nearest knob that's within reach. Where two bites meet, both of theirs may be.
pub fn corner_near(outline: Outline, place: Vec2, reach: F32) -> Corner? {
  var found: Corner? = none, least = reach
  for corner in Corner.all {
    distance = (knob_place(outline, corner) - place).length()
    if distance < least { (found, least) = (corner, distance) }
  }

  found
}

// The outline whose knob for this corner is nearest to a place. The cursor often stops just
// halfway between two bites, and the nudge keeps a rounding error from choosing between them.
pub fn dragged(outline: Outline, corner: Corner, place: Vec2) -> Outline {
  rows = rows_from_sides(F32(outline.side), place)
  (before, after) = (rows[Int(corner)] + nudge, rows[Int(corner.previous())] + nudge)
  outline.with_bite(corner, before.round().to_int_clamped(), after.round().to_int_clamped())
}

pub data Knob { center: Vec2, radius: F32 }

pub fn knobs_of(outline: Outline, lit: Corner?) -> List<Knob> {
  Corner.all.map(corner => Knob {
    center: knob_place(outline, corner),
    radius: F32(outline.side) * (if lit == corner { 0.042 } else { 0.028 }),
  })
}

pub fn Knob.quad(self) -> Quad { Quad.square(@center, @radius * 1.6) }

// It's brass with a groove in it, on a dark disc.
pub fn Knob.color_at(self, place: Vec2, pixel: F32) -> Rgba {
  (distance, blur) = ((place - @center).length() / @radius, pixel / @radius * 0.7)
  metal = smoothstep(blur, -blur, max(distance - 1, 0.14 - (distance - 0.6).abs()))
  night.mix(brass, metal).with_alpha(smoothstep(blur, -blur, distance - 1.25))
}
