// Three ways to paint the same pavement.
import shading { Rgb, mix, noise, rgb, saturate, smoothstep, srgb, white }
import ./palettes { Palette }
import ./surface { Sight }

pub table Look | label: Str {
  cubes        | "Cubes"
  tiles        | "Tiles"
  ribbons      | "Ribbons"
}

pub const grout = srgb(0x141a33)

// A hollow loses more green and blue than red, which keeps its shadow warm.
const shading_by_relief = rgb(0.32, 0.48, 0.44)

// How a frame's tiles are painted. `pixel` is the width of a pixel, in the edges of tiles.
pub data Paint { look: Look, palette: Palette, side: F32, pixel: F32, time: F32 }

// `frozen` runs from 0 to 1. As the tiles freeze, they close up into solid color.
pub fn Paint.color_of(self, sight: Sight, frozen: F32) -> Rgb {
  color = match @look {
    :cubes => @as_cube(sight, frozen)
    :tiles => @as_tile(sight, frozen)
    :ribbons => @as_ribbons(sight, frozen)
  }

  color * (1 + frozen * @gleam_on(sight))
}

fn Paint.as_cube(self, sight: Sight, frozen: F32) -> Rgb {
  glaze = @palette.along(sight.normal)
  color = glaze.far.mix(glaze.near, saturate((sight.cube + sight.within).dot(sight.normal) / @side))
  seam = smoothstep(0.03 + @pixel * 0.7, 0.0, sight.margin()) * mix(0.45, 0.04, frozen)
  color * (white + shading_by_relief * sight.relief) * (1 - seam)
}

// Like real ones, no two tiles come out of the kiln quite the same color.
fn Paint.as_tile(self, sight: Sight, frozen: F32) -> Rgb {
  glaze = @palette.along(sight.normal)
  color = glaze.far.mix(glaze.near, 0.55 + (luck_of(sight) - 0.5) * mix(0.6, 0.05, frozen))
  joint = smoothstep(@pixel * 0.5, -@pixel * 0.5, sight.margin() - 0.04 - @pixel * 0.25)
  color.mix(grout, joint * mix(1, 0.12, frozen))
}

// A ribbon runs along the edge of each layer of cubes, as a contour does on a map. The ribbons
// wander from side to side and never cross, and they lie straight where the tiles are frozen.
fn Paint.as_ribbons(self, sight: Sight, frozen: F32) -> Rgb {
  from_middle = (sight.within.z / max(sight.height, 0.01) - 0.5).abs()
  on_ribbon =
    smoothstep(0.3, 0.22, from_middle) * smoothstep(0.1, 0.5, sight.height) * (1 - sight.normal.z)
  ribbon = @palette.ramp((sight.cube.z + 0.5) / @side) * (1.3 - sight.normal.x * 0.4)
  ice = @palette.along(sight.normal).middle() * (1 - on_ribbon * 0.25)
  grout.mix(ribbon, on_ribbon).mix(ice, smoothstep(0.45, 0.6, frozen))
}

// A band of light passes over the ice now and then, and each tile catches it at its own moment.
fn Paint.gleam_on(self, sight: Sight) -> F32 {
  angle = (sight.cube.x - sight.cube.z) / @side * 2.5 + luck_of(sight) * 0.3 - @time * 0.7
  saturate(angle.sin()).powi(40) * 0.22
}

// A number from 0 to 1 that belongs to one tile.
fn luck_of(sight: Sight) -> F32 {
  noise((sight.cube.xy() - sight.cube.z) * 7 + sight.normal.xy() * 3)
}
