// The colors of the tiles.
import shading { Rgb, Vec2, mix, noise, saturate, smoothstep, srgb, vec2 }
import ./surface { Sight }

// A tile's color goes from `far` to `near` as its face comes forward in the room. All the tiles of
// a frozen corner lie in one plane, so they have one color.
pub data Glaze { far: Rgb, near: Rgb }

pub data Palette { right: Glaze, left: Glaze, top: Glaze }

fn glaze(far: u32, near: u32) -> Glaze { Glaze { far: srgb(far), near: srgb(near) } }

pub const harbor = Palette {
  right: glaze(0x1d56a3, 0x1399ab),
  left: glaze(0xb5265c, 0xf25c48),
  top: glaze(0xf59f30, 0xffd685),
}

// How a frame's tiles are painted. `pixel` is the width of a pixel, in the edges of tiles.
pub data Paint { palette: Palette, side: F32, pixel: F32, time: F32 }

// `frozen` runs from 0 to 1. As a tile freezes, its seams close.
pub fn Paint.color_of(self, sight: Sight, frozen: F32) -> Rgb {
  seam = smoothstep(0.03 + @pixel * 0.7, 0.0, sight.margin()) * mix(0.45, 0.04, frozen)
  @glaze_of(sight) * (1 + sight.relief * 0.45) * (1 - seam) * (1 + frozen * @gleam_on(sight))
}

fn Paint.glaze_of(self, sight: Sight) -> Rgb {
  (right, left, top, normal) = (@palette.right, @palette.left, @palette.top, sight.normal)
  far = right.far * normal.x + left.far * normal.y + top.far * normal.z
  near = right.near * normal.x + left.near * normal.y + top.near * normal.z
  far.mix(near, saturate((sight.cube + sight.within).dot(normal) / @side))
}

// A band of light passes over the ice now and then, and each tile catches it at its own moment.
fn Paint.gleam_on(self, sight: Sight) -> F32 {
  vertex = sight.cube.xy() - sight.cube.z
  angle = vertex.x / @side * 2.5 + noise(vertex * 7.3) * 0.35 - @time * 0.7
  saturate(angle.sin()).powi(40) * 0.3
}
