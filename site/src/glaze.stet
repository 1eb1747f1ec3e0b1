// The colors of the tiles.
import shading { Rgb, mix, saturate, smoothstep, srgb }
import ./surface { Sight }

// A tile's color goes from `far` to `near` as its face comes forward in the room. All the tiles of
// a frozen corner lie in one plane, so they have one color.
pub data Glaze { far: Rgb, near: Rgb }

pub data Palette { right: Glaze, left: Glaze, top: Glaze }

fn glaze(far: u32, near: u32) -> Glaze { Glaze { far: srgb(far), near: srgb(near) } }

pub const harbor = Palette {
  right: glaze(0x1b4f8f, 0x1795a8),
  left: glaze(0xb02a5b, 0xf0604d),
  top: glaze(0xf5a83c, 0xffe2a0),
}

// `pixel` is the width of a pixel, in the edges of tiles.
pub fn Palette.color_of(self, sight: Sight, side: F32, pixel: F32) -> Rgb {
  normal = sight.normal
  far = @right.far * normal.x + @left.far * normal.y + @top.far * normal.z
  near = @right.near * normal.x + @left.near * normal.y + @top.near * normal.z
  base = far.mix(near, saturate((sight.cube.dot(normal) + 1) / side))
  seam = smoothstep(0.03 + pixel * 0.6, 0.0, sight.margin())
  base * (1 + sight.relief * 0.45) * (1 - seam * 0.3)
}
