// The sets of colors that the tiles come in.
import shading { Rgb, Vec3, saturate, srgb }

// A tile's color goes from `far` to `near` as its face comes forward in the room. All the tiles of
// a frozen corner lie in one plane, so they have one color.
pub data Glaze { far: Rgb, near: Rgb }

pub fn Glaze.middle(self) -> Rgb { @far.mix(@near, 0.5) }

pub data Palette { right: Glaze, left: Glaze, top: Glaze }

// `axis` has a 1 for x, y or z, and 0 for the others.
pub fn Palette.along(self, axis: Vec3) -> Glaze {
  if axis.x > 0 { @right } else if axis.y > 0 { @left } else { @top }
}

// Runs through all the colors as `share` goes from 0 to 1, in an order that passes no gray.
pub fn Palette.ramp(self, share: F32) -> Rgb {
  var color = @right.near
  for k, next in [@right.far, @left.far, @left.near, @top.far, @top.near] {
    color = color.mix(next, saturate(share * 5 - F32(k)))
  }

  color
}

pub table Theme | label: Str {
  harbor        | "Harbor"
  glacier       | "Glacier"
  orchard       | "Orchard"
  dusk          | "Dusk"
}

pub fn Theme.palette(self) -> Palette {
  match self {
    :harbor => palette_of([0x1d56a3, 0x1399ab], [0xb5265c, 0xf25c48], [0xf59f30, 0xffd685])
    :glacier => palette_of([0x252f86, 0x4a45b8], [0x1a78b8, 0x22aec4], [0x8fdcd0, 0xc4dcff])
    :orchard => palette_of([0x14584f, 0x2f8a4d], [0x8c2f4f, 0xd9644a], [0xc9d164, 0xf7e3a1])
    :dusk => palette_of([0x33297a, 0x6a35a8], [0xb12c86, 0xee4f84], [0xff9d76, 0xffd0b0])
  }
}

fn palette_of(right: [u32; 2], left: [u32; 2], top: [u32; 2]) -> Palette {
  Palette { right: glaze_of(right), left: glaze_of(left), top: glaze_of(top) }
}

fn glaze_of(ends: [u32; 2]) -> Glaze { Glaze { far: srgb(ends[0]), near: srgb(ends[1]) } }
