// What lies around the pavement: a brass edge, the light that it spills, and a faint lattice.
import shading { Rgb, Vec2, exp, fract, smoothstep, srgb, vec3 }
import ./plane { lattice_point, row_gap }
import ./rim { Rim }

pub const night = srgb(0x0b1020)

const dusk = srgb(0x1d2850)
pub const brass = srgb(0xe6d3a8)

pub fn backdrop_at(place: Vec2, rim: Rim, pixel: F32) -> Rgb {
  outside = -rim.depth_at(place)
  nearness = exp(-outside / rim.side * 3.5)
  lines = smoothstep(pixel, 0, distance_to_lattice(place, rim.side / 12))
  sky = night.mix(dusk, nearness * (0.55 + lines * 0.9))
  edge = (outside - rim.side * 0.011).abs()
  sky.mix(brass, 0.8 * smoothstep(pixel, 0, edge - rim.side * 0.0008))
}

fn distance_to_lattice(place: Vec2, spacing: F32) -> F32 {
  point = lattice_point(place / spacing)
  rows = vec3(point.x, point.y, point.x - point.y).map(fract)
  (0.5 - (rows - 0.5).max_abs_component()) * spacing * row_gap
}
