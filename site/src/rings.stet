// The lasting layer. Every so often the boundary is inked where it lies, so that its past builds up
// like the rings of a tree.
import graphics { Grid }
import shading { Rgb, Vec2, mix, smoothstep, vec2, white }
import ./frontier { Climate, climate_at }

const resolution = 1024

// The ink covers the square around the hexagon, and each cell has from 0 to 1 of it.
pub type Rings { pub readonly ink: Grid<F32> }

pub fn Rings.new() -> Rings { Rings { ink: Grid.filled(resolution, resolution, F32(0)) } }

pub fn Rings.add(edit self, climates: Grid<Climate>, side: F32) {
  cell = 2 * side / F32(resolution)
  @ink.update((x, y, edit ink) => {
    place = (vec2(F32(x), F32(y)) + 0.5) * cell - side
    ink = max(faded(ink), smoothstep(1.3, 0.1, climate_at(climates, place).distance().abs() / cell))
  })
}

// Strong ink fades quickly and faint ink hardly at all, so the newest rings stand out, and the old
// ones last for minutes.
fn faded(ink: F32) -> F32 { ink * (0.99 - 0.15 * ink * ink) }

// A fresh ring is white. An old one only brightens its tiles, or many of them would turn the colors
// milky.
pub fn with_rings(color: Rgb, rings: Grid<F32>, place: Vec2, side: F32) -> Rgb {
  ink = rings.sample(place / (2 * side) + 0.5, mix)
  (color * (1 + ink * 0.9)).mix(white, ink * ink * 0.7)
}
