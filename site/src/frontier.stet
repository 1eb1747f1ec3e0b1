// The boundary between the tiles that move and those that stay still, as the GPU draws it.
import gpu
import graphics { Grid }
import shading { Rgb, Vec2, exp, mix, rgb, smoothstep, vec2, white }
import ./frost { Frost, freezing_point }
import ./plane { lattice_point, row_gap, span }
import ./tiling { reach }

// `warmth` is measured from the freezing point, and `slope` is how much it changes over one tile.
pub data Climate { warmth: F32 = 0, slope: F32 = 0 }
pub Climate is vector

data Readings { previous: F32 = 0, latest: F32 = 0 }

pub type Frontier { readings: Grid<Readings>, pub readonly climates: Grid<Climate> }
  where readings.cells.size == span * span

pub fn Frontier.new() -> Frontier {
  Frontier {
    readings: Grid.filled(span, span, Readings {}),
    climates: Grid.filled(span, span, Climate {}),
  }
}

pub fn Frontier.load(edit self, frost: Frost) {
  @readings.cells = gpu.Buffer.of(List.filled_by(span * span, at => Readings {
    previous: frost.previous[at],
    latest: frost.latest[at],
  }))
}

pub fn Frontier.animate(edit self, progress: F32) {
  @climates.update((x, y, edit climate) => {
    along_u =
      (warmth_at(@readings, x + 1, y, progress) - warmth_at(@readings, x - 1, y, progress)) / 2
    along_v =
      (warmth_at(@readings, x, y + 1, progress) - warmth_at(@readings, x, y - 1, progress)) / 2
    slope = vec2((along_u - along_v) / (2 * row_gap), along_u + along_v).length()
    climate = Climate { warmth: warmth_at(@readings, x, y, progress) - freezing_point, slope }
  })
}

fn warmth_at(readings: Grid<Readings>, x: Int, y: Int, progress: F32) -> F32 {
  mix(readings.at(x, y).previous, readings.at(x, y).latest, progress)
}

pub fn climate_at(climates: Grid<Climate>, place: Vec2) -> Climate {
  uv = (lattice_point(place) + (F32(reach) + 0.5)) / F32(span)
  climates.sample(uv, (a, b, t) => a + (b - a) * t)
}

// About how many tiles away the boundary is. It's negative on the frozen side.
pub fn Climate.distance(self) -> F32 { @warmth / max(@slope, 0.0001) }

// Lays the boundary over a color, as a white thread with a shadow that lifts it off the tiles.
// `width` is the thread's, in the edges of tiles.
pub fn with_thread(color: Rgb, climate: Climate, width: F32) -> Rgb {
  distance = climate.distance().abs() / width
  shadow = rgb(0.75, 0.8, 0.55) * exp(-distance * distance / 5)
  (color * (white - shadow)).mix(white, smoothstep(1.1, 0.4, distance))
}
