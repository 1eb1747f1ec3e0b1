// Cubes in the air, on their way into the pile or out of it. They're only for show: the pile has
// already changed, and a flight lasts about as long as the picture takes to catch up.
import shading { Quad, Rgba, Vec2, smoothstep, vec2, white }
import ./glaze { Palette }
import ./plane { lattice_point }
import ./pouring { Flow }

const flight_seconds: F32 = 0.7

// `progress` runs from 0 to 1.
pub data Flight { high: Vec2, low: Vec2, is_rising: Bool, progress: F32 = 0 }

pub fn fly(edit flights: List<Flight>, seconds: F32) {
  for edit flight in flights { flight.progress += seconds / flight_seconds }
  flights.retain(flight => flight.progress < 1)
}

// How far the cube is from the high end of its arc, from 0 to 1.
fn Flight.fall(self) -> F32 {
  if @is_rising { 1 - @progress } else { @progress }
}

pub fn Flight.quad(self) -> Quad {
  fall = @fall()
  Quad.square(
    @high + (@low - @high) * vec2(fall, fall * fall),
    1.4 * (0.25 + 0.75 * smoothstep(0, 0.8, fall)),
  )
}

// A cube is a hexagon of three faces, with a dark rim that sets it off from the tiles.
pub fn Flight.color_at(self, uv: Vec2, palette: Palette) -> Rgba {
  point = lattice_point((uv - 0.5) * 2.8)
  distance = max(point.max_abs_component(), (point.x - point.y).abs())
  glaze = if max(point.x, point.y) < 0 {
    palette.top
  } else if point.x > point.y {
    palette.right
  } else {
    palette.left
  }

  color = glaze.near.mix(white, 0.05) * smoothstep(1.05, 0.9, distance)
  color.with_alpha(
    smoothstep(1.25, 1, distance) * smoothstep(0, 0.12, @fall()) * smoothstep(1, 0.92, @fall())
  )
}
