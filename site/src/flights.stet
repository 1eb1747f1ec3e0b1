// Cubes in the air. They're only for show: the pile has already changed, and a flight lasts about
// as long as the picture takes to catch up.
import shading { Quad, Rgba, Vec2, smoothstep, vec2 }
import ./palettes { Glaze, Palette }
import ./plane { lattice_point, steps_of }

const flight_seconds: F32 = 0.7

// A thick stream would hide the pavement, so only some of its cubes are shown.
const most_flights = 110

// A cube's quad has room for a dark rim, which sets it off from the tiles.
const quad_radius: F32 = 1.3

// `lift` is how far the middle of the arc is above a straight line. `progress` runs from 0 to 1.
pub data Flight { from: Vec2, to: Vec2, lift: F32, progress: F32 = 0 }

pub fn launch(edit flights: List<Flight>, from: Vec2, to: Vec2) {
  if flights.size < most_flights {
    flights.push(Flight { from, to, lift: (to - from).length() / 4 })
  }
}

pub fn fly(edit flights: List<Flight>, seconds: F32) {
  for edit flight in flights { flight.progress += seconds / flight_seconds }
  flights.retain(flight => flight.progress < 1)
}

pub fn Flight.quad(self) -> Quad {
  center = @from.mix(@to, @progress) - vec2(0, 4 * @lift * @progress * (1 - @progress))
  Quad.square(
    center,
    quad_radius * smoothstep(-0.15, 0.25, @progress) * smoothstep(1, 0.88, @progress),
  )
}

pub fn cube_color(uv: Vec2, palette: Palette) -> Rgba {
  point = lattice_point((uv - 0.5) * (2 * quad_radius))
  color = face_at(point, palette).near * 1.25 * smoothstep(1.05, 0.9, steps_of(point))
  color.with_alpha(smoothstep(quad_radius, 1, steps_of(point)))
}

fn face_at(point: Vec2, palette: Palette) -> Glaze {
  if max(point.x, point.y) < 0 { return palette.top }
  if point.x > point.y { palette.right } else { palette.left }
}
