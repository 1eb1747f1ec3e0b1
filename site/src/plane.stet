// The plane of the picture. A place in it is measured in the edges of tiles, from the middle of the
// hexagon, with y running down. A lattice point is the same place as (u, v), which tiling.stet
// uses.
import shading { Camera2d, Vec2, Vec3, floor, vec2, vec3 }
import ./outline { Height, Stack }
import ./tiling { Coordinate, Face, Tile, Triangle, reach }

// The distance between two rows of the lattice.
pub const row_gap: F32 = 0.8660254

pub fn place_of(point: Vec2) -> Vec2 {
  vec2((point.x - point.y) * row_gap, (point.x + point.y) / 2)
}

// The middle of the top of a stack.
pub fn top_of(stack: Stack, height: Height) -> Vec2 {
  place_of(vec2(F32(stack.x - height), F32(stack.y - height)) + 0.5)
}

// How far a point is outside a top, given its offset from the middle. It's negative inside.
pub fn outside_top(offset: Vec2) -> F32 { lattice_point(offset).max_abs_component() - 0.5 }

pub fn normal_of(face: Face) -> Vec3 {
  match face {
    :right => vec3(1, 0, 0)
    :left => vec3(0, 1, 0)
    :top => vec3(0, 0, 1)
  }
}

// The places of a tile's vertices, in order around it. A wall's upper two come first.
pub fn vertices_of(tile: Tile) -> List<Vec2> {
  vertex = vec2(F32(tile.cube.x), F32(tile.cube.y)) - F32(tile.cube.z)
  (along, opposite) = match tile.face {
    :right => (vec2(0, -1), vec2(1, 0))
    :left => (vec2(-1, 0), vec2(0, 1))
    :top => (vec2(0, -1), vec2(-1, -1))
  }

  [Vec2.zero(), along, opposite, opposite - along].map(offset => place_of(vertex + offset))
}

pub fn lattice_point(place: Vec2) -> Vec2 {
  across = place.x / (2 * row_gap)
  vec2(place.y + across, place.y - across)
}

// How many edges of tiles it takes to walk this far in the lattice.
pub fn steps_of(offset: Vec2) -> F32 {
  max(offset.max_abs_component(), (offset.x - offset.y).abs())
}

// A list with a value for each vertex has this many rows, one for each v, and as many columns.
pub const span = 2 * reach + 1

pub fn slot_of(u: Coordinate, v: Coordinate) -> Int { (v + reach) * span + u + reach }

pub fn for_each_vertex<T>(value: fn(Coordinate, Coordinate) -> T) -> List<T> {
  List.filled_by(span * span, at => value(at % span - reach, at / span - reach))
}

// The box that holds a hexagon whose side is 1, with a margin.
pub const view_size = vec2(1.92, 2.2)

// The camera that fits that box in a picture. `aspect` is the picture's width over its height.
pub fn camera_for(side: Int, aspect: F32) -> Camera2d {
  height = F32(side) * max(view_size.y, view_size.x / aspect)
  size = vec2(height * aspect, height)
  Camera2d { top_left: size * -0.5, size }
}
