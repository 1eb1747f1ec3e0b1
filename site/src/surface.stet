// What's to be seen at a point of the pavement. This runs on the GPU, for each pixel.
import graphics { Grid }
import shading { Vec2, Vec3, floor, vec2, vec3 }
import ./plane { span }
import ./tiling { reach }

// What the picture knows of one vertex. `relief` is above 0 where the pile juts out, and below 0
// in a hollow.
pub data Spot { level: F32 = 0, relief: F32 = 0 }

pub fn spot_at(spots: Grid<Spot>, vertex: Vec2) -> Spot {
  spots.at(column_of(vertex.x), column_of(vertex.y))
}

fn column_of(coordinate: F32) -> Int { (coordinate + F32(reach) + 0.5).to_int_clamped(0, span - 1) }

// A point on a face of a cube. `normal` has a 1 for the axis that the face looks along. `inset` is
// how far the point is from the cube's near corner along each axis, from 0 to 1.
pub data Sight { cube: Vec3, normal: Vec3, inset: Vec3, relief: F32 }

// This follows tiling.tile_at: of the cubes behind the three vertices around a point, the nearest
// one hides the others.
pub fn sight_at(spots: Grid<Spot>, point: Vec2) -> Sight {
  upper = point.map(floor)
  offset = point - upper
  side = upper + (if offset.x > offset.y { vec2(1, 0) } else { vec2(0, 1) })
  var nearest = vec3(-999, -999, -999), relief: F32 = 0
  for vertex in [upper, side, upper + 1] {
    spot = spot_at(spots, vertex)
    cube = Vec3.of(vertex, 0) + (spot.level - 1)
    if total(cube) > total(nearest) { nearest = cube }
    relief += spot.relief * (1 - inset_at(point - vertex).max_abs_component())
  }

  inset = inset_at(point - (nearest.xy() - nearest.z))
  Sight { cube: nearest, normal: normal_at(inset), inset, relief }
}

pub fn total(v: Vec3) -> F32 { v.x + v.y + v.z }

fn inset_at(offset: Vec2) -> Vec3 {
  most = max(max(offset.x, offset.y), 0)
  vec3(most - offset.x, most - offset.y, most)
}

fn normal_at(inset: Vec3) -> Vec3 {
  if inset.z <= min(inset.x, inset.y) { return vec3(0, 0, 1) }
  if inset.x <= inset.y { vec3(1, 0, 0) } else { vec3(0, 1, 0) }
}

// How far the point is from the edge of its tile, from 0 there to 0.5 in the middle.
pub fn Sight.margin(self) -> F32 { 0.5 - ((@inset + @normal * 0.5) - 0.5).max_abs_component() }
