// What's to be seen at a point of the pavement. This runs on the GPU, for each pixel.
import graphics { Grid }
import shading { Vec2, Vec3, floor, vec2, vec3 }
import ./plane { steps_of }
import ./spots { Spot, spot_at }

// A point on a face of a cube. The cube's far corner is at `cube`, and the point is `within` from
// there. The cube's `height` is under 1 while its stack rises or sinks. `normal` has a 1 for the
// axis that the face looks along.
pub data Sight { cube: Vec3, within: Vec3, height: F32, normal: Vec3, relief: F32 }

// This follows tiling.tile_at: of the cubes behind the three vertices around a point, the nearest
// one hides the others.
pub fn sight_at(spots: Grid<Spot>, point: Vec2) -> Sight {
  upper = point.map(floor)
  side = upper + (if point.x - upper.x > point.y - upper.y { vec2(1, 0) } else { vec2(0, 1) })
  var nearest = Hit { vertex: upper, base: -9, rise: 0, height: 1 }, relief: F32 = 0
  for vertex in [upper, side, upper + 1] {
    spot = spot_at(spots, vertex)
    hit = hit_behind(vertex, spot.level, point - vertex)
    if hit.base + hit.rise > nearest.base + nearest.rise { nearest = hit }
    relief += spot.relief * (1 - steps_of(point - vertex))
  }

  within = Vec3.of(point - nearest.vertex, 0) + nearest.rise
  cube = Vec3.of(nearest.vertex, 0) + nearest.base
  Sight { cube, within, height: nearest.height, normal: normal_at(within, nearest.height), relief }
}

// The line of sight meets a cube whose bottom is at z = `base`, at `rise` above that.
data Hit { vertex: Vec2, base: F32, rise: F32, height: F32 }

// The line may pass over a cube that's only partly there, and meet the whole one behind it.
fn hit_behind(vertex: Vec2, level: F32, offset: Vec2) -> Hit {
  (whole, part) = (floor(level), level - floor(level))
  (enters, leaves) = (max(0, -min(offset.x, offset.y)), 1 - max(offset.x, offset.y))
  if part > enters {
    return Hit { vertex, base: whole, rise: min(leaves, part), height: part }
  }

  Hit { vertex, base: whole - 1, rise: min(leaves, 1), height: 1 }
}

fn normal_at(within: Vec3, height: F32) -> Vec3 {
  if height - within.z <= 1 - max(within.x, within.y) { return vec3(0, 0, 1) }
  if within.x >= within.y { vec3(1, 0, 0) } else { vec3(0, 1, 0) }
}

// How far the point is from the edge of its tile, from 0 there to 0.5 in the middle.
pub fn Sight.margin(self) -> F32 {
  margins = @within.min(vec3(1, 1, @height) - @within) + @normal
  min(margins.x, min(margins.y, margins.z))
}
