import ./dice { Dice }
import ./glimpses { Glimpses }
import ./outline { Outline, Side, Stack }
import ./pile { Pile }
import ./shuffle { shuffle }
import ./shapes { Shape }
import ./spots { Spots, busy_glimpses, drawn_height }
import ./tiling { Face, paved_triangles, tile_at }

table normal_of(face: Face) -> Vec3 {
  :right => vec3(1, 0, 0)
  :left  => vec3(0, 1, 0)
  :top   => vec3(0, 0, 1)
}

test "at rest, each triangle is drawn as the tile that's proved to cover it" {
  set_time_limit(2m)
  side = each(12, 24, 36, 48)
  outlines =
    Shape.all.map(shape => shape.outline(side)) + [Outline.hexagon(side).with_bite(:top, 3, 5)]
  var pile = Pile.sloped(outlines[each(0..7)]), dice = Dice(1), spots = Spots()
  _ = shuffle(edit pile, edit dice, 20_000)
  spots.load(Glimpses(pile))
  spots.animate(0, 0)
  for triangle in paved_triangles(pile.outline) {
    inside = if triangle.points_right { vec2(0.9, 0.2) } else { vec2(0.1, 0.3) }
    sight = sight_at(spots.grid, vec2(F32(triangle.u), F32(triangle.v)) + inside)
    tile = tile_at(pile, triangle)
    expect sight.cube == vec3(F32(tile.cube.x), F32(tile.cube.y), F32(tile.cube.z))
    expect sight.normal == normal_of(tile.face)
  }
}

const slack: F32 = 0.002

// Whether a sight is of a face that meets the air, going by the heights of the stacks alone.
fn is_on_surface(spots: Spots, sight: Sight) -> Bool {
  (x, y) = (sight.cube.x.to_int_clamped(), sight.cube.y.to_int_clamped())
  (z, height) = (sight.cube.z + sight.within.z, drawn_height(spots, x, y))
  if sight.normal == normal_of(:top) { return (z - height).abs() < slack }

  (across, in_front) = if sight.normal == normal_of(:right) {
    (sight.within.x, drawn_height(spots, x + 1, y))
  } else {
    (sight.within.y, drawn_height(spots, x, y + 1))
  }

  (across - 1).abs() < slack and in_front - slack < z < height + slack
}

test "in motion, every point shows a face of the stacks, and nothing overlaps the top of one" {
  set_time_limit(2m)
  side = each(12, 24, 36, 48)
  outline = each(Outline.hexagon(side), Shape.pinwheel.outline(side))
  var spots = Spots()
  spots.load(busy_glimpses(outline))
  spots.animate(each(F32(0.2), 0.55, 0.9), 7)
  for triangle in paved_triangles(outline) {
    for inside in [vec2(0.9, 0.2), vec2(0.3, 0.1), vec2(0.85, 0.7)] {
      offset = if triangle.points_right { inside } else { vec2(inside.y, inside.x) }
      point = vec2(F32(triangle.u), F32(triangle.v)) + offset
      sight = sight_at(spots.grid, point)
      seen = sight.cube + sight.within
      expect (seen.xy() - seen.z - point).length() < slack and is_on_surface(spots, sight)
    }
  }

  for at in 0..side * side {
    (x, y) = (at / side, at % side)
    stack = vec2(F32(x), F32(y))
    for inside in [vec2(0.03, 0.05), vec2(0.95, 0.03), vec2(0.05, 0.97), vec2(0.97, 0.95)] {
      sight = sight_at(spots.grid, stack + inside - drawn_height(spots, x, y))
      expect sight.cube.xy() == stack and sight.normal == normal_of(:top)
    }
  }
}

test "the top of a rising stack slides up over the walls" {
  var grid = Grid.filled(101, 101, Spot {})
  grid.update((x, y, edit spot) => {
    spot.level = if x == 50 and y == 50 { 0.5 } else { F32(max(0, 50 - min(x, y))) }
  })

  // These points go down the middle of the picture, just to the right of it.
  heights: List<F32> = [0.75, 0.25, -0.25, -0.75]
  normals = heights.map(z => sight_at(grid, vec2(0.1 - z, -z)).normal)
  expect normals == [vec3(0, 1, 0), vec3(0, 0, 1), vec3(0, 0, 1), vec3(1, 0, 0)]
}
