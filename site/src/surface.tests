import ./dice { Dice }
import ./glimpses { Glimpses }
import ./outline { Outline, Stack }
import ./pile { Pile }
import ./shuffle { shuffle }
import ./spots { Spots }
import ./tiling { Face, paved_triangles, tile_at }

table normal_of(face: Face) -> Vec3 {
  :right => vec3(1, 0, 0)
  :left  => vec3(0, 1, 0)
  :top   => vec3(0, 0, 1)
}

test "at rest, each triangle is drawn as the tile that's proved to cover it" {
  var pile = Pile.sloped(Outline.hexagon(12).with_bite(:top, 3, 5)), dice = Dice(1), spots = Spots()
  _ = shuffle(edit pile, edit dice, 20_000)
  spots.load(Glimpses(pile))
  spots.animate(0, 0)
  for triangle in paved_triangles(pile.outline) {
    inside = if triangle.points_right { vec2(0.9, 0.2) } else { vec2(0.1, 0.3) }
    sight = sight_at(spots.grid, vec2(F32(triangle.u), F32(triangle.v)) + inside)
    tile = tile_at(pile, triangle)
    expect sight.cube == vec3(F32(tile.cube.x), F32(tile.cube.y), F32(tile.cube.z))
    expect sight.normal == normal_of(tile.face)
  }
}

test "the top of a rising stack slides up over the walls" {
  var grid = Grid.filled(101, 101, Spot {})
  grid.update((x, y, edit spot) => {
    spot.level = if x == 50 and y == 50 { 0.5 } else { F32(max(0, 50 - min(x, y))) }
  })

  // These points go down the middle of the picture, just to the right of it.
  heights: List<F32> = [0.75, 0.25, -0.25, -0.75]
  normals = heights.map(z => sight_at(grid, vec2(0.1 - z, -z)).normal)
  expect normals == [vec3(0, 1, 0), vec3(0, 0, 1), vec3(0, 0, 1), vec3(1, 0, 0)]
}
