import ./outline { Outline, Stack }
import ./shapes { Shape }
import ./spots { drawn_height }
import ./world { pin }

// A frame, as the page runs it.
fn Scene.show(edit self, edit world: World) {
  world.step(0.05)
  @follow(world)
}

// This goes along one edge of the heart's bite, and looks at the tile on each side of it.
test "a new bite doesn't cut across the tiles that are drawn" {
  var world = World(Outline.hexagon(12), :still, 1), scene = Scene()
  scene.show(edit world)
  expect world.reshape(Shape.heart.outline(12), 12) is none
  scene.show(edit world)
  for along in 0..6 {
    on_rim = vec2(F32(along) - 11.5, -6)
    outside = sight_at(scene.spots.grid, on_rim - vec2(0, 0.1))
    inside = sight_at(scene.spots.grid, on_rim + vec2(0, 0.1))
    expect (outside.cube, outside.normal) != (inside.cube, inside.normal)
  }
}

test "a stack isn't seen to move once it's pinned" {
  var world = World(Outline.hexagon(12), :boil, 1), scene = Scene()
  for _ in 0..25 { scene.show(edit world) }
  stack = Stack { x: 6, y: 6 }
  pin(edit world, stack)
  for _ in 0..30 {
    scene.show(edit world)
    expect drawn_height(scene.spots, 6, 6) == F32(world.pile.height(stack))
  }
}
