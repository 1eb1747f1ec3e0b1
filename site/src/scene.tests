import ./outline { Outline, Stack }
import ./pile { Pile }
import ./pouring { Flow }
import ./shapes { Shape }
import ./spots { drawn_height }
import ./world { pin }

// A frame, as the page runs it.
fn Scene.show(edit self, edit world: World) {
  world.step(0.05)
  @follow(world)
}

// This goes along one edge of the heart's bite, and looks at the tile on each side of it.
test "a new bite doesn't cut across the tiles that are drawn" {
  var world = World(Outline.hexagon(12), :still, 1), scene = Scene()
  scene.show(edit world)
  expect world.reshape(Shape.heart.outline(12), 12) is none
  scene.show(edit world)
  for along in 0..6 {
    on_rim = vec2(F32(along) - 11.5, -6)
    outside = sight_at(scene.spots.grid, on_rim - vec2(0, 0.1))
    inside = sight_at(scene.spots.grid, on_rim + vec2(0, 0.1))
    expect (outside.cube, outside.normal) != (inside.cube, inside.normal)
  }
}

test "a stack isn't seen to move once it's pinned" {
  var world = World(Outline.hexagon(12), :boil, 1), scene = Scene()
  for _ in 0..25 { scene.show(edit world) }
  stack = Stack { x: 6, y: 6 }
  pin(edit world, stack)
  for _ in 0..30 {
    scene.show(edit world)
    expect drawn_height(scene.spots, 6, 6) == F32(world.pile.height(stack))
  }
}

type Edit = bite(Corner, u8, u8) | pin(u8, u8) | unpin_all | flow(Flow, u8) | pause(u8)

// A pile that's inside its outline is proved to have no diamond that the outline cuts.
fn expect_rules_in_picture(scene: Scene, pile: Pile) {
  side = pile.outline.side
  for at in 0..side * side {
    (x, y) = (at / side, at % side)
    (stack, drawn) = (Stack { x, y }, drawn_height(scene.spots, x, y))
    expect F32(pile.outline.least(stack)) <= drawn <= F32(pile.outline.most(stack))
    expect drawn >= drawn_height(scene.spots, x + 1, y)
    expect drawn >= drawn_height(scene.spots, x, y + 1)
    if pile.is_pinned(stack) { expect drawn == F32(pile.height(stack)) }
  }
}

test "after any edits, each frame keeps the outline, the pins and the stairs" (edits: [Edit; 8]) {
  set_time_limit(3m)
  var world = World(Outline.hexagon(6), :boil, 1), scene = Scene()
  for change in edits {
    match change {
      :bite(corner, before, after) => {
        _ = world.reshape(world.pile.outline.with_bite(corner, before % 4, after % 4), 6)
      }
      :pin(x, y) => pin(edit world, Stack { x: x % 6, y: y % 6 })
      :unpin_all => world.unpin_all()
      :flow(flow, count) => _ = world.flow(flow, Vec2.zero(), count % 40)
      :pause(tenths) => world.step(F32(tenths % 3) / 10)
    }

    world.step(0.15)
    scene.show(edit world)
    expect_rules_in_picture(scene, world.pile)
  }
}
