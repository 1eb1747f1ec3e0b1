import test_tabs { wait }
import ./dice { Dice }
import ./hand { Hand }
import ./outline { any_outline }
import ./shuffle { shake }
import ./tiling { tile_at }
import ./viewer { Viewer, figure }
import ./world { World, pin }

test "a pin that a bite has hidden is neither drawn nor found" {
  var pile = Pile.sloped(Outline.hexagon(8))
  corner = Stack { x: 0, y: 0 }
  pile.set_pin(corner, true)
  expect pins_of(pile, none).map(pin => pin.foot) == [vec2(0, -7.5)]
  expect pin_near(pile, vec2(0, -7.5)) == corner

  expect pile.reshape(pile.outline.with_bite(:top, 1, 1))
  expect pins_of(pile, none).is_empty() and pin_near(pile, vec2(0, -7.5)) is none
}

// Which stacks an outline would change is found by giving it to a copy that has no pins.
test "the marked pins are those whose stacks a refused outline would change" (seed: u32) {
  var dice = Dice(seed), world = World(any_outline(8, edit dice), :still, seed)
  world.start_shaking()
  world.step(0.5)
  var unpinned = copy world.pile
  stacks = List.filled_by(64, at => Stack { x: at / 8, y: at % 8 }).filter(_ => dice.below(4) == 0)
  for stack in stacks { pin(edit world, stack) }

  (before, goal) = (copy world.pile, any_outline(8, edit dice))
  _ = if dice.below(2) == 0 { world.reshape(goal, 8) } else { world.glide(goal, 0.3) }
  expect unpinned.reshape(goal)
  in_way = stacks.filter(stack => unpinned.height(stack) != before.height(stack))
  expect pins_of(world.pile, world.refused)
      .filter(shown => shown.is_marked)
      .map(shown => shown.foot)
    == in_way.map(stack => top_of(stack, before.height(stack)))
}

// The place that shows the point (x, y, z) of the room.
fn place_at(x: F32, y: F32, z: F32) -> Vec2 { vec2((x - y) * 0.866, (x + y) / 2 - z) }

test "a click on the top of any stack means that stack, and then finds its pin" {
  side = each(12, 24)
  var pile = Pile.sloped(Outline.hexagon(side)), dice = Dice(1)
  _ = shake(edit pile, edit dice, 20_000)
  for at in 0..side * side {
    stack = Stack { x: at / side, y: at % side }
    place = place_at(F32(stack.x) + 0.6, F32(stack.y) + 0.35, F32(pile.height(stack)))
    expect stack_near(pile, place) == stack and pin_near(pile, place) is none
    pile.set_pin(stack, true)
    expect pin_near(pile, place) == stack
    pile.set_pin(stack, false)
  }

  expect stack_near(pile, vec2(F32(side) + 3, 0)) is none
}

// Clicks with the Pin tool, and returns the stacks that were pinned or unpinned by that.
fn click(edit world: World, place: Vec2) -> List<Stack> {
  before = copy world.pile
  var hand = Hand()
  _ = hand.press(edit world, place, :pin)
  side = before.outline.side
  List
    .filled_by(side * side, at => Stack { x: at / side, y: at % side })
    .filter(stack => world.pile.is_pinned(stack) != before.is_pinned(stack))
}

// The back corner of a new pile is flat, and as high as the room.
test "a click on the stack beside a pin pins it, and leaves that pin in" {
  var world = World(Outline.hexagon(36), :still, 1)
  expect click(edit world, place_at(5.5, 5.5, 36)) == [Stack { x: 5, y: 5 }]
  expect click(edit world, place_at(6.5, 5.5, 36)) == [Stack { x: 6, y: 5 }]
}

test "a click near the tip of a top pins that stack, and not the next" {
  var world = World(Outline.hexagon(12), :still, 1)
  expect click(edit world, place_at(2.9, 1.05, 12)) == [Stack { x: 2, y: 1 }]
}

test "a click on a wall pins the nearest stack, and another in the same place unpins it" {
  var world = World(Outline.hexagon(12), :still, 1)
  on_wall = place_at(11.5, 0, 8)
  expect click(edit world, on_wall) == [Stack { x: 10, y: 0 }]
  expect click(edit world, on_wall) == [Stack { x: 10, y: 0 }]
}

// The stack whose top is drawn at a place, by the proved tiling.
fn top_drawn_at(pile: Pile, place: Vec2) -> Stack? {
  point = lattice_point(place)
  (u, v) = (point.x.floor().to_int_clamped(-48, 48), point.y.floor().to_int_clamped(-48, 48))
  tile = tile_at(pile, Triangle { u, v, points_right: point.x - F32(u) > point.y - F32(v) })
  if tile.face == :top { Stack { x: tile.cube.x, y: tile.cube.y } } else { none }
}

// The clicks crowd round one spot, so that many of them land on a pin or beside one.
test "a click pulls the pin that's drawn under it, or else pins the top that is" (seed: u32) {
  set_time_limit(2m)
  var dice = Dice(seed), world = World(Outline.hexagon(12 + 12 * dice.below(4)), :still, seed)
  world.start_shaking()
  world.step(0.5)
  spot = vec2(dice.fraction() - 0.5, dice.fraction() - 0.5) * 6
  for _ in 0..20 {
    place = spot + vec2(dice.fraction() - 0.5, dice.fraction() - 0.5) * 5
    before = copy world.pile
    uppermost = pins_of(before, none).last_where(pin => pin.color_at(place, 0.0001).a > 0.5)
    changed = click(edit world, place)
    if uppermost is some(pin) {
      expect changed.map(stack => top_of(stack, before.height(stack))) == [pin.foot]
    } else if top_drawn_at(before, place) is some(stack) {
      expect changed == [stack] and world.pile.is_pinned(stack)
    }

    // Wherever it is, a click that sets a pin is undone by another.
    var again = copy world
    if world.pile.pin_count() > before.pin_count() { expect click(edit again, place) == changed }
  }
}

test "a pin stands on its stack, which keeps its height while the rest are scooped away"
    with test_tabs {
  set_time_limit(5m)
  viewer = Viewer.boiling(12)
  viewer.tab.click("Boundary")
  viewer.tab.click("Pin")

  // The stack at (7, 4) starts six cubes high.
  viewer.hold_at(7.5, 4.5, 6.0, 0s)
  wait(1s)
  viewer.tab.click("Scoop")
  viewer.hold_at(0.0, 0.0, 0.0, 18s)
  viewer.settle()
  expect figure(viewer.tab, "cubes") == 8 * 5 * 6
  expect viewer.hue_at(7.5, 4.5, 6.7) == :white and viewer.hue_at(7.75, 4.25, 6.0) == :dark
  expect viewer.hue_at(8.0, 4.5, 5.5) == :blue and viewer.hue_at(7.5, 5.0, 5.5) == :red

  expect viewer.tab.is_visible("Unpin 1")
  viewer.tab.click("Pin")
  viewer.hold_at(7.5, 4.5, 6.7, 0s)
  viewer.look()
  expect viewer.hue_at(7.75, 4.25, 6.0) == :gold and not viewer.tab.is_visible("Unpin 1")
}

test "a quick stroke pins every stack on its way, and Unpin frees them" with test_tabs {
  set_time_limit(5m)
  viewer = Viewer.boiling(12)
  viewer.tab.click("Pin")
  viewer.drag((3.5, 8.5, 6.0), (8.5, 3.5, 6.0))
  viewer.tab.click("Unpin 6")
  expect not viewer.tab.screen().contains("Unpin")
}
