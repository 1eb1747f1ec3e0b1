import ./dice { Dice }
import ./hand { Hand }
import ./outline { Outline }
import ./pins { pins_of }
import ./plane { lattice_point }
import ./shuffle { shake }
import ./tiling { Triangle, tile_at }
import ./world { World }

test "a pin that a bite has hidden is neither drawn nor found" {
  var pile = Pile.sloped(Outline.hexagon(8))
  corner = Stack { x: 0, y: 0 }
  pile.set_pin(corner, true)
  expect pins_of(pile, none).map(pin => pin.foot) == [vec2(0, -7.5)]
  expect pin_for_stroke(pile, vec2(0, -7.5)) == corner

  expect pile.reshape(pile.outline.with_bite(:top, 1, 1))
  expect pins_of(pile, none).is_empty() and pin_for_stroke(pile, vec2(0, -7.5)) is none
}

// The place that shows the point (x, y, z) of the room.
fn place_at(x: F32, y: F32, z: F32) -> Vec2 { vec2((x - y) * 0.866, (x + y) / 2 - z) }

test "a click on the top of any stack means that stack, and then finds its pin" {
  side = each(12, 24)
  var pile = Pile.sloped(Outline.hexagon(side)), dice = Dice(1)
  _ = shake(edit pile, edit dice, 20_000)
  for at in 0..side * side {
    stack = Stack { x: at / side, y: at % side }
    place = place_at(F32(stack.x) + 0.6, F32(stack.y) + 0.35, F32(pile.height(stack)))
    expect stack_near(pile, place) == stack and pin_for_stroke(pile, place) is none
    pile.set_pin(stack, true)
    expect pin_for_stroke(pile, place) == stack
    pile.set_pin(stack, false)
  }

  expect stack_near(pile, vec2(F32(side) + 3, 0)) is none
}

// Clicks with the Pin tool, and returns the stacks that were pinned or unpinned by that.
fn click(edit world: World, place: Vec2) -> List<Stack> {
  before = copy world.pile
  var hand = Hand()
  _ = hand.press(edit world, place, :pin)
  side = before.outline.side
  List
    .filled_by(side * side, at => Stack { x: at / side, y: at % side })
    .filter(stack => world.pile.is_pinned(stack) != before.is_pinned(stack))
}

// The back corner of a new pile is flat, and as high as the room.
test "a click on the stack beside a pin pins it, and leaves that pin in" {
  var world = World(Outline.hexagon(36), :still, 1)
  expect click(edit world, place_at(5.5, 5.5, 36)) == [Stack { x: 5, y: 5 }]
  expect click(edit world, place_at(6.5, 5.5, 36)) == [Stack { x: 6, y: 5 }]
}

test "a click near the tip of a top pins that stack, and not the next" {
  var world = World(Outline.hexagon(12), :still, 1)
  expect click(edit world, place_at(2.9, 1.05, 12)) == [Stack { x: 2, y: 1 }]
}

test "a click on a wall pins the nearest stack, and another in the same place unpins it" {
  var world = World(Outline.hexagon(12), :still, 1)
  on_wall = place_at(11.5, 0, 8)
  expect click(edit world, on_wall) == [Stack { x: 10, y: 0 }]
  expect click(edit world, on_wall) == [Stack { x: 10, y: 0 }]
}

// The stack whose top is drawn at a place, by the proved tiling.
fn top_drawn_at(pile: Pile, place: Vec2) -> Stack? {
  point = lattice_point(place)
  (u, v) = (point.x.floor().to_int_clamped(-48, 48), point.y.floor().to_int_clamped(-48, 48))
  tile = tile_at(pile, Triangle { u, v, points_right: point.x - F32(u) > point.y - F32(v) })
  if tile.face == :top { Stack { x: tile.cube.x, y: tile.cube.y } } else { none }
}

// The clicks crowd round one spot, so that many of them land on a pin or beside one.
test "a click pulls the pin that's drawn under it, or else pins the top that is" (seed: u32) {
  set_time_limit(2m)
  var dice = Dice(seed), world = World(Outline.hexagon(12 + 12 * dice.below(4)), :still, seed)
  world.start_shaking()
  world.step(0.5)
  spot = vec2(dice.fraction() - 0.5, dice.fraction() - 0.5) * 6
  for _ in 0..20 {
    place = spot + vec2(dice.fraction() - 0.5, dice.fraction() - 0.5) * 5
    before = copy world.pile
    uppermost = pins_of(before, none).last_where(pin => pin.color_at(place, 0.0001).a > 0.5)
    changed = click(edit world, place)
    if uppermost is some(pin) {
      expect changed.map(stack => top_of(stack, before.height(stack))) == [pin.foot]
    } else if top_drawn_at(before, place) is some(stack) {
      expect changed == [stack] and world.pile.is_pinned(stack)
    }

    // Wherever it is, a click that sets a pin is undone by another.
    var again = copy world
    if world.pile.pin_count() > before.pin_count() { expect click(edit again, place) == changed }
  }
}
