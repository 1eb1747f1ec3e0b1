import ./pile { lopsided_pile }
import ./pins { pins_of }
import ./shapes { Shape }

fn World.run(edit self, seconds: Int) {
  for _ in 0..seconds * 60 { @step(1.0 / 60.0) }
}

test "nothing moves while it's still" {
  var world = World(Outline.hexagon(12), :still, 1)
  world.run(2)
  expect world.pile == Pile.sloped(Outline.hexagon(12)) and world.moves == 0
}

test "a drip moves cubes, even where a frame is too short for a whole try" {
  var world = World(Outline.hexagon(12), :drip, 1)
  world.run(4)
  expect 10 < world.moves < 80
}

test "an edit shakes the pile for a few seconds, but only at a boil" {
  pace = Pace.all[each(0..4)]
  var world = World(Outline.hexagon(6), pace, 1)
  expect world.flow(:pour, Vec2.zero(), 5) is none
  world.run(3)
  expect world.is_shaking() == (pace == :boil)
  world.run(2)
  expect not world.is_shaking() and world.flights.is_empty()
  expect world.pile.cubes == 108 + 5
}

test "a poured cube flies down from above the place, and a scooped one flies up to it" {
  var world = World(Outline.hexagon(12), :still, 1)
  expect world.flow(:pour, vec2(2, 0), 1) is none and world.flow(:scoop, vec2(2, 0), 1) is none
  expect world.flights[0].from == vec2(2, -6) and world.flights[0].to.y > -5
  expect world.flights[1].to == vec2(2, -6) and world.flights[1].from.y > -5
}

pub fn pin(edit world: World, stack: Stack) { world.pile.set_pin(stack, true) }

// At the top corner, the bite goes from 6 by 3 to 4 by 4. One of 5 by 4 would reach this stack.
test "a pinwheel becomes a star past a pin that neither of them touches" {
  var world = World(Shape.pinwheel.outline(12), :still, 1)
  (stack, star) = (Stack { x: 3, y: 4 }, Shape.star.outline(12))
  pin(edit world, stack)
  expect world.pile.height(stack) == 10
  for _ in 0..60 { expect world.glide(star, 1.0 / 60.0) is none }
  expect world.pile.outline == star and world.pile.height(stack) == 10
}

test "going from shape to shape ends as it would in one jump, wherever a pin is" {
  (from, to) = (Shape.all[each(0..6)].outline(12), Shape.all[each(0..6)].outline(12))
  start = World(from, :still, 1)
  for at in 0..144 by 5 {
    var world = copy start
    pin(edit world, Stack { x: at / 12, y: at % 12 })
    var jumped = copy world.pile
    is_allowed = jumped.reshape(to)
    expect (world.reshape(to, 12) is none) == is_allowed
    if is_allowed { expect world.pile == jumped }
  }
}

test "a stream flows for as long as it can, and then says why it stopped" {
  var world = World(Outline.hexagon(4), :still, 1)
  expect world.flow(:pour, Vec2.zero(), 32) is none and world.pile.cubes == 64
  expect world.flow(:pour, Vec2.zero(), 1) == :full

  pin(edit world, Stack { x: 0, y: 1 })
  expect world.flow(:scoop, Vec2.zero(), 64) == :empty and world.pile.cubes == 8
}

test "a mirroring is in the picture at once, with no cube left in the air" {
  var world = World.of(lopsided_pile(), :still, 1)
  expect world.flow(:pour, Vec2.zero(), 1) is none
  (before, count) = (copy world.pile, world.glimpses.count)
  expect world.mirror() is none and world.pile != before
  glimpses = world.glimpses
  expect [glimpses.older, glimpses.previous, glimpses.latest].all(seen => seen == world.pile)
  expect glimpses.count != count and world.flights.is_empty()
}

test "a lopsided outline refuses a mirroring before any pin does, and marks none" {
  var world = World(Shape.pinwheel.outline(12), :boil, 1)
  pin(edit world, Stack { x: 5, y: 2 })
  before = copy world.pile
  expect before.is_in_way_of_mirror(Stack { x: 5, y: 2 })
  expect world.mirror() == :lopsided and world.pile == before and world.refused is none
}

test "the pins that refused a mirroring stay marked as the shuffle goes on, and no others are" {
  var world = World.of(lopsided_pile(), :boil, 1)
  for stack in [Stack { x: 2, y: 0 }, Stack { x: 3, y: 0 }] { pin(edit world, stack) }
  expect world.mirror() == :pinned
  var in_way_since = Set<(Bool, Bool)>()
  for _ in 0..180 {
    world.step(1.0 / 60.0)
    expect pins_of(world.pile, world.refused).map(shown => shown.is_marked) == [false, true]
    in_way_since.add(
      (
        world.pile.is_in_way_of_mirror(Stack { x: 2, y: 0 }),
        world.pile.is_in_way_of_mirror(Stack { x: 3, y: 0 }),
      )
    )
  }

  expect in_way_since.size > 1
}
