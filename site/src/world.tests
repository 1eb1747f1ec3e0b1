fn World.run(edit self, seconds: Int) {
  for _ in 0..seconds * 60 { @step(1.0 / 60.0) }
}

test "nothing moves while it's still" {
  var world = World(Outline.hexagon(12), :still, 1)
  world.run(2)
  expect world.pile == Pile.sloped(Outline.hexagon(12)) and world.moves == 0
}

test "a drip moves cubes, even where a frame is too short for a whole try" {
  var world = World(Outline.hexagon(12), :drip, 1)
  world.run(4)
  expect 10 < world.moves < 80
}

test "an edit shakes the pile for a few seconds, but only at a boil" {
  pace = Pace.all[each(0..4)]
  var world = World(Outline.hexagon(6), pace, 1)
  expect world.flow(:pour, Vec2.zero(), 5) is none
  world.run(3)
  expect world.is_shaking() == (pace == :boil)
  world.run(2)
  expect not world.is_shaking() and world.flights.is_empty()
  expect world.pile.cubes == 108 + 5
}

test "a poured cube flies down from above the place, and a scooped one flies up to it" {
  var world = World(Outline.hexagon(12), :still, 1)
  expect world.flow(:pour, vec2(2, 0), 1) is none and world.flow(:scoop, vec2(2, 0), 1) is none
  expect world.flights[0].from == vec2(2, -6) and world.flights[0].to.y > -5
  expect world.flights[1].to == vec2(2, -6) and world.flights[1].from.y > -5
}
