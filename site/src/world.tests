fn World.run(edit self, seconds: Int, pace: Pace) {
  for _ in 0..seconds * 60 { @step(1.0 / 60.0, pace) }
}

test "nothing moves while it's still" {
  var world = World(Outline.hexagon(12), 1)
  world.run(2, :still)
  expect world.pile == Pile.sloped(Outline.hexagon(12)) and world.moves == 0
}

test "a drip moves cubes, even where a frame is too short for a whole try" {
  var world = World(Outline.hexagon(12), 1)
  world.run(4, :drip)
  expect 10 < world.moves < 80
}
