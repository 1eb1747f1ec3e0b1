import ./outline { Outline, Stack }

test "a new cube is seen at the next glimpse, and the two before it are kept" {
  var pile = Pile.sloped(Outline.hexagon(1))
  var glimpses = Glimpses(pile)
  expect pile.add(Stack { x: 0, y: 0 })

  var seen = List<(Int, Int, Int)>()
  for _ in 0..4 {
    glimpses.step(pile, seconds_apart * 0.8)
    seen.push((glimpses.older.cubes, glimpses.previous.cubes, glimpses.latest.cubes))
  }

  expect seen == [(0, 0, 0), (0, 0, 1), (0, 1, 1), (1, 1, 1)]
}
