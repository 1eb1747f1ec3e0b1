import shading { Vec2 }
import ./outline { Outline }
import ./pile { rows }
import ./pouring { flow_near }

// There are 13 ways to stack four cubes in a corner, and three of them don't fit a room of side 3.
test "shuffling reaches each way to stack four cubes about equally often" {
  var pile = Pile.sloped(Outline.hexagon(3)), dice = Dice(1)
  while pile.cubes > 4 {
    _ = pile.remove(Stack { x: dice.below(3), y: dice.below(3) })
  }

  var visits = Map<List<Text>, Int>()
  for _ in 0..5000 {
    _ = shuffle(edit pile, edit dice, 300)
    visits.get_or_insert(rows(pile), 0) += 1
  }

  expect visits.size == 10
  expect visits.all((_, count) => 400 < count < 600)
}

test "shuffling stirs the middle and leaves the corners still" {
  var pile = Pile.sloped(Outline.hexagon(16)), dice = Dice(1)
  var middle = Set<Int>(), top = Set<Int>(), bottom = Set<Int>()
  for _ in 0..40 {
    expect shuffle(edit pile, edit dice, 20_000) > 1000
    middle.add(pile.height(Stack { x: 8, y: 8 }))
    top.add(pile.height(Stack { x: 0, y: 0 }))
    bottom.add(pile.height(Stack { x: 15, y: 15 }))
  }

  expect middle.size >= 3
  expect top == Set.of([16]) and bottom == Set.of([0])
}

test "a sheer block jams the shuffle, and shaking frees it" {
  var pile = Pile.sloped(Outline.hexagon(8)), dice = Dice(1)
  while flow_near(edit pile, Vec2.zero(), :scoop) is not none {}
  for at in 0..64 { expect pile.add(Stack { x: at / 4 % 4, y: at % 4 }) }
  expect shuffle(edit pile, edit dice, 10_000) == 0

  expect shake(edit pile, edit dice, 10_000) is not none
  expect pile.cubes == 64 and shuffle(edit pile, edit dice, 10_000) > 100
}
