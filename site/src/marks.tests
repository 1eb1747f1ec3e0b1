import ./dice { Dice }
import ./outline { any_outline }
import ./pins { pins_of }
import ./plane { top_of }
import ./world { World, pin }

// Which stacks an outline would change is found by giving it to a copy that has no pins.
test "the marked pins are those whose stacks a refused outline would change" (seed: u32) {
  var dice = Dice(seed), world = World(any_outline(8, edit dice), :still, seed)
  world.start_shaking()
  world.step(0.5)
  var unpinned = copy world.pile
  stacks = List.filled_by(64, at => Stack { x: at / 8, y: at % 8 }).filter(_ => dice.below(4) == 0)
  for stack in stacks { pin(edit world, stack) }

  (before, goal) = (copy world.pile, any_outline(8, edit dice))
  _ = if dice.below(2) == 0 { world.reshape(goal, 8) } else { world.glide(goal, 0.3) }
  expect unpinned.reshape(goal)
  in_way = stacks.filter(stack => unpinned.height(stack) != before.height(stack))
  expect pins_of(world.pile, world.refused)
      .filter(shown => shown.is_marked)
      .map(shown => shown.foot)
    == in_way.map(stack => top_of(stack, before.height(stack)))
}
