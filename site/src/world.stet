// All that happens in the world. None of it is on the GPU, so it outlasts the loss of one.
import ./dice { Dice }
import ./frost { Frost }
import ./glimpses { Glimpses }
import ./outline { Outline, Side }
import ./pile { Pile }
import ./shuffle { shuffle }

const tries_per_stack_per_second: F32 = 2500

pub type World {
  pub readonly pile: Pile,
  pub readonly glimpses: Glimpses,
  pub readonly frost: Frost,
  unseen_sweeps: F32 = 0,
  pub readonly time: F32 = 0,
  dice: Dice,
}

pub fn World.new(side: Side, seed: u32) -> World {
  pile = Pile.sloped(Outline.hexagon(side))
  World { glimpses: Glimpses(pile), frost: Frost(pile), pile, dice: Dice(seed) }
}

pub fn World.step(edit self, seconds: F32) {
  @time += seconds
  side = @pile.outline.side
  tries = (tries_per_stack_per_second * F32(side * side) * seconds).to_int_clamped(0, 1_000_000)
  _ = shuffle(edit @pile, edit @dice, tries)
  @unseen_sweeps += F32(tries) / F32(side * side)
  if @glimpses.step(@pile, seconds) { @frost.observe(@pile, replace(edit @unseen_sweeps, 0)) }
}
